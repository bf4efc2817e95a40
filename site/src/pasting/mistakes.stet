// Why a paste is refused, and what the miller is told to do about it.
import ./headings { Columns }
import ../figures
import ../weighing { Total }

// A mistake carries the sheet's columns if its advice depends on them. Advice for the other kind of
// sheet would only get the next line refused.
pub type Mistake =
  | running_totals
  | other_mesh
  | unreadable(Columns)
  | two_units
  | odd_weight
  | lighter_full
  | unknown_mesh
  | odd_opening
  | repeated
  | too_many
  | no_unit
  | no_sieves(Columns)
  | no_pan(Columns)
  | no_weight(Columns)
  | wrong_total(caught: Int, total: Total)

pub data Problem { mistake: Mistake, line: Int? = none }

pub fn Mistake.advice(self) -> Text {
  match self {
    :running_totals => "Running totals can't be used. Give what each sieve caught by itself."
    :other_mesh => "Only US mesh is known. Give this sieve's opening in µm."
    :unreadable(:caught) =>
      "Give one opening and one weight, such as “250 31.5”, with no thousands separators."
    :unreadable(_) => two_weights_wanted
    :two_units =>
      "The heading has both grams and kilograms. Keep one, or give each weight its own unit."
    :odd_weight => "A weight can't be over 1000 kg."
    :lighter_full =>
      "The full weight is less than the empty weight. Check both, and their order in the heading."
    :unknown_mesh => "That isn't a US standard mesh. Give its opening in µm."
    :odd_opening => "Openings run from 20 to 4750 µm. For other units, write “mm” or “mesh”."
    :repeated => "That's already in the stack."
    :too_many => "A stack can have up to 32 sieves."
    :no_unit => "These openings could be meshes or micrometers. Put “mesh” or “µm” in a heading."
    :no_sieves(:caught) =>
      "Give a line for each sieve, with its opening and the weight that it caught."
    :no_sieves(_) => two_weights_wanted
    :no_pan(:caught) => "Add a line for the pan, such as “pan 12”, or “pan 0” if it was empty."
    :no_pan(_) => "Add a line for the pan, with its empty weight and its full weight."
    :no_weight(:caught) => "All of the weights are zero."
    :no_weight(_) => "Nothing was caught. Each full weight is the same as its empty weight."
    :wrong_total(caught, total) => {
      given = if total < 0 { "−{figures.weight(-total)}" } else { figures.weight(total) }
      "The rows add up to {figures.weight(caught)}, but the total is {given}. "
        + "Look for a missing row or a mistyped weight."
    }
  }
}

const two_weights_wanted =
  "A row needs an opening, an empty weight and a full weight, with no thousands separators."
