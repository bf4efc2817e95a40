test "the advice suits the sheet's columns" {
  two = each(Columns.empty_then_full, :full_then_empty)
  for (mistake, words) in [
    (Mistake.unreadable(:caught), "Give one opening and one weight"),
    (:unreadable(two), "A row needs an opening, an empty weight and a full weight"),
    (:no_sieves(:caught), "Give a line for each sieve"),
    (:no_sieves(two), "A row needs an opening, an empty weight and a full weight"),
    (:no_pan(:caught), "Add a line for the pan, such as “pan 12”"),
    (:no_pan(two), "Add a line for the pan, with its empty weight and its full weight."),
    (:no_weight(:caught), "All of the weights are zero."),
    (:no_weight(two), "Nothing was caught."),
  ] {
    expect mistake.advice().starts_with(words)
  }
}

expect Mistake.wrong_total(1500, -1000).advice().contains("1.5 g, but the total is −1.0 g.")
