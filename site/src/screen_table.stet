import fields
import extra/data_table { column }
import ./bench
import ./comparison { Outcome, Pair, Verdict }
import ./figures
import ./job { Job }
import ./passes
import ./screen { ScreenId }

// The table sorts by these. A screen that passes nothing has no figures.
data Row {
  id: ScreenId,
  name: Text,
  verdict: Verdict,
  fineness: Int?,
  dust: Int?,
  output: Int?,
  load: Int?,
  passes: F64?,
  aroma: F64?,
}

Row is fields.Fields

fn row_for(pair: Pair) -> Row {
  Row {
    id: pair.screen.id,
    name: pair.screen.name,
    verdict: pair.verdict,
    fineness: pair.outcome?.fineness,
    dust: pair.outcome?.dust,
    output: pair.outcome?.top_output,
    load: pair.outcome?.flows.ground,
    passes: pair.outcome.map(outcome => passes.average(outcome.passing)),
    aroma: pair.outcome.map(_ => pair.aroma_kept()),
  }
}

fn Row.figure(self, field: Str) -> Text? {
  match field {
    "fineness" => figures.percent(try @fineness)
    "dust" => figures.dust(try @dust)
    "output" => figures.output(try @output)
    "load" => figures.load(try @load)
    "passes" => (try @passes).to_fixed(2)
    "aroma" => figures.fraction(try @aroma)
    else => none
  }
}

fn Row.misses_limit(self, field: Str) -> Bool {
  match field {
    "fineness" => @verdict.is_too_coarse
    "dust" => @verdict.is_too_dusty
    "load" => @verdict.is_overloaded
    else => false
  }
}

table in_words(verdict: Verdict) -> Str {
  :recommended              => "Recommended"
  :too_coarse               => "Too coarse"
  :too_dusty                => "Too dusty"
  :overloads                => "Overloads grinder"
  :too_coarse_and_dusty     => "Too coarse, and too dusty"
  :too_coarse_and_overloads => "Too coarse, and overloads"
  :too_dusty_and_overloads  => "Too dusty, and overloads"
  :misses_every_limit       => "Too coarse, too dusty, and overloads"
  :blocked                  => "Nothing passes"
}

pub view VerdictBadge(verdict: Verdict) {
  <span class="badge" class.success={verdict == :recommended}>{in_words(verdict)}</span>
}

pub view ScreenTable(pairs: List<Pair>, job: Job) {
  live columns = [
    column("name", "Screen"),
    column("verdict", "Verdict", cell_class: "card-top"),
    column("fineness", "Fineness"),
    column("dust", "Dust"),
    column("output", "Top output"),
    column("load", "Grinder load"),
    column("passes", "Average passes"),
    column("aroma", "Aroma kept"),
  ]
  live rows = pairs.map(row_for)
  live table = data_table.table(@rows, row => "{row.id}", @columns)

  <section class="panel comparison" aria-label="Screens compared">
    <hgroup>
      <h2>"Screens compared at {bench.setting.name}"</h2>
      <p>
        "Fineness is the share of the bag under {job.target_size} µm, and dust the share under "
        "{job.dust_size} µm. Top output is what you could bag with the grinder full."
      </p>
    </hgroup>
    <data_table.Table table={@table} label="Screens" empty="There are no screens to compare yet.">
      view cell(row, field) { <Cell row={row} field={field}/> }
    </data_table.Table>
  </section>
}

view Cell(row: Row, field: Str) {
  match field {
    "name" => <button
      class="plain row-link name screen-{row.id}"
      aria-label="Put {row.name} in the loop"
      aria-current={bench.shown?.screen.id == row.id}
      on.click={bench.choose(bench.setting.id, row.id)}
    >
      <span class="swatch"></span>
      {row.name}
    </button>
    "verdict" => <VerdictBadge verdict={row.verdict}/>
    else => <span class.missed={row.misses_limit(field)}>{row.figure(field) else "–"}</span>
  }
}
