// Every pair at a glance, with a row for each screen and a column for each setting.
import fields
import extra/data_table { column }
import widgets/list_keys
import ./bench
import ./comparison { Comparison, Pair }
import ./figures
import ./screen { Screen, ScreenId }
import ./screen_table { VerdictBadge }

data Row { id: ScreenId, name: Text }
Row is fields.Fields

fn field_of(compared: Comparison) -> Text { "setting-{compared.setting.id}" }

pub view PairGrid(comparisons: List<Comparison>, screens: List<Screen>) {
  live columns = [column("name", "Screen", sortable: false)]
    + comparisons.map(it => column(field_of(it), it.setting.name, has_data: false))
  live rows = screens.map(screen => Row { id: screen.id, name: screen.name })
  live table = data_table.table(@rows, row => "{row.id}", @columns)

  fn move_focus(from: Pair, event: KeyEvent) {
    if event.alt or event.ctrl or event.meta or event.shift { return }
    var across = comparisons.find_where(it => it.setting.id == from.setting.id) else return
    var down = screens.find_where(it => it.id == from.screen.id) else return
    if list_keys.move_for(event.key, :row) is some(move) {
      across = list_keys.item_after(move, across, comparisons.size, :stop, _ => true) else return
    } else {
      move = list_keys.move_for(event.key, :column) else return
      down = list_keys.item_after(move, down, screens.size, :stop, _ => true) else return
    }

    event.prevent_default()
    Window.focus("pair-{comparisons[across].setting.id}-{screens[down].id}")
  }

  <section class="panel pairs" aria-label="Settings and screens">
    <hgroup>
      <h2>"Settings and screens"</h2>
      <p>"Each pair's aroma kept and top output. Choose one to see its loop."</p>
    </hgroup>
    <data_table.Table
      table={@table}
      label="Pairs"
      class="pair-table"
      empty="There are no screens to compare yet."
    >
      view cell(row, field) {
        if comparisons.first_where(it => field_of(it) == field) is some(compared) {
          pair = compared.pairs.first_where(it => it.screen.id == row.id) else return
          <Cell pair={pair} on.keydown={move_focus(pair, event)}/>
        } else {
          <span class="name screen-{row.id}"><span class="swatch"></span>{row.name}</span>
        }
      }
    </data_table.Table>
  </section>
}

view Cell(pair: Pair, ...button) {
  live is_best = bench.advice is :use(best) and best == pair

  <button
    id="pair-{pair.setting.id}-{pair.screen.id}"
    class="plain pair"
    class.best={@is_best}
    aria-current={bench.shown == pair}
    on.click={bench.choose(pair.setting.id, pair.screen.id)}
    ...
  >
    <span class="sr-only">"{bench.name_of(pair)}: "</span>
    <span class="verdict">
      <VerdictBadge verdict={pair.verdict}/>
      if @is_best { " " <strong>"Best"</strong> }
    </span>
    if pair.outcome is some(outcome) {
      " "
      <span class="figures">
        <span>"{figures.fraction(pair.aroma_kept())} aroma"</span> " "
        <span>{figures.output(outcome.top_output)}</span>
      </span>
    }
  </button>
}
