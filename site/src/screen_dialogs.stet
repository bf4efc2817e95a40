import widgets/dialog
import ./bench
import ./mesh
import ./rename_dialog { RenameDialog }
import ./roster
import ./screen { Screen, woven_wire }

// Finer meshes than this are for the laboratory.
const finest_opening = 45

pub view AddScreen(on.close) {
  var number = 60
  live is_full = bench.mill.rack.is_full()

  fn add() {
    opening = mesh.opening(@number) else panic("only standard meshes are offered")
    bench.add_screen("{@number} mesh", woven_wire(opening))
    on.close()
  }

  <dialog.Dialog aria-label="Add a screen" on.close={on.close()}>
    <form on.submit={add()}>
      <h2>"Add a screen"</h2>
      <label>
        "Nearest US mesh"
        <select value={edit @number}>
          for (count, opening) in mesh.standard if opening >= finest_opening key count {
            <option value="{count}">"{count} mesh, {opening} µm"</option>
          }
        </select>
      </label>
      <p class="hint">
        "It starts with a guess at woven wire's curve. Drag that to match your screen."
      </p>
      if @is_full {
        <p class="danger" role="alert">"Another tab has taken the last place."</p>
      }
      <footer>
        <button type="button" class="ghost" on.click={on.close()}>"Cancel"</button>
        <button class="primary" disabled={@is_full}>"Add"</button>
      </footer>
    </form>
  </dialog.Dialog>
}

pub view RenameScreen(screen: Screen, on.close) {
  var typed = screen.name

  // A new screen may have been given this one's id.
  live is_gone = bench.mill.rack.find(screen.id)?.name != screen.name

  <RenameDialog
    noun="screen"
    typed={edit @typed}
    is_taken={roster.is_taken(bench.mill.rack.screens, @typed, screen.id)}
    is_gone={@is_gone}
    on.save={bench.change(it => { _ = it.rack.rename(screen.id, value) })}
    on.close={on.close()}
  />
}
