import widgets/dialog
import ./bench
import ./mesh
import ./screen { Screen, as_read, woven_wire }

// Finer meshes than this are for the laboratory.
const finest_opening = 45

pub view AddScreen(on.close) {
  var number = 60
  live is_full = bench.mill.rack.is_full()

  fn add() {
    opening = mesh.opening(@number) else panic("only standard meshes are offered")
    bench.add_screen("{@number} mesh", woven_wire(opening))
    on.close()
  }

  <dialog.Dialog aria-label="Add a screen" on.close={on.close()}>
    <form on.submit={add()}>
      <h2>"Add a screen"</h2>
      <label>
        "Nearest US mesh"
        <select value={edit @number}>
          for (count, opening) in mesh.standard if opening >= finest_opening key count {
            <option value="{count}">"{count} mesh, {opening} µm"</option>
          }
        </select>
      </label>
      <p class="hint">
        "It starts with a guess at woven wire's curve. Drag that to match your screen."
      </p>
      if @is_full {
        <p class="danger" role="alert">"Another tab has taken the last place."</p>
      }
      <footer>
        <button type="button" class="ghost" on.click={on.close()}>"Cancel"</button>
        <button class="primary" disabled={@is_full}>"Add"</button>
      </footer>
    </form>
  </dialog.Dialog>
}

pub view RenameScreen(screen: Screen, on.close) {
  var typed = screen.name
  live name: Text = @typed.trim()
  live is_taken = bench.mill.rack.is_taken(@name, screen.id)

  // A new screen may have been given this one's id.
  live is_gone = bench.mill.rack.find(screen.id)?.name != screen.name

  fn rename() {
    bench.change(it => { _ = it.rack.rename(screen.id, @name) })
    on.close()
  }

  <dialog.Dialog aria-label="Rename the screen" on.close={on.close()}>
    <form on.submit={rename()}>
      <h2>"Rename the screen"</h2>
      <label>"Name" <input maxlength="24" value={edit @typed}/></label>
      if @is_gone {
        <p class="danger" role="alert">"Another tab has removed or renamed this screen."</p>
      } else if @is_taken {
        <p class="danger" role="alert">"Another screen has that name."</p>
      }
      <footer>
        <button type="button" class="ghost" on.click={on.close()}>"Cancel"</button>
        <button class="primary" disabled={as_read(@name).is_empty() or @is_taken or @is_gone}>
          "Save"
        </button>
      </footer>
    </form>
  </dialog.Dialog>
}
