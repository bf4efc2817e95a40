import widgets/dialog
import ./names { reads_as_blank }

// Asks for the name of a screen or a setting, which is what `noun` says.
pub view RenameDialog(
  noun: Str,
  edit typed: Text,
  is_taken: Bool,
  is_gone: Bool,
  on.save: Text,
  on.close,
) {
  fn save() {
    on.save(@typed.trim())
    on.close()
  }

  <dialog.Dialog aria-label="Rename the {noun}" on.close={on.close()}>
    <form on.submit={save()}>
      <h2>"Rename the {noun}"</h2>
      <label>"Name" <input maxlength="24" value={edit @typed}/></label>
      if is_gone {
        <p class="danger" role="alert">"Another tab has removed or renamed this {noun}."</p>
      } else if is_taken {
        <p class="danger" role="alert">"Another {noun} has that name."</p>
      }
      <footer>
        <button type="button" class="ghost" on.click={on.close()}>"Cancel"</button>
        <button class="primary" disabled={reads_as_blank(@typed) or is_taken or is_gone}>
          "Save"
        </button>
      </footer>
    </form>
  </dialog.Dialog>
}
