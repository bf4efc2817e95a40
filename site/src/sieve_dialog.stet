// Takes pasted weights, and shows how they were read before they're used.
import widgets/dialog
import ./figures
import ./pasting
import ./pasting/mistakes { Problem }
import ./setting { Setting }
import ./sieve_test { SieveTest }
import ./units { Share }

// What the dialog shows beside the text.
type Preview = stack(SieveTest) | refused(Problem)

fn preview_of(text: Str) -> Preview {
  stack = pasting.read(text) catch problem { return :refused(problem) }
  :stack(stack)
}

pub view SieveDialog(setting: Setting, is_gone: Bool, on.accept: SieveTest, on.close) {
  var text = ""
  live preview = preview_of(@text)

  fn show_last_test() {
    @text = pasting.write(setting.sieve_test)
    Window.focus("weights")
  }

  <dialog.AlertDialog class="sieve-test" aria-label="Sieve test" on.close={on.close()}>
    <form on.submit={if @preview is :stack(stack) { on.accept(stack) }}>
      <hgroup>
        <h2>"Sieve test at {setting.name}"</h2>
        <p>
          "Sample the powder between the grinder and the screen, and weigh what each sieve catches."
        </p>
      </hgroup>
      <div class="sides">
        <label>
          "Openings and weights"
          <textarea
            id="weights"
            autofocus
            spellcheck="false"
            placeholder={"500 µm\t12.5\n0.25 mm\t48\n100 mesh\t31\npan\t8.5"}
            value={edit @text}
          ></textarea>
        </label>
        match @preview {
          :stack(stack) => <Stack stack={stack}/>
          :refused(problem) => <p class="alert" class.warning={not @text.is_blank()} role="status">
            if problem.line is some(line) {
              "Line {line}: {problem.mistake.advice()}"
            } else {
              {problem.mistake.advice()}
            }
          </p>
        }
      </div>
      <p class="hint">
        "Paste a line for each sieve and one for the pan. Give its opening and what it caught, or "
        "its opening and two weights under a heading with “Empty” and “Full”, or “Tare” and "
        "“Gross”. They're in µm and grams, unless the line or the heading says “mm”, “mesh” or "
        "“kg”. A mesh is a US one."
      </p>
      if is_gone {
        <p class="danger" role="alert">"Another tab has removed or renamed this setting."</p>
      }
      <footer>
        if @text.is_blank() {
          <button type="button" class="ghost" on.click={show_last_test()}>
            "Start from the last test"
          </button>
        }
        <button type="button" class="ghost" on.click={on.close()}>"Cancel"</button>
        <button class="primary" disabled={is_gone or @preview is :refused(_)}>
          "Use these weights"
        </button>
      </footer>
    </form>
  </dialog.AlertDialog>
}

view Stack(stack: SieveTest) {
  live heaviest = max(stack.pan, stack.sieves.map(sieve => sieve.caught).max() else 0)

  <div>
    <ul aria-label="The stack, as it was read">
      for sieve in stack.sieves.reversed() {
        <Tray
          name="{sieve.opening} µm"
          caught={sieve.caught}
          heaviest={@heaviest}
          share={stack.share_of(sieve.caught)}
        />
      }
      <Tray name="Pan" caught={stack.pan} heaviest={@heaviest} share={stack.share_of(stack.pan)}/>
    </ul>
    <p class="total">"{figures.weight(stack.total())} in all"</p>
  </div>
}

view Tray(name: Str, caught: Int, heaviest: Int, share: Share) {
  <li>
    <span class="opening">{name}</span>
    <span class="tray"><span class="heap" style.height="{caught * 90 / heaviest}%"></span></span>
    <span class="caught">{figures.weight(caught)}</span>
    <span class="share">{figures.percent(share)}</span>
  </li>
}
