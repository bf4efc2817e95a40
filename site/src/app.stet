import icons { Icon }
import widgets/dialog
import widgets/shortcuts { Command }
import widgets/toasts
import ./advice_banner { AdviceBanner }
import ./bench
import ./double_press { guard_behind_dialogs }
import ./grinder_panel { GrinderPanel }
import ./job_panel { JobPanel }
import ./loop_panel { LoopPanel }
import ./pair_grid { PairGrid }
import ./screen_table { ScreenTable }
import ./screens_panel { ScreensPanel }

type Shortcut = undo | redo | cancel_drag

const commands: List<Command<Shortcut>> = [
  Command { id: :undo, label: "Undo", keys: "mod+z" },
  Command { id: :redo, label: "Redo", keys: "mod+shift+z" },
  Command { id: :cancel_drag, label: "Cancel the drag", keys: "escape" },
]

view Page() {
  var listener = shortcuts.Listener()

  fn press(event: KeyEvent) {
    shortcut = @listener.press(event, commands) else return
    match shortcut {
      :undo => bench.step_back()
      :redo => bench.step_forward()
      :cancel_drag => bench.drop_draft()
    }
  }

  <main on.mount={guard_behind_dialogs()} on.keydown={press(event)}>
    <header>
      <hgroup>
        <h1>"Grind and Sieve Loop"</h1>
        <p>"See how much powder goes around again before it reaches the bag."</p>
      </hgroup>
      <Toolbar/>
    </header>
    if bench.is_example_standing_in {
      <p class="alert warning" role="alert">
        <strong>"Your saved mill couldn't be read."</strong> " This is the example, not your mill."
      </p>
    }
    <AdviceBanner/>
    <div class="overview">
      <div class="half">
        if bench.shown is some(pair) { <LoopPanel pair={pair}/> }
        <JobPanel job={bench.mill.job}/>
      </div>
      <div class="half">
        <GrinderPanel setting={bench.setting}/>
        <ScreensPanel/>
      </div>
    </div>
    if bench.comparisons.size > 1 {
      <PairGrid comparisons={bench.comparisons} screens={bench.mill.rack.screens}/>
    }
    <ScreenTable pairs={bench.pairs} job={bench.mill.job}/>
    <Assumptions/>
    <dialog.ConfirmDialog/>
    <toasts.ToastList/>
  </main>
}

view Toolbar() {
  action reset() {
    skip if running

    detail = "This replaces your settings and their sieve tests, your screens and the job."
    if await dialog.confirm("Go back to the example?", detail: detail, accept: "Replace") {
      bench.reset()
    }
  }

  <div class="toolbar">
    <button class="ghost small" disabled={not bench.can_undo} on.click={bench.step_back()}>
      <Icon name={icons.undo_2}/>"Undo"
    </button>
    <button class="ghost small" disabled={not bench.can_redo} on.click={bench.step_forward()}>
      <Icon name={icons.redo_2}/>"Redo"
    </button>
    <button class="ghost small" on.click={reset()}>"Back to the example"</button>
  </div>
}

view Assumptions() {
  <footer class="hint">
    <p>
      <strong>"How it balances. "</strong>
      "If a screen passes half of what's ground, the load builds up until the grinder carries "
      "twice the feed. Then as much leaves as comes in."
    </p>
    <p>
      <strong>"What it assumes. "</strong>
      "The grinder makes the same curve on every pass, so take your sample with the loop running. "
      "No weight is lost, and dust goes into the bag."
    </p>
    <p>
      <strong>"What's a guess. "</strong>
      "The example is made up. So is the curve below your finest test sieve and above your "
      "coarsest, so include a sieve as fine as your dust."
    </p>
  </footer>
}
