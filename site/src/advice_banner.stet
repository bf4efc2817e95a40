// The page's answer: which screen to use, or what to change if none will do.
import icons { Icon }
import ./bench
import ./comparison { Outcome, slower_feed }
import ./figures
import ./units { in_grams }

pub view AdviceBanner() {
  <div class="advice" class.is-good={bench.best is not none} tabindex="-1">
    <Icon name={if bench.best is none { icons.triangle_alert } else { icons.circle_check }}/>
    if bench.best is some(trial) and trial.outcome is some(outcome) {
      <Best name={trial.screen.name} outcome={outcome}/>
    } else if bench.trials.is_empty() {
      <p><strong>"There are no screens yet."</strong> " Add one to balance the loop."</p>
    } else {
      <NoneWillDo/>
    }
  </div>
}

view Best(name: Str, outcome: Outcome) {
  <p>
    <strong role="status">"Use {name}."</strong>
    " No other screen meets the target and fits the grinder in fewer passes. "
    "It bags {figures.percent(outcome.fineness)} under {bench.mill.job.target_size} µm, "
    "at up to {figures.output(outcome.top_output)}."
  </p>
}

view NoneWillDo() {
  live fallback = slower_feed(bench.trials)

  <p>
    <strong role="status">"No screen does this job."</strong>
    if @fallback is some((trial, _)) {
      " {trial.screen.name} is fine enough, but the grinder can't keep up."
    } else {
      " Grind finer, or try a screen that cuts near {bench.mill.job.target_size} µm."
    }
  </p>
  if @fallback is some((_, feed)) {
    <button class="small" on.click={bench.change(it => it.job.feed = feed)}>
      "Slow the feed to {figures.output(in_grams(feed))}"
    </button>
  }
}
