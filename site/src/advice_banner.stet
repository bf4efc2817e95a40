// The page's answer: which setting and screen to use, or what to change if none will do.
import icons { Icon }
import ./advice { guesses_dust }
import ./bench
import ./comparison { Outcome, Pair }
import ./figures
import ./sieve_test { Opening, smallest_opening }
import ./units { Microns, in_grams }

pub view AdviceBanner() {
  live is_good = bench.advice is :use(_)
  live job = bench.mill.job

  // A drag may make any setting the one that's named.
  live may_warn = bench.mill.settings.all.any(setting => guesses_dust(setting, @job))

  <div class="advice" class.is-good={@is_good} class.may-warn={@may_warn} tabindex="-1">
    <Icon name={if @is_good { icons.circle_check } else { icons.triangle_alert }}/>
    <p>
      if bench.advice is :use(pair) and pair.outcome is some(outcome) {
        <Best pair={pair} outcome={outcome}/>
      } else if bench.advice is :no_screens {
        <strong>"There are no screens yet."</strong>
        " Add one to balance the loop."
      } else {
        <NoneWillDo/>
      }
      if bench.advice.dust_warning(@job) is some(finest) {
        " "
        <DustWarning finest={finest} dust_size={@job.dust_size}/>
      }
    </p>
    if bench.advice is :slow_down(_, feed) {
      <button class="small" on.click={bench.change(it => it.job.feed = feed)}>
        "Slow the feed to {figures.output(in_grams(feed))}"
      </button>
    }
  </div>
}

view Best(pair: Pair, outcome: Outcome) {
  <strong role="status">"Use {bench.name_of(pair)}."</strong>
  " It keeps {figures.fraction(pair.aroma_kept())} of the aroma, "
  "and nothing that does the job keeps more. "
  "It bags {figures.percent(outcome.fineness)} under {bench.mill.job.target_size} µm, "
  "at up to {figures.output(outcome.top_output)}."
}

view NoneWillDo() {
  <strong role="status">"No screen does this job."</strong>
  match bench.advice {
    :slow_down(pair, _) => " {bench.name_of(pair)} is fine enough, but the grinder can't keep up."
    :too_dusty(pair) => {
      " Everything that's fine enough is too dusty. "
      "The least dusty is {bench.name_of(pair)}, with {figures.dust(pair.dust())} dust."
    }
    else => " Grind finer, or try a screen that cuts near {bench.mill.job.target_size} µm."
  }
}

view DustWarning(finest: Opening, dust_size: Microns) {
  <span class="guess" role="status">
    "Its dust is a guess, since the finest sieve tested is {finest} µm. "
    if dust_size >= smallest_opening {
      "Add one of {dust_size} µm or finer."
    } else {
      "It needs one of {dust_size} µm, but the page takes none under {smallest_opening} µm."
    }
  </span>
}
