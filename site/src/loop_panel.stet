import ./bench
import ./comparison { Outcome, Pair }
import ./figures
import ./loop_drawing { LoopDrawing }
import ./passes
import ./units { in_grams }

const pass_names: List<Text> = ["Once", "Twice", "3 times", "4 times", "5 or more"]

pub view LoopPanel(pair: Pair) {
  <section class="panel loop screen-{pair.screen.id}" aria-label="The loop">
    <hgroup>
      <h2>"The loop with " <span class="name">{bench.name_of(pair)}</span></h2>
      if pair.verdict.is_overloaded and pair.outcome is some(outcome) {
        <p class="caution">
          "The grinder can't carry this balance. It can bag {figures.output(outcome.top_output)} at most."
        </p>
      } else if pair.outcome is not none {
        <p>"At balance, the bag gets just as much as is fed."</p>
      }
    </hgroup>
    if pair.outcome is some(outcome) {
      <figure>
        <p class="returning">
          <strong>{figures.load(outcome.flows.returned)}</strong> " goes around again"
        </p>
        <LoopDrawing flows={outcome.flows} is_overloaded={pair.verdict.is_overloaded}/>
        <Stations pair={pair} outcome={outcome}/>
      </figure>
      <Passes outcome={outcome} aroma={pair.aroma_kept()}/>
    } else {
      <p class="empty">
        "Nothing that the grinder makes can pass this screen, so the loop fills up and never "
        "balances. Grind finer, or open up the screen."
      </p>
    }
  </section>
}

view Stations(pair: Pair, outcome: Outcome) {
  <dl class="stations">
    <div>
      <dt>"Fed"</dt>
      <dd>{figures.output(outcome.flows.fed)}</dd>
    </div>
    <div class.missed={pair.verdict.is_overloaded}>
      <dt>"Ground"</dt>
      <dd>{figures.load(outcome.flows.ground)}</dd>
      <dd>"limit {figures.output(in_grams(pair.setting.capacity))}"</dd>
    </div>
    <div>
      <dt>"Gets through"</dt>
      <dd>{figures.fraction(passes.as_fraction(outcome.passing))}</dd>
      <dd>"on each pass"</dd>
    </div>
    <div>
      <dt>"Bagged"</dt>
      <dd>{figures.output(outcome.flows.bagged)}</dd>
      <dd class.missed={pair.verdict.is_too_coarse}>"{figures.percent(outcome.fineness)} fine"</dd>
      <dd class.missed={pair.verdict.is_too_dusty}>"{figures.dust(outcome.dust)} dust"</dd>
    </div>
  </dl>
}

view Passes(outcome: Outcome, aroma: F64) {
  live spread = passes.spread(outcome.passing, pass_names.size)

  <div class="passes">
    <p>
      "The bag has been ground "
      <strong>"{figures.average_passes(outcome.passing)} times"</strong>
      " on average, and keeps "
      <strong>{figures.fraction(aroma)}</strong>
      " of its aroma."
    </p>
    <div class="bar" aria-hidden="true">
      for index, part in @spread key index {
        <span class="pass-{index}" style.width="{part * 100.0}%"></span>
      }
    </div>
    <ul>
      for index, part in @spread key index {
        <li class="pass-{index}">
          <span class="swatch"></span> "{pass_names[index]}: {figures.fraction(part)}"
        </li>
      }
    </ul>
  </div>
}
