import icons { Icon }
import ./bench
import ./chart { Layer }
import ./curve_editor { CurveEditor }
import ./job { Job }
import ./plot { Scale, x_of }
import ./sieve_dialog { SieveDialog }
import ./sieve_test { SieveTest }
import ./units { as_share }

pub view GrinderPanel() {
  var is_pasting = false
  live tested = bench.setting.sieve_test.grind()

  fn use_test(stack: SieveTest) {
    id = bench.setting.id
    bench.change(it => it.settings.use_test(id, stack))
    @is_pasting = false
  }

  <section class="panel grinder" aria-label="The grinder">
    <header>
      <hgroup>
        <h2>"What the grinder makes"</h2>
        <p>"The share that's finer than each size."</p>
      </hgroup>
      <div class="row">
        <button
          class="ghost small"
          disabled={bench.setting.grind == @tested}
          on.click={bench.reshape(:grinder(bench.setting.id), @tested)}
        >
          "Match the test"
        </button>
        <button class="primary small" on.click={@is_pasting = true}>
          <Icon name={icons.clipboard_paste}/>"Paste sieve weights"
        </button>
      </div>
    </header>
    <CurveEditor
      part={:grinder(bench.setting.id)}
      curve={bench.setting.grind}
      line={bench.grind}
      scale={:finer}
    >
      <Backdrop/>
    </CurveEditor>
  </section>
  if @is_pasting {
    <SieveDialog
      last_test={bench.setting.sieve_test}
      on.accept={use_test(value)}
      on.close={@is_pasting = false}
    />
  }
}

view Backdrop() {
  <Limits job={bench.mill.job}/>
  <Layer>
    <path class="area" d="{plot.line(bench.grind, :finer)} 100,100 0,100"/>
    if bench.shown is some(trial) and trial.outcome is some(outcome) {
      <path class="bag screen-{trial.screen.id}" d={plot.line(outcome.bag, :finer)}/>
    }
  </Layer>
  <Measurements stack={bench.setting.sieve_test}/>
  <ul class="legend">
    <li><span class="key"></span>"Grinder"</li>
    if bench.shown is some(trial) and trial.outcome is not none {
      <li class="screen-{trial.screen.id}"><span class="key dashed"></span>"Bag"</li>
    }
    <li><span class="cross"></span>"Sieve test"</li>
  </ul>
}

// The bag meets the target if its line goes through the gate.
view Limits(job: Job) {
  <span class="dust" style.width="{x_of(job.dust_size)}%"><span>"Dust"</span></span>
  <span
    class="gate"
    style.left="{x_of(job.target_size)}%"
    style.height="{Scale.finer.y_of(as_share(job.target_share))}%"
  >
    <span>"Target"</span>
  </span>
}

view Measurements(stack: SieveTest) {
  for point in stack.measured().points key point.size {
    <span
      class="cross measured"
      style.left="{x_of(point.size)}%"
      style.top="{Scale.finer.y_of(point.share)}%"
    ></span>
  }
}
