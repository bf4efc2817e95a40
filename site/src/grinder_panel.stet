import widgets/tabs
import ./bench
import ./chart { Layer }
import ./curve_editor { CurveEditor }
import ./job { Job }
import ./plot { Scale, x_of }
import ./setting { Setting }
import ./setting_tools { SettingButtons, SettingTools }
import ./sieve_test { SieveTest }
import ./units { as_share }

pub view GrinderPanel(setting: Setting) {
  <section class="panel grinder" aria-label="The grinder" tabindex="-1">
    <header>
      <hgroup>
        <h2>"What the grinder makes"</h2>
        <p>"The share that's finer than each size."</p>
      </hgroup>
      <SettingButtons setting={setting}/>
    </header>
    <tabs.Tabs
      id="settings"
      aria-label="The setting that's shown"
      items={bench.mill.settings.all.map(it => it.id)}
      selected={setting.id}
      on.select={bench.choose_setting(value)}
    >
      view label(id) { {bench.mill.settings.find(id)?.name else ""} }
    </tabs.Tabs>
    <tabs.Panel id="settings" class="editing">
      <SettingTools setting={setting}/>
      <CurveEditor
        key={setting.id}
        part={:grinder(setting.id)}
        curve={setting.grind}
        line={bench.grind}
        scale={:finer}
      >
        <Backdrop/>
      </CurveEditor>
    </tabs.Panel>
  </section>
}

view Backdrop() {
  <Limits job={bench.mill.job}/>
  <Layer>
    <path class="area" d="{plot.line(bench.grind, :finer)} 100,100 0,100"/>
    for other in bench.comparisons if other.setting.id != bench.setting.id key other.setting.id {
      <path class="other" d={plot.line(other.grind, :finer)}/>
    }
    if bench.shown is some(pair) and pair.outcome is some(outcome) {
      <path class="bag screen-{pair.screen.id}" d={plot.line(outcome.bag, :finer)}/>
    }
  </Layer>
  <Measurements stack={bench.setting.sieve_test}/>
  <ul class="legend">
    <li><span class="key"></span>"Grinder"</li>
    if bench.comparisons.size > 1 { <li><span class="key faint"></span>"Other settings"</li> }
    if bench.shown is some(pair) and pair.outcome is not none {
      <li class="screen-{pair.screen.id}"><span class="key dashed"></span>"Bag"</li>
    }
    <li><span class="cross"></span>"Sieve test"</li>
  </ul>
}

// The bag meets the target if its line goes through the gate.
view Limits(job: Job) {
  <span class="dust" style.width="{x_of(job.dust_size)}%"><span>"Dust"</span></span>
  <span
    class="gate"
    style.left="{x_of(job.target_size)}%"
    style.height="{Scale.finer.y_of(as_share(job.target_share))}%"
  >
    <span>"Target"</span>
  </span>
}

view Measurements(stack: SieveTest) {
  for point in stack.measured().points key point.size {
    <span
      class="cross measured"
      style.left="{x_of(point.size)}%"
      style.top="{Scale.finer.y_of(point.share)}%"
    ></span>
  }
}
