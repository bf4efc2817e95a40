import ./bench
import ./chart { Layer }
import ./curve_editor { CurveEditor }
import ./plot
import ./screen { Screen }
import ./smoothing { smooth }

pub view ScreensPanel() {
  <section class="panel screens" aria-label="The screens">
    <header>
      <hgroup>
        <h2>"What each screen passes"</h2>
        <p>"The chance that a particle of each size gets through."</p>
      </hgroup>
    </header>
    if bench.shown is some(trial) {
      <div class="editing screen-{trial.screen.id}">
        <CurveEditor
          key={trial.screen.id}
          part={:screen(trial.screen.id)}
          curve={trial.screen.held}
          line={smooth(trial.screen.held)}
          scale={:passing}
        >
          <Backdrop shown={trial.screen}/>
        </CurveEditor>
      </div>
    }
  </section>
}

view Backdrop(shown: Screen) {
  live heaps = plot.heaps(bench.grind, smooth(shown.held))

  <Layer>
    <path class="heap going-around" d={@heaps.ground}/>
    <path class="heap to-the-bag" d={@heaps.passed}/>
    for screen in bench.mill.rack.screens if screen.id != shown.id {
      <path class="other screen-{screen.id}" d={plot.line(smooth(screen.held), :passing)}/>
    }
  </Layer>
  <ul class="legend">
    <li class="to-the-bag"><span class="swatch"></span>"To the bag"</li>
    <li class="going-around"><span class="swatch"></span>"Reground"</li>
  </ul>
}
