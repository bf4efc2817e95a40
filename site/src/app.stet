import ./advice_banner { AdviceBanner }
import ./bench
import ./grinder_panel { GrinderPanel }
import ./job_panel { JobPanel }
import ./loop_panel { LoopPanel }
import ./screen_table { ScreenTable }
import ./screens_panel { ScreensPanel }

view Page() {
  <main on.keydown.escape={bench.drop_draft()}>
    <header>
      <hgroup>
        <h1>"Grind and Sieve Loop"</h1>
        <p>"See how much powder goes around again before it reaches the bag."</p>
      </hgroup>
    </header>
    <AdviceBanner/>
    <div class="overview">
      <div class="half">
        if bench.shown is some(trial) { <LoopPanel trial={trial} job={bench.mill.job}/> }
        <JobPanel job={bench.mill.job}/>
      </div>
      <div class="half">
        <GrinderPanel/>
        <ScreensPanel/>
      </div>
    </div>
    <ScreenTable trials={bench.trials} job={bench.mill.job}/>
  </main>
}
