import ./bench
import ./job_panel { JobPanel }
import ./screen_table { ScreenTable }

view Page() {
  <main>
    <header>
      <hgroup>
        <h1>"Grind and Sieve Loop"</h1>
        <p>"See how much powder goes around again before it reaches the bag."</p>
      </hgroup>
    </header>
    <div class="overview">
      <JobPanel job={bench.mill.job}/>
    </div>
    <ScreenTable trials={bench.trials} job={bench.mill.job}/>
  </main>
}
