import ./bench { change }
import ./job { Job }
import ./number_fields { LimitField, PercentField, RateField, SizeField }

pub view JobPanel(job: Job) {
  <section class="panel" aria-label="The job">
    <h2>"The job"</h2>
    <div class="fields">
      <label class="feed">
        "Feed"
        <RateField label="Feed" rate={job.feed} on.enter={change(it => it.job.feed = value)}/>
      </label>
      <label>
        "Fineness target"
        <PercentField
          label="Fineness target"
          percent={job.target_share}
          on.enter={change(it => it.job.target_share = value)}
        />
      </label>
      <label>
        "Finer than"
        <SizeField
          label="Finer than"
          size={job.target_size}
          on.enter={change(it => it.job.target_size = value)}
        />
      </label>
      <label>
        "Dust at most"
        <LimitField
          label="Dust at most"
          limit={job.dust_limit}
          on.enter={change(it => it.job.dust_limit = value)}
        />
      </label>
      <label>
        "Dust is finer than"
        <SizeField
          label="Dust is finer than"
          size={job.dust_size}
          on.enter={change(it => it.job.dust_size = value)}
        />
      </label>
    </div>
    <p class="hint">"The job is the same at every setting."</p>
  </section>
}
