import ./bench { change }
import ./job { Job }
import ./number_fields { LimitField, PercentField, RateField, SizeField }
import ./setting { Setting }

pub view JobPanel(job: Job, setting: Setting) {
  <section class="panel" aria-label="The job">
    <h2>"The job"</h2>
    <div class="fields">
      <label>
        "Feed"
        <RateField label="Feed" rate={job.feed} on.enter={change(it => it.job.feed = value)}/>
      </label>
      <label>
        "Grinder capacity"
        <RateField
          label="Grinder capacity"
          rate={setting.capacity}
          on.enter={change(it => it.settings.set_capacity(setting.id, value))}
        />
      </label>
      <label>
        "Fineness target"
        <PercentField
          label="Fineness target"
          percent={job.target_share}
          on.enter={change(it => it.job.target_share = value)}
        />
      </label>
      <label>
        "Finer than"
        <SizeField
          label="Finer than"
          size={job.target_size}
          on.enter={change(it => it.job.target_size = value)}
        />
      </label>
      <label>
        "Aroma lost per pass"
        <PercentField
          label="Aroma lost per pass"
          percent={setting.aroma_loss}
          on.enter={change(it => it.settings.set_aroma_loss(setting.id, value))}
        />
      </label>
      <label>
        "Dust at most"
        <LimitField
          label="Dust at most"
          limit={job.dust_limit}
          on.enter={change(it => it.job.dust_limit = value)}
        />
      </label>
      <label>
        "Dust is finer than"
        <SizeField
          label="Dust is finer than"
          size={job.dust_size}
          on.enter={change(it => it.job.dust_size = value)}
        />
      </label>
    </div>
    <p class="hint">
      "Capacity is all that the grinder can take, counting the powder that comes back. "
      "The aroma loss is your own estimate."
    </p>
  </section>
}
