import ./bench
import ./job { Job }

pub view JobPanel(job: Job) {
  <section class="panel" aria-label="The job">
    <h2>"The job"</h2>
    <div class="fields">
      <Field label="Feed" unit="kg/h">
        <input
          inputmode="decimal"
          value={job.feed}
          on.change={bench.change(it => it.job.feed = value)}
        />
      </Field>
      <Field label="Grinder capacity" unit="kg/h">
        <input
          inputmode="decimal"
          value={job.capacity}
          on.change={bench.change(it => it.job.capacity = value)}
        />
      </Field>
      <Field label="Fineness target" unit="%">
        <input
          inputmode="decimal"
          value={job.target_share}
          on.change={bench.change(it => it.job.target_share = value)}
        />
      </Field>
      <Field label="Finer than" unit="µm">
        <input
          inputmode="numeric"
          value={job.target_size}
          on.change={bench.change(it => it.job.target_size = value)}
        />
      </Field>
      <Field label="Aroma lost per pass" unit="%">
        <input
          inputmode="decimal"
          value={job.aroma_loss}
          on.change={bench.change(it => it.job.aroma_loss = value)}
        />
      </Field>
      <Field label="Dust is finer than" unit="µm">
        <input
          inputmode="numeric"
          value={job.dust_size}
          on.change={bench.change(it => it.job.dust_size = value)}
        />
      </Field>
    </div>
    <p class="hint">
      "Capacity is all that the grinder can take, counting the powder that comes back. "
      "The aroma loss is your own estimate."
    </p>
  </section>
}

view Field(label: Str, unit: Str, children: view()) {
  <label>
    {label}
    <span class="input">
      children()
      <span aria-hidden="true">{unit}</span>
    </span>
  </label>
}
