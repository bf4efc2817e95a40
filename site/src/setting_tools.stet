// The buttons and fields for the setting that's shown.
import icons { Icon }
import ./bench
import ./number_fields { PercentField, RateField }
import ./rename_dialog { RenameDialog }
import ./roster
import ./setting { Setting, max_settings }
import ./sieve_dialog { SieveDialog }
import ./sieve_test { SieveTest }

pub view SettingButtons(setting: Setting) {
  var renaming: Setting? = none
  live settings = bench.mill.settings

  <Controls setting={setting} class="row">
    <button class="ghost small" aria-label="Rename setting" on.click={@renaming = setting}>
      "Rename"
    </button>
    <button
      class="ghost small"
      aria-label="Remove setting"
      disabled={@settings.all.size == 1}
      on.click={bench.change(it => it.settings.remove(setting.id))}
    >
      "Remove"
    </button>
    <button class="small" disabled={@settings.is_full()} on.click={bench.add_setting(setting.id)}>
      if @settings.is_full() {
        "{max_settings} settings at most"
      } else {
        <Icon name={icons.plus}/>
        "Add setting"
      }
    </button>
  </Controls>
  if @renaming is some(renamed) {
    <RenameSetting key={renamed.id} setting={renamed} on.close={@renaming = none}/>
  }
}

pub view SettingTools(setting: Setting) {
  var pasting_for: Setting? = none
  live tested = setting.sieve_test.grind()

  fn use_test(target: Setting, stack: SieveTest) {
    bench.keep_in_loop(:grinder(target.id))
    bench.change(it => it.settings.use_test(target.id, stack))
    @pasting_for = none
  }

  <Controls setting={setting} class="setting-tools">
    <Fields key={setting.id} setting={setting}/>
    <div class="row">
      <button
        class="ghost small"
        disabled={setting.grind == @tested}
        on.click={bench.reshape(:grinder(setting.id), @tested)}
      >
        "Match the test"
      </button>
      <button class="primary small" on.click={@pasting_for = setting}>
        <Icon name={icons.clipboard_paste}/>"Paste sieve weights"
      </button>
    </div>
  </Controls>
  <p class="hint">
    "These and the curve are for " <strong>{setting.name}</strong> ". "
    "Capacity is all that the grinder can take, counting the powder that comes back. "
    "The aroma loss is your own estimate."
  </p>
  if @pasting_for is some(target) {
    <SieveDialog
      setting={target}
      is_gone={is_gone(target)}
      on.accept={use_test(target, value)}
      on.close={@pasting_for = none}
    />
  }
}

// Pressing or typing in any of these keeps the setting shown. It can't wait for the click, since a
// press enters what was being typed elsewhere, which may make another setting the best.
view Controls(setting: Setting, children: view(), ...div) {
  fn keep_shown() { bench.keep_in_loop(:grinder(setting.id)) }

  <div on.pointerdown={keep_shown()} on.input={keep_shown()} ...>children()</div>
}

view Fields(setting: Setting) {
  <label>
    "Grinder capacity"
    <RateField
      label="Grinder capacity"
      rate={setting.capacity}
      on.enter={bench.change(it => it.settings.set_capacity(setting.id, value))}
    />
  </label>
  <label>
    "Aroma lost per pass"
    <PercentField
      label="Aroma lost per pass"
      percent={setting.aroma_loss}
      on.enter={bench.change(it => it.settings.set_aroma_loss(setting.id, value))}
    />
  </label>
}

view RenameSetting(setting: Setting, on.close) {
  var typed = setting.name

  <RenameDialog
    noun="setting"
    typed={edit @typed}
    is_taken={roster.is_taken(bench.mill.settings.all, @typed, setting.id)}
    is_gone={is_gone(setting)}
    on.save={bench.change(it => { _ = it.settings.rename(setting.id, value) })}
    on.close={on.close()}
  />
}

// A new setting may have been given this one's id.
fn is_gone(setting: Setting) -> Bool { bench.mill.settings.find(setting.id)?.name != setting.name }
