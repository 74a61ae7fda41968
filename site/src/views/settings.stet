// Each machine's own setting, as a row of four choices with their counts.
import ../audit
import ../browsing
import ../catalog
import ../rules/kitchen { Setting }
import ../rules/machine { Machine }

const settings: List<Setting> = [:absent, :here(:running), :here(:off), :here(:isolated)]

pub view MachineSettings() {
  <div class="machine-row headings" aria-hidden="true">
    <span></span>
    for setting in settings key setting.label() { <span>{setting.label()}</span> }
  </div>
  for machine in catalog.machines {
    <div class="machine-row" role="radiogroup" aria-label={machine.name}>
      <span class="machine-name">{machine.name}</span>
      for setting in settings key setting.label() { <Cell machine={machine} setting={setting}/> }
    </div>
  }
}

view Cell(machine: Machine, setting: Setting) {
  count = browsing.count_for(:setting(machine.id, setting))

  <label class="setting">
    <input
      type="radio"
      class="unseen-radio"
      name="setting-{machine.id}"
      checked={audit.todays_kitchen.setting_of(machine.id) == setting}
      on.change={browsing.choose(:setting(machine.id, setting))}
    />
    <span class="sr-only">"{machine.name}: {setting.label()}"</span>
    <span class="count">" {count}"</span>
  </label>
}
