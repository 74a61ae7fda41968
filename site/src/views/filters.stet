// The facets beside the list. The number on each control is how many spots a press on it shows.
import ../audit
import ../browsing
import ../rules/facets { Choice }
import ../rules/kit { Access, Tool }
import ../rules/kitchen { Overall }
import ../rules/machine { Risk, Soil }
import ./settings { MachineSettings }
import ./tags { AccessIcon, RiskIcon, ToolIcon }

const time_limits = [2, 5, 10]

pub view FilterForm() {
  <form aria-label="Filters">
    <p class="hint">"Each number is how many spots you'll see if you press it."</p>
    <fieldset>
      <legend class="eyebrow">"Equipment can be"</legend>
      for access in Access.all {
        <Option
          choice={:access(access)}
          label={access.label}
          is_chosen={audit.overall_access == :same(access)}
          name="access"
        >
          <AccessIcon access={access}/>
        </Option>
      }
      <p class="hint">{meaning(audit.overall_access)}</p>
    </fieldset>
    <fieldset>
      <legend class="eyebrow">"This kitchen"</legend>
      <MachineSettings/>
    </fieldset>
    <fieldset>
      <legend class="eyebrow">"In my bag"</legend>
      for tool in Tool.all { <ToolOption tool={tool}/> }
    </fieldset>
    <fieldset>
      <legend class="eyebrow">"Minutes for a spot"</legend>
      <Option
        choice={:minutes(none)}
        label="Any time"
        is_chosen={browsing.interest.minutes is none}
        name="minutes"
      />
      for limit in time_limits {
        <Option
          choice={:minutes(limit)}
          label="Up to {limit} min"
          is_chosen={browsing.interest.minutes == limit}
          name="minutes"
        />
      }
    </fieldset>
    <fieldset>
      <legend class="eyebrow">"Type of soil"</legend>
      <Option
        choice={:soil(none)}
        label="Any soil"
        is_chosen={browsing.interest.soil is none}
        name="soil"
      />
      for soil in Soil.all {
        <Option
          choice={:soil(soil)}
          label={soil.label}
          is_chosen={browsing.interest.soil == soil}
          name="soil"
        >
          <span class="swatch" data-soil={soil}></span>
        </Option>
      }
    </fieldset>
    <fieldset>
      <legend class="eyebrow">"Illustrative risk"</legend>
      <Option
        choice={:risk(none)}
        label="Any risk"
        is_chosen={browsing.interest.risk is none}
        name="risk"
      />
      for risk in Risk.all {
        <Option
          choice={:risk(risk)}
          label={risk.label}
          is_chosen={browsing.interest.risk == risk}
          name="risk"
        >
          <RiskIcon risk={risk}/>
        </Option>
      }
    </fieldset>
  </form>
}

table meaning(overall: Overall) -> Str {
  :same(:running)  => "Nothing may be stopped."
  :same(:off)      => "Stopped, but still hot or plugged in."
  :same(:isolated) => "Unplugged, drained and cold."
  :mixed           => "These set every machine that's here."
  :no_machines     => "No machine is here."
}

view Option(choice: Choice, label: Str, is_chosen: Bool, name: HtmlName, children: view()) {
  count = browsing.count_for(choice)

  <label class="facet" class.chosen={is_chosen} class.barren={count == 0}>
    <input type="radio" name={name} checked={is_chosen} on.change={browsing.choose(choice)}/>
    children()
    <span class="name">{label}</span>
    <span class="count">" {count}"</span>
  </label>
}

view ToolOption(tool: Tool) {
  is_packed = audit.todays_kitchen.tools.has(tool)
  choice = Choice.tool(tool, not is_packed)

  <label class="facet" class.left-behind={not is_packed}>
    <input type="checkbox" checked={is_packed} on.change={browsing.choose(choice)}/>
    <ToolIcon tool={tool}/>
    <span class="name">{tool.label}</span>
    <span class="hint">
      if is_packed { " without" } else { " with" }
    </span>
    <span class="count">" {browsing.count_for(choice)}"</span>
  </label>
}
