// The small labels that say what a spot holds and what it takes.
import icons { Icon }
import ../rules/kit { Access, Kit, Tool }
import ../rules/machine { Machine, Risk, Soil, Spot }
import ../rules/reach { kit_for }

// Lucide has no screwdriver, seal pick or step stool, so those are drawn in its style.
pub view ToolIcon(tool: Tool) {
  match tool {
    :screwdriver => <OwnIcon path="M3 21l1-3 2 2zM5 19l8-8M10.5 8.5l5 5M11.5 9.5l6-6a2.1 2.1 0 0 1 3 3l-6 6"/>
    :hex_keys => <Icon name={icons.hexagon}/>
    :wrench => <Icon name={icons.wrench}/>
    :pick => <OwnIcon path="M3 19l8-8 2 2-8 8zM12 12l7-4a3 3 0 1 0-4-4"/>
    :gloves => <Icon name={icons.hand}/>
    :stool => <OwnIcon path="M6 5h12M8 5 4 21M16 5l4 16M6.5 11h11M5.5 16h13"/>
  }
}

view OwnIcon(path: Str) {
  <svg class="own-icon" viewBox="0 0 24 24" aria-hidden="true"><path d={path}/></svg>
}

pub view AccessIcon(access: Access) {
  match access {
    :running => <Icon name={icons.flame}/>
    :off => <Icon name={icons.power}/>
    :isolated => <Icon name={icons.lock}/>
  }
}

pub view RiskIcon(risk: Risk) {
  match risk {
    :high => <Icon name={icons.chevrons_up}/>
    :medium => <Icon name={icons.equal}/>
    :low => <Icon name={icons.chevron_down}/>
  }
}

pub view RiskTag(risk: Risk) {
  <span class="tag risk" data-risk={risk}><RiskIcon risk={risk}/>"{risk.label} risk"</span>
}

view SoilTag(soil: Soil) {
  <li class="tag"><span class="swatch" data-soil={soil}></span>{soil.label}</li>
}

pub view MinutesTag(minutes: Int) {
  <li class="tag"><Icon name={icons.timer}/>"{minutes} min"</li>
}

pub view KitTags(needed: Kit) {
  <li class="tag"><AccessIcon access={needed.access}/>{needed.access.label}</li>
  for tool in needed.tools {
    <li class="tag"><ToolIcon tool={tool}/>{tool.label}</li>
  }
}

pub view SpotTags(machine: Machine, spot: Spot) {
  <ul class="tags">
    <li class="tag"><RiskTag risk={spot.risk}/></li>
    <SoilTag soil={spot.soil}/>
    <MinutesTag minutes={machine.minutes_for(spot)}/>
    <KitTags needed={kit_for(machine, machine.way_to(spot))}/>
  </ul>
}
