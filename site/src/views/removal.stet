// The instructions for taking parts off, which entries and sheets share.
import icons { Icon }
import ../rules/machine { Machine }
import ../rules/reach { kit_for }
import ./tags { ToolIcon }

// What to do before touching any of these parts.
pub view Caution(machine: Machine, parts: [Size]) {
  access = kit_for(machine, parts).access

  <p class="caution">
    <Icon name={icons.triangle_alert}/>
    <span>
      if access != :running { <b>"First have the machine {access.phrase}. "</b> }
      {machine.caution}
    </span>
  </p>
}

// One part's instruction, under the number that it has on the drawing.
pub view Removal(machine: Machine, position: Size) {
  part = machine.parts[position]

  <li class="step removal">
    <span class="part-number">"{position + 1}"</span>
    <div>
      <strong>{part.name}</strong>
      for tool in part.tools {
        <span class="tag"><ToolIcon tool={tool}/>" {tool.label}"</span>
      }
      <p>{part.removal}</p>
    </div>
  </li>
}
