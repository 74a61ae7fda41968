// The instruction for taking one part off, under the number that it has on the drawing.
import ../rules/machine { Machine }
import ./tags { ToolIcon }

pub view Removal(machine: Machine, position: Size) {
  part = machine.parts[position]

  <li class="step removal">
    <span class="part-number">"{position + 1}"</span>
    <div>
      <strong>{part.name}</strong>
      for tool in part.tools {
        <span class="tag"><ToolIcon tool={tool}/>" {tool.label}"</span>
      }
      <p>{part.removal}</p>
    </div>
  </li>
}
