import ./catalog
import ./views/figure { Figure, Pose, Stencils, plate_of }

view Page() {
  <Stencils/>
  <main class="flow">
    <h1>"Where Kitchen Grime Hides"</h1>
    for machine in catalog.machines {
      drawn = plate_of(machine.id)
      all = List.filled_by(machine.parts.size, part => Size(part))
      <div class="columns">
        <Figure
          drawn={drawn}
          pose={Pose { soiled: machine.spots }}
          frame={drawn.frame(all)}
          label={machine.name}
        />
        <Figure
          drawn={drawn}
          pose={Pose { off: all, lit: all, soiled: machine.spots }}
          frame={drawn.frame(all)}
          label="{machine.name}, exploded"
        />
      </div>
    }
  </main>
}
