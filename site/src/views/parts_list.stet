// The key to a machine's numbered parts: what covers each, and what it takes to get it off.
import fields
import extra/data_table
import ../audit
import ../rules/machine { Machine }
import ../rules/reach { is_removable, kit_for }
import ../words
import ./tags { KitTags }

data PartRow { number: Int, name: Text, beneath: Text, minutes: Int }
PartRow is fields.Fields

fn row_for(machine: Machine, position: Int) -> PartRow {
  var covers = List<Text>()
  for upper in 0..position {
    if machine.covers(upper, position) { covers.push("{upper + 1}") }
  }

  part = machine.parts[position]
  PartRow {
    number: position + 1,
    name: part.name,
    beneath: covers.join(", "),
    minutes: part.minutes,
  }
}

pub view PartsList(machine: Machine) {
  live columns = [
    data_table.column("number", "No.", sortable: false),
    data_table.column("name", "Part", sortable: false, cell_class: "wrap"),
    data_table.column("beneath", "Under", sortable: false),
    data_table.column("takes", "Takes", cell_class: "wrap", has_data: false),
    data_table.column("minutes", "Min", sortable: false),
  ]

  live rows = List.filled_by(machine.parts.size, position => row_for(machine, position))
  live table = data_table.table(@rows, row => row.name, @columns)

  <data_table.Table table={@table} label="Parts" class="parts-list" cards={false}>
    view cell(row, field) {
      if field == "takes" {
        <Takes machine={machine} position={row.number - 1}/>
      } else {
        "{@table.cell_text(row, field)}"
      }
    }
  </data_table.Table>
}

view Takes(machine: Machine, position: Size) {
  if is_removable(machine, position, audit.todays_kitchen) {
    <ul class="tags"><KitTags needed={kit_for(machine, [position])}/></ul>
  } else {
    <p class="lacking">
      {words.refusal(machine, machine.way_through(position), audit.todays_kitchen)}
    </p>
  }
}
