// The company's dancers, and their measurements.
import fields
import icons { Icon }
import extra/data_table
import ../app { Layout }
import ../rules/wardrobe { Dancer, DancerId }
import ../store
import ./dancer_form { DancerForm }

data Row {
  id: Int,
  name: Text,
  height: Int?,
  chest: Int?,
  waist: Int?,
  hips: Int?,
  head: Int?,
  dances: Int,
  gaps: Int,
}

Row is fields.Fields

const columns = [
  data_table.column("name", "Name"),
  data_table.column("height", "Height", numeric: true),
  data_table.column("chest", "Chest", numeric: true),
  data_table.column("waist", "Waist", numeric: true),
  data_table.column("hips", "Hips", numeric: true),
  data_table.column("head", "Head", numeric: true),
  data_table.column("dances", "Dances", numeric: true, searchable: false),
  data_table.column("gaps", "Gaps", numeric: true, searchable: false),
]

fn row_for(id: DancerId, dancer: Dancer) -> Row {
  Row {
    id: Int(id),
    name: dancer.name,
    height: dancer.body.get(:height),
    chest: dancer.body.get(:chest),
    waist: dancer.body.get(:waist),
    hips: dancer.body.get(:hips),
    head: dancer.body.get(:head),
    dances: store.show.dances.count(dance => dance.cast.has(id)),
    gaps: store.report.gaps.count(gap => store.report.plan.needs[gap.at].slot.dancer == id),
  }
}

// The id is none while a new dancer is being entered.
data Editing { id: DancerId? }

view DancerScreen() at "/dancers" in Layout {
  var editing: Editing? = none
  live rows = store.register.dancers.map((id, dancer) => row_for(id, dancer))
  live table =
    data_table.table(@rows, row => "{row.id}", columns, default_sort: "name", is_paged: false)

  <title>"Dancers · Vestuario"</title>
  <header>
    <hgroup>
      <h1>"Dancers"</h1>
      <p>"Measurements are in centimeters. Dances and gaps are for the show that's open."</p>
    </hgroup>
    <button class="primary" on.click={@editing = Editing { id: none }}>
      <Icon name={icons.plus}/>"Add dancer"
    </button>
  </header>
  <data_table.DataTable table={@table} label="Dancers" empty="There are no dancers yet.">
    view cell(row, field) {
      match field {
        "name" => <button
          class="link row-link"
          on.click={@editing = Editing { id: DancerId(row.id) }}
        >
          {row.name}
        </button>
        "gaps" => if row.gaps > 0 {
          <span class="badge danger">{row.gaps}</span>
        } else {
          <span class="muted">"0"</span>
        }
        else => "{@table.cell_text(row, field)}"
      }
    }
  </data_table.DataTable>
  if @editing is some(editing) {
    <DancerForm key={editing.id} id={editing.id} on.close={@editing = none}/>
  }
}
