// Every piece in the wardrobe.
import fields
import icons { Icon }
import extra/data_table
import ../app { Layout }
import ../rules/wardrobe { Dye, Piece, PieceId }
import ../store
import ./piece_form { PieceForm }
import ./swatch { Swatch }
import ./words

data Row {
  id: Int,
  tag: Text,
  dye: Dye,
  kind: Text,
  costumes: Text,
  set: Text,
  fits: Text,
  worn_by: Text,
}

Row is fields.Fields

const columns = [
  data_table.column("tag", "Tag", width: 110),
  data_table.column("kind", "Kind", filter: true, width: 100),
  data_table.column("costumes", "Worn with"),
  data_table.column("set", "Set", filter: true, width: 130),
  data_table.column("fits", "Fits", sortable: false, width: 320),
  data_table.column("worn_by", "In this show"),
  data_table.actions_column("Copy"),
]

fn row_for(id: PieceId, piece: Piece) -> Row {
  var wearers = Set<Text>()
  for at, given in store.report.plan.given {
    if given == id { wearers.add(store.report.dancer_at(at)) }
  }

  if piece.is_in_repair { wearers.add("In repair") }
  Row {
    id: Int(id),
    tag: piece.tag,
    dye: piece.dye,
    kind: piece.kind.label,
    costumes: piece.costumes.filter_map(it => store.register.costumes.get(it)?.name).join(", "),
    set: piece.set else "",
    fits: words.ranges_text(piece.ranges),
    worn_by: wearers.map(name => name).join(", "),
  }
}

// The id is none for a new piece, which may start as a copy of another.
data Editing { id: PieceId?, piece: Piece }

view PieceScreen() at "/pieces" in Layout {
  var editing: Editing? = none
  live rows = store.register.pieces.map((id, piece) => row_for(id, piece))
  live table = data_table.table(@rows, row => "{row.id}", columns, default_sort: "tag")

  fn open(id: PieceId) { @editing = Editing { id, piece: store.register.pieces[id] } }

  fn open_copy(id: PieceId) {
    piece = store.register.pieces[id]
    tag = store.register.tag_like(piece.tag)
    @editing = Editing { id: none, piece: Piece { ..piece, tag, is_in_repair: false } }
  }

  <title>"Pieces · Vestuario"</title>
  <header>
    <hgroup>
      <h1>"Pieces"</h1>
      <p>"Each garment, with the sizes that it adjusts to and the set that it belongs to."</p>
    </hgroup>
    <button
      class="primary"
      on.click={@editing = Editing { id: none, piece: Piece { tag: "", kind: :skirt } }}
    >
      <Icon name={icons.plus}/>"Add piece"
    </button>
  </header>
  <data_table.DataTable class="wraps" table={@table} label="Pieces" empty="The wardrobe is empty.">
    view cell(row, field) {
      match field {
        "tag" => {
          <Swatch dye={row.dye}/>" "
          <button class="link row-link" on.click={open(PieceId(row.id))}>{row.tag}</button>
        }
        "actions" => <button
          class="ghost icon small"
          aria-label="Copy {row.tag}"
          data-tip="Add one like this"
          on.click={open_copy(PieceId(row.id))}
        >
          <Icon name={icons.copy_plus}/>
        </button>
        else => "{@table.cell_text(row, field)}"
      }
    }
  </data_table.DataTable>
  if @editing is some(editing) {
    <PieceForm key={editing.id} id={editing.id} start={editing.piece} on.close={@editing = none}/>
  }
}
