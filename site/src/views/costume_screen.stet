// The costumes of each region, and how many pieces the wardrobe has for them.
import icons { Icon }
import ../app { Layout }
import ../rules/wardrobe { Costume, CostumeId, Kind, Piece }
import ../store
import ./costume_form { CostumeForm }
import ./figure { Figure, Layer }
import ./words

// The id is none for a new costume.
data Editing { id: CostumeId?, costume: Costume }

view CostumeScreen() at "/costumes" in Layout {
  var editing: Editing? = none

  <title>"Costumes · Vestuario"</title>
  <header>
    <hgroup>
      <h1>"Costumes"</h1>
      <p>"What each region's dress is made up of, and which of its pieces have to match."</p>
    </hgroup>
    <button
      class="primary"
      on.click={@editing = Editing { id: none, costume: Costume { name: "" } }}
    >
      <Icon name={icons.plus}/>"Add costume"
    </button>
  </header>
  if store.register.costumes.is_empty() { <p class="empty">"There are no costumes yet."</p> }
  <div class="costumes">
    for id, costume in store.register.costumes key id {
      <CostumeCard id={id} costume={costume} on.edit={@editing = Editing { id, costume }}/>
    }
  </div>
  if @editing is some(editing) {
    <CostumeForm
      key={editing.id}
      id={editing.id}
      start={editing.costume}
      on.close={@editing = none}
    />
  }
}

fn stock_of(id: CostumeId, kind: Kind) -> List<Piece> {
  store.register.pieces.values().filter(piece => piece.kind == kind and piece.costumes.has(id))
}

view CostumeCard(id: CostumeId, costume: Costume, on.edit) {
  <div class="card costume">
    <div class="portrait">
      <Figure
        layers={costume.layers().map(kind => Layer { kind, dye: stock_of(id, kind).first()?.dye })}
      />
    </div>
    <div class="about">
      <h2>{costume.name}</h2>
      <ul>
        for kind in costume.layers() key kind {
          count = stock_of(id, kind).size
          <li><span>{kind.label}</span>" "<b class.danger={count == 0}>{count}</b></li>
        }
      </ul>
      <small class="muted">{matching_note(costume)}</small>
      <button class="small" aria-label="Edit {costume.name}" on.click={on.edit()}>
        <Icon name={icons.pencil}/>"Edit"
      </button>
    </div>
  </div>
}

fn matching_note(costume: Costume) -> Text {
  matched = costume.layers().filter(kind => costume.matched.has(kind)).map(kind => words.noun(kind))
  if matched.is_empty() { return "Nothing has to match." }

  "One set for {if costume.is_uniform { "the whole line's" } else { "each dancer's" }} {words.listed(matched)}."
}
