// Everything that the keeper has recorded. Plans are worked out from this, and are never stored.
import json { Json }
import unicode
import ./show { Show, ShowId }
import ./wardrobe { Costume, CostumeId, Dancer, DancerId, Piece, PieceId }

pub data Register {
  dancers: Map<DancerId, Dancer>,
  costumes: Map<CostumeId, Costume>,
  pieces: Map<PieceId, Piece>,
  shows: Map<ShowId, Show>,
  // An id isn't used again until the whole register is replaced, so nothing new inherits a past.
  last_id: Int,
  // Whether the page should still say that this company is made up.
  is_sample: Bool = false,
}

pub Register is Json

pub fn Register.new() -> Register {
  Register { dancers: Map(), costumes: Map(), pieces: Map(), shows: Map(), last_id: 0 }
}

// Whether nothing has changed. Ask this, and not `==`, which leaves out the order of a Map. The
// order of a cast or of the pieces can decide who wears what.
pub fn Register.is_same_as(self, other: Register) -> Bool {
  claim if result { self == other }
  claim if identical(self, other) { result }

  self == other and @orders() == other.orders()
}

// The ids in each list of records, and in each cast.
fn Register.orders(self) -> List<List<Int>> {
  records = [
    @dancers.map((id, _) => Int(id)),
    @costumes.map((id, _) => Int(id)),
    @pieces.map((id, _) => Int(id)),
    @shows.map((id, _) => Int(id)),
  ]

  dances = @shows.values().flat_map(show => show.dances)
  records.list() + dances.map(dance => dance.cast.map((id, _) => Int(id)))
}

pub fn Register.new_id(edit self) -> Int {
  @last_id += 1
  @last_id
}

// Each of these adds a record, or saves it `over` the one that has that id.
pub fn Register.put_dancer(
  edit self,
  take dancer: Dancer,
  over: DancerId? = none,
) -> ignorable DancerId {
  id = over else DancerId(@new_id())
  @dancers[id] = dancer
  id
}

pub fn Register.put_costume(
  edit self,
  take costume: Costume,
  over: CostumeId? = none,
) -> ignorable CostumeId {
  id = over else CostumeId(@new_id())
  @costumes[id] = costume
  id
}

pub fn Register.put_piece(
  edit self,
  take piece: Piece,
  over: PieceId? = none,
) -> ignorable PieceId {
  id = over else PieceId(@new_id())
  @pieces[id] = piece
  id
}

pub fn Register.put_show(edit self, take show: Show, over: ShowId? = none) -> ignorable ShowId {
  id = over else ShowId(@new_id())
  @shows[id] = show
  id
}

// Does nothing if the show has gone, as when another tab has deleted it.
pub fn Register.change_show(edit self, id: ShowId, change: fn(edit Show)) {
  if edit @shows.get(id) is some(show) { change(edit show) }
}

// Removing a record also removes all that refers to it, and leaves every other pin where it is.
pub fn Register.remove_dancer(edit self, id: DancerId) {
  claim every show_id, before in old @shows {
    every slot, piece in before.pins {
      @shows.get(show_id) is some(after)
        and after.pins.get(slot) == if slot.dancer == id { none } else { some(piece) }
    }
  }

  @dancers.retain((other, _) => other != id)
  for _, edit show in @shows {
    show.pins.retain((slot, _) => slot.dancer != id)
    for edit dance in show.dances { dance.cast.retain((dancer, _) => dancer != id) }
  }
}

pub fn Register.remove_piece(edit self, id: PieceId) {
  claim every show_id, before in old @shows {
    every slot, piece in before.pins {
      @shows.get(show_id) is some(after)
        and after.pins.get(slot) == if piece == id { none } else { some(piece) }
    }
  }

  @pieces.retain((other, _) => other != id)
  for _, edit show in @shows { show.pins.retain((_, piece) => piece != id) }
  for _, edit dancer in @dancers { dancer.set_history(dancer.wore.filter(piece => piece != id)) }
}

pub fn Register.remove_costume(edit self, id: CostumeId) {
  claim every show_id, before in old @shows {
    every slot, piece in before.pins {
      @shows.get(show_id) is some(after)
        and after.pins.get(slot) == if slot.costume == id { none } else { some(piece) }
    }
  }

  @costumes.retain((other, _) => other != id)
  for _, edit piece in @pieces { piece.costumes.retain(costume => costume != id) }
  for _, edit show in @shows {
    show.pins.retain((slot, _) => slot.costume != id)
    for edit dance in show.dances { dance.cast.retain((_, costume) => costume != id) }
  }
}

// Drops all that refers to a record that has gone, as deleting it would have, and raises the last
// id past every record. A form that was open during another tab's change can make either necessary.
pub fn Register.mend(edit self) {
  claim every show_id, before in old @shows {
    every slot, piece in before.pins {
      if (old @dancers).has(slot.dancer)
          and (old @costumes).has(slot.costume)
          and (old @pieces).get(piece)?.kind == slot.kind {
        @shows.get(show_id) is some(after) and after.pins.get(slot) == piece
      }
    }
  }

  @last_id = max(@last_id, @highest_id())
  for _, edit dancer in @dancers {
    dancer.set_history(dancer.wore.filter(id => @pieces.has(id)))
  }

  for _, edit piece in @pieces { piece.costumes.retain(id => @costumes.has(id)) }
  for _, edit show in @shows {
    show.pins.retain((slot, id) => {
      @dancers.has(slot.dancer)
        and @costumes.has(slot.costume)
        and @pieces.get(id)?.kind == slot.kind
    })

    for edit dance in show.dances {
      dance.cast.retain((dancer, costume) => @dancers.has(dancer) and @costumes.has(costume))
    }
  }
}

fn Register.highest_id(self) -> Int {
  ids = @dancers.map((id, _) => Int(id))
    + @costumes.map((id, _) => Int(id))
    + @pieces.map((id, _) => Int(id))
    + @shows.map((id, _) => Int(id))
    + @shows.values().flat_map(show => show.dances.map(dance => Int(dance.id)))
  ids.max() else 0
}

pub fn Register.set_names(self) -> List<Text> {
  Set.of(@pieces.values().filter_map(piece => piece.set)).map(name => name)
}

// The set that a typed name means. "rosa " joins the set "Rosa", and doesn't start a second one.
pub fn Register.set_called(self, typed: Str) -> Text? {
  name: Text = unicode.trim(typed)
  if name.is_empty() { return none }
  @set_names().first_where(known => is_same_name(known, name)) else name
}

// A free tag for a copy, such as "JF-7" for "JF-2".
pub fn Register.tag_like(self, tag: Str) -> Text {
  stem = if tag.cut_last('-') is (before, some(after)) and after.parse_digits(10) is not none {
    before
  } else {
    tag
  }

  var number = 2
  while @pieces.any((_, piece) => is_same_name(piece.tag, "{stem}-{number}")) { number += 1 }
  "{stem}-{number}"
}

// Whether a name differs from another only in its case or its spaces.
pub fn is_same_name(one: Str, other: Str) -> Bool {
  unicode.name_key(one) == unicode.name_key(other)
}
