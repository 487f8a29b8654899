// Everything that the keeper has recorded. Plans are worked out from this, and are never stored.
import json { Json }
import unicode
import ./show { Show, ShowId }
import ./wardrobe { Costume, CostumeId, Dancer, DancerId, Piece, PieceId }

pub data Register {
  dancers: Map<DancerId, Dancer>,
  costumes: Map<CostumeId, Costume>,
  pieces: Map<PieceId, Piece>,
  shows: Map<ShowId, Show>,
  // Ids are never used again, so nothing new inherits a deleted record's pins or history.
  last_id: Int,
}

pub Register is Json

pub fn Register.new() -> Register {
  Register { dancers: Map(), costumes: Map(), pieces: Map(), shows: Map(), last_id: 0 }
}

pub fn Register.new_id(edit self) -> Int {
  @last_id += 1
  @last_id
}

// Each of these adds a record, or saves it `over` the one that has that id.
pub fn Register.put_dancer(
  edit self,
  take dancer: Dancer,
  over: DancerId? = none,
) -> ignorable DancerId {
  id = over else DancerId(@new_id())
  @dancers[id] = dancer
  id
}

pub fn Register.put_costume(
  edit self,
  take costume: Costume,
  over: CostumeId? = none,
) -> ignorable CostumeId {
  id = over else CostumeId(@new_id())
  @costumes[id] = costume
  id
}

pub fn Register.put_piece(
  edit self,
  take piece: Piece,
  over: PieceId? = none,
) -> ignorable PieceId {
  id = over else PieceId(@new_id())
  @pieces[id] = piece
  id
}

pub fn Register.put_show(edit self, take show: Show, over: ShowId? = none) -> ignorable ShowId {
  id = over else ShowId(@new_id())
  @shows[id] = show
  id
}

// Does nothing if the show has gone, as when another tab has deleted it.
pub fn Register.change_show(edit self, id: ShowId, change: fn(edit Show)) {
  if edit @shows.get(id) is some(show) { change(edit show) }
}

// Removing a record also removes all that refers to it, and leaves every other pin where it is.
pub fn Register.remove_dancer(edit self, id: DancerId) {
  @dancers.retain((other, _) => other != id)
  for _, edit show in @shows {
    show.pins.retain((slot, _) => slot.dancer != id)
    for edit dance in show.dances { dance.cast.retain((dancer, _) => dancer != id) }
  }
}

// Whether a name differs from another only in its case or its spaces.
pub fn is_same_name(one: Str, other: Str) -> Bool {
  unicode.name_key(one) == unicode.name_key(other)
}
