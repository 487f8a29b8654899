// Everything that the keeper has recorded. Plans are worked out from this, and are never stored.
import json { Json }
import ./show { Show, ShowId }
import ./wardrobe { Costume, CostumeId, Dancer, DancerId, Piece, PieceId }

pub data Register {
  dancers: Map<DancerId, Dancer>,
  costumes: Map<CostumeId, Costume>,
  pieces: Map<PieceId, Piece>,
  shows: Map<ShowId, Show>,
  // Ids are never used again, so nothing new inherits a deleted record's pins or history.
  last_id: Int,
}

pub Register is Json

pub fn Register.new() -> Register {
  Register { dancers: Map(), costumes: Map(), pieces: Map(), shows: Map(), last_id: 0 }
}

pub fn Register.new_id(edit self) -> Int {
  @last_id += 1
  @last_id
}

pub fn Register.add_dancer(edit self, take dancer: Dancer) -> ignorable DancerId {
  id = DancerId(@new_id())
  @dancers[id] = dancer
  id
}

pub fn Register.add_costume(edit self, take costume: Costume) -> ignorable CostumeId {
  id = CostumeId(@new_id())
  @costumes[id] = costume
  id
}

pub fn Register.add_piece(edit self, take piece: Piece) -> ignorable PieceId {
  id = PieceId(@new_id())
  @pieces[id] = piece
  id
}

pub fn Register.add_show(edit self, take show: Show) -> ignorable ShowId {
  id = ShowId(@new_id())
  @shows[id] = show
  id
}

// Does nothing if the show has gone, as when another tab has deleted it.
pub fn Register.change_show(edit self, id: ShowId, change: fn(edit Show)) {
  if edit @shows.get(id) is some(show) { change(edit show) }
}
