// A show's order of dances, its clock, and the assignments that the keeper has pinned.
import time
import ./wardrobe { CostumeId, DancerId, Kind, PieceId }

pub type ShowId = distinct Int
pub type DanceId = distinct Int

pub const max_seconds = 24 * 60 * 60

pub type Seconds = Int where 0 <= it <= max_seconds
pub type Length = Int where 1 <= it <= max_seconds

pub data Dance {
  key id: DanceId,
  title: Text,
  length: Length,
  // The time until the next dance begins. An intermission is a long pause.
  pause: Seconds = 30,
  cast: Map<DancerId, CostumeId> = Map(),
}

// The place for one piece: one dancer's skirt in one dance, say.
pub data Slot { dance: DanceId, dancer: DancerId, costume: CostumeId, kind: Kind }

// The least time between one dancer leaving the stage in a piece and another entering in it.
pub data ChangingTime { clothes: Seconds = 180, accessories: Seconds = 45 }

pub fn ChangingTime.of(self, kind: Kind) -> Seconds {
  if kind.is_accessory { @accessories } else { @clothes }
}

pub data Show {
  name: Text,
  date: time.Date? = none,
  changing_time: ChangingTime = ChangingTime {},
  dances: List<Dance> = [],
  pins: Map<Slot, PieceId> = Map(),
}

// When the dance at `position` begins, in seconds from the curtain.
pub fn Show.start_of(self, position: Size) -> Int {
  require position <= @dances.size

  @dances[..position].sum(dance => Int(dance.length) + dance.pause)
}

// The pause after the last dance isn't part of the show.
pub fn Show.running_time(self) -> Int { @start_of(@dances.size) - (@dances.last()?.pause else 0) }

// Replaces the dance that has this id, or else adds it at the end. A dancer who is taken out of the
// cast keeps their pins, which apply again if they're put back.
pub fn Show.put_dance(edit self, take dance: Dance) {
  claim identical(@pins, old @pins)
  claim @dances.has(dance)
  claim every at, other in old @dances { other.id == dance.id or @dances.get(at) == other }

  match @dances.find_where(it => it.id == dance.id) {
    some(position) => @dances[position] = dance
    none => @dances.push(dance)
  }
}

pub fn Show.remove_dance(edit self, id: DanceId) {
  claim every slot, piece in old @pins { slot.dance == id or @pins.get(slot) == piece }
  claim @dances == (old @dances).filter(dance => dance.id != id)

  @dances.retain(dance => dance.id != id)
  @pins.retain((slot, _) => slot.dance != id)
}

pub fn Show.unpin(edit self, slot: Slot) {
  claim every other: Slot {
    @pins.get(other) == if other == slot { none } else { (old @pins).get(other) }
  }

  @pins.retain((other, _) => other != slot)
}

test "the clock counts dances and the pauses between them" {
  show = Show {
    name: "Gala",
    dances: [
      Dance { id: DanceId(1), title: "La Negra", length: 200, pause: 40 },
      Dance { id: DanceId(2), title: "La Bamba", length: 100, pause: 900 },
    ],
  }

  expect show.start_of(0) == 0 and show.start_of(1) == 240
  expect show.running_time() == 340
  expect Show { name: "Empty" }.running_time() == 0
}
