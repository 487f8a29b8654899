// All that a rack card says, and nothing else, so that two cards read alike just when they're
// equal.
import time
import ./gaps { Flaw }
import ./racks { Entrance, Rack }
import ./report { Report }
import ./wardrobe { DancerId, Dye, Kind, Piece }

pub data Label { tag: Text, kind: Kind, dye: Dye }

// Who wears a piece next, and in which dance.
pub data Receiver { name: Text, title: Text }

// `label` is none for a gap.
pub data Item {
  key kind: Kind,
  label: Label?,
  flaws: List<Flaw>,
  giver: Text?,
  receiver: Receiver?,
}

// `quick_change` is the seconds that the dancer has, if that's too few.
pub data Appearance { key start: Int, title: Text, quick_change: Int?, items: List<Item> }

pub data Card {
  key dancer: DancerId,
  name: Text,
  show: Text,
  date: time.Date?,
  hangers: List<Label>,
  appearances: List<Appearance>,
}

// There's a card for each dancer who has anything to wear.
pub fn cards_in(report: Report) -> List<Card> {
  report.register.dancers.keys().filter_map(id => card_for(report, try report.rack_for(id)))
}

fn card_for(report: Report, rack: Rack) -> Card {
  Card {
    dancer: rack.dancer,
    name: report.register.dancers[rack.dancer].name,
    show: report.show.name,
    date: report.show.date,
    hangers: rack.hangers.map(id => label_of(report.register.pieces[id])),
    appearances: rack.entrances.map(entrance => appearance_for(report, entrance)),
  }
}

fn label_of(piece: Piece) -> Label { Label { tag: piece.tag, kind: piece.kind, dye: piece.dye } }

fn appearance_for(report: Report, entrance: Entrance) -> Appearance {
  position = entrance.outfit.position
  Appearance {
    start: report.show.start_of(position),
    title: report.show.dances[position].title,
    quick_change: if entrance.change is some(it) and it.is_rushed() { it.seconds } else { none },
    items: entrance.outfit.needs.map(at => item_at(report, at)),
  }
}

fn item_at(report: Report, at: Size) -> Item {
  from = report.handovers.first_where(it => it.to == at)?.from
  to = report.handovers.first_where(it => it.from == at)?.to
  Item {
    kind: report.plan.needs[at].slot.kind,
    label: report.piece_at(at).map(piece => label_of(piece)),
    flaws: report.flaws_at(at),
    giver: from.map(it => report.dancer_at(it)),
    receiver: to.map(it => Receiver { name: report.dancer_at(it), title: report.dance_at(it) }),
  }
}
