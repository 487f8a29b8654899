// A small company that tests can build up a line at a time.
import time
import ./fit { Body, Measure, Ranges, Span }
import ./keeping
import ./plan { Plan }
import ./planner { plan_show }
import ./register { Register }
import ./report { Report, report_on }
import ./show { Dance, DanceId, Length, Seconds, Show, ShowId, Slot }
import ./wardrobe { Costume, CostumeId, Dancer, DancerId, Kind, Piece, PieceId }

// The day on which a test's clock starts.
pub const today = time.Date { year: 2027, month: 3, day: 1 }

pub data Company { register: Register, show_id: ShowId, costume: CostumeId }

// There's one costume and one show, whose clothes take three minutes to change hands.
pub fn Company.new(
  kinds: List<Kind> = [:skirt],
  matched: List<Kind> = [],
  is_uniform: Bool = false,
) -> Company {
  var register = Register()
  costume = register.put_costume(Costume { name: "Jalisco", kinds, matched, is_uniform })
  show_id = register.put_show(Show { name: "Gala" })
  Company { register, show_id, costume }
}

pub fn Company.show(self) -> Show { @register.shows.get(@show_id) else panic("no show") }

pub fn Company.plan(self) -> Plan { plan_show(@register, @show()) }

pub fn Company.report(self) -> Report { report_on(@register, @show()) }

pub fn Company.dancer(
  edit self,
  name: Str,
  waist: Int,
  wore: List<PieceId> = [],
  chest: Int? = none,
) -> DancerId {
  var body = Body()
  body[:waist] = waist
  if chest is some(size) { body[:chest] = size }
  @register.put_dancer(Dancer { name, body, wore })
}

// A piece has one range, which is for the waist unless it says otherwise, to keep the tests short.
pub fn Company.piece(
  edit self,
  tag: Str,
  low: Int,
  high: Int,
  kind: Kind = :skirt,
  set: Text? = none,
  allowance: Int = 0,
  measure: Measure = :waist,
) -> ignorable PieceId {
  var ranges = Ranges()
  ranges[measure] = Span { low, high }
  @register.put_piece(Piece { tag, kind, costumes: [@costume], set, ranges, allowance })
}

// Adds a dance to the end of the show, which is called "Dance 1" if it's the first, and so on.
pub fn Company.dance(edit self, dancers: [DancerId], pause: Seconds = 30) -> ignorable DanceId {
  @titled("Dance {@show().dances.size + 1}", dancers, pause: pause)
}

// Adds a dance that has a title of its own.
pub fn Company.titled(
  edit self,
  title: Text,
  dancers: [DancerId],
  length: Length = 100,
  pause: Seconds = 30,
) -> ignorable DanceId {
  id = DanceId(@register.new_id())
  cast = Map.of(dancers, dancer => (dancer, @costume))
  @register.shows[@show_id].dances.push(Dance { id, title, length, pause, cast })
  id
}

pub fn Company.pin(edit self, dance: DanceId, dancer: DancerId, piece: PieceId) {
  kind = @register.pieces.get(piece)?.kind else panic("no such piece")
  @register.shows[@show_id].pins[Slot { dance, dancer, costume: @costume, kind }] = piece
}

pub fn Company.record_as_worn(edit self) {
  seen = @report()
  expect keeping.record_as_worn(edit @register, @show_id, seen)
}

// Puts the show aside with this name and date, and opens a new one that has no dances.
pub fn Company.start_another_show(edit self, name: Str, date: time.Date? = none) {
  @register.change_show(@show_id, show => {
    show.name = name
    show.date = date
  })

  @show_id = @register.put_show(Show { name: "Feria" })
}

// Bea is pinned to F-1 and Cata to F-2, and Eva still has a pin for F-1 in that dance. Dora is
// pinned to F-2 in the next, which is held back if the pause is under 3:00.
pub fn with_old_pin(pause: Seconds = 180) -> Company {
  var company = Company()
  (first, second) = (company.piece("F-1", 64, 72), company.piece("F-2", 64, 72))
  (bea, cata) = (company.dancer("Bea", 66), company.dancer("Cata", 66))
  (dora, eva) = (company.dancer("Dora", 66), company.dancer("Eva", 66))
  dance = company.titled("La Negra", [bea, cata], pause: pause)
  company.pin(dance, bea, first)
  company.pin(dance, cata, second)
  company.pin(dance, eva, first)
  company.pin(company.titled("Jarabe", [dora]), dora, second)
  company
}
