import ./company { Company }
import ./show { Seconds }
import ./wardrobe { Costume }

// Ana wore F-1 and Bea F-2, which fit them both.
fn pair() -> (Company, Trade) {
  var company = Company()
  (first, second) = (company.piece("F-1", 64, 72), company.piece("F-2", 64, 72))
  (one, other) =
    (company.dancer("Ana", 66, wore: [first]), company.dancer("Bea", 71, wore: [second]))
  (company, Trade { one, other, costume: company.costume })
}

test "a dancer's partners are the others in her costume" {
  var (company, trade) = pair()
  cata = company.dancer("Cata", 66)
  company.dance([trade.one, cata, trade.other])

  var dance = copy company.show().dances[0]
  dance.cast[cata] = company.register.put_costume(Costume { name: "Veracruz" })
  expect partners_in(dance, trade.one) == [trade.other] and partners_in(dance, cata) == []
}

test "pins are exchanged where both dance, and those that aren't in use stay" {
  var (company, trade) = pair()
  (ana, bea, pieces) = (trade.one, trade.other, company.register.pieces.keys())
  (both, alone) = (company.dance([ana, bea], pause: 180), company.dance([ana]))
  company.pin(alone, bea, pieces[1])
  company.pin(both, ana, company.piece("S-1", 64, 72, kind: :hat))

  pins = traded(company.report(), trade).pins
  company.pin(both, ana, pieces[1])
  company.pin(both, bea, pieces[0])
  company.pin(alone, ana, pieces[0])
  expect pins == company.show().pins
}

test "a piece that can't go to its new wearer is listed once, with each reason" {
  var (company, trade) = pair()
  piece = company.register.pieces.keys()[0]
  for _ in 0..2 {
    company.pin(company.dance([trade.one, trade.other]), trade.one, piece)
  }

  expect refusal_for(company.report(), trade) is none

  company.register.dancers[trade.other].body[:waist] = 73
  company.register.pieces[piece].is_in_repair = true
  company.register.pieces[piece].costumes = []
  flaws: List<Flaw> = [:other_costume, :misfit(:off(:waist, 1)), :in_repair]
  expect refusal_for(company.report(), trade)
    == :unsuitable([Unsuitable { dancer: trade.other, piece, flaws }])
}

test "a doubtful pin stops nothing if it's a third dancer's, or if its piece fits the new wearer" {
  var (company, trade) = pair()
  cata = company.dancer("Cata", 90)
  dance = company.dance([trade.one, trade.other, cata])
  company.pin(dance, cata, company.piece("F-3", 64, 72))
  company.pin(dance, trade.one, company.piece("F-4", 70, 72))
  expect company.report().doubtful_pins().size == 2
  expect refusal_for(company.report(), trade) is none
}

test "a piece that one of them keeps on for another dance needs the changing time" {
  var (company, trade) = pair()
  pause: Seconds = each(179, 180)
  casts: List<List<DancerId>> = [[trade.other, trade.one], [trade.one]]
  is_alone_first = each(true, false)
  for cast in if is_alone_first { casts.reversed() } else { casts } {
    company.dance(cast, pause: pause)
  }

  piece = company.register.pieces.keys()[0]
  (from, to) = (0, if is_alone_first { 1 } else { 2 })
  late = Refusal.too_quick(MissedHandover { piece, from, to, seconds: 179, needed: 180 })
  expect refusal_for(company.report(), trade) == if pause == 179 { some(late) } else { none }
}

test "dancers who share no dance in the costume can't trade" {
  var (company, trade) = pair()
  for dancer in [trade.one, trade.other] { company.dance([dancer]) }
  expect refusal_for(company.report(), trade) == :apart
}
