import ./company { Company }
import ./sewing { sewing_for }
import ./wardrobe { DancerId, Piece }

fn list_for(company: Company) -> Worklist {
  Worklist(company.register, company.show(), company.plan())
}

fn sewn(company: Company, id: PieceId, dancer: DancerId) -> Sewing {
  body = company.register.dancers[dancer].body
  sewing_for(id, company.register.pieces[id], body) else panic("there's enough allowance")
}

test "a ticket that fills a gap is taken, but not with a piece twice, or one that nobody needs" {
  var company = Company()
  skirt = company.piece("skirt", 60, 70, allowance: 4)
  hat = company.piece("hat", 60, 70, kind: :hat, allowance: 4)
  ana = company.dancer("Ana", 72)
  company.dance([ana])
  (good, needless) = (sewn(company, skirt, ana), sewn(company, hat, ana))

  var list = list_for(company)
  expect not list.offer([]) and not list.offer([good, good]) and not list.offer([good, needless])
  expect list.offer([good]) and not list.offer([good])
  expect list.tickets == [Alteration { pieces: [good], fills: [0] }]
}

test "a ticket is refused if it counts on allowance that the piece hasn't got" {
  var company = Company()
  skirt = company.piece("skirt", 60, 70, allowance: 4)
  ana = company.dancer("Ana", 72)
  company.dance([ana])
  hopeful = sewn(company, skirt, ana)
  company.register.pieces[skirt].allowance = 1

  var list = list_for(company)
  expect list.filled_by([hopeful]) == [0] and not list.offer([hopeful])
}

test "a ticket is refused if it takes a piece from someone, or spoils it for its pin" {
  var company = Company()
  skirt = company.piece("hers", 66, 70, allowance: 5)
  (ana, bea) = (company.dancer("Ana", 66), company.dancer("Bea", 72))
  dance = company.dance([ana], pause: 600)
  if each(false, true) { company.pin(dance, ana, skirt) }
  company.dance([bea])

  var list = list_for(company)
  expect not list.offer([sewn(company, skirt, bea)]) and list.tickets.is_empty()
}

test "marking a ticket as done twice only sews it once, and leaves a changed piece alone" {
  var company = Company()
  skirt = company.piece("skirt", 60, 70, allowance: 4)
  ana = company.dancer("Ana", 72)
  ticket = Alteration { pieces: [sewn(company, skirt, ana)], fills: [0] }
  mark_done(edit company.register, ticket)
  expect company.register.pieces[skirt].allowance == 2

  company.register.pieces[skirt].tag = "renamed"
  mark_done(edit company.register, ticket)
  expect company.register.pieces[skirt] == Piece { ..ticket.pieces[0].after, tag: "renamed" }
}
