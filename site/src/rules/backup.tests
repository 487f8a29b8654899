import ./company { Company }
import ./show { Dance, DanceId, ShowId }
import ./wardrobe { Costume, CostumeId, Dancer, DancerId, Piece, PieceId }
import ./worlds { mixed_world, world }

test "a register reads back as it was written, and still does after a deletion" (seed: u32) {
  var register = each(world(seed), mixed_world(seed)).register
  expect read(write(register)) == register

  if register.pieces.keys().first() is some(id) { register.remove_piece(id) }
  register.remove_dancer(register.dancers.keys()[0])
  expect read(write(register)) == register

  register.remove_costume(register.costumes.keys().last() else panic("there's a costume"))
  expect read(write(register)) == register
}

test "a register that has lost any record reads back as if that had been deleted" (seed: u32) {
  register = mixed_world(seed).register
  for id in 1..=register.last_id {
    var lost = copy register, deleted = copy register
    lost.dancers.retain((it, _) => Int(it) != id)
    lost.costumes.retain((it, _) => Int(it) != id)
    lost.pieces.retain((it, _) => Int(it) != id)
    deleted.remove_dancer(DancerId(id))
    deleted.remove_costume(CostumeId(id))
    deleted.remove_piece(PieceId(id))
    expect read(write(lost)) == deleted
  }
}

test "other files, and registers that contradict themselves, are refused" {
  expect ["", "\{}", "[]", "not json"].all(text => read(text) is none)

  var company = world(1)
  edit show = company.register.shows[company.show_id]
  if each(false, true) {
    show.dances.push(copy show.dances[0])
  } else {
    company.register.last_id = Int.max_value()
  }

  expect read(write(company.register)) is none
}

type Slip =
  | stale_dancer
  | stale_costume
  | stale_piece
  | stale_show
  | stale_dance
  | lost_piece
  | other_kind

test "a change with a loose end is only kept once it's mended, and a fair one is kept" {
  var company = Company()
  (ana, skirt) = (company.dancer("Ana", 66), company.piece("skirt", 60, 70))
  before = copy company.register
  company.pin(company.dance([ana]), ana, skirt)
  expect keep_if_loadable(edit company.register, before) and company.register != before

  var register = copy company.register
  unused = register.last_id + 1
  match each(Slip.all) {
    :stale_dancer => register.put_dancer(Dancer { name: "Bea" }, over: DancerId(unused))
    :stale_costume => register.put_costume(Costume { name: "Sonora" }, over: CostumeId(unused))
    :stale_piece => register.put_piece(Piece { tag: "hat", kind: :hat }, over: PieceId(unused))
    :stale_show => register.put_show(Show { name: "Matinee" }, over: ShowId(unused))
    :stale_dance => register.shows[company.show_id].put_dance(Dance {
      id: DanceId(unused),
      title: "Son",
      length: 9,
    })
    :lost_piece => register.pieces.clear()
    :other_kind => register.pieces[skirt].kind = :hat
  }

  var mended = copy register
  mended.mend()
  expect read(write(register)) == mended and keep_if_loadable(edit mended, company.register)
  expect not keep_if_loadable(edit register, company.register) and register == company.register
}

test "a backup from before recordings were kept apart still loads, with its history as oldest" {
  text = `{"dancers":[[1,{"name":"Ana","body":[],"wore":[2]}]],"costumes":[],`
    + `"pieces":[[2,{"tag":"F-1","kind":"skirt"}]],"shows":[],"last_id":2}`
  expect read(text)?.dancers.values() == [Dancer { name: "Ana", wore: [PieceId(2)] }].list()
}
