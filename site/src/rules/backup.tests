import ./worlds { mixed_world, world }

test "a register reads back as it was written, and still does after a deletion" (seed: u32) {
  var register = each(world(seed), mixed_world(seed)).register
  expect read(write(register)) == register

  if register.pieces.keys().first() is some(id) { register.remove_piece(id) }
  register.remove_dancer(register.dancers.keys()[0])
  expect read(write(register)) == register
}

test "other files, and registers that contradict themselves, are refused" {
  expect ["", "\{}", "[]", "not json"].all(text => read(text) is none)

  var company = world(1)
  edit show = company.register.shows[company.show_id]
  if each(false, true) {
    show.dances.push(copy show.dances[0])
  } else {
    company.register.last_id = 1
  }

  expect read(write(company.register)) is none
}
