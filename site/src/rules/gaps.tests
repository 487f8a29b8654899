import ./company { Company }
import ./worlds { mixed_world, world }

fn reasons(company: Company) -> List<List<Obstacle>?> {
  gaps_in(company.plan()).map(gap => gap.nearest?.obstacles)
}

test "a gap names the piece that came closest" {
  var company = Company()
  company.dance([company.dancer("Ana", 72)], pause: 70)
  expect reasons(company) == [none]

  company.piece("far too small", 50, 60)
  company.piece("too small", 60, 70)
  expect reasons(company) == [[:flaw(:misfit(:off(:waist, 2)))]]

  company.piece("right", 70, 80)
  company.dance([company.dancer("Bea", 72)])
  expect reasons(company) == [[:too_quick(0, 70, 180)]]
}

test "a piece that's on stage, or from the wrong set, is said to be" {
  var company = Company(matched: [:skirt], is_uniform: true)
  company.piece("rosa", 60, 70, set: "Rosa")
  company.piece("azul", 71, 80, set: "Azul")
  company.dance([company.dancer("Ana", 66), company.dancer("Bea", 66), company.dancer("Cleo", 72)])
  expect reasons(company) == [[:on_stage(0)], [:other_set(0)]]
}

test "two dancers who are waiting are pointed to different pieces" {
  var company = Company()
  pieces = [company.piece("red", 60, 70), company.piece("blue", 60, 70)]
  company.dance([company.dancer("Ana", 66), company.dancer("Bea", 66)])
  company.dance([company.dancer("Cleo", 66), company.dancer("Dora", 66)])
  gaps = gaps_in(company.plan())
  expect gaps.filter_map(gap => gap.nearest?.id) == pieces
}

test "every gap has a reason" (seed: u32) {
  for reason in reasons(each(world(seed), mixed_world(seed))) { expect reason?.is_empty() != true }
}
