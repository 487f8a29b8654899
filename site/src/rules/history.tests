// Judges whether the latest pieces come first, by the log that pasts.tests keeps of earlier shows.
import ./backup
import ./company { Company }
import ./model { Wearing, can_join, hurried_changes, pieces_for, wearings }
import ./pasts { Past, with_past, with_typed }
import ./worlds { crowded_world, fitted_world, mixed_world, small_worlds }

fn drawn(seed: u32) -> List<Past> {
  (small_worlds(seed) + [crowded_world(seed)]).map(company => with_past(company, seed))
}

// What was typed in comes before the first show.
fn Past.last_worn(self, it: Wearing) -> Int? {
  if not @company.register.dancers[it.slot.dancer].wore.has(it.piece) { return none }
  @log.get((it.slot.dancer, it.piece)) else 0
}

// All that comes ahead of how lately a piece was worn. The higher this is, the better.
fn Past.merit(self, all: [Wearing]) -> (Int, Int, Int) {
  (all.size, -hurried_changes(@company, all), all.count(it => @last_worn(it) is not none))
}

test "nobody has an older piece while one that was recorded later could take its place" (
  seed: u32,
) {
  for past in drawn(seed) {
    all = wearings(past.company)
    for wearing in all {
      rest = all.filter(it => it != wearing)
      for piece in pieces_for(past.company, wearing.slot) {
        other = Wearing { ..wearing, piece }
        (some(now), some(later)) = (past.last_worn(wearing), past.last_worn(other)) else continue
        if later > now and can_join(past.company, rest, other) {
          expect past.merit(rest + [other]) < past.merit(all)
        }
      }
    }
  }
}

test "preferring the latest never costs a piece, a hurried change or something worn before" (
  seed: u32,
) {
  for past in drawn(seed) {
    typed = with_typed(past.company, dancer => dancer.wore)
    expect past.merit(wearings(past.company)) >= past.merit(wearings(typed))
  }
}

test "where each dancer kept to one whole outfit, the next show has the same plan" (seed: u32) {
  past = with_past(fitted_world(seed), seed)
  owners = Set.of(past.last.map(it => (it.piece, it.slot.dancer)))
  roles = Set.of(past.last.map(it => (it.slot.dancer, it.slot.kind)))
  is_whole = past.last.size == past.company.show().dances.sum(it => it.cast.size * 2)
  if is_whole and owners.size == roles.size { expect wearings(past.company) == past.last }
}

test "recordings are read back, and a piece that's deleted or lost leaves them" (seed: u32) {
  register = with_past(mixed_world(seed), seed).company.register
  expect backup.read(backup.write(register)) == register
  for id in register.pieces.keys() {
    var lost = copy register, deleted = copy register
    lost.pieces.retain((it, _) => it != id)
    deleted.remove_piece(id)
    expect backup.read(backup.write(lost)) == deleted
    expect deleted.dancers.all((_, it) => not it.recorded.flatten().has(id))
  }
}

// Ana is alone in one dance. Of the skirts that fit her, the first is the nearest to her size.
fn solo(recordings: [List<Size>]) -> Text {
  var company = Company()
  skirts = [("F-1", 62), ("F-2", 63), ("F-3", 64), ("F-4", 90)].map(((tag, low)) => {
    company.piece(tag, low, low + 8)
  })

  ana = company.dancer("Ana", 66, wore: [skirts[0]])
  for worn in recordings {
    company.register.dancers[ana].record(worn.map(at => skirts[at]))
  }

  company.dance([ana])
  company.register.pieces[wearings(company)[0].piece].tag
}

test "the latest that fits comes first, even if it was worn earlier too, and one show's pieces tie" {
  expect solo([]) == "F-1" and solo([[2]]) == "F-3"
  expect solo([[2], [1], [2]]) == "F-3" and solo([[2], [0]]) == "F-1"
  expect solo([[1], [2], [3]]) == "F-3"
  expect solo([[1, 2]]) == "F-2" and solo([[2, 1]]) == "F-2"
}

test "a skirt that was swapped for a gap stays with the dancer who was recorded in it" {
  var company = Company()
  skirt = company.piece("F-1", 64, 72)
  (ana, bea) = (company.dancer("Ana", 66, wore: [skirt]), company.dancer("Bea", 66))
  company.dance([ana, bea])
  company.register.dancers[bea].record([skirt])
  expect wearings(company).map(it => it.slot.dancer) == [bea]
}
