// Whatever was worked out for one register must never be saved over another.
import ./absence { Absence }
import ./backup
import ./company { Company, today }
import ./cover { cover_for }
import ./keeping
import ./report { Report }
import ./swap { swap_for }
import ./trade { Trade }
import ./worlds { mixed_world, short_world }

fn put_first_last<K: Key + Copy + Owned, V: Copy + Owned>(edit map: Map<K, V>) {
  first = map.keys().first() else return
  value = copy map[first]
  map.retain((other, _) => other != first)
  map[first] = value
}

// The register again, with one cast or one list of records in another order.
fn reordered(register: Register) -> List<Register> {
  var all = List.filled(4, register)
  put_first_last(edit all[0].dancers)
  put_first_last(edit all[1].costumes)
  put_first_last(edit all[2].pieces)
  put_first_last(edit all[3].shows)
  for id, show in register.shows {
    for position in 0..show.dances.size {
      var changed = register
      put_first_last(edit changed.shows[id].dances[position].cast)
      all.push(changed)
    }
  }

  all
}

// What each way of saving a plan leaves of `now`, though it was worked out for `seen`.
fn after_each_save(company: Company, seen: Report, now: Register) -> List<Register> {
  var all = List.filled(4, now)
  _ = keeping.record_as_worn(edit all[0], company.show_id, seen)
  if seen.tickets(today).first() is some(ticket) { _ = seen.mark_done(edit all[1], ticket) }

  cast = seen.show.dances[0].cast
  [one, other, ..] = cast.keys() else return all
  if cover_for(seen, company.show_id, Absence { dancer: one }) is some(cover) {
    _ = cover.revision.confirm(edit all[2])
  }

  trade = Trade { one, other, costume: cast[one] }
  swap = swap_for(seen, company.show_id, trade) catch _ { return all }
  _ = swap.revision.confirm(edit all[3])
  all
}

// These are compared as they're saved, since `==` leaves out a Map's order.
test "nothing is saved over a register that has changed, even if only in its order" (seed: u32) {
  var company = each(short_world(seed), mixed_world(seed))
  company.register.put_show(company.show())
  seen = company.report()
  for now in reordered(company.register) {
    text = backup.write(now)
    is_kept = after_each_save(company, seen, now).all(it => backup.write(it) == text)
    expect is_kept or text == backup.write(company.register)
  }
}
