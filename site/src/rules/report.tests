// Judges what the dancers and the keeper are told, on drawn companies, by the model's own terms.
import ./company { Company }
import ./model { Wearing, pieces_for, seconds_between, seconds_for, slots_in, wearings }
import ./racks { Change }
import ./wardrobe { CostumeId, Kind }
import ./worlds { small_worlds }

test "dancers who go by their rack lists and the cue sheet have each piece in time" (seed: u32) {
  for company in small_worlds(seed) {
    found = company.report()
    (needs, lists) =
      (found.plan.needs, company.register.dancers.keys().filter_map(id => found.rack_for(id)))

    // Who has each piece, and the last dance that they wore it in.
    var holders = Map<PieceId, (DancerId, Size?)>()
    for rack in lists {
      for id in rack.hangers {
        expect not holders.has(id)
        holders[id] = (rack.dancer, none)
      }
    }

    for position in 0..company.show().dances.size {
      for cue in found.handovers.filter(it => needs[it.to].position == position) {
        expect holders[cue.piece] == (needs[cue.from].slot.dancer, some(needs[cue.from].position))
        expect cue.seconds == seconds_between(company, needs[cue.from].position, position)
        expect cue.needed == seconds_for(company, company.register.pieces[cue.piece].kind)
        expect cue.seconds >= cue.needed
        holders[cue.piece] = (needs[cue.to].slot.dancer, none)
      }

      for rack in lists {
        for entrance in rack.entrances.filter(it => it.outfit.position == position) {
          expect entrance.outfit.costume == company.show().dances[position].cast[rack.dancer]
          for id in entrance.outfit.needs.filter_map(at => found.plan.given[at]) {
            expect holders[id].0 == rack.dancer
            holders[id] = (rack.dancer, position)
          }
        }
      }
    }

    // Nothing was hung up or handed over in vain.
    expect holders.all((_, holder) => holder.1 is not none)
  }
}

test "a dancer's own change takes as long as the slowest piece that's new to them" (seed: u32) {
  for company in small_worlds(seed) {
    (found, all) = (company.report(), wearings(company))
    for dancer in company.register.dancers.keys() {
      var expected = List<Change?>(), last: Size? = none, had = List<(Kind, PieceId?, CostumeId?)>()
      for position, dance in company.show().dances {
        if not dance.cast.has(dancer) { continue }

        // A missing piece is known by its costume.
        wears = slots_in(company, position).filter(it => it.dancer == dancer).map(slot => {
          piece = all.first_where(it => it.slot == slot)?.piece
          (slot.kind, piece, if piece is none { some(slot.costume) } else { none })
        })

        slowest = wears.filter(it => not had.has(it)).map(it => seconds_for(company, it.0)).max()
        expected.push(
          if last is some(before) and slowest is some(needed) {
            Change { seconds: seconds_between(company, before, position), needed }
          } else {
            none
          }
        )
        (last, had) = (position, wears)
      }

      expect (found.rack_for(dancer)?.entrances.map(it => it.change) else []) == expected
    }
  }
}

test "a flagged handover is too quick, is flagged once, and a longer pause makes time" (seed: u32) {
  for company in small_worlds(seed) {
    found = company.report()
    for flag in found.too_quick {
      (from, to) = (found.plan.needs[flag.from], found.plan.needs[flag.to])
      expect found.too_quick.count(it => it == flag) == 1
      expect from.slot.dancer != to.slot.dancer and from.position < to.position
      expect (found.plan.given[flag.from] == flag.piece)
        != (found.plan.given[flag.to] == flag.piece)
      expect [from, to].all(it => pieces_for(company, it.slot).has(flag.piece))
      expect flag.seconds == seconds_between(company, from.position, to.position)
      expect flag.seconds < flag.needed and flag.needed == seconds_for(company, to.slot.kind)

      var later = copy company
      handovers.make_time(edit later.register.shows[later.show_id], to.slot.dance, flag.lack())
      expect seconds_between(later, from.position, to.position) == flag.needed
    }
  }
}

test "the time that a rush asks for is just enough for its entrance" (seed: u32) {
  for company in small_worlds(seed) {
    found = company.report()
    for rush in found.rushes {
      var later = copy company
      due_in = company.show().dances[rush.outfit.position].id
      handovers.make_time(edit later.register.shows[later.show_id], due_in, rush.lack)

      spares = rush.late.map(cue => {
        (from, to) = (found.plan.needs[cue.handover.from], found.plan.needs[cue.handover.to])
        wearing = Wearing { position: to.position, slot: to.slot, piece: cue.handover.piece }
        model.seconds_to_spare(later, from.position, wearing)
      })

      expect spares.min() == 0
    }
  }
}

// Those who are wearing something that rules this out.
fn in_the_way(company: Company, wish: Wearing) -> List<Wearing> {
  wearings(company).filter(it => model.clash(company, wish, it) or model.clash(company, it, wish))
}

test "a gap that only the changing time keeps open is flagged" (seed: u32) {
  for company in small_worlds(seed) {
    found = company.report()
    for gap in found.gaps {
      (position, slot) = (found.plan.needs[gap.at].position, found.plan.needs[gap.at].slot)
      only_lacks_time = pieces_for(company, slot).any(piece => {
        in_the_way(company, Wearing { position, slot, piece }).all(it => it.position != position)
      })

      if only_lacks_time {
        expect found.too_quick.any(it => it.from == gap.at or it.to == gap.at)
      }
    }
  }
}

test "the reasons that are given for a gap are true" (seed: u32) {
  for company in small_worlds(seed) {
    found = company.report()
    for gap in found.gaps {
      (position, slot) = (found.plan.needs[gap.at].position, found.plan.needs[gap.at].slot)
      if gap.nearest is none {
        expect company.register.pieces.all(
          (_, it) => it.kind != slot.kind or not it.costumes.has(slot.costume)
        )
      }

      nearest = gap.nearest else continue
      (piece, body) =
        (company.register.pieces[nearest.id], company.register.dancers[slot.dancer].body)
      rivals = in_the_way(company, Wearing { position, slot, piece: nearest.id })
      expect not nearest.obstacles.is_empty()
      for obstacle in nearest.obstacles {
        rival = obstacle.rival().map(
          at => rivals.first_where(it => it.slot == found.plan.needs[at].slot)
            else panic("not in the way")
        )
        expect match obstacle {
          :flaw(:in_repair) => piece.is_in_repair
          :flaw(:other_costume) => not piece.costumes.has(slot.costume)
          :flaw(:misfit(:unmeasured(measure))) =>
            piece.ranges.has(measure) and not body.has(measure)
          :flaw(:misfit(:off(measure, excess))) => body[measure] - excess
            == if excess > 0 { piece.ranges[measure].high } else { piece.ranges[measure].low }
          :on_stage(_) => rival?.piece == nearest.id and rival?.position == position
          :other_set(_) => rival?.piece != nearest.id and rival?.position == position
          :too_quick(_, _, _) => rival?.piece == nearest.id and rival?.position != position
        }
      }
    }
  }
}

test "just the pieces that are worn but don't suit their place are to be checked" (seed: u32) {
  for company in small_worlds(seed) {
    found = company.report()
    expect found.doubtful_pins().map(at => found.plan.needs[at].slot)
      == wearings(company)
        .filter(it => not model.suits(company, it.slot, it.piece))
        .map(it => it.slot)
  }
}
