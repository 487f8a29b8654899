// Reads the printed rack lists and the cue sheet back, for drawn companies.
import test_tabs { css }
import ./clock
import ./rules/company { Company }
import ./rules/model {
  Wearing, seconds_between, seconds_for, seconds_to_spare, slots_in, suits, wearings,
}
import ./rules/worlds { mixed_world }
import ./views/words
import ./visit { open }

with test_tabs

data Pass { from: Wearing, to: Wearing }

fn passes(company: Company) -> List<Pass> {
  all = wearings(company)
  all.filter_map(to => {
    from = try all.last_where(it => it.piece == to.piece and it.position < to.position)
    if from.slot.dancer == to.slot.dancer { none } else { Pass { from, to } }
  })
}

// The first few companies in which a piece is passed on by someone who was passed it.
fn busy_company(number: Size) -> Company {
  busy = List.filled_by(100, seed => mixed_world(u32(seed))).filter(company => {
    all = passes(company)
    all.any(first => all.any(second => second.from == first.to))
  })

  busy[number]
}

// The first few companies that wear pieces with every sort of thing wrong.
fn doubtful_company(number: Size) -> Company {
  doubtful = List.filled_by(100, seed => mixed_world(u32(seed))).filter(company => {
    reasons = wearings(company).map(it => reasons_for(company, it)).join(" ")
    ["repair", "costume", " cm "].all(word => reasons.contains(word))
  })

  doubtful[number]
}

fn spare_in(company: Company, pass: Pass) -> Int {
  seconds_to_spare(company, pass.from.position, pass.to)
}

// The first few companies in which some receivers lack time, and others don't.
fn rushed_company(number: Size) -> Company {
  rushed = List.filled_by(300, seed => mixed_world(u32(seed))).filter(company => {
    spares = passes(company).map(pass => spare_in(company, pass))
    spares.count(spare => spare < 0) > 1 and spares.any(spare => spare >= 0)
  })

  rushed[number]
}

fn name_of(company: Company, it: Wearing) -> Text { company.register.dancers[it.slot.dancer].name }

fn title_of(company: Company, it: Wearing) -> Text { company.show().dances[it.position].title }

// All that's wrong with a piece, as its rack list puts it.
fn reasons_for(company: Company, it: Wearing) -> Text {
  piece = company.register.pieces[it.piece]
  body = company.register.dancers[it.slot.dancer].body
  var sizes = List<(Int, Text)>(), unmeasured = List<Text>()
  for measure, span in piece.ranges {
    size = body.get(measure) else {
      unmeasured.push("{name_of(company, it)} has no {measure.name} measurement.")
      continue
    }

    (small, large) = if measure == :height {
      ("short", "long")
    } else {
      ("tight at the {measure.name}", "loose at the {measure.name}")
    }

    if size > span.high { sizes.push((size - span.high, "too {small}")) }
    if size < span.low { sizes.push((span.low - size, "too {large}")) }
  }

  var sentences = List<Text>()
  misfits = sizes.sorted_by(size => -size.0).map(((cm, how)) => "{cm} cm {how}")
  if not misfits.is_empty() { sentences.push("It's {words.listed(misfits)}.") }
  if not piece.costumes.has(it.slot.costume) { sentences.push("It's no longer in the costume.") }
  sentences += unmeasured
  if piece.is_in_repair { sentences.push("It's in repair.") }
  sentences.join(" ")
}

fn line_for(company: Company, wearing: Wearing) -> Text {
  var line: Text = "{company.register.pieces[wearing.piece].tag} White {wearing.slot.kind.name}"
  if not suits(company, wearing.slot, wearing.piece) {
    line.add(" Check: {reasons_for(company, wearing)}")
  }

  for pass in passes(company) {
    if pass.to == wearing { line.add(" Get it from {name_of(company, pass.from)}") }
    if pass.from == wearing {
      line.add(" Then give it to {name_of(company, pass.to)} for {title_of(company, pass.to)}")
    }
  }

  line
}

test "each dancer's card says what hangs, what to wear or go without, and whom to meet" {
  set_time_limit(120s)
  number = each(0..3)
  company = if each(false, true) { doubtful_company(number) } else { busy_company(number) }
  (tab, all) = (open(company, "/?tab=racks"), wearings(company))
  for id, dancer in company.register.dancers {
    card = ".rack[aria-label='{dancer.name}']"
    firsts = all.filter(
      it => it.slot.dancer == id and all.first_where(other => other.piece == it.piece) == it
    )
    expect tab.texts(css("{card} .rail li"))
      == firsts.map(it => company.register.pieces[it.piece].tag)

    var lines = List<Text>()
    for position in 0..company.show().dances.size {
      own = slots_in(company, position).filter(it => it.dancer == id)
      for slot in own.sorted_by(it => Int(it.kind)) {
        worn = all.first_where(it => it.slot == slot)
        lines.push(if worn is some(it) { line_for(company, it) } else { "No {slot.kind.name}" })
      }
    }

    expect tab.texts(css("{card} .items li")) == lines
  }

  // Each line that's missing a piece or has a mark is counted on the Gaps tab.
  expect tab.is_visible("Gaps {tab.count(css(".items li:has(.danger)"))}")
}

test "the cue sheet has a row for each handover, in the order that they're due" {
  set_time_limit(120s)
  number = each(0..3)
  company = if each(false, true) { rushed_company(number) } else { busy_company(number) }
  expect open(company, "/?tab=handovers").texts(css("tbody tr")) == passes(company).map(pass => {
    (from, to) = (pass.from, pass.to)
    (seconds, spare) =
      (seconds_between(company, from.position, to.position), spare_in(company, pass))
    [
      company.register.pieces[to.piece].tag,
      to.slot.kind.name,
      name_of(company, from),
      title_of(company, from),
      name_of(company, to),
      title_of(company, to),
      clock.write(seconds),
      if spare < 0 { "{clock.write(-spare)} short" } else { clock.write(spare) },
    ].join(" ")
  })
}

test "each entrance that lacks time has one notice, which is counted on the tab" {
  set_time_limit(120s)
  company = rushed_company(each(0..3))
  var notices = List<Text>()
  for position, dance in company.show().dances {
    for dancer in dance.cast.keys() {
      late = passes(company).filter(it => {
        it.to.position == position and it.to.slot.dancer == dancer and spare_in(company, it) < 0
      })

      worst = late.min_by(it => spare_in(company, it)) else continue
      lack = -spare_in(company, worst)
      off_stage = clock.write(seconds_for(company, worst.to.slot.kind) - lack)
      tags = words.listed(late.map(it => company.register.pieces[it.to.piece].tag))
      notices += [
        "{name_of(company, worst.to)} has only {off_stage} off stage before {dance.title}.",
        "That's too little to change into {tags}.",
        "Add {clock.write(lack)} to the pause",
      ]
    }
  }

  tab = open(company, "/?tab=handovers")
  expect tab.texts(css(".rush strong, .rush p, .rush button")) == notices
  expect tab.is_visible("Handovers {notices.size / 3 + tab.count(css(".too-quick"))}")
}
