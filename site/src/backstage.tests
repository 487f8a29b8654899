// Reads the printed rack lists and the cue sheet back, for drawn companies.
import test_tabs { BrowserTab, css, open_tab }
import ./clock
import ./rules/backup
import ./rules/company { Company }
import ./rules/model { Wearing, seconds_between, seconds_for, slots_in, wearings }
import ./rules/worlds { mixed_world }

with test_tabs

data Pass { from: Wearing, to: Wearing }

fn passes(company: Company) -> List<Pass> {
  all = wearings(company)
  all.filter_map(to => {
    from = try all.last_where(it => it.piece == to.piece and it.position < to.position)
    if from.slot.dancer == to.slot.dancer { none } else { Pass { from, to } }
  })
}

// The first few companies in which a piece is passed on by someone who was passed it.
fn busy_company(number: Size) -> Company {
  busy = List.filled_by(100, seed => mixed_world(u32(seed))).filter(company => {
    all = passes(company)
    all.any(first => all.any(second => second.from == first.to))
  })

  busy[number]
}

pub fn open(company: Company, address: Str) -> BrowserTab {
  tab = open_tab(address)
  tab.store(:unsent, "wardrobe", backup.write(company.register))
  tab.reload()
  tab
}

fn name_of(company: Company, it: Wearing) -> Text { company.register.dancers[it.slot.dancer].name }

fn title_of(company: Company, it: Wearing) -> Text { company.show().dances[it.position].title }

fn line_for(company: Company, wearing: Wearing) -> Text {
  var line: Text = "{company.register.pieces[wearing.piece].tag} White {wearing.slot.kind.name}"
  for pass in passes(company) {
    if pass.to == wearing { line.add(" Get it from {name_of(company, pass.from)}") }
    if pass.from == wearing {
      line.add(" Then give it to {name_of(company, pass.to)} for {title_of(company, pass.to)}")
    }
  }

  line
}

test "each dancer's card says what hangs, what to wear or go without, and whom to meet" {
  set_time_limit(120s)
  company = busy_company(each(0..3))
  (tab, all) = (open(company, "/?tab=racks"), wearings(company))
  for id, dancer in company.register.dancers {
    card = ".rack[aria-label='{dancer.name}']"
    firsts = all.filter(
      it => it.slot.dancer == id and all.first_where(other => other.piece == it.piece) == it
    )
    expect tab.texts(css("{card} .rail li"))
      == firsts.map(it => company.register.pieces[it.piece].tag)

    var lines = List<Text>()
    for position in 0..company.show().dances.size {
      own = slots_in(company, position).filter(it => it.dancer == id)
      for slot in own.sorted_by(it => Int(it.kind)) {
        worn = all.first_where(it => it.slot == slot)
        lines.push(if worn is some(it) { line_for(company, it) } else { "No {slot.kind.name}" })
      }
    }

    expect tab.texts(css("{card} .items li")) == lines
  }
}

test "the cue sheet has a row for each handover, in the order that they're due" {
  set_time_limit(120s)
  company = busy_company(each(0..3))
  expect open(company, "/?tab=handovers").texts(css("tbody tr")) == passes(company).map(pass => {
    (from, to) = (pass.from, pass.to)
    seconds = seconds_between(company, from.position, to.position)
    [
      company.register.pieces[to.piece].tag,
      to.slot.kind.name,
      name_of(company, from),
      title_of(company, from),
      name_of(company, to),
      title_of(company, to),
      clock.write(seconds),
      clock.write(seconds - seconds_for(company, to.slot.kind)),
    ].join(" ")
  })
}
