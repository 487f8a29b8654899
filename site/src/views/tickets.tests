import test_tabs { BrowserTab, css, open_blank_tab, wait }
import time
import ../rules/backup
import ../rules/company { Company, today }
import ../visit

with test_tabs

fn open_gaps(company: Company) -> BrowserTab {
  tab = visit.open(company, "/?tab=gaps")
  wait(1s)
  tab
}

// Each ticket's pieces, sewing and warnings.
fn lines(tab: BrowserTab) -> List<Text> { tab.texts(css(".ticket h3, .stitch, .warnings li")) }

// Ana is pinned to F-1 in both of Gala's dances, and Bea has no skirt in the show that's open.
fn pinned_in_gala(date: time.Date? = none, waist: Int = 64) -> Company {
  var company = Company()
  (skirt, ana) = (company.piece("F-1", 64, 72, allowance: 4), company.dancer("Ana", waist))
  for _ in 0..2 { company.pin(company.dance([ana]), ana, skirt) }
  company.start_another_show("Gala", date: date)
  company.titled("Jarabe", [company.dancer("Bea", 73)])
  company
}

const f1_for_bea: List<Text> = [
  "F-1 White skirt",
  "Let the waist out by 1 cm, so that it fits 65–73 cm",
]

const spoils_gala: List<Text> = ["F-1 would no longer fit Ana, who's pinned to it in Gala."]

test "a ticket says once whose pin it would spoil in a show that's still to come" {
  date = each(none, some(today), today.plus_days(1))
  expect lines(open_gaps(pinned_in_gala(date: date))) == f1_for_bea + spoils_gala
}

test "a ticket has no warning for a show that's over, or for a pin that's no worse off" {
  company = each(
    pinned_in_gala(date: today.plus_days(-1)),
    pinned_in_gala(waist: 65),
    pinned_in_gala(waist: 63),
  )
  expect lines(open_gaps(company)) == f1_for_bea
}

test "a piece that spoils no pin is preferred, though it takes more sewing" {
  is_over = each(false, true)
  var company = pinned_in_gala(date: if is_over { today.plus_days(-1) } else { none })
  company.piece("F-2", 62, 70, allowance: 4)
  expect lines(open_gaps(company))
    == if is_over {
      f1_for_bea
    } else {
      ["F-2 White skirt", "Let the waist out by 3 cm, so that it fits 65–73 cm"]
    }
}

// The clock starts at 09:00 UTC, which is still the evening before in Honolulu.
test "a show is over once its day has ended where the keeper is" {
  tab = open_blank_tab()
  tab.set_time_zone("Pacific/Honolulu")
  tab.visit("/?tab=gaps")
  tab.store(:unsent, "wardrobe", backup.write(pinned_in_gala(date: today.plus_days(-1)).register))
  tab.reload()
  wait(1s)
  expect lines(tab) == f1_for_bea + spoils_gala
  wait(62m)
  expect lines(tab) == f1_for_bea
}
