// Who goes without when there aren't enough pieces, in whichever order the cast was entered.
import test_tabs { BrowserTab, css }
import ./rules/company { Company }
import ./rules/wardrobe { DancerId }
import ./visit { open }

with test_tabs

// Counting `order` up from 0 gives each order of two dancers, or of three.
fn entered(cast: [DancerId], order: Size) -> List<DancerId> {
  turned = cast[order % cast.size..] + cast[..order % cast.size]
  if order < cast.size { turned } else { turned.reversed() }
}

fn gaps(tab: BrowserTab) -> List<Text> {
  tab.visit("/?tab=gaps")
  tab.texts(css(".gaps .headline"))
}

// The tags on a dancer's rack list, dance by dance.
fn worn_by(tab: BrowserTab, name: Str) -> List<Text> {
  tab.visit("/?tab=racks")
  tab.texts(css("[aria-label={name}] .items b"))
}

test "the only skirt goes to the dancer who needs it for two dances, whoever wore it before" {
  var company = Company()
  skirt = company.piece("F-1", 64, 72)
  eva = company.dancer("Eva", 65, wore: if each(false, true) { [skirt] } else { [] })
  bea = company.dancer("Bea", 70)
  company.titled("La Negra", entered([eva, bea], each(0..2)), pause: 15)
  company.titled("Jarabe", [bea])

  tab = open(company, "/")
  expect gaps(tab) == ["Eva has no skirt in La Negra"]
  expect tab.texts(css(".gaps small")) == [
    "The closest is F-1. Bea has it in this dance. Bea has it in Jarabe, which leaves 0:15 for a handover that takes 3:00.",
  ]
  expect worn_by(tab, "Bea") == ["F-1", "F-1"]
}
