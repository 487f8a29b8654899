import ./rules/alterations
import ./rules/company as companies { today }
import ./rules/report

// Renata's waist is 83, and the largest skirts go to 80. La Bruja wears three of the four rebozos,
// and the next dance needs two after a pause that's 15 seconds short.
test "the gala has the problems that it's meant to show" {
  register = company()
  gala = register.shows.values()[0]
  found = report.report_on(register, gala)
  needs = found.plan.needs

  expect found.gaps.map(gap => {
    need = needs[gap.at]
    "{need.position + 1}: {register.dancers[need.slot.dancer].name}, {need.slot.kind.name}"
  })
    == [
      "1: Renata Plascencia, skirt",
      "6: Renata Plascencia, skirt",
      "6: Renata Plascencia, rebozo",
    ]
  expect found.too_quick.map(it => it.lack()) == [15]
  expect alterations.suggest(register, gala, found.plan, today)
      .map(ticket => ticket.pieces.map(it => it.after.tag))
    == [["JF-6"], ["MF-3"]]
}
