// The screen for the show that's open, with a tab for each way of reading its plan.
import locale
import widgets/tabs
import ../app { Layout }
import ../clock
import ../rules/preview { Rehanging }
import ../store
import ./gap_list { Gaps }
import ./handover_list { Handovers }
import ./picker { Picker }
import ./program { Program }
import ./rack_list { Racks }
import ./show_menus { FirstSteps, ShowMenus }

table Tab   | label: Str {
  program   | "Program"
  handovers | "Handovers"
  gaps      | "Gaps"
  racks     | "Rack lists"
}

view ShowScreen(edit tab: Tab = :program) at "/" in Layout {
  fn rehang(changes: Rehanging) {
    rack_list.show_only(changes)
    @tab = :racks
  }

  if store.show_id is none {
    <title>"Vestuario"</title>
    <FirstSteps/>
    return
  }
  <title>"{store.show.name} · Vestuario"</title>
  <header>
    <hgroup>
      <h1>{store.show.name}</h1>
      <p>
        if store.show.date is some(day) { "{locale.date(day)} · " }
        "{store.show.dances.size.with_noun("dance", "dances")} · runs {clock.write(store.show.running_time())}"
        " · {store.report.given_count()} of {store.report.plan.needs.size.with_noun("piece", "pieces")} assigned"
      </p>
    </hgroup>
    <ShowMenus on.covered={rehang(value)}/>
  </header>
  <tabs.Tabs
    id="plan"
    aria-label="The plan"
    items={Tab.all}
    selected={@tab}
    on.select={@tab = value}
  >
    view label(choice) {
      {choice.label}
      if problems_in(choice) > 0 {
        " " <span class="badge danger">{problems_in(choice)}</span>
      }
    }
  </tabs.Tabs>
  <tabs.Panel id="plan">
    match @tab {
      :program => <Program key={store.show_id} on.swapped={rehang(value)}/>
      :handovers => <Handovers/>
      :gaps => <Gaps/>
      :racks => <Racks/>
    }
  </tabs.Panel>
  <Picker/>
}

fn problems_in(tab: Tab) -> Int {
  match tab {
    :gaps => store.report.gaps.size + store.report.doubtful_pins().size
    :handovers => store.report.too_quick.size + store.report.rushes.size
    :program | :racks => 0
  }
}
