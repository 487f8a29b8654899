// The screen for the show that's open.
import locale
import ../app { Layout }
import ../clock
import ../store
import ./picker { Picker }
import ./program { Program }

view ShowScreen() at "/" in Layout {
  <title>"{store.show.name} · Vestuario"</title>
  <header>
    <hgroup>
      <h1>{store.show.name}</h1>
      <p>
        if store.show.date is some(day) { "{locale.date(day)} · " }
        "{store.show.dances.size.with_noun("dance", "dances")} · runs {clock.write(store.show.running_time())}"
      </p>
    </hgroup>
  </header>
  <Program/>
  <Picker/>
}
