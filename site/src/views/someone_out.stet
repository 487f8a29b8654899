// The dialog in which the keeper covers for a dancer who's out.
import icons { Icon }
import router
import widgets/dialog
import ../rules/absence as absences { Absence, Pin, clash_in, held_back }
import ../rules/show { Dance, DanceId }
import ../rules/wardrobe { DancerId }
import ../store
import ./cover_words
import ./stand_in_list { StandIns }

pub view SomeoneOut(on.close) {
  var entered: Absence? = none
  var refusal: Text? = none
  live held = held_back(store.report)
  live cast = stand_in_list.by_name(
    store.register.dancers.keys().filter(id => store.show.dances.any(it => it.cast.has(id)))
  )

  // Another tab may take the dancer out of the show, or set a pin against a choice that was made.
  live absence = if @entered is some(it) and @cast.has(it.dancer) { some(it) } else { none }
  live clash = @absence.map(it => clash_in(store.report, it)) else none
  live problem = @refusal else @clash.map(it => cover_words.clash_text(store.report, it))

  task keep_choices {
    await router.ask_before_leaving("Leave without covering for this dancer?")
  }

  fn pick(id: Int?) {
    @entered = id.map(it => Absence { dancer: DancerId(it) })
    @refusal = none
  }

  fn choose(changed: Absence) {
    if clash_in(store.report, changed) is some(found) and @clash is none {
      @refusal = "That can't be chosen. {cover_words.clash_text(store.report, found)}"
    } else {
      (@entered, @refusal) = (changed, none)
    }
  }

  <dialog.AlertDialog class="roomy" aria-label="Someone is out" on.close={on.close()}>
    <h2>"Someone is out"</h2>
    if not @held.is_empty() {
      <HeldBack pins={@held}/>
    } else {
      <label>
        "Who is out?"
        <select
          autofocus
          value={@absence.map(it => "{Int(it.dancer)}") else ""}
          on.change={pick(value.to_int())}
        >
          <option value="">"Choose a dancer…"</option>
          for id in @cast key id {
            <option value="{Int(id)}">{store.register.dancers[id].name}</option>
          }
        </select>
        <small>"Everyone else keeps every piece that they have now."</small>
      </label>
      if @absence is some(absence) {
        <Dances key={absence.dancer} absence={absence} on.choose={choose(value)}/>
      }
    }
    <footer>
      if @problem is some(message) { <p class="alert danger" role="alert">{message}</p> }
      <button on.click={on.close()}>"Cancel"</button>
    </footer>
  </dialog.AlertDialog>
}

view HeldBack(pins: [Pin]) {
  <div class="alert warning" role="alert">
    <Icon name={icons.pin}/>
    <div class="held-back">
      for pin in pins key pin.slot {
        <p>"{cover_words.pin_text(store.report, pin)} is held back."</p>
      }
      <p>"Settle {if pins.size == 1 { "it" } else { "them" }} first, under Gaps."</p>
    </div>
  </div>
}

// Only one dance is open at a time, so that only its stand-ins have to be ranked.
view Dances(absence: Absence, on.choose: Absence) {
  live dances = store.show.dances.filter(it => it.cast.has(absence.dancer))
  var opened: DanceId? = @dances.first()?.id

  <ol class="parts">
    for dance in @dances {
      is_open = @opened == dance.id
      <li>
        <button
          class="plain part"
          aria-expanded={is_open}
          on.click={@opened = if is_open { none } else { some(dance.id) }}
        >
          <Icon name={if is_open { icons.chevron_down } else { icons.chevron_right }}/>
          <span class="what">
            <strong>{dance.title}</strong>" "
            <small class="muted">{store.register.costumes[dance.cast[absence.dancer]].name}</small>
          </span>
          <span class="outcome">{cover_words.choice_text(store.report, absence, dance)}</span>
        </button>
        if is_open {
          <StandIns absence={absence} dance={dance} on.choose={on.choose(value)}/>
        }
      </li>
    }
  </ol>
}
