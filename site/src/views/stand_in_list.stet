// The choices for one of the absent dancer's dances.
import widgets/toasts
import ../rules/absence as absences { Absence, Choice }
import ../rules/report { Report }
import ../rules/show { Dance, DanceId }
import ../rules/stand_ins { StandIn, stand_ins_for }
import ../rules/wardrobe { DancerId }
import ../store
import ./background
import ./cover_words
import ./revision_words
import ./sorting { dancers_by_name }

// Stand-ins are only shown beside the plan and the other choices that they were ranked for.
data Ranking { report: Report, others: Absence, stand_ins: List<StandIn> }

pub view StandIns(absence: Absence, dance: Dance, on.choose: Absence) {
  var ranking: Ranking? = none
  live others = absence.choosing(dance.id, :nobody)
  live choice = absence.choice_in(store.register, dance)
  live is_current = @ranking?.report == store.report and @ranking?.others == @others
  live has_several = store.show.dances.count(it => it.cast.has(absence.dancer)) > 1

  // The show is dressed again for each dancer, so this mustn't hold up the page.
  task rank {
    restart on store.report, @others

    (report, chosen, wanted) = (copy store.report, copy @others, copy dance)
    dancers = dancers_by_name(report.register, report.register.dancers.keys())
    stand_ins = await background.run(() => stand_ins_for(report, chosen, wanted, dancers))
    @ranking = Ranking { report, others: chosen, stand_ins }
  }

  fn choose(chosen: Choice) { on.choose(absence.choosing(dance.id, chosen)) }

  <div class="segmented" role="group" aria-label="Without a substitute">
    <button aria-pressed={@choice == :nobody} on.click={choose(:nobody)}>"Nobody"</button>
    <button aria-pressed={@choice == :stays} on.click={choose(:stays)}>
      "{store.register.dancers[absence.dancer].name} stays"
    </button>
  </div>
  if @is_current and @ranking is some(ranking) {
    if ranking.stand_ins.is_empty() { <p class="muted">"Everyone is in this dance already."</p> }
    <ul class="list stand-ins" aria-label="Who could step into {dance.title}">
      for it in ranking.stand_ins {
        <StandInRow
          stand_in={it}
          dance={dance.id}
          is_chosen={@choice == :substitute(it.dancer)}
          has_several={@has_several}
          on.choose={choose(:substitute(it.dancer))}
          on.choose_all={on.choose(absence.giving_all(store.show, it.dancer))}
        />
      }
    </ul>
  } else {
    <p class="empty" role="status">"Working out who could step in…"</p>
  }
}

view StandInRow(
  stand_in: StandIn,
  dance: DanceId,
  is_chosen: Bool,
  has_several: Bool,
  on.choose,
  on.choose_all,
) {
  name = store.register.dancers[stand_in.dancer].name
  (gaps, changes) = (stand_in.gaps, stand_in.quick_changes)
  details = revision_words.gap_texts(store.report, gaps)
    + changes.map(it => revision_words.quick_change_text(store.report, it))

  <li class="stand-in">
    <div>
      <span class="row">
        <strong>{name}</strong>
        if stand_in.clash is none {
          if details.is_empty() { <span class="badge success">"No gap or quick change"</span> }
          if not gaps.is_empty() {
            <span class="badge danger">{gaps.size.with_noun("gap", "gaps")}</span>
          }
          if not changes.is_empty() {
            <span class="badge warning">
              {changes.size.with_noun("quick change", "quick changes")}
            </span>
          }
        }
      </span>
      if stand_in.clash is some(clash) {
        <small>"Can't be chosen. {cover_words.clash_text(store.report, clash)}"</small>
        <OldPins dance={dance} dancer={stand_in.dancer}/>
      } else if not details.is_empty() {
        <small>{details.join(" ")}</small>
      }
    </div>
    <button
      class="small"
      class.primary={is_chosen}
      aria-label="Choose {name}"
      aria-pressed={is_chosen}
      disabled={stand_in.clash is not none}
      on.click={on.choose()}
    >
      if is_chosen { "Chosen" } else { "Choose" }
    </button>
    if has_several {
      <button class="ghost small" aria-label="All dances to {name}" on.click={on.choose_all()}>
        "All dances"
      </button>
    }
  </li>
}

// The offer to a substitute who's refused. It's saved at once, and isn't part of the cover.
pub view OldPins(dance: DanceId, dancer: DancerId) {
  live pins = cover_words.old_pins_text(store.report, dance, dancer)

  fn take_out() {
    (dance_id, dancer_id) = (copy dance, copy dancer)
    toasts.show("{@pins} are out. Undo puts them back.")
    store.change_show(show => absences.take_out_old_pins(edit show, dance_id, dancer_id))
  }

  if absences.has_old_pins(store.show, dance, dancer) {
    <button class="small old-pins" on.click={take_out()}>"Take out {@pins}"</button>
  }
}
