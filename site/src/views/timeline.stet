// A row for each shared piece, showing who has it when. It's drawn to the show's own clock.
import ../clock
import ../rules/handovers { Handover }
import ../rules/wardrobe { PieceId }
import ../store
import ./swatch { Swatch }
import ./words

pub view Timeline() {
  live shared =
    Set.of(store.report.too_quick.map(it => it.piece) + store.report.handovers.map(it => it.piece))

  <small class="muted narrow-only">"Scroll sideways to follow the show."</small>
  <div class="timeline" tabindex="0" role="group" aria-label="Timeline of shared pieces">
    <div style.min-width="{9 + store.show.dances.size * 7}rem">
      <div class="lane heads">
        <span></span>
        <div class="track">
          for position, dance in store.show.dances {
            <span
              class="head"
              style.left="{percent(store.show.start_of(position))}%"
              style.width="{percent(room_for(position))}%"
              data-tip={dance.title}
            >
              <small>{clock.write(store.show.start_of(position))}</small>
              {dance.title}
            </span>
          }
        </div>
      </div>
      for id in @shared key id { <Lane id={id}/> }
    </div>
  </div>
}

view Lane(id: PieceId) {
  plan = store.report.plan
  missed = store.report.too_quick.filter(it => it.piece == id)

  <div class="lane">
    <span class="tag">
      <Swatch dye={plan.pieces[id].dye}/>
      <b>{plan.pieces[id].tag}</b>
      {words.noun(plan.pieces[id].kind)}
    </span>
    <div class="track">
      for handover in store.report.handovers if handover.piece == id key handover.to {
        <Link handover={handover}/>
      }
      for at, given in plan.given key at {
        if given == id {
          <Turn at={at} is_missed={false}/>
        } else if missed.any(it => it.from == at or it.to == at) {
          <Turn at={at} is_missed={true}/>
        }
      }
    </div>
  </div>
}

view Turn(at: Size, is_missed: Bool) {
  need = store.report.plan.needs[at]

  <span
    class="turn"
    class.missed={is_missed}
    style.left="{percent(need.start)}%"
    style.width="{percent(need.end - need.start)}%"
    data-tip="{store.report.dancer_at(at)}, {store.report.dance_at(at)}{if is_missed { ": too quick" } else { "" }}"
  >
    {store.report.dancer_at(at).cut(' ').0}
  </span>
}

view Link(handover: Handover) {
  <span
    class="link-line"
    style.left="{percent(store.report.plan.needs[handover.from].end)}%"
    style.width="{percent(handover.seconds)}%"
  >
    // A shorter line has no room for its time, which is in the cue sheet anyway.
    if percent(handover.seconds) > 5.0 { <small>{clock.write(handover.seconds)}</small> }
  </span>
}

fn percent(seconds: Int) -> F64 {
  F64(seconds) * 100.0 / F64(max(1, store.show.running_time()))
}

// A dance's title may run on over the pause that follows it.
fn room_for(position: Size) -> Int {
  min(store.show.start_of(position + 1), store.show.running_time()) - store.show.start_of(position)
}
