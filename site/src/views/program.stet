// The running order, beside the dance that's picked from it.
import ../clock
import ../rules/show { Dance, DanceId }
import ../store
import ./cast { Cast }
import ./stage { Stage }

pub view Program() {
  var picked: DanceId? = none
  live position = store.show.dances.find_where(dance => dance.id == @picked) else 0

  <div class="program">
    <div class="stack">
      <h2>"Running order"</h2>
      <ol class="order">
        for at, dance in store.show.dances {
          <li>
            <DanceRow
              dance={dance}
              position={at}
              is_picked={at == @position}
              on.pick={@picked = dance.id}
            />
          </li>
        }
      </ol>
    </div>
    if store.show.dances.get(@position) is some(dance) {
      <DanceDetail dance={dance} position={@position}/>
    }
  </div>
}

view DanceRow(dance: Dance, position: Size, is_picked: Bool, on.pick) {
  live gap_count = store.report.gaps_in_dance(position).size

  <button
    class="plain dance"
    aria-label={dance.title}
    aria-current={is_picked}
    on.click={on.pick()}
  >
    <span class="starts">{clock.write(store.show.start_of(position))}</span>
    <span class="what">
      <strong>{dance.title}</strong>
      <small class="muted">
        {clock.write(dance.length)}
        if position + 1 < store.show.dances.size { ", then a {clock.write(dance.pause)} pause" }
      </small>
    </span>
    if @gap_count > 0 {
      <span class="badge danger">{@gap_count.with_noun("gap", "gaps")}</span>
    }
  </button>
}

view DanceDetail(dance: Dance, position: Size) {
  live outfits = store.report.outfits.filter(outfit => outfit.position == position)

  <article class="stack" id="dance">
    <header class="row"><h2>"{position + 1}. {dance.title}"</h2></header>
    <Stage outfits={@outfits}/>
    <Cast outfits={@outfits}/>
  </article>
}
