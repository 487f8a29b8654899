// The running order, beside the dance that's picked from it.
import icons { Icon }
import extra/sortable { Sortable }
import ../clock
import ../rules/preview { Rehanging }
import ../rules/show { Dance, DanceId }
import ../rules/trade { Trade }
import ../store
import ./cast { Cast }
import ./dance_form { DanceForm }
import ./stage { Stage }
import ./swap_dialog { SwapDialog }

// The form is for a new dance, or for one as it was when the form opened.
data Editing { dance: Dance? }

pub view Program(on.swapped: Rehanging) {
  var picked: DanceId? = none
  var editing: Editing? = none
  var swapping: Trade? = none
  live position = store.show.dances.find_where(dance => dance.id == @picked) else 0

  // On a narrow screen the stage is below the list, and would change out of sight.
  fn pick(id: DanceId) {
    @picked = id
    if Window.matches_media("(max-width: 56rem)") { Window.scroll_to("dance") }
  }

  fn move(moved: sortable.Move<DanceId>) {
    @picked = moved.id
    store.change_show(show => moved.apply(edit show.dances, dance => dance.id))
  }

  <div class="program">
    <div class="stack">
      <div class="row">
        <h2>"Running order"</h2>
        <button class="ghost end" on.click={@editing = Editing { dance: none }}>
          <Icon name={icons.plus}/>"Add dance"
        </button>
      </div>
      <Sortable
        class="order"
        label="Running order"
        items={store.show.dances}
        id={dance => dance.id}
        name={dance => dance.title}
        on.move={move(value)}
      >
        view row(dance) {
          at = store.show.dances.find_where(it => it.id == dance.id) else return
          <DanceRow
            dance={dance}
            position={at}
            is_picked={at == @position}
            on.pick={pick(dance.id)}
          />
        }
      </Sortable>
    </div>
    if store.show.dances.get(@position) is some(dance) {
      <DanceDetail
        dance={dance}
        position={@position}
        on.edit={@editing = Editing { dance }}
        on.swap={@swapping = value}
      />
    } else {
      <p class="empty">"Add the first dance, and say who's in it and what they wear."</p>
    }
  </div>
  if @editing is some(editing) {
    <DanceForm
      key={editing.dance?.id}
      dance={editing.dance}
      on.saved={(@picked, @editing) = (value, none)}
      on.close={@editing = none}
    />
  }
  if @swapping is some(trade) {
    <SwapDialog
      key={trade}
      trade={trade}
      on.close={@swapping = none}
      on.swapped={on.swapped(value)}
    />
  }
}

view DanceRow(dance: Dance, position: Size, is_picked: Bool, on.pick) {
  live gap_count = store.report.gaps_in_dance(position).size

  <button
    class="plain dance"
    aria-label={dance.title}
    aria-current={is_picked}
    on.click={on.pick()}
  >
    <span class="starts">{clock.write(store.show.start_of(position))}</span>
    <span class="what">
      <strong>{dance.title}</strong>
      <small class="muted">
        {clock.write(dance.length)}
        if position + 1 < store.show.dances.size { ", then a {clock.write(dance.pause)} pause" }
      </small>
    </span>
    if @gap_count > 0 {
      <span class="badge danger">{@gap_count.with_noun("gap", "gaps")}</span>
    }
  </button>
}

view DanceDetail(dance: Dance, position: Size, on.edit, on.swap: Trade) {
  live outfits = store.report.outfits.filter(outfit => outfit.position == position)

  <article class="stack" id="dance">
    <header class="row">
      <h2>"{position + 1}. {dance.title}"</h2>
      <button on.click={on.edit()}><Icon name={icons.pencil}/>"Edit dance"</button>
    </header>
    <Stage outfits={@outfits}/>
    <Cast dance={dance} outfits={@outfits} on.swap={on.swap(value)}/>
  </article>
}
