// Who is still without a piece and why, beside the alterations that would help.
import icons { Icon }
import ../rules/gaps { Gap }
import ../store
import ./picker
import ./tickets { Tickets }
import ./words

pub view Gaps() {
  live doubtful = store.report.doubtful_pins()

  <div class="columns halves">
    <div class="stack">
      if @doubtful.is_empty() or not store.report.gaps.is_empty() { <h2>"Still without"</h2> }
      if @doubtful.is_empty() and store.report.gaps.is_empty() {
        <p class="empty">
          <Icon name={icons.party_popper}/>"Everyone has every piece that they need."
        </p>
      }
      <ul class="list gaps" tabindex="-1">
        for gap in store.report.gaps {
          <Problem
            at={gap.at}
            headline="has no {words.kind_at(store.report, gap.at)}"
            reason={reason_for(gap)}
          />
        }
      </ul>
      if not @doubtful.is_empty() {
        <h2>"Pinned, but check"</h2>
        <ul class="list doubts">
          for at in @doubtful {
            id = store.report.plan.given[at] else continue
            <Problem
              at={at}
              headline="wears {store.register.pieces[id].tag}"
              reason={words.explain_flaws(store.report.dancer_at(at), store.report.flaws_at(at))}
            />
          }
        </ul>
      }
    </div>
    <Tickets/>
  </div>
}

view Problem(at: Size, headline: Str, reason: Str) {
  <li>
    <div>
      <span class="headline">
        <strong>{store.report.dancer_at(at)}</strong>" {headline} in {store.report.dance_at(at)}"
      </span>
      <small>{reason}</small>
    </div>
    <button
      class="small"
      aria-label="Choose {words.place_at(store.report, at)}"
      on.click={picker.open(store.report.plan.needs[at].slot)}
    >
      "Choose"
    </button>
  </li>
}

fn reason_for(gap: Gap) -> Text {
  nearest = gap.nearest
    else return "The wardrobe has no {words.kind_at(store.report, gap.at)} for this costume."
  tag = store.register.pieces[nearest.id].tag
  why = words.explain(store.report, gap.at, nearest.obstacles)
  if store.report.plan.needs[gap.at].pin is none { return "The closest is {tag}. {why}" }

  "Your pin of {tag} is kept, but it clashes with another pin. {why}"
}
