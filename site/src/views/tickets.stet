// The alterations, as tickets for whoever does the sewing.
import icons { Icon }
import locale
import time
import worker
import widgets/toasts
import ../rules/fit { Measure }
import ../rules/report as reports { Report }
import ../rules/sewing
import ../rules/warnings { Ticket }
import ../store
import ./swatch { Swatch }
import ./words

// Tickets are only shown beside the plan that they were found for. They're none if the search
// couldn't be loaded.
data Findings { report: Report, tickets: List<Ticket>? }

fn local_today() -> time.Date {
  locale.local_date(Clock.now()) else panic("a device knows its own time zone")
}

pub view Tickets() {
  var findings: Findings? = none
  var today = local_today()
  live is_current = @findings?.report == store.report

  // Today's show is over at midnight, though the page may have been left open.
  task follow_date {
    loop {
      await sleep(1m)
      @today = local_today()
    }
  }

  // This can take minutes in a large show, so it mustn't hold up the page.
  task search {
    run while not store.report.gaps.is_empty()
    restart on store.report, @today

    (report, day) = (copy store.report, copy @today)
    tickets = await worker.run(() => report.tickets(day))
    @findings = Findings { report, tickets }
  }

  <div class="stack" tabindex="-1">
    <h2>"Alterations"</h2>
    if store.report.gaps.is_empty() {
      <p class="empty">"There's nothing to sew."</p>
    } else if not @is_current {
      <p class="empty" role="status">"Looking for alterations…"</p>
    } else if @findings?.tickets is some(tickets) {
      <TicketList tickets={tickets}/>
    } else {
      <p class="alert warning" role="alert">
        "The search for alterations couldn't be loaded. Check your connection, and reload."
      </p>
    }
  </div>
}

view TicketList(tickets: [Ticket]) {
  if tickets.is_empty() {
    <p class="empty">"No alteration was found that would fill a gap."</p>
    return
  }
  <p class="muted">
    "Done in this order, each fills the gaps that it names and opens none in this show."
  </p>
  for ticket in tickets key ticket.alteration.pieces[0].id {
    <TicketCard ticket={ticket}/>
  }
}

view TicketCard(ticket: Ticket) {
  alteration = ticket.alteration
  tags = words.listed(alteration.pieces.map(it => it.before.tag))

  <div class="card stack ticket">
    for at, piece in alteration.pieces key piece.id {
      <header>
        <h3>
          <Swatch dye={piece.before.dye}/>" {piece.before.tag} "
          <small class="muted">{words.look_of(piece.before)}</small>
        </h3>
        if at == 0 {
          <button class="small" aria-label="Mark {tags} as done" on.click={mark_done(ticket)}>
            <Icon name={icons.check}/>"Mark as done"
          </button>
        }
      </header>
      for stitch in sewing.stitches(piece.before, piece.after) {
        <p class="stitch">
          <Icon name={icons.scissors}/>
          <span>
            <strong>"{verb(stitch.measure, stitch.shift)} by {stitch.shift.abs()} cm"</strong>
            ", so that it fits {words.span_text(stitch.after)} cm"
          </span>
        </p>
      }
    }
    <ul class="fills muted">
      for at in alteration.fills {
        <li>"Fills {words.place_at(store.report, at)}"</li>
      }
    </ul>
    <Warnings ticket={ticket}/>
  </div>
}

view Warnings(ticket: Ticket) {
  if ticket.opens.is_empty() and ticket.spoils.is_empty() { return }
  <div class="alert warning">
    <Icon name={icons.triangle_alert}/>
    <ul class="warnings">
      for at in ticket.opens {
        <li>
          "Done before the tickets above it, this leaves {store.report.dancer_at(at)} with no {words.kind_at(store.report, at)} in {store.report.dance_at(at)}."
        </li>
      }
      for pin in ticket.spoils key pin {
        tag = store.register.pieces[pin.piece].tag
        name = store.register.dancers[pin.dancer].name
        <li>
          "{tag} would no longer fit {name}, who's pinned to it in {store.register.shows[pin.show].name}."
        </li>
      }
    </ul>
  </div>
}

table verb(measure: Measure, shift: Int) -> Text {
  :height | 1.. => "Let the hem down"
  :height | _   => "Take the hem up"
  _       | 1.. => "Let the {measure.name} out"
  _       | _   => "Take the {measure.name} in"
}

fn mark_done(ticket: Ticket) {
  report = copy store.report
  if not store.change(register => report.mark_done(edit register, ticket)) {
    toasts.show(
      "The register has changed, so that wasn't marked. Check the new list.",
      kind: :error,
    )
    return
  }

  news = ticket.alteration.pieces.map(
    it => "{it.after.tag} now fits {words.ranges_text(it.after.ranges)}."
  )
  toasts.show(news.join(" "), kind: :success)
}
