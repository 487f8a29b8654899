# Vestuario

A wardrobe register for a folk dance company. Record your dancers, costumes and pieces, and list a
show's dances. The page dresses everyone, flags handovers that are too quick, prints a rack list for
each dancer, and suggests alterations that would fill the gaps. It has no server, and keeps the
register in the browser.

It's written in Stet, whose pages are experimental. It has only been tried in Chromium.

    stet run --watch    # serves it at http://127.0.0.1:8080
    stet prove          # proves the claims
    stet test --scripts # runs the tests, and times a very large company
    stet release        # writes site/dist, for a host that answers unknown paths with index.html

## Using it

A first visit shows a sample company, whose gala has a few problems. **Start my own** empties it.

- **Program** has the running order, which you can drag, and each dance on a stage. Choose any piece
  to pin your own.
- **Handovers** has the changing times, the handovers that are too quick, and where each shared
  piece goes.
- **Gaps** says who has nothing and why, beside the alterations.
- **Rack lists** are for printing. The plan is worked out again after every change, so use **This
  show → Pin every piece** first. After the show, use **Record as worn**.
- The top bar has Undo, Redo and backups.

## Questions that the brief leaves open

- **What if two pins can't both be kept?** The picker won't make such a pin, but a shorter pause or
  a new order can set two against each other. Both stay in the register. The earlier one is worn,
  and the later is listed as a gap and gets no substitute until the keeper settles it.
- **May a pin be the wrong size, or in repair?** Yes. It's worn, and listed under "Pinned, but check".
- **What has to match?** Each costume says which kinds of piece do, and whether that's on each dancer
  or along the whole line. A piece that's in no set matches nothing.
- **What's the changing time?** Each show has one for clothes and one for accessories. It runs from
  the end of one dance to the start of the next that needs the piece. A dancer's own quick change
  is noted on their rack list, and isn't prevented.

## Its rules

These are **proved** of every plan, in site/src/rules/plan.stet and planner.stet:

- No piece is on two dancers in one dance.
- A piece that two dancers wear has at least the changing time between them.
- Pieces that must match come from one set.
- A piece that the page chooses is of the right kind, isn't in repair, and fits every measurement
  that it has a range for. A missing measurement doesn't fit.
- A pinned place never gets another piece. It gets the pinned one, unless another pin is in the way
  or the piece is no longer in the register.
- Every piece of every cast dancer's costume is either given or on the list of gaps (gaps.stet).
- A gap is only left where no suitable piece could be added to the plan as it stands.

It's also proved that a piece altered for a dancer then fits them, and that its ranges move by no
more than its seam allowance, on any ticket (sewing.stet). That a ticket closes the gaps that it
names and opens none is **checked on every call**, by planning the show again.

These are **only tested**:

- That the search ends, and how good its plan is. It tries to leave the fewest gaps, then to give
  what was worn before, then to keep dancers in the same pieces and avoid handovers. It can miss a
  better plan.
- The reasons given for gaps, which handovers are listed or flagged, and the rack lists.
- Which alterations are found, and that no piece is on two tickets. On small drawn companies, the
  tickets and the flags for whole sets are compared with trying every outfit (alterations.tests and
  model.tests).
- All that the page draws, and its forms, saving, backups and Undo.

## Other things to know

- If a dancer lacks a piece that has to match, and only the changing time keeps them from a whole
  outfit, each piece of it that can't change hands in time is flagged. The outfit has to fit, be out
  of repair, agree with their pins, and be on nobody else in the dance. A pinned piece counts
  whatever its size or state. Where a costume matches along the line, the set has to dress it all.
- Of several such sets, one is flagged. It's one that no other dancer in the dance is pointed to, if
  it can be, and then the one that lacks the least time. A set whose late pieces are all flagged
  already, as the closest to a gap, isn't joined by another.
- Sewing moves a range without widening it, and uses up allowance. The list has at most eight
  tickets, puts no piece on two of them, and only considers the show that's open.
- Where a dancer's gap takes two or more pieces of one set, altered for them, those share a ticket.
  **Mark as done** alters them all, and one Undo takes that back. Where one piece is enough, it's
  offered alone, unless the rest of its set could never be made to fit.
- Each trial of an alteration plans the show again. Single pieces get the first 24 trials. Outfits
  come next, and no new one is begun after 72 trials in all. A trial after the 24th first plans only
  its own costumes, and goes no further unless they then have fewer gaps.
- A dance's pause moves with it. An intermission is a long pause.
- Deleting a dancer, costume, piece or dance deletes its pins. Taking a dancer out of a cast keeps
  theirs, for if they're put back.
- A piece's kind can't be changed. Tags, names and sets are compared without regard to case.
- Undo is forgotten at a reload, and when another tab changes the register.
- With 48 dancers, 768 pieces and 400 gaps, a plan took about half a second. The alterations took
  about three seconds, or nine when most trials failed, and the page doesn't respond meanwhile.

## The code

site/src/rules/ has the register, the planner and the claims, and knows nothing of the page.
search.stet proposes assignments, and a `Plan` takes only those that keep the rules. store.stet has
the saved state, and views/ has the screens.

The tables, running order, dialogs, tabs, menus, pickers, toasts, tooltips, shortcuts, file button,
icons and Undo are Stet's own parts. These were left:

- extra/data_table's grid, since a record is checked as a whole in its form.
- widgets/range_slider, since a range is typed from a tape measure and may be blank.
- extra/panes, since the program's two columns don't need resizing, and stack on a phone.
- avatar, since dancers are drawn in their costumes.
