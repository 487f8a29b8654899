# Vestuario

A wardrobe register for a folk dance company. Record your dancers, costumes and pieces, and list a
show's dances. The page dresses everyone, flags handovers that are too quick, prints a rack list for
each dancer, and suggests alterations that would fill the gaps. It has no server, and keeps the
register in the browser.

It's written in Stet, whose pages are experimental. It has only been tried in Chromium.

    stet run --watch    # serves it at http://127.0.0.1:8080
    stet prove          # proves the claims
    stet test --scripts # runs the tests, prints rack lists, and times very large companies
    stet release        # writes site/dist, for a host that answers unknown paths with index.html

## Using it

A first visit shows a sample company, whose gala has a few problems. **Start my own** empties it.

- **Program** has the running order, which you can drag, and each dance on a stage. Choose any piece
  to pin your own. **Swap with…** lets two dancers trade outfits.
- **Handovers** has the changing times, the handovers that are too quick, the dancers who lack time
  to put on what they're handed, and where each shared piece goes.
- **Gaps** says who has nothing and why, and which pins to check, beside the alterations.
- **Rack lists** are for printing. The plan is worked out again after every change, so use **This
  show → Pin every piece** first. After the show, use **Record as worn**. Each card names its show,
  and the date if it has one. A long card has its dancer's name and show again in each column that
  it goes on in, and one dance's pieces stay together.
- **This show → Someone is out** covers for a dancer, and leaves the other racks alone.
- The top bar has Undo, Redo and backups.

## Recording a show

- **Record as worn** adds the pieces on screen to each dancer's history, and pins them, so nobody's
  piece changes in that show. It's one step for Undo, and recording again changes nothing.
- It pins as **Pin every piece** does, so a pin that's held back stays so, and isn't recorded.
- Nothing is recorded if another tab has made a change that isn't on screen yet.
- **New show from this one** copies the pins too. **Take out every pin** has it planned afresh.
- **The latest comes first.** Among the pieces that a dancer has worn, a plan prefers those that
  were recorded for them most recently, even if they'd worn them earlier too. Pieces that were
  recorded together tie. History that's typed in, or was saved before recordings were kept apart,
  counts as oldest, and so does a piece that's taken out of a history and typed in again.
- Fewer gaps, fewer hurried changes and more places with something worn before all come ahead of
  that. Covers and swaps take no notice of it.

The owner's words leave this open:

- Where two dancers want one piece, each goes by their own recordings for that costume and kind. It
  goes to one who last wore it, ahead of one who has worn another since or only has it typed in. If
  both last wore it, either may have it, whichever show was later.

**Where the search can miss the latest.** It first plans the show as if all history counted the
same. It then tries dressing the whole show again in what each dancer last wore, then each costume,
and then one dancer at a time, moving whoever is in the way. It keeps each step only if the plan is
better for it. So it can miss a plan that takes several such steps, none of which gains by itself.
That's likeliest in a costume that has gaps, or where a dancer last wore several pieces of one kind,
since a recording doesn't say which was for which dance. In about 1,900 drawn shows where the plan
that was last recorded was as good in the other aims, someone had an older piece in 29. Of the 720
that had no gap, that happened in two.

## When someone is out

- **Choosing.** Each of the absent dancer's dances goes to a substitute in the same costume, goes to
  nobody, or stays theirs. All start at nobody, and the page never picks a substitute. One press
  gives a substitute all of those dances that they aren't already in.
- **Who could step in.** A dance offers everyone who isn't in it, with the gaps that the substitutes
  would have and the quick changes that would be added to rack lists, given the other choices.
  Fewest gaps come first, then fewest quick changes, then by name.
- **Dressing.** Everyone keeps every piece in every dance that they stay in, even where a swap would
  fill a gap. Substitutes are dressed around that. Where it adds no gap or hurried change, they get
  the absent dancer's piece, ahead of one that they wore before. Only then may what's left fill a
  gap that someone already had.
- **Pins.** The absent dancer's are kept, and don't pass on. One that a substitute has from an
  earlier time in that dance applies again, and a choice that would make it clash with a kept piece
  or with another such pin is refused. A pin that's held back has to be settled first.
- **Old pins.** Beside a substitute who's refused, one press takes out their old pins for that
  dance. That's its own step for Undo, and cancelling the cover doesn't reverse it.
- **The preview** has what each substitute wears, the gaps that open or are filled, the quick
  changes, doubtful pins and Handovers notices that are added, the pieces that start somewhere else,
  and the cards to print again or take down.
- **Confirm** changes the casts and pins every piece that's then worn, as one step for Undo. If the
  register has changed, it waits for a new preview. Rack lists then has just the pieces to move and
  the cards to print again, until one press shows them all.

The owner has accepted these:

- The gaps beside a dancer are those of all the substitutes, in the dances that they take over. One
  that they already had in a dance of their own isn't counted.
- A quick change counts as added if it's new on anyone's card, or its time is. So does a notice for
  a rushed dancer, if it has a new piece or time.
- "The absent dancer's piece" is the one that they had in that dance. A substitute's old pin applies
  only if it was for the same costume.
- Someone whose pin would clash is listed last. Staying in a dance, or giving someone all the
  dances, is refused too if it would make a pin clash.
- If another tab deletes a substitute or puts them in the dance, it goes back to nobody.
- Rack lists keeps to the latest cover, so print before covering for a second dancer. It has all the
  cards again after a reload, an Undo, or any other change to a card.

## When two dancers swap

A swap happens whole or not at all, and never changes or takes away a piece that a third dancer has.

- **Choosing.** **Swap with…** is beside each dancer in Program. It offers the others in that dance
  who wear the same costume, by name.
- **Trading.** In every dance where both wear that costume, each gets all that the other had. A gap
  is traded too, and is then filled if a free piece suits. Every other piece that's worn stays where
  it is. Casts, other shows and what dancers wore before don't change.
- **Refusals.** A piece that doesn't fit its new wearer, is in repair or is no longer in the costume
  stops the swap. So does any pin in the show that's held back. The page says why, and changes
  nothing.
- **Confirm.** The page first names the dances, and says that every piece that's then worn will be
  pinned. The traded pieces replace the two dancers' pins there. It's one step for Undo, and Rack
  lists then has just the pieces to move and the cards to print again, as after a cover.

The owner has accepted these:

- A swap is also refused if a piece would have to change hands too quickly, as when a dancer keeps
  it on for their next dance and the other isn't in that one.
- A traded gap has the first choice of the free pieces. Any other gap that a piece is then free for
  is filled too, as in a cover.
- Pins that aren't in use stay as they are, such as one for a kind that the costume no longer has.
- If the register changes during the preview, Confirm waits for a new one.
- Rack lists keeps to the latest swap or cover, so print before making another.
- A substitute's "old pins for that dance" are all that they have there, in any costume. The offer
  is also made when "All dances" or "Stays" is refused, for the pin that's named.

## What the owner has decided

- **Who goes without.** A dancer who has a gap is passed a piece that suits them, or a whole outfit
  of one set where pieces must match, for that dance or for all of their dances in that costume.
  Whoever then can't wear what they have goes without it. The page takes that step if it leaves
  fewer gaps, or as many gaps, no more hurried changes, and more places with a piece that their
  dancer wore before. **This is the step that the search never misses.** A gap is one piece in one
  dance, a pin never gives way, and in a tie either dancer may have the piece.
- **A rushed receiver.** A handover is made if there's the changing time from the giver's exit to
  the receiver's entrance, which is the cue sheet's Time. "To spare" counts from the later of the
  giver's exit and the receiver's last exit, and may be short. Each entrance with such a lack is
  flagged once, and its button adds the largest lack to the pause before it. Exactly the changing
  time is enough.
- **Keeping a piece on.** A dancer who hasn't the changing time keeps on what they're wearing, ahead
  of getting what they wore before. Filling gaps and keeping pins come first.
- **Doubtful pins.** A pinned piece is worn even if it's in repair, doesn't fit, or is no longer in
  the costume. Each such place is listed under "Pinned, but check", counted on the Gaps tab, and
  marked on the rack list with each reason.
- **Other shows.** A ticket says if it would stop a piece fitting a cast dancer who's pinned to it
  in another show. Shows dated before today are ignored, and one with no date counts. Of single
  pieces that would fill a gap, one that does no such harm is preferred. **Only pins are
  considered**, so sewing can still open a gap, without a word, in a show that isn't pinned.
- **Tickets out of order.** Any ticket can be marked as done, and the list is then worked out
  afresh. One that would open a gap in this show, if done ahead of those above it, names each.
- **Pins that clash.** The picker won't make a pin that clashes with another, but a shorter pause or
  a new order can set two against each other. Both stay in the register. The earlier one is worn,
  which within a dance is the one that's listed first. The later is listed as a gap, and gets no
  substitute until the keeper settles it. Settle it before **Pin every piece**, which pins the plan
  as it stands, and so can add pins that clash with the one that's held back.
- **A line in which two dancers need sewing** gets no ticket, if their pieces only help together.
- **A dance's form, the picker and the This show menu** close if another tab deletes their show. A
  pin goes only into the show that it was chosen in.
- **A set's name** keeps its capitals. Typing it in another case joins the set, and doesn't rename
  it.
- **The search's limits** stay as they're given below, so it can miss a ticket, or a plan that takes
  more than one such pass. A hurried change can remain beside a pin that's held back, and one piece
  that spoils a pin is offered ahead of two harmless ones. Alterations can take minutes, and there's
  no ticket for a pin that doesn't fit.
- **Passes and pins.** The two rules for them under "Other things to know" stand, and so do the
  planning times that are given there.
- **References to a deleted record** are dropped, in a form that's saved, a backup or the saved
  register.

The owner has also accepted these limits:

- The search can miss a plan in which everyone has something that they wore before.
- Pinning a piece where it's already worn can move others, or add a gap.
- Marking a ticket as done can replace those below it, even when they're done in order.

## Questions that the brief leaves open

- **What has to match?** Each costume says which kinds of piece do, and whether that's on each
  dancer or along the whole line. A piece that's in no set matches nothing.
- **What's the changing time?** Each show has one for clothes and one for accessories, which are
  aprons, sashes, rebozos, sarapes, headpieces and hats. A dancer's own quick change is noted on
  their rack list, and never adds a gap. They may be the one who goes without, though, where getting
  back what they wore before would mean changing in a hurry.

## Its rules

The files named here are in site/src/rules/. A *place* is one piece that one dancer needs in one
dance, such as Ana's skirt in La Negra. A pin is *held back* if it isn't worn, because it clashes
with an earlier one.

### Proved

Of every plan (planner.stet). These are claimed in the register's own terms, by promises.stet, which
shares no helper with the planner.

- No piece is on two dancers in one dance.
- A piece that two dancers wear has at least the show's changing time for its kind between them,
  counting the pauses and dances in between.
- Pieces that must match come from one set.
- A piece that the page chooses is of the right kind, belongs to the costume, isn't in repair, and
  fits every measurement that it has a range for. A missing measurement doesn't fit.
- A pinned place never gets another piece. It gets the pinned one, unless wearing it along with an
  earlier pin that is worn would break one of the first three rules, or the piece is no longer in
  the register.
- Any other gap is only left if each suitable piece would break one of those three rules, with the
  plan as it stands. Another plan might have no such gap.

Of what the dancers are told (report.stet, handovers.stet, rushes.stet, gaps.stet and racks.stet):

- Every piece of every cast dancer's costume is either given or on the list of gaps.
- The cue sheet has each time that a piece goes from one dancer to the next, once, in the order of
  the program, and nothing else. Its times are the show's own.
- Its time to spare is just what's left after the giver's exit and the receiver's last, less the
  changing time. Each entrance with a lack has one flag, with just the pieces that lack time and the
  largest lack.
- The pins to check are just the places where what's worn is in repair, doesn't fit or isn't of the
  costume. Finding which of those three apply is proved too. The reasons that are then shown, with
  their centimeters, are only tested.
- A rack list has all that its dancer has to wear, given or not, under the right dance, and nothing
  of anyone else's. Each piece that's worn starts on its first wearer's rack, and on no other.
  Copying that onto the printed card (cards.stet) is only tested, and so are the card's "Get it
  from" and "Then give it to".

Of the register, its pins and sewing (register.stet, show.stet, backup.stet, keeping.stet,
report.stet, sewing.stet and warnings.stet):

- Deleting a dancer, costume, piece or dance leaves every other pin where it is. So does taking out
  one pin, and so does pinning all of a show's own plan.
- Recording a show adds just the pieces in its plan to their dancers' histories, pins them, and
  changes no other show. It does nothing if the register has changed since the plan was made.
- A piece is refused as a new pin just when it would clash with another pin of someone in the cast,
  whether that pin is worn or held back. That the picker obeys this is only tested.
- A register that's loaded or saved has nobody in a cast whose record or costume has gone. Clearing
  such leftovers keeps each pin whose dancer, costume and piece are still there, unless the piece is
  of the wrong kind.
- Sewing a piece for a dancer makes it fit them, and is possible just when their sizes are known and
  within its allowance. Only its ranges and allowance change. No range widens, or moves by more than
  the allowance that's used up, and a ticket's stitches give each move exactly.
- A ticket names just the gaps that it would open in this show if it were done next, and just the
  pins of cast dancers that it would spoil in shows that aren't over. This relies on the show
  having the same places after sewing, which is checked on every call. Finding today's date is only
  tested.
- A ticket is only marked as done if the register hasn't changed since the plan was made. That the
  tickets on the page belong to that plan is only tested.

Of covering for a dancer (absence.stet, cover.stet, preview.stet and stand_ins.stet):

- Nothing changes but the open show's casts and pins, and in the casts, only who dances for the
  absent dancer, as was chosen. The preview has the very plan that the show will have, so all of the
  above holds of it.
- Every pin stays. Each new one is of a piece that the page may choose for that dancer, so a
  doubtful pin doesn't pass to a substitute.
- A cover is refused while a pin is held back. That it's only refused for that, or for a pin that
  would clash, is only tested.
- Confirm saves just the register that was previewed, and only if the register hasn't changed since.
- The cards to print are just those that are new or differ, and those to take down are just those
  of dancers who no longer have one.
- The pieces to move are just those that start somewhere else, each with where it comes from and
  where it goes. The gaps that are said to open or be filled are just those that do.
- Taking out old pins removes just that dancer's pins in that dance, and none if they're in it.

Of a swap (trade.stet, swap.stet and pinning.stet):

- The dancers who are offered are just the others in that dance and costume.
- Nothing changes but the open show's pins, and those that aren't in use stay. As with a cover, the
  preview has the very plan that the show will have, and just the moves, cards and gaps that differ.
- In each dance where both wear the costume, each is pinned to all that the other had. Every other
  piece that's worn is pinned to the dancer who had it, so no third dancer gets a different one.
  That every pin is then worn is checked on every call (below).
- Nobody is given a piece that doesn't fit, is in repair or isn't of the costume, unless they
  already had it in that place.
- A swap is refused just when the two share no dance in the costume, a pin is held back, or a traded
  piece doesn't suit its new wearer or would clash with another. The reason that's given is only
  tested.
- Confirm saves all of the register that was previewed, or nothing if the register has changed.

And planning a show, working out its gaps, cue sheet and flags, and looking for alterations all come
to an end. The search has at most 50 rounds, 50 more if it starts a costume afresh, 50 to do away
with hurried changes, 50 to bring back the latest pieces, and 50 each time that it makes up for
passes. Passing itself goes on until a round gains nothing.

**Where the proofs stop.** They don't say how long anything takes, or that it never panics. They're
about what the page works out, and not about what it draws or prints.

Where a rule says that the register hasn't changed, it's proved that every record is the same. The
order of each cast and of the records is compared too, since it can decide who wears what, but that
part is only tested (register.tests).

### Checked on every call

A search proposes each ticket, and worklist.stet checks it and leaves out any that fails. The check
is proved, along with the plans that it remembers, so these hold of every list that's shown:

- Done in order, each ticket closes just the gaps that it names, and opens none in this show.
- Each of its pieces is as the register has it, isn't in repair, and comes to fit a dancer in the
  show who needs such a piece. It fits anyone it's pinned to there. Once its ticket is done, in
  order, it's worn by someone it didn't fit before.
- No piece is on two tickets, and there are at most eight.

An empty list would pass, so that any ticket is found is only tested.

A cover or a swap is planned afresh once it's pinned, and has no preview unless all that's worn is
pinned and no pin is held back (pinning.stet). It's proved from this that a swap is whole, and takes
no piece from a third dancer. cover.stet also checks that everyone keeps every piece in every dance
that they stay in. Those checks are proved, and that they always pass is only tested.

A show that's recorded is planned afresh too, and nothing is saved if anyone's piece would change
(keeping.stet). That this always passes, and that recording twice is the same as once, is only
tested.

Each change to the register is mended and then checked before it's saved, and is refused if a reload
would turn the result down (backup.stet). That the saved text reads back the same is only tested.

### Only tested

Many of these run on small drawn companies, with several costumes, every kind and measurement,
missing measurements, repairs, clashing pins and their own changing times (worlds.tests).

- How good a plan is. The search tries to leave the fewest gaps, then to spare dancers a change
  that they haven't time for, then to give what was worn before, then what was worn latest, then to
  keep dancers in the same pieces and avoid handovers. It can miss a better plan, or leave a hurried
  change in a piece that must match a pin that's held back. Of drawn shows in which everyone could
  have an outfit to themselves, it leaves no gap in any of 1,000, and no hurried change in any of
  300.
- That the latest pieces come first, and never at the cost of the aims ahead of that. Nobody has an
  older piece while a later one could simply take its place, and where each dancer kept to one whole
  outfit, the next show has the same plan (history.tests).
- That no worthwhile pass is missed, which is compared with trying every one (rules/shortage.tests).
  That passing adds no gap to the search's first draft, and changes nothing in a show that has no
  gap (search.tests).
- The reasons given for gaps, which handovers are flagged as too quick, the button that makes time
  for one, and a dancer's own quick changes (report.tests). The flags for whole sets and for swaps
  are compared with trying every outfit (model.tests).
- Which alterations are found. On companies with one costume, the tickets are compared with trying
  every outfit (alterations.tests).
- That a single piece which spoils no pin is preferred (warnings.tests).
- How well substitutes are dressed, and what's left is given out. Both are compared with trying
  every way (dressing.tests), and neither missed the best in over 100,000 drawn covers.
- The order of those who could step in, that what's beside each agrees with the preview
  (stand_ins.tests), and the preview's quick changes, doubtful pins and notices.
- That a traded gap has the first choice of the free pieces (swap.tests), and the dances that a
  swap's preview names.
- That each printed column of a card has its dancer's name, and that no dance is split. This is read
  back from PDFs on A4 and Letter (test/printed_cards.py). It relies on the browser repeating a
  table's header in each column, as Chromium does.
- All that the page draws, including the tabs' counts, the marks on rack lists and a rushed dancer's
  time off stage (backstage.tests), and its forms, saving, backups and Undo.
- That nothing which was opened in one show is saved in another (lost_show.tests).

## Other things to know

- A hurried change is one dancer's wearing two pieces of one kind in successive dances of theirs,
  with less than the changing time between.
- A pass leaves the dancer's own pinned places as they are. If a pin keeps a piece from one of their
  dances, it's tried for the rest. A pin that's held back isn't a gap that anything is passed for,
  but a pass for another gap may be from another set than that pin's.
- If a dancer lacks a piece that has to match, and only the changing time keeps them from a whole
  outfit, each piece of it that can't change hands in time is flagged. The outfit has to fit, be out
  of repair, agree with their pins, and be on nobody else in the dance. A pinned piece counts
  whatever its size or state. Where a costume matches along the line, the set has to dress it all.
- Of several such sets, one is flagged. It's one that no other dancer in the dance is pointed to, if
  it can be, and then the one that lacks the least time. A set whose late pieces are all flagged
  already, as the closest to a gap, isn't joined by another.
- If nothing is flagged for a gap, but dancers in that dance could swap to fill it given time, the
  late pieces of one such swap are flagged. It isn't always the one that lacks the least time.
- Sewing moves a range without widening it, and uses up allowance. The list has at most eight
  tickets, and puts no piece on two of them.
- Where a dancer's gap takes two or more pieces of one set, altered for them, those share a ticket.
  **Mark as done** alters them all, and one Undo takes that back. Where one piece is enough, it's
  offered alone, unless the rest of its set could never be made to fit. Pieces that only help
  together aren't offered for someone who has no gap.
- A single piece that spoils a pin is still offered for any gap that no harmless one fills. It isn't
  given up for two or more harmless pieces of one outfit. A pin that didn't fit anyway isn't warned
  of. "Today" is the device's own date.
- Each trial of an alteration plans the show again. Single pieces get the first 24 trials. Outfits
  come next, and no new one is begun after 72 trials in all. A trial after the 24th first plans only
  its own costumes, and goes no further unless they then have fewer gaps. Trying harmless pieces in
  place of one that spoils a pin doesn't count toward those limits.
- Substitutes' places are dressed in the order of the program, and the 100 best ways so far are
  carried on. With more than that, the best can be missed, but no gap is left that a free piece
  would fill. In a tie, a dancer gets a piece that they wear anyway, and then one that nobody does.
- A dance's pause moves with it. An intermission is a long pause.
- Deleting a dancer, costume, piece or dance deletes its pins. Taking a dancer out of a cast keeps
  theirs, for if they're put back.
- A piece's kind can't be changed. Tags, names and sets are compared without regard to case.
- A new order for a cast is a change like any other. It's a step for Undo, Confirm waits for a new
  preview, and an open form asks before saving over it.
- Undo is forgotten at a reload, and when another tab changes the register.
- If another tab changes or deletes a record while its form is open, Save asks before replacing it.
  Save, Undo and Redo first read the saved register again, in case the tab has been asleep.
- The browser asks before the page is left with a form open. Escape is the same as Cancel.
- If the saved register can't be read at all, its text is kept in the browser under
  "wardrobe.unread".
- With 48 dancers in 30 dances of 16, a plan took about half a second where each line was an outfit
  short, and a second or a little more with 670 gaps. With 20 dances and 400 gaps, the alterations
  took six to eight seconds, since each ticket is planned once more for its warnings. When they all
  shared 32 outfits of one costume, a plan took two or three seconds, and the alterations several
  minutes. The page goes on responding while it looks for those, and starts again after any change.
- Planning is slower with larger casts, or with one costume throughout. Lines of 24 took two or
  three seconds, and a short line that matches along its length in all 30 dances took about ten.
- With 48 dancers in 30 dances, a dance's stand-ins and the preview each took about half a second
  or less. The stand-ins took five seconds with 30 dances to cover from 70 outfits of one set that
  fit everyone. The page goes on responding meanwhile, unless it has no connection to load its
  worker by, and then it does the work itself. A swap in all 30 dances took about 0.6 seconds to
  preview, in the same way.
- With recorded shows to go by, those plans and alterations took from a fifth to two thirds longer.
  Recording a show of 30 dances took about 0.6 seconds.

## The code

site/src/rules/ has the register, the planner and the claims, and knows nothing of the page.
search.stet proposes assignments, with passing.stet to settle who goes without, and a `Plan` takes
only those that keep the rules. In the same way, alterations.stet proposes tickets to a `Worklist`,
and warnings.stet adds what each would cost. For a dancer who's out, absence.stet recasts the show,
dressing.stet proposes the substitutes' pieces to a `Plan`, cover.stet pins it, and preview.stet
lists what differs. For a swap, trade.stet exchanges the pins or says why it can't, and swap.stet
does the rest as for a cover. Both end in pinning.stet. keeping.stet pins and records a show.
store.stet has the saved state, and views/ has the screens.

The tables, running order, dialogs, tabs, menus, pickers, toasts, tooltips, shortcuts, file button,
icons and Undo are Stet's own parts. These were left:

- extra/data_table's grid, since a record is checked as a whole in its form.
- extra/data_table for those who could step in, since that's a list of choices in a fixed order, and
  widgets/combobox for who is out, since a plain select does for one cast.
- widgets/range_slider, since a range is typed from a tape measure and may be blank.
- extra/panes, since the program's two columns don't need resizing, and stack on a phone.
- avatar, since dancers are drawn in their costumes.
