# Vestuario

Vestuario is a wardrobe register for a folk dance company. Its keeper records the dancers'
measurements, the costumes and their pieces, and each show's dances. The page then dresses everyone,
flags any piece that can't change hands in time, suggests alterations for those who have nothing
that fits, and prints a card for each dancer's rack.

The page has no server, and keeps the register in the browser. It's written in Stet, whose pages are
experimental, and it has only been tried in Chromium.

## Running it

    stet run --watch    # serves it at http://127.0.0.1:8080
    stet prove          # proves the claims
    stet test --scripts # runs the tests, and the scripts that try the built page in Chromium
    stet release        # writes site/dist, for a host that answers unknown paths with index.html

## An example: dressing the sample gala

1. Run `stet run --watch`, and open http://127.0.0.1:8080. A first visit shows a sample company,
   whose gala has "111 of 114 pieces assigned". If you've been here before, use **Backups → Load the
   sample company**. **Program** has the running order, which you can drag, and shows each dance on
   a stage.
2. Open **Handovers**, which shows where each shared piece goes. It says "RB-2 can't get from
   Citlali Ruiz to Renata Plascencia in time", since there's 0:30 between their dances and a rebozo
   takes 0:45. Press **Add 0:15 to the pause**, and Renata has her rebozo.
3. Open **Gaps**. Renata still has no skirt in two dances, since the closest ones, JF-6 and MF-3,
   are 3 cm too tight. For each, the page says "Let the waist out by 3 cm, so that it fits 75–83
   cm". Press **Mark as done** on both, and it says "Everyone has every piece that they need."
4. Choose **This show → Pin every piece**. The page works out who wears what again after every
   change, and this stops it from moving anything that you're about to print.
5. Open **Rack lists**, and press **Print**. Renata's rack starts with JB-6, JF-6, TR-6, MB-3 and
   MF-3. Beside RB-2, her card says "Get it from Citlali Ruiz".
6. After the show, choose **This show → Record as worn**, so that the next show gives each dancer
   the same pieces where it can.

For your own company, press **Start my own**, which empties the register. Fill in **Dancers**,
**Costumes** and **Pieces**, and then add a show and its dances. The top bar has Undo, Redo and
backups.

## The words that the rules use

- A **place** is one piece that one dancer needs in one dance, such as Ana's skirt in La Negra. The
  code calls it a `Slot`.
- A **plan** says which piece is worn in each of a show's places. A **gap** is a place that has
  none.
- A piece **suits** a place if it's of the right kind, belongs to the costume, isn't in repair, and
  fits every measurement that it has a range for. A missing measurement doesn't fit.
- A **set** is a group of pieces that match. Each costume says which of its kinds must match, and
  whether that's on each dancer or along the whole line. A piece that's in no set matches nothing.
- A **handover** is a piece's going from one dancer to another. The **changing time** is the least
  that this takes. Each show has one for clothes and one for accessories, which are aprons, sashes,
  rebozos, sarapes, headpieces and hats.
- Two choices **clash** if wearing both would put a piece on two dancers in one dance, hand it over
  in less than the changing time, or mix sets where pieces must match.
- A **pin** is the keeper's own choice of a piece for a place. It's **held back** if it isn't worn,
  because it clashes with an earlier pin. Within a dance, the earlier is the one that's listed
  first.
- A dancer has a **quick change** if the time between two of their dances is less than the changing
  time of something that they have to put on. It's a **hurried change** if they wear one piece of a
  kind in the first dance and another of that kind in the second.
- A dancer's **history** is the pieces that they've worn before.
- A **ticket** is one alteration, of one or more pieces, for whoever does the sewing.

## What is proved, checked and tested

Each subject below gives its rules under one of three heads.

- A rule that's **proved** holds for every register, and `stet prove` shows that. This covers what
  makes a plan safe to wear, the cue sheet and the rack lists' pieces, what sewing does, and what a
  cover, a swap or a recording may change. The proofs are about what the page works out. They don't
  cover what it draws or prints, how long it takes, or whether it can panic.
- A rule that's **checked on every call** holds because the page tests its own answer, and neither
  shows nor saves one that fails. This covers the tickets, the last step of a cover, a swap or a
  recording, and each save. The checks themselves are proved, but that any answer passes them is
  only tested.
- A rule that's **only tested** has been tried on chosen cases, and often on small companies drawn
  at random. This covers how good a plan is, the reasons that the page gives, and all that it draws,
  as well as its forms, backups and Undo.

Several proved rules depend on whether the register has changed. It's proved that this compares
every record. It also compares the order of each cast and of the records, which can decide who wears
what, but that part is only tested.

## Who wears what

These are proved of every plan:

- Nothing that's worn clashes. The time for a handover counts the pauses and dances in between, and
  exactly the changing time is enough.
- A piece that the page chooses suits its place.
- Every piece of every cast dancer's costume is either given or on the list of gaps.
- A place with no pin is only left as a gap if each piece that suits it would clash with the plan as
  it stands. Another plan might have no such gap.
- Planning comes to an end, and so does working out a show's gaps, cue sheet, flags and tickets.

How good a plan is, and the reason given for each gap, are only tested. A search pursues these aims,
and each comes ahead of those below it:

1. It leaves the fewest gaps.
2. It leaves the fewest hurried changes. So a dancer who hasn't the time keeps on what they're
   wearing, and a dancer's own quick change never adds a gap.
3. It gives the most places a piece from their dancer's history.
4. Among such pieces, it gives those that were recorded for that dancer most recently.
5. It keeps dancers in the same pieces, and then avoids handovers.

These rules of the search are only tested too:

- When pieces are short, the search tries a **pass** for each dancer who has a gap. It gives them a
  piece that suits them, or a whole outfit of one set where pieces must match, for that dance or for
  all of their dances in that costume. Whoever then can't wear what they have goes without it.
- A pass is made if it leaves fewer gaps. It's also made if it leaves as many gaps, no more hurried
  changes, and more places with a piece from their dancer's history. **The search never misses such
  a pass.** In a tie, either dancer may have the piece. A dancer may go without a piece from their
  own history, if getting it back would mean a hurried change.
- No pin gives way to a pass. If a pin keeps a piece from one of the dancer's dances, it's tried for
  the rest. Nothing is passed for a pin that's held back, though a pass for another gap may be from
  another set than that pin's.
- Passing never adds to the number of gaps, and changes nothing in a show that has none.
- Where two dancers want one piece, each goes by their own recordings for that costume and kind. The
  piece goes to one who last wore it, ahead of one who has worn another since or only has it typed
  in. If both last wore it, either may get it, whichever show was later.
- Nobody has an older piece while a later one could simply take its place. Where each dancer kept to
  one whole outfit in a recorded show, the next show has the same plan.

The search has these limits:

- It can miss a better plan, such as one that takes several passes, or one in which everyone has
  something from their history. It can leave a hurried change in a piece that must match a pin
  that's held back. Even so, of drawn shows in which everyone could have an outfit to themselves, it
  left no gap in any of 1,000, and no hurried change in any of 300.
- It can miss the latest piece. It first plans as if all history counted the same. It then tries the
  latest pieces for the whole show, for each costume, and for one dancer at a time, moving whoever
  is in the way. It only keeps a step that gains by itself, and so misses a plan that takes several.
  That's likeliest in a costume that has gaps, or where a dancer last wore several pieces of one
  kind, since a recording doesn't say which was for which dance. Someone had an older piece in 29 of
  about 1,900 drawn shows whose recorded plan was as good in the other aims, and in two of the 720
  that had no gap.
- It takes at most 50 rounds for its first draft, 50 more if it starts a costume afresh, 50 for
  hurried changes, 50 for the latest pieces, and 50 each time that it makes up for passes. Passing
  itself goes on until a round gains nothing.

## Pins

Choosing any piece in Program or Gaps opens the picker, which pins a piece or takes a pin out. The
**This show** menu has **Pin every piece** and **Take out every pin**.

These are proved:

- A pinned place never gets another piece. It gets the pinned one, unless that clashes with an
  earlier pin that is worn, or is no longer in the register.
- A pinned piece is worn even if it's in repair, doesn't fit or is no longer in the costume. Such a
  pin is **doubtful**. The page finds just the doubtful pins, and which of those three apply.
- A piece is refused as a new pin just when it would clash with another pin of someone in the cast,
  whether that pin is worn or held back. That the picker obeys this is only tested.
- Taking out one pin, or pinning every piece, leaves every other pin where it is. So does deleting a
  dancer, costume, piece or dance.

These are only tested:

- A shorter pause or a new order can make two pins clash. Both stay in the register. The one that's
  held back is listed as a gap, and gets no other piece until the keeper settles it.
- Each doubtful pin is listed under "Pinned, but check", counted on the Gaps tab, and marked on the
  rack list with each reason.
- Deleting a dancer, costume, piece or dance deletes its pins. Taking a dancer out of a cast keeps
  theirs, which apply again if they're put back.
- **New show from this one** copies the pins too. Taking them all out has it planned afresh.

Pins have two limits. Pinning a piece where it's already worn can move others, or add a gap. And
**Pin every piece** pins the plan as it stands, which can add pins that clash with one that's held
back, so settle that first.

## Handovers

A dance's pause moves with it, and an intermission is a long pause. Handovers has the changing times
and a cue sheet, and flags two sorts of problem. A handover that's **too quick** would fill a gap if
there were time, and isn't made. A **rushed** dancer is handed a piece in time, but is on stage
until too late to put it on.

These are proved:

- The cue sheet has each handover once, in the order of the program, and nothing else. Its "Time"
  runs from the giver's exit to the receiver's entrance, by the show's own clock.
- "To spare" counts from the later of the giver's exit and the receiver's last exit, less the
  changing time, and may be short. Each entrance with such a lack has one flag, with just the pieces
  that lack time and the largest lack.

These are only tested:

- A flag's button adds the time that's lacking to the pause before that entrance.
- A gap that only the changing time keeps open has a handover flagged as too quick.
- If a dancer lacks a piece that has to match, and only the changing time keeps them from a whole
  outfit, each piece of it that can't change hands in time is flagged. The outfit has to fit, be out
  of repair, agree with their pins, and be on nobody else in the dance. A pinned piece counts
  whatever its size or state. Where a costume matches along the line, the set has to dress it all.
- Of several such sets, one is flagged. It's one that no other dancer in the dance is pointed to, if
  it can be, and then the one that lacks the least time. A set whose late pieces are all flagged
  already, as the closest to a gap, isn't joined by another.
- If nothing is flagged for a gap, but dancers in that dance could exchange pieces to fill it given
  time, the late pieces of one such exchange are flagged. It isn't always the one that lacks the
  least time.

## Alterations

Beside the gaps is a list of tickets that would fill them. A piece's **allowance** is how far sewing
can still move its ranges. A ticket **spoils** a pin if the piece fits its pinned dancer now, and
wouldn't once it's sewn.

These are proved:

- Sewing a piece for a dancer makes it fit them, and is possible just when their sizes are known and
  within its allowance. Only its ranges and allowance change. No range widens, or moves by more than
  the allowance that's used up, and a ticket's stitches give each move exactly.
- A ticket names just the gaps that it would open in this show if it were done next, ahead of those
  above it. This relies on the show having the same places after sewing, which is checked on every
  call.
- A ticket names just the pins of cast dancers that it would spoil, in shows that aren't over. A
  show is over if it's dated before today, so one with no date counts. That today is the device's
  own date is only tested.
- A ticket is only marked as done if the register hasn't changed since the plan was made. That the
  tickets on the page belong to that plan is only tested.

These are checked on every call, and a ticket that fails is left off the list:

- Done in order, each ticket closes just the gaps that it names, and opens none in this show.
- Each of its pieces is as the register has it, isn't in repair, and comes to fit a dancer in the
  show who needs such a piece. It still fits anyone it's pinned to there. Once its ticket is done,
  in order, it's worn by someone it didn't fit before.
- No piece is on two tickets, and there are at most eight.

An empty list would pass those checks, so which tickets are found is only tested, as are these:

- Where a gap takes two or more pieces of one set, altered for that dancer, they share a ticket.
  **Mark as done** alters them all, and one Undo takes that back. Pieces that only help together
  aren't offered for someone who has no gap.
- Where one piece is enough, it's offered alone, unless the rest of its set could never be made to
  fit.
- Of single pieces that would fill a gap, one that spoils no pin is preferred. One that does spoil a
  pin is still offered for any gap that no harmless single piece fills, and comes ahead of two or
  more harmless pieces of one outfit.
- Any ticket can be marked as done, and the list is then worked out afresh. That can replace the
  tickets below it, even when they're done in order.

Tickets have these limits:

- In other shows **only pins are considered**, so sewing can open a gap, without a word, in a show
  that isn't pinned.
- There's no ticket for a pin that doesn't fit, or for a line in which two dancers' pieces only help
  if both are sewn.
- A ticket can be missed, since each trial of one plans the show again. Single pieces get the first
  24 trials. Outfits come next, and no new one is begun after 72 trials in all. A trial after the
  24th first plans only its own costumes, and goes no further unless they then have fewer gaps.
  Trying harmless pieces in place of one that spoils a pin doesn't count toward those limits.

## Rack lists

It's proved that a rack list has all that its dancer has to wear, given or not, under the right
dance, and nothing of anyone else's. It's also proved that each piece that's worn starts on its
first wearer's rack, and on no other.

These are only tested:

- A card shows that list, with the dancer's quick changes, and with "Get it from" and "Then give it
  to" for each handover. It names its show, and the date if there is one.
- In print, a long card has its dancer's name and show again in each column that it goes on in, and
  one dance's pieces stay together. This is read back from PDFs on A4 and Letter.

Printing relies on the browser repeating a table's header in each column, as Chromium does. A first
card that's taller than a page leaves only the title on page 1.

## Recording a show

It's proved that **Record as worn** adds just the pieces in the plan to their dancers' histories,
pins them, and changes no other show. It does nothing if the register has changed since the plan was
made, as when another tab's change isn't on screen yet.

That nobody's piece changes in the recorded show is checked on every call, by planning it afresh.

These are only tested:

- Recording is one step for Undo, and recording again changes nothing.
- It pins as **Pin every piece** does, so a pin that's held back stays so, and isn't recorded.
- A recorded piece becomes its dancer's latest, even if they'd worn it earlier too. Pieces that were
  recorded together tie. History counts as oldest if it was typed in, was taken out and typed in
  again, or was saved by a version that didn't keep recordings apart.

## Covers and swaps

A **cover** gives an absent dancer's dances to substitutes, and a **swap** has two dancers trade
outfits. Both leave the other racks alone, and take no notice of which pieces are the latest. Both
have a preview, which the keeper then confirms.

These are proved of both:

- The preview has the very plan that the show will have, so all that's proved of a plan holds of it.
- No dancer, costume, piece, history or other show changes.
- Both are refused while any pin in the show is held back.
- The gaps that are said to open or be filled are just those that do. The pieces to move are just
  those that start somewhere else, each with where it comes from and where it goes.
- The cards to print are just those that are new or differ. Those to take down are just those of
  dancers who no longer have one.
- **Confirm** saves all of the register that was previewed, or nothing if the register has changed
  since.

That every piece that's then worn is pinned, and that no pin is then held back, is checked on every
call, by planning the show afresh.

These are only tested:

- The preview names the dances, with what the substitutes or the two dancers would wear, and says
  that every piece will be pinned. If the register changes, Confirm waits for a new preview.
- The preview also has the quick changes, doubtful pins and Handovers flags that are added. A quick
  change counts as added if it's new on anyone's card, or its time is. So does a rushed dancer's
  flag, if it has a new piece or time.
- Confirming is one step for Undo. Rack lists then has just the pieces to move and the cards to
  print again, until one press shows them all. It also has them all after a reload, an Undo, or any
  other change to a card.

Rack lists keeps to the latest cover or swap, so print before making another.

### When someone is out

In **This show → Someone is out**, each of the absent dancer's dances goes to a substitute in the
same costume, goes to nobody, or stays theirs. A substitute's **old pins** are any that they have
from an earlier time in that dance.

These are proved:

- Only the open show's casts and pins change, and in the casts, only who dances for the absent
  dancer, as was chosen. The page never picks a substitute.
- Every pin stays, and the absent dancer's stay theirs. Each new pin is of a piece
  that suits its place, so a doubtful pin doesn't pass to a substitute.
- Taking out old pins removes just that dancer's pins in that dance, in any costume, and none if
  they're in it.

That everyone keeps every piece in every dance that they stay in is checked on every call. They keep
it even where an exchange would fill a gap.

These are only tested:

- Every dance starts at nobody, and goes back to nobody if another tab deletes its substitute or
  puts them in it. One press gives a substitute all of the dances that they aren't already in.
- A dance offers everyone who isn't in it. Beside each are the quick changes that would be added,
  and the gaps that all the substitutes would have in the dances that they take over, given the
  other choices. These agree with the preview. Fewest gaps come first, then fewest quick changes,
  and then it goes by name.
- Substitutes are dressed around what's kept. Where it adds no gap or hurried change, they get the
  piece that the absent dancer had in that dance, ahead of one from their own history. In a tie, a
  dancer gets a piece that they wear anyway, and then one that nobody does. Only what's left may
  fill a gap that someone already had.
- An old pin applies again if it was for the same costume. A choice that would make it clash with a
  kept piece or with another old pin is refused, whether that's one substitute, "All dances" or
  staying in a dance. Someone whose pin would clash is listed last. Apart from a pin that's held
  back, nothing else stops a cover.
- Beside such a refusal, one press takes out the old pins of the dancer and dance that it names.
  That's its own step for Undo, and cancelling the cover doesn't reverse it.

Open places are dressed in the order of the program, and the 100 best ways so far are carried on.
With more than that the best can be missed, though no gap is left that a free piece would fill. It
wasn't missed in over 100,000 drawn covers.

### When two dancers swap

**Swap with…** is beside each dancer in Program. A swap happens whole or not at all.

These are proved:

- The dancers who are offered are just the others in that dance who wear the same costume.
- In every dance where both wear that costume, each is pinned to all that the other had, in place of
  their own pins. Every other piece that's worn is pinned to the dancer who had it. Since it's
  checked that every pin is then worn, no third dancer has a piece changed or taken away.
- Only the open show's pins change. Those that aren't in use stay, such as one for a kind that the
  costume no longer has.
- Nobody is given a piece that doesn't suit their place, unless they already had it there.
- Apart from a pin that's held back, a swap is refused just when the two share no dance in the
  costume, or a traded piece doesn't suit its new wearer or would clash. It can clash when a dancer
  keeps it on for their next dance, and the other isn't in that one.

These are only tested:

- The dancers are offered in the order of their names. A refusal says why, and changes nothing.
- A gap is traded too, and then has the first choice of the free pieces. Any other gap that a piece
  is then free for is filled as well.

## Keeping the register

It's proved that a register that's loaded or saved has nobody in a cast whose record or costume has
gone. References to a deleted record are dropped, whether they come from a form, a backup or the
saved register. It's proved that this keeps each pin whose dancer, costume and piece are still
there, unless the piece is of the wrong kind.

That a reload would accept the register is checked on every call that saves, and a change that fails
is refused.

These are only tested:

- The saved text reads back the same. If it can't be read at all, the page says so, and keeps that
  text in the browser under "wardrobe.unread".
- A piece's kind can't be changed.
- Tags, names and sets are compared without regard to case. A set's name keeps its capitals, so
  typing it in another case joins the set, and doesn't rename it.
- A new order for a cast is a change like any other, for Undo, for Confirm and for an open form.
- Undo is forgotten at a reload, and when another tab changes the register.
- If another tab changes or deletes a record while its form is open, Save asks before replacing it.
  Save, Undo and Redo first read the saved register again, in case the tab has been asleep.
- Nothing that was opened in one show is saved in another. A dance's form, the picker, the This show
  menu and Someone is out all close if another tab deletes their show.
- The browser asks before the page is left with a form open. Escape is the same as Cancel.

## How long it takes

These times were measured in Chromium, for a company of 48 dancers with 16 in each dance.

- For 30 dances, a plan took about half a second where each line was an outfit short, and a second
  or a little more with 670 gaps. When everyone shared 32 outfits of one costume, or the lines had
  24 dancers, it took two or three seconds. A short line that matches along its length in all 30
  dances took about ten.
- For 20 dances with 400 gaps, the alterations took six to eight seconds. When everyone shared one
  costume they took several minutes, and they start again after any change.
- Recordings make planning slower. With recorded shows to go by, those plans and alterations took
  from a fifth to two thirds longer. Recording 30 dances took about 0.6 seconds.
- For 30 dances, listing who could step in, or previewing a cover, took about half a second or less,
  and previewing a swap about 0.6 seconds. The list took five seconds with 30 dances to cover from
  70 outfits of one set that fit everyone.

The page goes on responding during all of these but planning and recording, since a worker does the
work. If there's no connection to load the worker by, the page works out covers and swaps itself,
and says that the search for alterations couldn't be loaded.

## The code

site/src/rules/ has the register, the planner and the claims, and knows nothing of the page.
site/src/store.stet has the saved state, and site/src/views/ has the screens.

- **Planning.** search.stet lists the search's stages, which are in search/, and search/aims.stet
  says how they weigh their aims. The search only proposes. A `Plan` takes just what keeps the
  rules, and planner.stet makes the claims about it.
- **Reading a plan.** report.stet gathers gaps.stet, handovers.stet, missed_handovers.stet,
  rushes.stet and racks.stet into the `Report` that the page draws from. cards.stet makes its cards,
  and keeping.stet pins and records it.
- **Alterations.** alterations.stet proposes tickets, worklist.stet checks them, and warnings.stet
  adds what each would cost.
- **Covers and swaps.** absence.stet, stand_ins.stet and cover.stet are a cover's, and trade.stet
  and swap.stet are a swap's. Both come to a `Revision`, and share revision.stet, pins.stet,
  dressing.stet and preview.stet. The views that they share have names that begin with "revision".

promises.stet, the spec functions and the tests' slow models, such as rules/model.tests, say the
rules again in the register's own terms. They look like copies of the code that they check, and have
to stay apart from it, or one slip would change both. The models try every pass, every outfit for a
flag or a ticket, and every way to dress substitutes.

Tests build a company with rules/company.tests, or draw one with worlds.tests, pasts.tests or
drawn_covers.tests beside it. Drawn companies have several costumes, every kind and measurement,
missing measurements, repairs, clashing pins and their own changing times. Page tests share the
steps in visit.tests, and those of a cover share covering.tests. The scripts in test/ use browser.py
to time very large companies, to print rack lists, and to try the page without its worker.

The tables, running order, dialogs, tabs, menus, pickers, toasts, tooltips, shortcuts, file button,
icons and Undo are Stet's own parts. These parts were left:

- extra/data_table's grid isn't used, since a record is checked as a whole in its form.
- extra/data_table doesn't list who could step in, since that's a list of choices in a fixed order.
- widgets/combobox doesn't ask who is out, since a plain select does for one cast.
- widgets/range_slider isn't used, since a range is typed from a tape measure and may be blank.
- extra/panes isn't used, since the program's two columns don't need resizing, and stack on a phone.
- avatar isn't used, since dancers are drawn in their costumes.
