# Reviews

## 9 January 2027, of 4c9d5d8

Everything here was seen in the built page, in Chromium.

### What was tried

- 111 drawn companies, checked from the rack cards against rules that were written apart from the
  program's. They had 113 swaps, 107 refused swaps, 88 covers and 20 removals of old pins, with Undo
  after some. Every plan, refusal, move and card to print was right.
- A second tab that deletes or changes records under an open swap, cover, picker or form.
- Odd names, measurements and dates, full storage, a backup and a saved register that were cut
  short, restoring over a register, printing, a phone, and two of the large test companies.

### Bugs

Each starts from the show Gala, whose costume is a skirt alone. F-1, F-2 and F-3 fit everyone,
nobody has worn anything, and nothing is pinned. La Negra's cast is Ana, Bea and Cata, in that
order, and they have F-1, F-2 and F-3.

To **put Ana last**, open Edit dance, remove Ana, add her again, and Save. Ana then has F-3, Bea F-1
and Cata F-2. That's saved, and shows in other tabs.

**1. A swap is confirmed after the register has changed, and takes a third dancer's piece.**

- *Input:* Open the preview of swapping Ana with Bea. In a second tab, put Ana last. Press Confirm
  in the first.
- *Right:* Confirm waits for a new preview, as README.md says, and as it does if the second tab
  changes a pause. The ticket says that a swap never changes a third dancer's piece.
- *Seen:* There's no warning, and the other tab's change is erased. Cata goes from F-2 to F-3, Ana
  from F-3 to F-2, and Bea still has F-1. Rack lists says that F-1 goes from Ana to Bea and F-2 from
  Bea to Ana, and leaves out Cata's card.
- *A cover does it too.* Add Eva, and preview her covering for Ana. In the second tab, put Bea last,
  which gives Bea F-3 and Cata F-2. Confirm is accepted and exchanges their skirts, though both stay
  in the dance. Only Eva's card is listed to print.
- *So does a form.* Open Edit dance, put Ana last in the second tab, and then save a new pause in
  the first. Save doesn't ask, as README.md says it does, and all three skirts change back.

**2. Undo takes back an earlier change as well, without a word.** This needs only one tab.

- *Input:* Under Dancers, change Cata's waist from 66 to 70. In Program, put Ana last. Press Undo
  once.
- *Right:* The cast and the skirts are as they were, and Cata's waist is still 70. Those were two
  saves, on different screens.
- *Seen:* The cast and the skirts go back, and Cata's waist is 66 again. If the earlier change was
  Pin every piece, that one Undo takes out every pin. If there was no earlier change since a reload,
  Undo is disabled, though all three dancers have changed skirts.

**3. The picker pins a piece in a show that it wasn't opened for.** This one is unlikely.

- *Input:* Use New show from this one, and in "Gala, again" choose Ana's skirt. In a second tab,
  delete "Gala, again". In the picker, pin F-2.
- *Right:* Gala is left alone. A dance's form and Someone is out both close when their show goes.
- *Seen:* The picker stays open, and doesn't name a show. The pin is saved in Gala, where Ana now
  has F-2 and Bea F-1.

### For the owner to decide

README.md gives the first two as decisions that you haven't yet answered.

- **Two swaps in a row lose the first one's list.** Swap Ana with Bea, and then Cata with Dora,
  without printing between. Rack lists has only Cata's and Dora's moves and cards, and says "Every
  other card reads as before." Ana's and Bea's printed cards are then wrong, and their moves aren't
  shown again. You accepted this for covers, but a rehearsal may have several swaps. Should they add
  up until you print?
- **A dancer who keeps her skirt on for a solo can't swap.** Ana and Bea dance La Negra, and 0:30
  later Ana dances Jarabe alone, in F-1. The swap is refused, since F-1 can't get from Bea to Ana in
  time. The page gives the times, and no way forward. Your ticket doesn't list this refusal.
- **Sewing can leave a dancer without in a show that isn't pinned.** You've accepted this. Ana (64)
  wears F-1 (64–72) in Gala. Feria's ticket lets it out for Bea (73) with no warning, and Ana then
  has no skirt.
- **Alterations can take minutes.** You've accepted this too. The test company that shares one
  costume took nearly eight on a busy machine, with no sign of progress.
- **A long rack card runs on without its dancer's name.** In print, a card with more than five or
  six dances of four pieces goes on in the next column or page, which doesn't say whose it is.

## 9 January 2027, of b179204

A second review of the same code, which looks where the first didn't. The three bugs above are still
open. Everything here was seen in the built page, in Chromium.

### What was tried

- 2,300 drawn companies, whose cue sheets, flagged times, quick changes, and cards' "Get it from"
  and "Then give it to" were checked by a separate clock. All were right. In the 329 with a handover
  that was too quick, adding the time that the flags asked for always ended with fewer gaps.
- 87 tickets, sewn in order as they were worded. Each filled just the gaps that it named.
- Record as worn, once and twice, pinning a piece where it's already worn, and 1,000 shows in which
  everyone could have a skirt that they'd worn before. These gave most of what's below.
- Ctrl+Z in a form, double clicks, Back, dragging a dance, printing in dark mode, going offline,
  coming back to a tab after another changed the register, restoring a downloaded backup, and
  leaving a long search for alterations eight times. Only Back went wrong (bug 5).

In every example, the costume is a skirt alone. Unless it says otherwise, each skirt fits everyone,
dances last 3:00, pauses are 0:30, and nothing is pinned.

### Bugs

**4. Record as worn takes away the pieces that it has just recorded, and gives one that was never
worn.**

- *Input:* There are F-1, F-2 and F-3. Ana has worn nothing, Bea has worn F-1 and F-2, and Cata F-1.
  Ana dances La Bamba. After a pause of 10:00, Bea and Cata dance La Negra, and then Cata dances
  Jarabe. Ana has F-3, Bea F-2 and Cata F-1. Choose This show → Record as worn.
- *Right:* They keep those skirts. The page says "Next time, each dancer gets these pieces first",
  SPEC.md prefers what a dancer wore before, and the plan that was on screen gave all three that.
- *Seen:* Bea has F-1, and Cata has F-2 in both dances, though she has only ever worn F-1. Record as
  worn a second time, and F-2 is saved as a skirt that Cata has worn.
- *Pinning first only puts it off.* Pin every piece, record, use New show from this one, and take
  out its pins. Cata has F-2 there too.
- *How often:* Recording changed who wears what in 190 of the 2,300 shows. In one, of nine dancers,
  it turned a show with no gap into one with a gap.

**5. The picker opens by itself after Back.** This one is small, and loses nothing.

- *Input:* Go from Dancers to Show, choose Ana's skirt, and press the browser's Back. Later, press
  Show.
- *Right:* The show, with no dialog, since the keeper left the picker.
- *Seen:* "Skirt for Ana" is open over it.

### For the owner to decide

- **A swap is forgotten by the next show.** Take the ticket's first case, where Ana wore F-1 before
  and Bea F-2. Swap them, and Record as worn. In a copy of the show with its pins out, Ana has F-1
  and Bea F-2 again, though the page said that each "gets these pieces first". Every piece that a
  dancer ever wore counts the same. Should the latest come first?
- **What a dancer wore before is missed even in one dance of three.** Ana has worn F-1 and F-2, Bea
  F-1 and F-3, and Cata F-3. They get F-1, F-3 and F-2, so Cata's is new to her, though F-2, F-1 and
  F-3 would give each one of her own. Someone had a new skirt in 111 of the 1,000 shows where nobody
  needed to. You accepted that the search can miss a better plan. Is that too often?
- **A ticket that's been sewn can vanish, even when they're done in order.** F-1 fits waists of
  62–67 and F-2 62–66, each with 3 cm of allowance. Ana (68) and Bea (66) dance La Negra, and 10:00
  later Cata (69) dances Jarabe. The tickets let F-2 out by 2 cm, and then F-1 by 2 cm. Sew both,
  and mark the first as done. F-1's ticket is gone, and in its place is one to let F-2 out by 1 cm
  more, which also "Fills Cata's skirt in Jarabe". F-1's sewing can then only be entered in its
  form, and marking the new ticket by mistake gives Cata a skirt that's too tight. You accepted a
  fresh list for tickets out of order. Should the rest stay when they're done in order?
- **Pinning a piece to the dancer who already has it can add a gap.** There are only F-1 and F-2.
  Ana, Bea and Cata dance La Negra, Bea and Cata dance Jarabe, and 10:00 later Ana and Bea dance La
  Bamba. The only gap is Ana's in La Negra. Pin Cata's F-1 there, and Bea has no skirt in two
  dances, though the first plan keeps that pin. This is within the limits that you accepted. Such a
  pin moved other pieces in 51 of 900 shows, and added a gap in one.
