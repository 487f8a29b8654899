# Reviews

## 9 January 2027, of 4c9d5d8

Everything here was seen in the built page, in Chromium.

### What was tried

- 111 drawn companies, checked from the rack cards against rules that were written apart from the
  program's. They had 113 swaps, 107 refused swaps, 88 covers and 20 removals of old pins, with Undo
  after some. Every plan, refusal, move and card to print was right.
- A second tab that deletes or changes records under an open swap, cover, picker or form.
- Odd names, measurements and dates, full storage, a backup and a saved register that were cut
  short, restoring over a register, printing, a phone, and two of the large test companies.

### Bugs

Each starts from the show Gala, whose costume is a skirt alone. F-1, F-2 and F-3 fit everyone,
nobody has worn anything, and nothing is pinned. La Negra's cast is Ana, Bea and Cata, in that
order, and they have F-1, F-2 and F-3.

To **put Ana last**, open Edit dance, remove Ana, add her again, and Save. Ana then has F-3, Bea F-1
and Cata F-2. That's saved, and shows in other tabs.

**1. A swap is confirmed after the register has changed, and takes a third dancer's piece.**

- *Input:* Open the preview of swapping Ana with Bea. In a second tab, put Ana last. Press Confirm
  in the first.
- *Right:* Confirm waits for a new preview, as README.md says, and as it does if the second tab
  changes a pause. The ticket says that a swap never changes a third dancer's piece.
- *Seen:* There's no warning, and the other tab's change is erased. Cata goes from F-2 to F-3, Ana
  from F-3 to F-2, and Bea still has F-1. Rack lists says that F-1 goes from Ana to Bea and F-2 from
  Bea to Ana, and leaves out Cata's card.
- *A cover does it too.* Add Eva, and preview her covering for Ana. In the second tab, put Bea last,
  which gives Bea F-3 and Cata F-2. Confirm is accepted and exchanges their skirts, though both stay
  in the dance. Only Eva's card is listed to print.
- *So does a form.* Open Edit dance, put Ana last in the second tab, and then save a new pause in
  the first. Save doesn't ask, as README.md says it does, and all three skirts change back.

**2. Undo takes back an earlier change as well, without a word.** This needs only one tab.

- *Input:* Under Dancers, change Cata's waist from 66 to 70. In Program, put Ana last. Press Undo
  once.
- *Right:* The cast and the skirts are as they were, and Cata's waist is still 70. Those were two
  saves, on different screens.
- *Seen:* The cast and the skirts go back, and Cata's waist is 66 again. If the earlier change was
  Pin every piece, that one Undo takes out every pin. If there was no earlier change since a reload,
  Undo is disabled, though all three dancers have changed skirts.

**3. The picker pins a piece in a show that it wasn't opened for.** This one is unlikely.

- *Input:* Use New show from this one, and in "Gala, again" choose Ana's skirt. In a second tab,
  delete "Gala, again". In the picker, pin F-2.
- *Right:* Gala is left alone. A dance's form and Someone is out both close when their show goes.
- *Seen:* The picker stays open, and doesn't name a show. The pin is saved in Gala, where Ana now
  has F-2 and Bea F-1.

### For the owner to decide

README.md gives the first two as decisions that you haven't yet answered.

- **Two swaps in a row lose the first one's list.** Swap Ana with Bea, and then Cata with Dora,
  without printing between. Rack lists has only Cata's and Dora's moves and cards, and says "Every
  other card reads as before." Ana's and Bea's printed cards are then wrong, and their moves aren't
  shown again. You accepted this for covers, but a rehearsal may have several swaps. Should they add
  up until you print?
- **A dancer who keeps her skirt on for a solo can't swap.** Ana and Bea dance La Negra, and 0:30
  later Ana dances Jarabe alone, in F-1. The swap is refused, since F-1 can't get from Bea to Ana in
  time. The page gives the times, and no way forward. Your ticket doesn't list this refusal.
- **Sewing can leave a dancer without in a show that isn't pinned.** You've accepted this. Ana (64)
  wears F-1 (64–72) in Gala. Feria's ticket lets it out for Bea (73) with no warning, and Ana then
  has no skirt.
- **Alterations can take minutes.** You've accepted this too. The test company that shares one
  costume took nearly eight on a busy machine, with no sign of progress.
- **A long rack card runs on without its dancer's name.** In print, a card with more than five or
  six dances of four pieces goes on in the next column or page, which doesn't say whose it is.
