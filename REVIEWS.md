# Reviews

## 2027-01-09, of fb285c4

**No bug was found.** Stones below are unmeasured, faceted blue sapphires unless it says otherwise.

### What was tried

All but the last ran against the built site, in Chromium.

- 3,031 random parcels with rough handed back, 1,078 of them with a lot. Each stone's yield, the
  parcel's and "Rough out" matched a separate calculation. Badges and the questions' headings matched
  those of the same parcel at its net weights, shuffled and without its whole pieces.
- The edges of "Handed back uncut", odd text in it, and the largest and smallest weights and sizes.
- Double clicks, Undo in a tab that had missed a save, two open forms, a piece or a parcel deleted under
  an open form, and full storage.
- Copies that were empty, cut short, had a number twice, or had a piece or a lot outweighed.
- Up to 300 pieces and 300 stones, which took under five seconds to open. Printing up to 250 rows,
  printing in dark mode, and screens down to 320 pixels.
- About 14,000 lots of 16 to 60 pieces, built from a known answer, with rough handed back afterward.

### For the owner to decide

Each follows README.md, but could hurt a user. The worst is first.

1. **A lot can count a piece that gave nothing as cutting loss.** R1 and R2 are 10.00 ct, and P1 and P2
   are 2.00. All four are a lot, and both stones are confirmed from R1. L1 shows a final "20.0% yield"
   and asks "Smaller than usual". But R1 yielded 40.0%, and nobody is asked where R2 is. The same happens
   with no pairs if R2 is a spinel. Should a piece that can't have given a stone be asked about?
2. **In a large parcel, a low yield doesn't wait for a third stone.** R1 is 20.00 ct, with 2.20 and 2.00
   confirmed and its third stone of 2.10 unpaired. Add 16 pieces of 5.00 and 16 stones of 1.80. R1 shows
   a final "21.0% yield" and is asked about, though it's really 31.5%, since a stone among too many to
   weigh isn't a stray. Should it wait until those stones are placed?
3. **A copy with a damaged field name opens with no warning.** R1 is 10.00 ct with 4.00 handed back, and
   1.80 is confirmed from it. With `handed_back` misspelled in the file, the page says "Opened", shows
   18.0% in place of 30.0%, and asks "Smaller than usual". Such damage in the browser's storage gets a
   notice. Should a file's?
4. **A true amount handed back can be refused in a large lot,** because the page "couldn't tell". The
   form says to change the lot or break it up, but in the case that I followed, the same lot then
   couldn't be made again. It's rare, and was only seen with mixed minerals and rough that's "Not sure":
   in none of 3,600 lots with yields of 25–50%, 2 of 6,600 at 35–65%, and 18 of 3,600 at 60–80%.
5. **A lot still names a piece that came back whole.** R1 to R3 are 5.00 ct, R3 is handed back whole, and
   P1 and P2 are 0.60. Under "All of this piece came back uncut", R3's panel says "R1, R2 and R3 gave P1
   and P2". The question names all three too, gives the 5.00 ct but not whose it was, and asks "What did
   you find inside them?" Should it add "not counting R3", as the questions about number and color do?

## 2027-01-09, of e523173

**One bug was found.** It needs the browser's storage to have filled up, so it's rare. Stones below are
unmeasured, faceted blue sapphires unless it says otherwise.

### The bug

**After one failed save, a tab can stop saving for good, with no warning on the screen.**

- *Input:* Storage is full, which took 435 parcels of 40 pieces and 40 stones. "March" has R1 of 9.00 ct,
  and the page is open in two tabs.
  1. In the first, add a piece of 1.00 to March. It says "Your changes couldn't be saved on this device."
     Click "Dismiss".
  2. In the second, delete an old parcel to make room. That's saved.
  3. In the first, add pieces of 2.00 and 3.00, and then reload.
- *The right answer:* There's room again, so March keeps the two new pieces, or else the page says that it
  didn't save them. README.md says that parcels are kept in the browser, and that two tabs lose a change
  only if they save within a few milliseconds.
- *What it did:* It said "Added R4, 3.00 ct blue sapphire" and showed "4 rough pieces, 15.00 ct", with no
  warning. Twenty seconds later nothing had been saved. The reload asked nothing, and March had "1 rough
  piece, 9.00 ct".
- *Close to it:* Without "Dismiss" the warning stays, but the tab still doesn't save. In one tab alone,
  further saves that fail after "Dismiss" don't bring the warning back, though that tab does save again
  once there's room. The second tab's work was never overwritten.

### What was tried

All of it ran against the built site, in Chromium.

- 2,625 random parcels of 5 to 12 pieces and up to 12 stones, with sizes, all the colors, cabochons,
  "Not sure", pairs, pieces turned down and other usual yields. Every badge and the questions' headings
  matched a separate search, and the likely pairs could always be confirmed together.
- 246 lots of 13 to 35 mostly measured pieces, built from a known answer with yields of 25–50%. Each was
  made, and then had its true pairs confirmed one at a time, with no refusal.
- 10,000 random clicks and entries, shared between a wide tab and a phone's. Nothing panicked, no piece
  was outweighed, and the tabs agreed at the end of each run.
- A browser that was killed just after a save, Back to a tab that had missed one, a frozen tab whose parcel
  was deleted, blocked storage, a script that loads slowly, and a site on plain HTTP.
- Sorting the tables, Enter pressed twice, and parcel names with slashes, Sinhala or JSON in them. Copies
  that were opened twice, reformatted, doubled, or began with a byte order mark.

### For the owner to decide

None of these goes against README.md, but each could hurt a user. The worst is first.

1. **In a lot, another mineral's color can hide a change of color.** R1 is a blue sapphire and R2 a yellow
   chrysoberyl, both 5.00 ct. P1 is a yellow sapphire and P2 a yellow chrysoberyl, both 1.80. As a lot,
   they give "Every stone is accounted for, and there's nothing to ask", though P1 can only be from the
   blue R1. Should a stone's color be compared only with the pieces that could have given it?
2. **A saved piece that gave two minerals is called accounted for.** R1 is 10.00 ct of "Not sure", saved
   with a sapphire and a spinel of 1.80 confirmed from it. Only an early version or an edited file could
   have that. It opens with "36.0% yield" and nothing to ask, but adding a note to P1 is refused as making
   its pair impossible. Should the page point it out on opening?
3. **Copies can't be told apart.** Every copy of "March" that's opened beside it is named "March (copy)",
   with no date. The question before deleting gives only that name, and deleting can't be undone. Should
   they be numbered?
4. **A refusal can be hard to follow.** R1 and R2 are 10.00 ct with 9.00 handed back from each, and P1 to
   P3 are 0.80. The lot's form shows 10.00 for each piece and nothing handed back, and says that the stones
   "would weigh more than its pieces". Also, on a screen 320 pixels high, Enter on a correction that breaks
   a pair seems to do nothing, since the reason is below the fold. Should both be brought into view?
