# Reviews

## 2027-01-09, of fb285c4

**No bug was found.** Stones below are unmeasured, faceted blue sapphires unless it says otherwise.

### What was tried

All but the last ran against the built site, in Chromium.

- 3,031 random parcels with rough handed back, 1,078 of them with a lot. Each stone's yield, the
  parcel's and "Rough out" matched a separate calculation. Badges and the questions' headings matched
  those of the same parcel at its net weights, shuffled and without its whole pieces.
- The edges of "Handed back uncut", odd text in it, and the largest and smallest weights and sizes.
- Double clicks, Undo in a tab that had missed a save, two open forms, a piece or a parcel deleted under
  an open form, and full storage.
- Copies that were empty, cut short, had a number twice, or had a piece or a lot outweighed.
- Up to 300 pieces and 300 stones, which took under five seconds to open. Printing up to 250 rows,
  printing in dark mode, and screens down to 320 pixels.
- About 14,000 lots of 16 to 60 pieces, built from a known answer, with rough handed back afterward.

### For the owner to decide

Each follows README.md, but could hurt a user. The worst is first.

1. **A lot can count a piece that gave nothing as cutting loss.** R1 and R2 are 10.00 ct, and P1 and P2
   are 2.00. All four are a lot, and both stones are confirmed from R1. L1 shows a final "20.0% yield"
   and asks "Smaller than usual". But R1 yielded 40.0%, and nobody is asked where R2 is. The same happens
   with no pairs if R2 is a spinel. Should a piece that can't have given a stone be asked about?
2. **In a large parcel, a low yield doesn't wait for a third stone.** R1 is 20.00 ct, with 2.20 and 2.00
   confirmed and its third stone of 2.10 unpaired. Add 16 pieces of 5.00 and 16 stones of 1.80. R1 shows
   a final "21.0% yield" and is asked about, though it's really 31.5%, since a stone among too many to
   weigh isn't a stray. Should it wait until those stones are placed?
3. **A copy with a damaged field name opens with no warning.** R1 is 10.00 ct with 4.00 handed back, and
   1.80 is confirmed from it. With `handed_back` misspelled in the file, the page says "Opened", shows
   18.0% in place of 30.0%, and asks "Smaller than usual". Such damage in the browser's storage gets a
   notice. Should a file's?
4. **A true amount handed back can be refused in a large lot,** because the page "couldn't tell". The
   form says to change the lot or break it up, but in the case that I followed, the same lot then
   couldn't be made again. It's rare, and was only seen with mixed minerals and rough that's "Not sure":
   in none of 3,600 lots with yields of 25–50%, 2 of 6,600 at 35–65%, and 18 of 3,600 at 60–80%.
5. **A lot still names a piece that came back whole.** R1 to R3 are 5.00 ct, R3 is handed back whole, and
   P1 and P2 are 0.60. Under "All of this piece came back uncut", R3's panel says "R1, R2 and R3 gave P1
   and P2". The question names all three too, gives the 5.00 ct but not whose it was, and asks "What did
   you find inside them?" Should it add "not counting R3", as the questions about number and color do?
