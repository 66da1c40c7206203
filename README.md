# Rough Out, Polished Back

A gem digger hands a parcel of rough to a cutter, and gets back smaller, brighter stones in a
different order. This page helps him work out which stone came from which piece, what each piece
yielded, and what to ask the cutter about the rest. It runs in the browser with no server, and keeps
his parcels there.

## Start it

You need Stet, and Node 22.15 or later. Run this from the project's top, and open
http://127.0.0.1:8080. The page opens on a made-up parcel to try.

    stet run --watch

`stet test` runs the tests, `stet prove` proves the claims, and `stet release` writes the site to
site/dist. Stet's pages are experimental, and this one has only been tried in Chromium.

## Take a parcel from rough to questions

1. Click **Start my own parcel**, type a name, and click **Start**.
2. Click **Add rough**, and enter the three pieces below. Click **Add R1** and so on after each, and
   then **Done**. Do the same for the two stones with **Add polished**. Leave the other fields alone.

   | List     | No. | Weight in carats | Kind             | Color |
   |----------|-----|------------------|------------------|-------|
   | Rough    | R1  | 10.00            | Sapphire or ruby | Blue  |
   | Rough    | R2  | 4.00             | Spinel           | Red   |
   | Rough    | R3  | 3.00             | Tourmaline       | Green |
   | Polished | P1  | 0.60             | Spinel           | Red   |
   | Polished | P2  | 3.80             | Sapphire or ruby | Blue  |

3. Click **Pair them up**. P1 shows "Likely R2", and P2 shows "Likely R1". You can pick a stone to see
   its possible origins, and why the others are out. Click **Confirm 2 likely pairs**.
4. Click **See yields and questions**. R1 shows "38.0% yield", R2 shows "15.0% yield", and R3 shows
   "No stone matched". The parcel's yield is 31.4%. There are two questions to copy or print:

   > **No stone matched.** I haven't matched a polished stone to R3 (3.00 ct green tourmaline). Is it
   > still being worked on, was it set aside, or did it break up in cutting?
   >
   > **Smaller than usual.** R2 (4.00 ct red spinel) came back as P1, at 15.0% of its weight. Cracks,
   > inclusions or cutting for the best color often cost this much. What did you find inside it?

**Save a copy** puts the parcel in a file, and **Open a copy** adds such a file beside your other
parcels. When nobody can tell which of several pieces gave which stone, put them in a [lot](#lots).

## What's proved, and what's only tested

These are **proved** of the code behind the screen, for every parcel:

- Confirmed stones never outweigh their piece, and a suggested piece has enough weight left. A stone
  has one origin at most, and nothing is in two lots.
- Taking the points of doubt as given, a stone is likely only if one piece is clearly ahead. A tie is
  called uncertain.
- A yield that's "so far" is never called low, or asked about as low. A final low one has a note that
  it isn't proof of wrongdoing. The fixed part of each question has none of twenty accusing words.
- A lot counts just the pieces that have a confirmed stone or could have given an unpaired one. A piece
  that came back whole has no yield, and is never called unmatched.
- Adding, correcting, pairing or turning down one stone leaves the others as they were. The code that
  deletes a parcel, or discards unread text, only runs after a yes.

Two things are **checked as the page runs**. Each change to a lot needs a way to share its stones among
its pieces, and a saved parcel or a copy has to be possible before it opens.

These are **only tested**:

- Tests read back what's on the screen, including the yields and totals, and what each button does.
- The points, the searches, the check of a lot and the choice of questions are compared with a slow
  model, which tries every arrangement of a small parcel. Which colors are near is only tested too.
- Tests try typed figures, saving, Undo, two tabs at once, full storage, and damaged work and copies.
- No list of words can judge a tone, so tests spell out the questions and the advice for a reader to
  judge.

## Rules that must always hold

1. The stones assigned to a piece never outweigh it, in hundredths of a carat. A lot's stones can
   always be shared among its pieces in the same way.
2. Each polished stone has at most one origin, and no change makes one piece give two minerals.
3. Equally plausible pairings are shown as uncertain.
4. A low yield is never presented as proof of theft.
5. A piece that can't have given a stone is never counted as cutting loss. Nor is it called accounted
   for, unless it came back whole.
6. Rough that was handed back is never counted as cutting loss or asked about as missing, and recording
   it never changes the weight that was sent.
7. A change does only what it says, and one that's refused changes nothing.
8. The page never shows an unsaved change without a warning.
9. No save loses a parcel that can be read, or unread text that hasn't been discarded.
10. A damaged copy doesn't open as if it were sound.

## The other rules

### Pairing

- **A piece is ruled out** if it's another mineral or has given one, if too little of its weight is
  left, or if the stone is more than half a millimeter longer, wider or thicker. A kind of "Not sure",
  or a blank size, rules nothing out. Outside a lot, any other piece can be confirmed, or turned down
  with "Not this one".
- **Color never rules a piece out,** since heat can change it. A nearby color counts against a pairing.
  A very different one isn't suggested, and nor is a third stone from one piece. A card says that heat
  can change milky rough only if the piece or the stone is a "Sapphire or ruby".
- **The rest are ranked across the whole parcel.** Each way of sharing out the stones, with up to two
  to a piece, gets points of doubt for unusual yields, changes of color, tight fits, saw cuts and
  anything left over. A pairing is likely only if every arrangement within five points of the best has
  it, and all of the likely pairs can be confirmed together.
- **The tray draws a line for each pairing.** Beyond thirty, it draws uncertain ones only for what's
  picked. On a phone, only the picked stone's lines are bright, and the tiles they lead to are outlined.
- **A correction keeps pairs, lots and what was turned down.** It's refused if it would make a pair or
  a lot impossible, and for a pair the form offers to unpair and save. Removing a piece unpairs its
  stones.

### Lots

A lot says that its stones came from among its pieces, and that those gave no others. It has two or
more pieces and one or more stones. Nothing is in two lots, and a confirmed pair is in or out as a
whole. Lots are numbered from L1, and only Undo gives a number back.

- **Make one** under "Make a lot", or accept or adjust an offer. An offer has the uncertain stones that
  share tied pieces, directly or through other stones, with those pieces and whatever is likely or
  confirmed from them. One that would be refused isn't offered.
- **It must be possible** to confirm all of its stones from its pieces at once, keeping the confirmed
  pairs and using none that was turned down. A change that leaves no way is refused, with a reason.
- **Its pieces and stones count as confirmed,** and the rest of the parcel is ranked without them.
  Inside it a pair can be confirmed, unpaired or turned down, but none is suggested.
- **A stone has to join it** before being confirmed from one of its pieces. One that could join has "Add
  to L1" and "Not this one", which turns down all of the lot's pieces. "Reconsider" takes all of them
  back, even one that was turned down by itself.
- **It counts a piece** that has a confirmed stone, or is neither ruled out nor turned down for one of
  its unpaired stones. Any other stays in the lot, and unless it came back whole, shows "No stone
  matched" and is asked about. The lot's card, row and questions name those that aren't counted, and
  the questions give the weight of the rest.
- **Making, changing or breaking it up** changes no pair, and nothing that was turned down. Removing one
  of its pieces from the parcel, or its last stone, breaks it up.

### Rough that's handed back uncut

Correct a piece to say how much of it was handed back. Blank or 0 means none, and more than the piece's
weight is refused.

- **The piece counts as weighing that much less,** in pairing and in every yield, but keeps its size and
  its picture. The page still gives the weight that was sent, and adds what was handed back on Stones,
  in the panels, on Yields and in the questions.
- **A piece that came back whole** shows "Handed back", has no yield and isn't asked about. It can still
  be one of a lot's two pieces. One that only partly came back, with no stone, is asked about.

### Yields and questions

- **A yield** is the weight of the confirmed stones over that of their piece, or of a lot's stones over
  its counted pieces. A piece in a lot has none of its own, and a lot counts once in the parcel's.
- **Usual yields** start at 25–50% for faceted stones and 35–65% for cabochons, and can be changed for
  each parcel.
- **A yield is "so far"** while its piece is likely or tied for an unpaired stone, while its lot has
  fewer stones than counted pieces, or while it's low and waits for a stray. The parcel's is then "so
  far" too. Such a yield isn't asked about or called low, and a lot's isn't called high either. A
  suggestion's card still compares the yield that it would give with the usual range.
- **A stray** is a stone that shows "No origin found", is tied with a piece that isn't listed, or is
  among too many to weigh. A low yield names and waits for each one that could be confirmed from its
  piece or added to its lot, until that stone is placed or turned down.
- **Each question** gives a fact and then a fixed text, which for a low yield starts with ordinary
  causes. Copied questions start with the parcel's name.
- **A lot's questions** are "Fewer stones than pieces", "Smaller than usual" or "Larger than usual", and
  "A change of color" for unpaired stones that differ in color from every piece that could have given
  them. Each is asked once at most. A confirmed pair keeps its own question about color.

### Saving, and damaged work

- **Two tabs can share a parcel.** A form saves only the fields or ticks that were changed in it. A
  correction is refused if the stone has gone, or if the two tabs' changes together hand back more than
  the piece weighs. Undo or Redo in a tab that has missed a change does nothing, and says so.
- **If a change can't be saved,** a warning stays along the top, above any form, and offers a copy of
  each parcel with unsaved changes. It can't be dismissed, and isn't printed. Once there's room, the
  next change saves everything, and deleting an old parcel in that tab is such a change. But if another
  tab has saved meanwhile, its work is never overwritten. This one saves nothing more, and says to save
  a copy, reload and open that.
- **If saved work is damaged,** every parcel that can be read opens, or the example if none can. A notice
  offers the rest as a text file until that's discarded. The file has each damaged parcel's text, or all
  of the text if it's no longer JSON. A parcel with an unknown field opens, and its text is kept too.
  What an earlier version put out of sight, under the key "parcels.unread", comes back in the same way.
- **A copy with an unknown field opens with a warning,** which is saved with the parcel until it's
  dismissed. It isn't printed, or put in a new copy.
- **A copy is refused** if its parcel is impossible, a field that it needs is missing, its name is blank,
  or anything in it is numbered below 1. A parcel that's already saved in the browser with such a name
  or number still opens there.

## Limits

- The points and the usual yields are rules of thumb, which no cutter has checked. Near colors are the
  same for every kind.
- About 15 competing stones are weighed together, or fewer with very many pieces. Beyond that the page
  says so, and shows every piece that it could suggest as uncertain, in order of the stone's own fit.
  A sawn pair may then be missed until one half is confirmed.
- With more than 12 unpaired stones in a lot, the page may refuse a change because it couldn't tell, and
  says so. If it can't tell whether a stray could be added, a low lot waits until that's turned down.
- Each piece in a lot is judged by itself. If two tourmalines could each have given the lot's one
  tourmaline, both are counted until that pair is confirmed.
- The lot's form doesn't show what was handed back.
- A size that rules a piece out can't be overruled, so correct it or clear it.
- On a very short screen, the reason that a correction was refused may be out of sight.
- Undo is forgotten at a reload, on opening another parcel, and when another tab saves. Escape or a
  reload drops a stone that's half typed.
- Two tabs that save within a few milliseconds may lose a change.
- Every copy of "March" that's opened beside it is named "March (copy)".
- Damage that leaves a possible parcel, such as one changed digit, can't be noticed. A saved piece that
  gave two minerals isn't pointed out on opening.
- A lot is saved with one way that it could have been cut, which is never shown. A file that's edited so
  that this way fails doesn't open, even if another way would work.

## Where things are

The code is in `site/src`, and each file's tests are beside it.

- `rules` has the rules and their claims, with no vars or views. Start at `parcel.stet` and
  `ranking.stet`, and follow a yield through `counting.stet`, `confirmed_yield.stet` and
  `questions.stet`. Saved parcels are checked against `stone.stet`, `origin.stet` and `lot.stet`, so
  tightening those could make old ones unreadable. `model.tests` is the slow model, which has to keep
  its own copy of the points.
- `store` saves the parcels, and `desk.stet` works on the open one.
- `views` has the screens, and `drawing` draws the gems.
- `testing` has the helpers that page tests share. The example above is a test in `app.tests`.
