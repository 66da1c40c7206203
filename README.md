# Rough Out, Polished Back

A gem digger hands a parcel of rough to a cutter, and gets back smaller, brighter stones in a
different order. This page works out which could have come from which. It runs in the browser with no
server, and opens on an example.

1. **Stones.** Enter both lists: weight, kind, color and, if you measured it, size. If some of a piece
   is handed back uncut, correct the piece to say how much.
2. **Pairing.** Lines on the tray show what's confirmed, likely or uncertain. Pick a stone to see its
   possible origins in order, and why the others are out. Confirm a pair, or say "Not this one".
   Stones that nobody can tell apart can go in a lot. On a phone, only the picked stone's lines are
   bright, and the tiles that they lead to are outlined.
3. **Yields.** Read each stone's yield, and copy or print the questions for the cutter. The copy starts
   with the parcel's name.

Parcels are kept in the browser, and **Save a copy** puts one in a file.

    stet run --watch    # serves it at http://127.0.0.1:8080, and needs Node 22.15 or later
    stet test
    stet prove
    stet release        # writes the site to site/dist

It's written in Stet, whose pages are experimental. It has only been tried in Chromium.

## How it pairs stones

- **A piece is ruled out** if it's another mineral, if it weighs less than the stone once its confirmed
  stones and what was handed back are taken off, or if the stone is more than half a millimeter longer,
  wider or thicker. A kind of "Not sure", or a blank size, rules nothing out, but one piece never gives
  two minerals.
- **Color never rules a piece out,** since heat can change it. A nearby color counts against a pairing.
  A very different one isn't suggested, but can be confirmed or turned down by hand, and so can a
  third stone from one piece. A card says that heat can change milky rough only if the piece or the
  stone is listed as "Sapphire or ruby".
- **The rest are ranked across the whole parcel.** Each way of sharing out the stones, with up to two
  to a piece, gets points of doubt for unusual yields, changes of color, tight fits, saw cuts and
  anything left over. A pairing is *likely* only if every arrangement within five points of the best
  has it.
- **Usual yields** start at 25–50% for faceted stones and 35–65% for cabochons, and can be changed for
  each parcel. They and the points are rules of thumb, which no cutter has checked.
- **A low yield waits for a stray,** which is a stone that shows "No origin found", whose tie
  includes a piece that isn't listed, or that's among too many to weigh. If that stone could be
  confirmed from the piece, the yield is "so far", and names it, until it's paired or turned down. A
  suggestion's card still compares the yield that it would give with the usual range.

## Lots

A lot says "these pieces gave these stones, and no others". It has two or more pieces and one or more
stones. Nothing is in two lots, and a confirmed pair is in or out as a whole. Lots are numbered from
L1, and only Undo gives a number back.

- **Making one.** Tick its pieces and stones under "Make a lot", or accept or adjust an offer. An offer
  has the uncertain stones that share tied pieces, directly or through other stones, with those pieces
  and whatever is likely or confirmed from them. One that would be refused isn't offered.
- **It must be possible** to confirm all of its stones from its pieces at once, keeping the confirmed
  pairs and using none that was turned down. A change that leaves no way is refused, with a reason.
- **Its pieces and stones count as confirmed,** and the rest of the parcel is ranked without them.
  Inside it a pair can be confirmed, unpaired or turned down, but none is suggested, and a piece has
  no yield of its own. A stone has to join the lot before it can be confirmed from one of its pieces.
- **Breaking it up** keeps the pairs and what was turned down. Removing one of its pieces from the
  parcel, or its last stone, breaks it up.
- **It counts only the pieces that have a confirmed stone, or could have given an unpaired one.** A
  piece could have given a stone unless it's ruled out or turned down for it. Any other piece stays in
  the lot, and unless it came back whole, shows "No stone matched" and is asked about as it would be
  outside. The lot's card, row and questions name those that aren't counted, and the questions give the
  weight of the rest.
- **Its yield** is its stones' weight over its counted pieces', and counts once in the parcel's. It's
  "so far", and neither low nor high, while it has fewer stones than counted pieces, or is low and waits
  for a stray that could be added to it.
- **A stone that could be added** has "Add to L1" and "Not this one", which turns down all of the lot's
  pieces. "Reconsider" takes back all of them, even one that was turned down earlier by itself.
- **Its questions** are "Fewer stones than pieces", "Smaller than usual" or "Larger than usual" once
  its yield is final, and "A change of color" for unpaired stones that differ in color from every piece
  that could have given them. Each is asked once at most. A confirmed pair keeps its own question about
  color.

## Rough that's handed back uncut

The form that corrects a rough piece has "Handed back uncut, in carats". Blank or 0 means none, and more
than the piece's weight is refused, even if that only comes of two tabs' changes together.

- **The piece counts as weighing that much less,** in pairing and in every yield. Its size and its
  picture stay as they were.
- **The weight that was sent is still the one that's given,** on the lists and the tray, in "Rough out"
  and in the questions. Stones, the panels, Yields and the questions add what was handed back.
- **Pairs and lots stay** when it's entered, changed or cleared. But if what's left of the piece would
  be outweighed by its confirmed stones, or would leave its lot with no way, it's refused like any such
  correction. For a pair, the form offers to unpair and save.
- **A piece that came back whole** shows "Handed back", has no yield and isn't asked about. It can be in
  a lot, and be one of the two pieces that a lot needs. The lot doesn't count it.
- **A piece that partly came back,** with no stone, is still asked about.

## If a change can't be saved

A warning stays along the top of the window, above any form, until everything is saved. It can't be
dismissed, and it offers a copy of each parcel that has unsaved changes. It isn't printed.

- **Once there's room, the next change saves everything,** and the warning goes. Deleting an old parcel
  in the same tab is such a change.
- **If another tab has saved meanwhile, the two tabs' changes aren't joined.** That tab's work is never
  overwritten. This one saves nothing more, and its warning says to save a copy, reload and open the copy.

## If saved work is damaged

Every parcel that can still be read opens as usual, and the example opens if none can. A notice offers
the rest as a text file, until that's discarded. The file has each damaged parcel's text, or the whole
saved text if the damage left it invalid as JSON. A parcel with a field that the page doesn't know
still opens, and its text is kept too. What an earlier version of the page put out of sight, under the
key "parcels.unread", is brought back in the same way.

## If a copy is damaged

- **A copy with a field that the page doesn't know opens with a warning** that part of it couldn't be
  read. That's saved with the parcel until it's dismissed, so it outlasts a reload. It isn't printed, or
  put in a new copy.
- **A copy is refused** if its parcel is impossible, if a field that it needs is missing, if its name is
  blank, or if a piece, a stone or a lot is numbered below 1. A parcel that's already saved in the browser
  with such a name or number still opens there, but a copy of it doesn't.

## Limits

- **About 15 unpaired stones that compete for the same pieces are weighed together,** or fewer if there
  are very many pieces. Beyond that, every piece that's open to a stone is shown as uncertain, in order
  of the stone's own fit, and a sawn pair may be missed until one half is confirmed. The page says so.
- **With up to 12 unpaired stones in a lot, the page always knows whether it's possible.** Above 12 it
  searches for a fraction of a second, and may refuse a change because it couldn't tell, which it says.
  If it can't tell whether a stray could be added, a low lot waits until that's turned down.
- **Each piece in a lot is judged by itself.** If two tourmalines could each have given the lot's one
  tourmaline, both are counted, though one of them gave nothing. Confirming the pair brings that out.
- **A lot is saved with one way that it could have been cut,** which is never shown. A file that's been
  edited so that this way no longer works doesn't open, even if another way would.
- **A size that rules a piece out can't be overruled.** Correct it or clear it, as for a stone that was
  cut across the diagonal of its piece.
- **Near colors are the same for every kind.**
- **Undo is forgotten** at a reload, on opening another parcel, and when another tab saves any parcel.
  Escape or a reload drops a stone that's half typed.
- **Two tabs that save within a few milliseconds may lose a change,** since a browser has no lock on
  its storage.
- **The points and the search are tested, and not proved.**

## The rules that it keeps

Three things are only tested, whichever rule they touch:
- **What's drawn on the screen, and which change a button makes.** Tests read those back from the page.
- **The yields, usual ranges and totals that are shown,** apart from "Rough out" on Yields. The formula
  for a yield is proved to round to the nearest tenth of a percent, but not to be given the right weights.
- **Which colors are near each other.**

**The stones assigned to a piece never outweigh it,** in hundredths of a carat. Here and in a lot, a piece
weighs what was sent, less what was handed back.
- *Proved:* It holds for every parcel, after any confirmation, correction or removal. Each piece
  that's suggested for a stone has enough weight left for it, and for any other half that's named
  with it. For a stone outside the lots, a piece is ruled out exactly when confirming it would be
  refused. For a stone in a lot, a piece that isn't ruled out may be refused too.
- *Checked at run time:* A saved parcel or a file, as it's read.
- *Only tested:* Reading a typed weight, and that all of the likely pairs can be confirmed together.

**A lot's stones can always be shared among its pieces,** with no piece outweighed.
- *Checked on every change:* The search only proposes a way to share them. A lot keeps it only if it
  outweighs no piece, gives none two minerals, keeps the confirmed pairs, and uses none that's ruled
  out or turned down. A saved parcel or a file gets the same check as it's read.
- *Proved:* No change leaves a lot without a way that passes that check, and a refused one changes
  nothing. Every offer can be accepted.
- *Only tested:* That the check itself is right, that a possible lot isn't refused, the reason that's
  given, and which lots are offered. Changes of every kind are compared with trying every way, for up to
  five pieces and six stones, and offers for up to four and five. Ordinary lots of up to 100 pieces are
  tried too.

**Each polished stone has at most one origin.**
- *Proved:* A stone is confirmed from one piece at most, which is in the parcel and could have given it.
  Confirming needs an unpaired stone and a possible piece with enough weight left, and outside the lots
  it needs nothing more. No suggestion, confirmation or correction gives one piece two stones of
  different minerals. A saved parcel isn't checked for that, outside its lots.
- *Proved of lots:* Nothing is in two, and no pair is half in one. Making, changing or breaking up a
  lot changes no pair, and nothing that was turned down. Nothing in a lot is suggested, and a stone's
  badge there names a piece only if that pair is confirmed. The way that's saved with a lot is private
  to `lot.stet`, and leaves it only to be saved.

**Equally plausible pairings are shown as uncertain.**
- *Proved, taking the points as given:* A stone is likely from a piece exactly when that piece beats
  every other origin by more than five points. If another origin is within five of the best, the stone's
  badge says "Uncertain", its advice says "could equally be" and names each one, and each tied piece gets
  an uncertain line and card. When there are too many stones to weigh, none is likely, and each is tied
  between all the pieces that could be suggested for it.
- *Only tested:* Working out the points, the search that adds them up across a parcel, and when there
  are too many stones to weigh. The ranking is compared with a slow model that tries every arrangement
  of up to four pieces and five stones, with sizes, cabochons, kinds of "Not sure" and other usual
  yields, in three of the colors. The search alone is compared with brute force at each size up to 16
  stones. A piece's badge, the order of the cards and the reasons on them are only tested too. Beyond
  thirty lines, the tray draws uncertain ones only for what's picked.

**A low yield is never presented as proof of theft.**
- *Proved of a piece:* Its yield is "so far" exactly while it's likely or tied for an unpaired stone, or
  is low and waits for a stray. A piece in a lot has no yield of its own.
- *Proved of a lot:* Its yield is "so far" exactly while it has fewer stones than pieces, or is low and
  waits for a stray. Only the pieces that it counts are compared with its stones.
- *Proved of both:* A yield that's "so far" isn't called low or asked about as low, and a lot's isn't
  called high either. It makes the parcel's yield "so far", and its note names every stray that it waits
  for. A suggestion's card may still say that the yield it would give is below the usual range.
- *Proved of the words:* The note for a final low yield says that it isn't proof of wrongdoing. Each
  question gives a fact and then a fixed text, which ends in a question mark and has none of twenty
  accusing words. For a low yield, that text starts with ordinary causes.
- *Only tested:* That none of those words is written anywhere else in the page, and that the right
  questions are asked. No list of words can judge a tone, so the tests spell out the questions and the
  advice, and a reader has to judge any change to them.

**A piece that can't have given a stone is never counted as cutting loss, or called accounted for,**
unless it came back whole.
- *Proved:* A lot counts exactly the pieces that have a confirmed stone, or could have given an unpaired
  one. Each of the rest is called unmatched, unless it came back whole, and is left out of the total of
  rough for the parcel's yield. An unmatched piece is asked about if every stone in its lot is too heavy,
  too large or another mineral.
- *Only tested:* The yields that are shown for those weights, that a lot's other unmatched pieces are
  asked about, and how the card and the questions name them. The questions are compared with the slow
  model, and so is the choice of pieces that a stone's color is compared with.

**Rough that was handed back is never counted as cutting loss, or asked about as missing.**
- *Proved:* A piece that came back whole has no yield, is never suggested or called unmatched, and
  doesn't count toward "Fewer stones than pieces".
- *Only tested:* That what was handed back is left out of every yield that's shown: a stone's, a piece's,
  a lot's and the parcel's. The other questions are only tested too, as is their saying what was handed
  back. The rankings, offers, lots and questions are compared with the slow model, both with rough
  handed back and without.

**Recording it never changes the weight that was sent.**
- *Proved:* A correction keeps the saved weight, size and amount handed back, unless that field was
  changed in the form. The total for "Rough out" on Yields is the sum of the weights that were sent.
- *Only tested:* Reading the form, and that a parcel with nothing handed back is read and saved just as
  it was before there was such a field.

**The page never shows an unsaved change without a warning.**
- *Only tested:* Drawn sessions of two tabs, in which storage fills and is freed, are compared with a
  model of what has to be stored and what each tab has to say. Each kind of change to a parcel is tried
  with storage full, and each form is opened under the warning, on a desktop and a phone.

**No save loses a parcel that can be read, or unread text that hasn't been discarded.**
- *Proved:* The page only calls the code that discards unread text after a yes. Joining what an earlier
  version hid to what's saved keeps every parcel and every unread text of both.
- *Only tested:* Sorting a saved text into parcels and unread text, which is tried with each byte
  damaged in turn and with longer stretches, and that each kind of save keeps both. Damage that leaves
  a possible parcel, such as one changed digit in a weight, can't be noticed.

**A damaged copy doesn't open as if it were sound.**
- *Proved:* A copy that opens has a name that isn't blank, and no piece, stone or lot numbered below 1.
- *Only tested:* That sound copies open with no warning, and that one with a field that's misspelled or
  added doesn't. That's tried for each field of drawn parcels.

**A change does only what it says.**
- *Proved:* Adding, correcting, pairing, unpairing, turning down or removing leaves every other stone
  and decision as it was, except that removing a piece unpairs its stones and breaks up its lot, and
  removing a stone takes it out of its lot, which is broken up if that was the last. A corrected stone
  keeps its origin and the pieces that were turned down for it. Outside the lots, and with no other tab
  changing it, valid figures for a stone are refused only if a confirmed pair would become impossible.
  The page only calls the code that deletes a parcel after a yes.
- *Only tested:* Saving, Undo, which parcel is deleted, and two tabs at once. A form saves only the
  fields or ticks that were changed in it, so it keeps another tab's changes to the rest. A correction
  is refused if the stone has gone, or if the two changes together hand back more than the piece weighs.
  Undo or Redo in a tab that has missed another's change to the parcel does nothing, and says so.

## Where things are

- `site/src/rules` has the rules, with no vars or views. Start at `parcel.stet` and `ranking.stet`.
  Saved parcels are checked against `stone.stet`, `origin.stet` and `lot.stet`, so tightening those
  could make old ones unreadable. `sharing.stet` is the search for a lot, and `lot_account.stet` has its
  yield. `shelf.stet` reads a copy. `model.tests` is the slow model, which has to keep its own copy of
  the points.
- `site/src/store.stet` saves the parcels, and `desk.stet` works on the open one. `rules/recovery.stet`
  reads them back, and relies on a `Folder`'s first and last fields to find them in damaged text.
- `site/src/views` has the screens, and `site/src/drawing` draws the gems.

The page uses Stet's look, data tables, dialogs, tabs, menus, toasts, tooltips, icons, file button and
undo. It leaves out the combobox, since the lists of kinds and colors are short enough for a phone's
own picker, and its MultiSelect, since a lot's members are ticked with their weights in view and not
found by typing. It also leaves out the shortcuts, since every command is a button that's in sight.
