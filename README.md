# Rough Out, Polished Back

A gem digger hands a parcel of rough to a cutter, and gets back smaller, brighter stones in a
different order. This page works out which could have come from which. It runs in the browser with no
server, and opens on an example.

1. **Stones.** Enter both lists: weight, kind, color and, if you measured it, size.
2. **Pairing.** Lines on the tray show what's confirmed, likely or uncertain. Pick a stone to see its
   possible origins in order, and why the others are out. Confirm a pair, or say "Not this one".
3. **Yields.** Read each stone's yield, and copy or print the questions for the cutter.

Parcels are kept in the browser, and **Save a copy** puts one in a file.

    stet run --watch    # serves it at http://127.0.0.1:8080, and needs Node 22.15 or later
    stet test
    stet prove
    stet release        # writes the site to site/dist

It's written in Stet, whose pages are experimental. It has only been tried in Chromium.

## How it pairs stones

- **A piece is ruled out** if it's another mineral, if it weighs less than the stone once its confirmed
  stones are taken off, or if the stone is more than half a millimeter longer, wider or thicker. A
  kind of "Not sure", or a blank size, rules nothing out.
- **Color never rules a piece out,** since heat can change it. A nearby color counts against a pairing.
  A very different one isn't suggested, but can be confirmed by hand, and so can a third stone from
  one piece.
- **The rest are ranked across the whole parcel.** Each way of sharing out the stones, with up to two
  to a piece, gets points of doubt for unusual yields, changes of color, tight fits, saw cuts and
  anything left over. A pairing is *likely* only if every arrangement within five points of the best
  has it.
- **Usual yields** start at 25–50% for faceted stones and 35–65% for cabochons, and can be changed for
  each parcel. They and the points are rules of thumb, which no cutter has checked.
- **There's a limit.** About 15 unpaired stones that compete for the same pieces are weighed
  together, or fewer if there are very many pieces. Beyond that, each is ranked by its own fit, all
  are shown as uncertain, and a sawn pair may be missed until one half is confirmed. The page says so.

## The rules that it keeps

| Rule | Proved | Only tested |
|-|-|-|
| The stones assigned to a piece never outweigh it, in hundredths of a carat. | It holds for every parcel, after any confirmation, correction or removal. A saved parcel or a file is checked as it's read. | Reading a typed weight, and that suggestions keep to it too. |
| Each polished stone has at most one origin. | A stone has room for only one, which is a piece in the parcel that could have given it. Confirming succeeds exactly when the stone is unpaired, the piece is possible and there's weight left. | That the buttons pass on the right stone and piece. |
| Equally plausible pairings are shown as uncertain. | Given the points for a stone's origins, two that are within five of the best make it uncertain, and both are named. If its rivals were all weighed, a clear winner is likely, and nothing else ever is. | Working out the points, which is compared with trying every arrangement of small parcels, and what the tray draws. |
| A low yield is never presented as proof of theft. | The fixed part of each question ends in a question mark, and has none of a short list of accusing words. The one about a low yield starts with ordinary causes. | The rest of the page's words, and the reminder beside a low yield. Whether the tone is fair is for a reader to judge. |

It's also proved that the yield formula rounds to the nearest tenth of a percent, and that the page
only calls the code that deletes a parcel after a yes. Totals, saving, Undo and two tabs at once are
only tested.

## Where things are

- `site/src/rules` has the rules, with no vars or views. Start at `parcel.stet` and `ranking.stet`.
  Saved parcels are checked against `origin.stet`, so tightening it could make old ones unreadable.
- `site/src/store.stet` saves the parcels, and `desk.stet` works on the open one.
- `site/src/views` has the screens, and `site/src/drawing` draws the gems.

The page uses Stet's look, data tables, dialogs, tabs, menus, toasts, tooltips, icons, file button
and undo. It leaves out the combobox, since the lists of kinds and colors are short enough for a
phone's own picker, and the shortcuts, since every command is a button that's in sight.
