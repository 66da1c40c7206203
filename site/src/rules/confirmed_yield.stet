// What a piece or a lot has yielded, and whether that's final. The two are treated alike, apart
// from `Source` and from what else keeps a yield open, which account.stet says for a piece and
// lot_account.stet for a lot.
import ./doubt { Outcome, is_below_range }
import ./parcel { Parcel }
import ./ranking { Ranking }
import ./wording { Topic }
import ./yields { Level }

// Neither is called low before it's final. A piece's gauge does show sooner that it's in or above
// the usual range, which is `is_gauged_early`. A lot's doesn't.
pub table Source | is_gauged_early: Bool | if_low: Topic | if_high: Topic | why_open: Str {
  piece          | true                  | :low_yield    | :high_yield    | "Another stone may be from this piece too"
  lot            | false                 | :low_lot      | :high_lot      | "Another stone may belong in this lot"
}

// `strays` are those that it waits for, which only a low yield does.
pub data Yield { source: Source, outcome: Outcome, is_so_far: Bool, strays: List<Int> }
  where is_so_far or strays.is_empty()

pub spec fn is_final_and_low(it: Yield) -> Bool { not it.is_so_far and is_below_range(it.outcome) }

// The strays that a yield has to wait for, out of the stones that `could_add` to it.
pub fn awaited_strays(
  parcel: Parcel,
  ranking: Ranking,
  outcome: Outcome,
  could_add: fn(Int) -> Bool,
) -> List<Int> {
  if not outcome.is_low() { return [] }
  parcel.polished.keys().filter(number => {
    ranking.findings.get(number) is some(finding) and finding.is_stray() and could_add(number)
  })
}

// A yield isn't judged until it's final.
pub fn Yield.level(self) -> Level? {
  if @is_so_far { none } else { @outcome.band.level(@outcome.tenths) }
}

// What the cutter is asked about it, if anything.
pub fn Yield.topic(self) -> Topic? {
  claim (result == @source.if_low) == is_final_and_low(self)
  claim if result is some(topic) {
    not @is_so_far and (topic == @source.if_low or topic == @source.if_high)
  }

  match try @level() {
    :low => @source.if_low
    :high => @source.if_high
    :ordinary => none
  }
}
