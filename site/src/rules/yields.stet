// Yields, in tenths of a percent, and what counts as an ordinary one.
import json { Json }
import ./stone { Cut }

pub type Percent = Int where 1 <= it <= 99

pub data Band { low: Percent, high: Percent } where low < high

// These are rules of thumb, so each parcel has its own, which the digger can change.
pub data Norms {
  faceted: Band = Band { low: 25, high: 50 },
  cabochon: Band = Band { low: 35, high: 65 },
}

pub Band is Json
pub Norms is Json

pub fn Norms.band(self, cut: Cut) -> Band {
  if cut == :cabochon { @cabochon } else { @faceted }
}

// A piece that gave stones of both styles is given the benefit of both ranges.
pub fn Band.joined(self, other: Band) -> Band {
  Band { low: min(@low, other.low), high: max(@high, other.high) }
}

pub fn Band.text(self) -> Text { "{@low}–{@high}%" }

// The polished weight as a share of the rough, to the nearest tenth of a percent.
pub fn yield_of(polished: Int, out: Int) -> Int {
  require polished >= 0 and out > 0
  claim 2 * (result * out - polished * 1000) <= out and 2 * (polished * 1000 - result * out) < out
  claim if polished <= out { 0 <= result <= 1000 }

  (polished * 2000 + out) / (out * 2)
}

// The yield is that of the rough that stayed with the cutter, so none that was handed back is loss.
pub spec fn spares_handed_back(tenths: Int, polished: Int, sent: Int, handed_back: Int) -> Bool {
  kept = sent - handed_back
  2 * (tenths * kept - polished * 1000) <= kept and 2 * (polished * 1000 - tenths * kept) < kept
}

pub fn percent_text(tenths: Int) -> Text { "{tenths / 10}.{tenths % 10}%" }

// A level describes a number, and never the person who cut the stone.
pub table Level | label: Str {
  low           | "Below the usual range"
  ordinary      | "In the usual range"
  high          | "Above the usual range"
}

// This goes by the rounded figure, so the words always agree with the number beside them.
pub fn Band.level(self, tenths: Int) -> Level {
  if tenths < @low * 10 { :low } else if tenths > @high * 10 { :high } else { :ordinary }
}

expect percent_text(yield_of(2, 3)) == "66.7%"
expect percent_text(yield_of(1, 2000)) == "0.1%"

expect [249, 250, 500, 501].map(it => Norms {}.band(:oval).level(it))
  == [Level.low, :ordinary, :ordinary, :high]

expect Norms {}.band(:pear).joined(Norms {}.band(:cabochon)).text() == "25–65%"
