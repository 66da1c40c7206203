// The parcel that's open, and what's worked out from it.
import ./drawing/gems { longest }
import ./rules/example { example_parcel }
import ./rules/ranking { rank }

pub var parcel = example_parcel()
pub live ranking = rank(@parcel)

// The length that fills a picture, so that all of a parcel's stones are drawn to one scale.
pub live span = longest(@parcel.rough.values() + @parcel.polished.values().map(gem => gem.stone))
