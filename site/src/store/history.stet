// The open parcel's earlier states, for Undo and Redo. They're forgotten when another tab saves, so
// that Undo can't erase that work.
import extra/undo
import ../rules/parcel { Parcel }

var steps = undo.History<Parcel>.new(max_steps: 100)

pub live can_undo = @steps.can_undo()
pub live can_redo = @steps.can_redo()

internal fn record(before: Parcel) { @steps.record(before) }

internal fn forget() { @steps.clear() }

// Each of these returns false if there's no such step.
internal fn go_back(edit parcel: Parcel) -> Bool { @steps.undo(edit parcel) }

internal fn go_forward(edit parcel: Parcel) -> Bool { @steps.redo(edit parcel) }
