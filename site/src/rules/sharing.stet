// Looks for a way to share stones among pieces, so that no piece is outweighed or gives two
// minerals. It only proposes one, and a lot checks it before keeping it.
import ./stone { Kind }

// A stone to find room for. `options` are the positions of the pieces that could give it, and
// `last` is the one that it had the last time.
pub data Claimant { weight: Int, kind: Kind, options: List<Int>, last: Int? = none }

pub type Unshared = no_way | undecided

// With this many stones that have a choice of pieces, every way is tried.
pub const max_exact_stones = 12

// Beyond that, a search gives up once it has weighed up this many options, besides each stone's
// own.
const max_options_tried = 200_000

// What's left of a piece, and the mineral of the stones that it has so far.
data Room { left: Int, kind: Kind }

fn Room.takes(self, gem: Claimant) -> Bool {
  gem.weight <= @left and (gem.kind == @kind or gem.kind == :unknown or @kind == :unknown)
}

fn Room.after(self, gem: Claimant) -> Room {
  Room { left: @left - gem.weight, kind: if @kind == :unknown { gem.kind } else { @kind } }
}

// `places` has each stone's piece, once it has one.
data Layout { rooms: List<Room>, places: List<Int?> }

// Gives the position of each stone's piece. It moves no stone if the last way still works.
pub fn share_out(weights: [Int], gems: [Claimant]) -> List<Int> {
  if gems.any(gem => gem.options.is_empty()) { fail Unshared.no_way }

  var start = Layout {
    rooms: weights.map(left => Room { left, kind: :unknown }),
    places: List.filled(gems.size, none),
  }

  for index, gem in gems {
    if gem.options is [only] and not start.put(index, gem, only) { fail Unshared.no_way }
  }

  var kept = copy start
  for index in start.waiting() {
    gem = gems[index]
    if gem.last is some(at) and gem.options.has(at) { _ = kept.put(index, gem, at) }
  }

  found = by_backtracking(kept, gems, 0) catch _ {
    if start.waiting().size <= max_exact_stones {
      by_subsets(start, gems)
    } else {
      by_backtracking(start, gems, max_options_tried)
    }
  }

  found.places.map(place => place else panic("a stone was left out"))
}

fn Layout.put(edit self, index: Int, gem: Claimant, at: Int) -> Bool {
  if not @rooms[at].takes(gem) { return false }
  @rooms[at] = @rooms[at].after(gem)
  @places[index] = at
  true
}

fn Layout.waiting(self) -> List<Int> {
  List.filled_by(@places.size, index => index).filter(index => @places[index] is none)
}

// A stone's piece as it was before the stone went in, and the pieces that haven't been tried.
data Move { at: Int, was: Room, untried: List<Int> }

// Takes the stones with the fewest options first, then the heaviest, and gives each the tightest
// fit.
fn by_backtracking(start: Layout, gems: [Claimant], allowance: Int) -> Layout {
  order = start.waiting().sorted_by(index => (gems[index].options.size, -gems[index].weight))
  var layout = copy start, moves = List<Move>()
  var effort_left = allowance + order.sum(index => Int(gems[index].options.size))
  while order.get(moves.size) is some(next) {
    effort_left -= gems[next].options.size
    if effort_left < 0 { fail Unshared.undecided }

    var untried = gems[next].options
      .filter(at => layout.rooms[at].takes(gems[next]))
      .sorted_by(at => -layout.rooms[at].left)
    loop {
      if untried.pop() is some(at) {
        index = order[moves.size]
        moves.push(Move { at, was: layout.rooms[at], untried })
        _ = layout.put(index, gems[index], at)
        break
      }

      undone = moves.pop() else fail Unshared.no_way
      layout.rooms[undone.at] = undone.was
      untried = undone.untried
    }
  }

  layout
}

// A set of stones has a bit for each. The first piece that lets a set be placed takes those of its
// stones that aren't in `before`.
data Step { at: Int, before: Int }

// Goes through the pieces, and remembers only which sets of stones can have been placed so far.
fn by_subsets(start: Layout, gems: [Claimant]) -> Layout {
  waiting = start.waiting()
  everything = (1 << waiting.size) - 1
  var steps = List<Step?>.filled(everything + 1, none)
  steps[0] = Step { at: -1, before: 0 }
  kinds = Set.of(waiting.map(index => gems[index].kind))
  for at, room in start.rooms {
    for kind in kinds {
      one_mineral = Room { ..room, kind: if room.kind == :unknown { kind } else { room.kind } }
      weights = waiting.map(index => {
        gem = gems[index]
        is_option = gem.options.has(at) and (gem.kind == one_mineral.kind or gem.kind == :unknown)
        if is_option { some(gem.weight) } else { none }
      })

      fill(edit steps, at, room.left, weights)
    }
  }

  var layout = copy start, set = everything
  while set != 0 {
    step = steps[set] else fail Unshared.no_way
    for bit, index in waiting {
      if (set ^ step.before) & (1 << bit) != 0 { layout.places[index] = step.at }
    }

    set = step.before
  }

  layout
}

// The least that a piece has to take for a set to be placed.
data Load { weight: Int, before: Int }

// Adds the sets that this piece can complete. A stone that it can't give has no weight here.
fn fill(edit steps: List<Step?>, at: Int, left: Int, weights: [Int?]) {
  var loads = List<Load?>.filled(steps.size, none)
  for set in 0..steps.size {
    if steps[set] is some(step) and step.at < at { loads[set] = Load { weight: 0, before: set } }
    load = loads[set] else continue
    if steps[set] is none { steps[set] = Step { at, before: load.before } }
    for bit, it in weights {
      (more, weight) = (set | (1 << bit), load.weight + (it else continue))
      if more != set and weight <= left and weight < (loads[more]?.weight else left + 1) {
        loads[more] = Load { weight, before: load.before }
      }
    }
  }
}
