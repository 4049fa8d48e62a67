// Decides where a course adds a stitch or merges two. Each stitch would like to sit straight above
// its loop, so a stitch is added where those have spread apart, and two are merged where they
// crowd. All lengths here are in stitch widths.
import ../rules/row { Move }

// How loose or tight a stretch may get before it's shaped. As that's over half a stitch, one row
// doesn't undo what the last one did.
const tolerance: F32 = 0.62

// How many gaps on each side are felt along with the one in the middle.
const feel = 4

pub data Slot { move: Move, along: F32 }

// How many of the stitches go through a loop.
pub spec fn holders(slots: [Slot], loop_number: Int) -> Int {
  slots.sum(slot => slot.move.times_through(loop_number))
}

spec fn take_same_loops(one: [Slot], other: [Slot]) -> Bool {
  every number: Int { holders(one, number) == holders(other, number) }
}

// `landings` has a plain stitch for each loop below, at the place where its column meets the
// course. However short that is, it gets the `fewest` stitches.
pub fn shape(take landings: List<Slot>, length: F32, fewest: Int = 1) -> List<Slot> {
  // Shaping never drops a loop, or takes one twice.
  claim take_same_loops(result, old landings)

  if landings.is_empty() { return cast_on(length, fewest) }
  var slots = landings
  slots.sort_with((a, b) => a.along < b.along)

  while slots.size > fewest and merge_tightest(edit slots, length) {}
  while widen_loosest(edit slots, length, fewest) {}
  pin_edges(edit slots, length)
  for _ in 0..8 { even_out(edit slots) }
  slots
}

fn cast_on(length: F32, fewest: Int) -> List<Slot> {
  count = max(length.round().to_int_clamped(1, 100_000), fewest)
  List.filled_by(count, k => Slot { move: :increase, along: length * (F32(k) + 0.5) / F32(count) })
}

// Returns false if nowhere is tight enough.
fn merge_tightest(edit slots: List<Slot>, length: F32) -> Bool {
  claim take_same_loops(slots, old slots)

  var best: (Int, Move)? = none, least = -tolerance
  for gap in 1..slots.size {
    (:knit(left), :knit(right)) = (slots[gap - 1].move, slots[gap].move) else continue
    slack = slack_around(slots, gap, length)
    if slack < least {
      (best, least) = (some((gap, Move.merge(left, right))), slack)
    }
  }

  (gap, move) = best else return false
  slots[gap - 1] = Slot { move, along: (slots[gap - 1].along + slots[gap].along) / 2 }
  slots.remove(gap)
  true
}

// Returns false if nowhere is loose enough, and no more stitches are needed.
fn widen_loosest(edit slots: List<Slot>, length: F32, fewest: Int) -> Bool {
  claim take_same_loops(slots, old slots)

  var best: Int? = none, most = if slots.size < fewest { -F32.infinity() } else { tolerance }
  for gap in 0..=slots.size {
    slack = slack_around(slots, gap, length)
    if slack > most { (best, most) = (some(gap), slack) }
  }

  gap = best else return false
  along = (place_of(slots, gap - 1, length) + place_of(slots, gap, length)) / 2
  slots.insert(gap, Slot { move: :increase, along })
  true
}

// The spare room in the gap before a slot, with a fading share of that in the gaps nearby.
fn slack_around(slots: [Slot], middle: Int, length: F32) -> F32 {
  var slack: F32 = 0
  for gap in max(middle - feel, 0)..=min(middle + feel, slots.size) {
    spare = place_of(slots, gap, length) - place_of(slots, gap - 1, length) - 1
    slack += spare * (1 - F32((gap - middle).abs()) / F32(feel + 1))
  }

  slack
}

// The outermost stitches are pulled to the course's ends, which gives the garment a tidy edge.
fn pin_edges(edit slots: [Slot], length: F32) {
  claim take_same_loops(slots, old slots)

  half_stitch = length / F32(2 * slots.size)
  for edit slot in slots {
    slot.along = max(min(slot.along, length - half_stitch), half_stitch)
  }

  slots[0].along = half_stitch
  slots[slots.size - 1].along = length - half_stitch
}

// Yarn gives a little, so each of the others slides toward the middle of its neighbors.
fn even_out(edit slots: [Slot]) {
  claim take_same_loops(slots, old slots)

  var before = slots[0].along
  for index in 1..slots.size - 1 {
    middle = (before + slots[index + 1].along) / 2
    before = slots[index].along
    slots[index].along = (before + middle) / 2
  }
}

// Each end of the course acts as a stitch that's fixed just beyond it.
fn place_of(slots: [Slot], index: Int, length: F32) -> F32 {
  if index < 0 { -0.5 } else if index < slots.size { slots[index].along } else { length + 0.5 }
}
