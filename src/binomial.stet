// The arithmetic of binomial checkpointing (Griewank and Walther, "Algorithm 799: revolve").
//
// A stretch is a run of time steps whose first state is in a snapshot. With `slots` snapshots,
// counting that one, and at most `repeats` calculations of any step, a stretch of up to
// C(slots + repeats, slots) steps can be visited in reverse. That number is called the reach.

// The most that keeps a count of forward steps, which can grow as its square, within 64 bits.
pub const max_steps = 1_000_000_000

pub type Step = Int where 0 <= it <= max_steps
pub type StepCount = Int where 1 <= it <= max_steps
pub type SlotCount = Int where it >= 1

// The fewest repeats that reach over a stretch, and the reach with one repeat fewer.
data Depth { repeats: Int, shorter_reach: Int }

fn depth(length: StepCount, slots: StepCount) -> Depth {
  require length >= 2
  claim result.repeats >= 1 and 1 <= result.shorter_reach < length

  if slots == 1 {
    return Depth { repeats: length - 1, shorter_reach: length - 1 }
  }

  var repeats = 1, shorter_reach = 1
  loop {
    invariant 1 <= repeats and 1 <= shorter_reach < length

    reach = shorter_reach * (slots + repeats) / repeats
    if reach >= length { return Depth { repeats, shorter_reach } }
    (repeats, shorter_reach) = (repeats + 1, reach)
  }
}

// Returns how far to run from the start of a stretch before taking the next snapshot. A stride of
// `length - 1` arrives at the stretch's last step, which needs no snapshot.
pub fn stride(length: StepCount, slots: SlotCount) -> StepCount {
  require length >= 2
  claim result < length

  // With no slot to spare, it never stops for a snapshot.
  claim if slots == 1 { result == length - 1 }

  if slots == 1 { return length - 1 }

  usable = min(slots, length)
  Depth { repeats, shorter_reach } = depth(length, usable)

  // The part before the snapshot has used up one repeat, so it can't exceed the shorter reach. The
  // part after it has one slot fewer, and has to be long enough to need all of its repeats.
  least_after = shorter_reach * usable / (usable + repeats - 1)
  min(shorter_reach, length - least_after)
}

// Returns the number of forward steps that it takes to visit a stretch in reverse.
pub fn forward_steps(length: Step, slots: SlotCount) -> Int {
  if length <= 1 { return 0 }

  usable = min(slots, length)
  Depth { repeats, shorter_reach } = depth(length, usable)
  repeats * length - shorter_reach * (usable + repeats) / (usable + 1)
}
