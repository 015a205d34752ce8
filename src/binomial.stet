// The arithmetic of binomial checkpointing (Griewank and Walther, "Algorithm 799: revolve").
//
// A stretch is a run of time steps whose first state is in a snapshot. With `slots` snapshots,
// counting that one, and at most `repeats` calculations of any step, a stretch of up to
// C(slots + repeats, slots) steps can be visited in reverse. That number is called the reach.

// The most that keeps a count of forward steps, which can grow as its square, within 64 bits.
pub const max_steps = 1_000_000_000

pub type Step = Int where 0 <= it <= max_steps
pub type StepCount = Int where 1 <= it <= max_steps
pub type SlotCount = Int where it >= 1

// The fewest repeats that reach over a stretch, and the reach with one repeat fewer.
data Depth { repeats: Int, shorter_reach: Int }

fn depth(length: StepCount, slots: StepCount) -> Depth {
  require length >= 2
  claim result.repeats >= 1 and 1 <= result.shorter_reach < length

  if slots == 1 {
    return Depth { repeats: length - 1, shorter_reach: length - 1 }
  }

  // With two slots the reaches are the triangular numbers, and the loop could take 44,720 turns.
  if slots == 2 {
    repeats = ((8 * length - 7).isqrt() - 1) / 2
    return Depth { repeats, shorter_reach: repeats * (repeats + 1) / 2 }
  }

  var repeats = 1, shorter_reach = 1
  loop {
    invariant 1 <= repeats and 1 <= shorter_reach < length

    reach = shorter_reach * (slots + repeats) / repeats
    if reach >= length { return Depth { repeats, shorter_reach } }
    (repeats, shorter_reach) = (repeats + 1, reach)
  }
}

// Returns how far to run from the start of a stretch before taking the next snapshot. A stride of
// `length - 1` arrives at the stretch's last step, which needs no snapshot.
pub fn stride(length: StepCount, slots: SlotCount) -> StepCount {
  require length >= 2
  claim result < length

  // With no slot to spare, it never stops for a snapshot.
  claim if slots == 1 { result == length - 1 }

  if slots == 1 { return length - 1 }

  usable = min(slots, length)
  Depth { repeats, shorter_reach } = depth(length, usable)

  // The part before the snapshot has used up one repeat, so it can't exceed the shorter reach. The
  // part after it has one slot fewer, and has to be long enough to need all of its repeats.
  least_after = shorter_reach * usable / (usable + repeats - 1)
  min(shorter_reach, length - least_after)
}

// Returns the number of forward steps that it takes to visit a stretch in reverse.
pub fn forward_steps(length: Step, slots: SlotCount) -> Int {
  if length <= 1 { return 0 }

  usable = min(slots, length)
  Depth { repeats, shorter_reach } = depth(length, usable)
  repeats * length - shorter_reach * (usable + repeats) / (usable + 1)
}

// The rest is for a stretch whose visit stops at step `first`. Each return to the start of the
// stretch then repeats steps that are never visited. A snapshot of `first` ends that, but takes a
// slot from all the steps after it. So the usual strides are followed for a while, and the run
// changes over to such a snapshot at whichever return to the start saves the most.

// Like `stride`, but never stops short of `first`.
pub fn stride_down_to(first: Step, length: StepCount, slots: SlotCount) -> StepCount {
  require first < length and length >= 2
  claim first <= result < length
  claim if slots == 1 { result == length - 1 }

  usual = stride(length, slots)
  if first == 0 or slots == 1 { return usual }
  is_time = usual <= first or saving(first, length, slots) >= best_saving(first, usual, slots)
  if is_time { first } else { usual }
}

// Returns the number of forward steps that it takes to visit a stretch in reverse, down to `first`.
pub fn forward_steps_down_to(first: Step, length: Step, slots: SlotCount) -> Int {
  require first <= length

  // It costs no more than visiting the whole stretch, or than beginning with a snapshot of `first`.
  claim result <= forward_steps(length, slots)
  claim if first > 0 and slots >= 2 { result <= first + forward_steps(length - first, slots - 1) }
  claim if first == 0 { result == forward_steps(length, slots) }

  if first == length { return 0 }
  if first == 0 or slots == 1 {
    return forward_steps(length, slots) - forward_steps(first, slots)
  }

  forward_steps(length, slots) - best_saving(first, length, slots)
}

// What it saves to take the snapshot of `first` now, compared with visiting the whole stretch.
fn saving(first: Step, length: Step, slots: SlotCount) -> Int {
  require first < length and slots >= 2

  forward_steps(length, slots) - first - forward_steps(length - first, slots - 1)
}

// The most that it saves to take that snapshot, now or at a later return to the start.
fn best_saving(first: StepCount, length: Step, slots: SlotCount) -> Int {
  require first < length and slots >= 2
  claim result >= 0 and result >= saving(first, length, slots)

  var best = 0, left = length
  while left > first {
    best = max(best, saving(first, left, slots))
    left = stride(left, slots)
  }

  best
}
