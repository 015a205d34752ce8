// Decides which snapshots to keep and which stretches to recompute. It knows nothing about the
// ocean or the disk.
//
// The snapshots form a stack. Slot 0 has the starting state, and each later slot has a later step.
// The schedule depends only on that stack and on how many steps remain, so it's never saved: a run
// that adopts the same snapshots makes the same choices.
import ./binomial { SlotCount, Step }

pub data Snapshot { slot: Int, step: Step }

pub type Plan {
  pub readonly slots: SlotCount,
  pub readonly first: Step,       // The earliest step to consume, where the plan ends.
  pub readonly remaining: Step,   // The next step to consume is the one before this.
  pub readonly kept: List<Step>,  // The step in each slot that's in use.
}
  claim 1 <= @kept.size <= @slots
  claim @kept[0] == 0 and @first <= @remaining
  claim every slot in 1..@kept.size { max(@first, slot) <= @kept[slot] }
  claim every slot in 1..@kept.size { @kept[slot - 1] < @kept[slot] < @remaining }

pub fn Plan.new(slots: SlotCount, remaining: Step, first: Step = 0) -> Plan {
  require first <= remaining

  Plan { slots, first, remaining, kept: [0] }
}

pub fn Plan.latest(self) -> Snapshot {
  Snapshot { slot: @kept.size - 1, step: @kept[@kept.size - 1] }
}

// Takes a snapshot of this step into the plan, and returns the slot where it belongs. Returns none
// if there's no room for it, or no use.
pub fn Plan.adopt(edit self, step: Step) -> Int? {
  if @kept.size >= @slots or step < @first or not @latest().step < step < @remaining { return none }
  @kept.push(step)
  @kept.size - 1
}

// Gives up as many of the latest snapshots as makes the rest of the plan cheapest. If the trace has
// gone back, they may all be far behind it, and their slots are then worth more than they are.
pub fn Plan.make_room(edit self) {
  claim @slots == old @slots and @first == old @first and @remaining == old @remaining
  claim @kept == (old @kept)[..@kept.size]
  claim @forward_steps() <= (old self).forward_steps()
  claim @forward_steps() <= binomial.forward_steps_down_to(@first, @remaining, @slots)

  cheapest = @forecasts().find_min_by(cost => cost) else panic("the starting state is kept")
  @kept.truncate(cheapest + 1)
}

// Chooses the next snapshot to take on the way from the latest one to the step that's due. Returns
// none when the rest of the way needs no more.
pub fn Plan.next_snapshot(edit self) -> Snapshot? {
  claim @slots == old @slots and @first == old @first and @remaining == old @remaining
  claim if result is some(snapshot) {
    snapshot.slot == old @kept.size and @kept == old @kept + [snapshot.step]
  } else {
    @kept == old @kept
  }

  latest = @latest()
  length = @remaining - latest.step
  if length < 2 { return none }

  unvisited = max(@first - latest.step, 0)
  step = latest.step + binomial.stride_down_to(unvisited, length, @slots - latest.slot)
  if step == @remaining - 1 { return none }
  @kept.push(step)
  @latest()
}

// Notes that the step that was due has been consumed. Returns the slot that this frees, if any.
pub fn Plan.finish_step(edit self) -> Int? {
  require @remaining > @first

  latest = @latest()
  is_spent = latest.slot > 0 and latest.step == @remaining - 1
  if is_spent { @kept.truncate(latest.slot) }
  @remaining -= 1
  if is_spent { latest.slot } else { none }
}

// Returns the number of forward steps that the rest of the plan takes.
pub fn Plan.forward_steps(self) -> Int {
  claim result == cost_of(@kept, @slots, @first, @remaining)

  @forecasts()[@latest().slot]
}

// For each slot in use, what the rest of the plan would cost if the later ones were given up.
fn Plan.forecasts(self) -> List<Int> {
  claim result.size == @kept.size
  claim every slot, cost in result {
    cost == cost_of(@kept[..slot + 1], @slots, @first, @remaining)
  }

  claim result[0] == binomial.forward_steps_down_to(@first, @remaining, @slots)

  var costs = List<Int>(), earlier = 0
  for slot, step in @kept {
    invariant if slot == 0 {
      earlier == 0
    } else {
      earlier == cost_of(@kept[..slot - 1], @slots, @first, @kept[slot - 1])
    }

    if slot > 0 {
      earlier += stretch_cost(@first, @kept[slot - 1], step, @slots - slot + 1)
    }

    costs.push(earlier + stretch_cost(@first, step, @remaining, @slots - slot))
  }

  costs
}

// The cost of the stretch from a snapshot of `start` to `end`, which leaves out any steps before
// `first`.
fn stretch_cost(first: Step, start: Step, end: Step, slots: SlotCount) -> Int {
  binomial.forward_steps_down_to(max(first - start, 0), end - start, slots)
}

// The cost of the steps before `end`. Each snapshot begins a stretch, which has its slot and the
// later ones.
spec fn cost_of(kept: [Step], slots: SlotCount, first: Step, end: Step) -> Int {
  latest = kept.last() else return 0
  slot = kept.size - 1
  if latest > end or slot >= slots { return 0 }
  cost_of(kept[..slot], slots, first, latest) + (try_cost(first, latest, end, slots - slot) else 0)
}

// A recursive spec can only call code that may panic through a function with an optional result.
fn try_cost(first: Step, start: Step, end: Step, slots: SlotCount) -> Int? {
  stretch_cost(first, start, end, slots)
}
