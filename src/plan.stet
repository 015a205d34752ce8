// Decides which snapshots to keep and which stretches to recompute. It knows nothing about the
// ocean or the disk.
//
// The snapshots form a stack. Slot 0 has the starting state, and each later slot has a later step.
// The schedule depends only on that stack and on how many steps remain, so it's never saved: a run
// that adopts the same snapshots makes the same choices.
//
// A snapshot from before the first step to consume is a waypoint. The schedule has no use for it,
// but it limits what a kill loses. It only borrows slot 1, and the next snapshot takes its place.
// So it never changes which steps an unbroken run calculates.
import ./binomial { SlotCount, Step }

const steps_between_waypoints = 500

// The starting state's, the waypoint's, and one to write the next snapshot in.
const slots_for_waypoints = 3

pub data Snapshot { slot: Int, step: Step }

pub type Plan {
  pub readonly limit: SlotCount,  // The most snapshots that it may have.
  pub readonly first: Step,       // The earliest step to consume, where the plan ends.
  pub readonly remaining: Step,   // The next step to consume is the one before this.
  pub readonly kept: List<Step>,  // The step in each slot that's in use.
}
  claim 1 <= @kept.size <= @limit
  claim @kept[0] == 0 and @first <= @remaining
  claim every slot in 1..@kept.size { slot <= @kept[slot] }
  claim every slot in 1..@kept.size { @kept[slot - 1] < @kept[slot] < @remaining }
  claim every slot in 1..@kept.size {
    if @kept[slot] < @first {
      @kept.size == 2 and @limit >= slots_for_waypoints and @first < @remaining
    }
  }

pub fn Plan.new(limit: SlotCount, remaining: Step, first: Step = 0) -> Plan {
  require first <= remaining

  Plan { limit, first, remaining, kept: [0] }
}

pub fn Plan.latest(self) -> Snapshot {
  claim 0 <= result.slot <= result.step

  Snapshot { slot: @kept.size - 1, step: @kept[@kept.size - 1] }
}

fn Plan.has_waypoint(self) -> Bool { 0 < @latest().step < @first }
fn Plan.uses_waypoints(self) -> Bool { @limit >= slots_for_waypoints and @first < @remaining }

// Takes a snapshot of this step into the plan, and returns the slot where it belongs, which may be
// a waypoint's. Returns none if there's no room for it, or no use.
pub fn Plan.adopt(edit self, step: Step) -> Int? {
  if @kept.size >= @limit or not @latest().step < step < @remaining { return none }
  if step < @first and not @uses_waypoints() { return none }
  if @has_waypoint() { @kept.truncate(1) }
  @kept.push(step)
  @kept.size - 1
}

// Gives up as many of the latest snapshots as makes the rest of the plan cheapest. If the trace has
// gone back, they may all be far behind it, and their slots are then worth more than they are.
pub fn Plan.make_room(edit self) {
  claim @limit == old @limit and @first == old @first and @remaining == old @remaining
  claim @kept == (old @kept)[..@kept.size]
  claim @forward_steps() <= (old self).forward_steps()
  claim @forward_steps() <= binomial.forward_steps_down_to(@first, @remaining, @limit)

  cheapest = @forecasts().find_min_by(cost => cost) else panic("the starting state is kept")
  @kept.truncate(cheapest + 1)
}

// Chooses the next snapshot to take on the way from the latest one to the step that's due. Returns
// none when the rest of the way needs no more. There's always a free slot to write it in, even if
// it belongs in a waypoint's.
pub fn Plan.next_snapshot(edit self) -> Snapshot? {
  require @remaining > @first
  claim @limit == old @limit and @first == old @first and @remaining == old @remaining
  claim if result is some(snapshot) {
    old @kept.size < @limit
      and snapshot.slot == (if (old self).has_waypoint() { 1 } else { old @kept.size })
      and @kept == (old @kept)[..snapshot.slot] + [snapshot.step]
  } else {
    @kept == old @kept
  }

  // With three slots or more, no stretch has over 500 steps before the first one to consume.
  claim if @limit >= 3 {
    min(result?.step else @remaining - 1, @first) - (old self).latest().step <= 500
  }

  step = @next_stop()
  if step == @remaining - 1 { return none }
  slot = @adopt(step) else panic("the plan only stops where it has a slot")
  Snapshot { slot, step }
}

// Returns the step of the next snapshot, or else the one that's due.
fn Plan.next_stop(self) -> Step {
  latest = @latest()
  if @uses_waypoints() and @first - latest.step > steps_between_waypoints {
    return latest.step + steps_between_waypoints
  }

  start = if @has_waypoint() { Snapshot { slot: 0, step: 0 } } else { latest }
  length = @remaining - start.step
  if length < 2 { return start.step }

  unvisited = max(@first - start.step, 0)
  start.step + binomial.stride_down_to(unvisited, length, @limit - start.slot)
}

// Notes that the step that was due has been consumed. Returns the slot that this frees, if any.
pub fn Plan.finish_step(edit self) -> Int? {
  require @remaining > @first
  claim @limit == old @limit and @first == old @first and @remaining == old @remaining - 1
  claim if result is some(slot) { 0 < slot <= @remaining }

  latest = @latest()
  is_spent = @has_waypoint() or (latest.slot > 0 and latest.step == @remaining - 1)
  if is_spent { @kept.truncate(latest.slot) }
  @remaining -= 1
  if is_spent { latest.slot } else { none }
}

// Returns the number of forward steps that the rest of the plan takes.
pub fn Plan.forward_steps(self) -> Int {
  claim result == cost_of(@kept, @limit, @first, @remaining)

  @forecasts()[@latest().slot]
}

// For each slot in use, what the rest of the plan would cost if the later ones were given up.
fn Plan.forecasts(self) -> List<Int> {
  claim result.size == @kept.size
  claim every slot, cost in result {
    cost == cost_of(@kept[..slot + 1], @limit, @first, @remaining)
  }

  claim result[0] == binomial.forward_steps_down_to(@first, @remaining, @limit)

  if @has_waypoint() {
    from_start = stretch_cost(@first, 0, @remaining, @limit)
    return [from_start, from_start - @kept[1]]
  }

  var costs = List<Int>(), earlier = 0
  for slot, step in @kept {
    invariant if slot == 0 {
      earlier == 0
    } else {
      earlier == cost_of(@kept[..slot - 1], @limit, @first, @kept[slot - 1])
    }

    if slot > 0 {
      earlier += stretch_cost(@first, @kept[slot - 1], step, @limit - slot + 1)
    }

    costs.push(earlier + stretch_cost(@first, step, @remaining, @limit - slot))
  }

  costs
}

// The cost of the stretch from a snapshot of `start` to `end`, which leaves out any steps before
// `first`.
fn stretch_cost(first: Step, start: Step, end: Step, slots: SlotCount) -> Int {
  binomial.forward_steps_down_to(max(first - start, 0), end - start, slots)
}

// The cost of the steps before `end`. Each snapshot begins a stretch, which has its slot and the
// later ones. A waypoint just saves the steps before it, once.
spec fn cost_of(kept: [Step], limit: SlotCount, first: Step, end: Step) -> Int {
  latest = kept.last() else return 0
  slot = kept.size - 1
  if latest > end or slot >= limit { return 0 }
  if 0 < latest < first { return cost_of(kept[..slot], limit, first, end) - latest }
  cost_of(kept[..slot], limit, first, latest) + (try_cost(first, latest, end, limit - slot) else 0)
}

// A recursive spec can only call code that may panic through a function with an optional result.
fn try_cost(first: Step, start: Step, end: Step, slots: SlotCount) -> Int? {
  stretch_cost(first, start, end, slots)
}
