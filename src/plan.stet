// Decides which snapshots to keep and which stretches to recompute. It knows nothing about the
// ocean or the disk.
//
// The schedule's snapshots form a stack. Slot 0 has the starting state, and each later slot has a
// later step. The schedule depends only on that stack and on how many steps remain, so it's never
// saved: a run that adopts the same snapshots makes the same choices.
//
// A snapshot from before the first step to consume is a waypoint, which limits what a kill loses.
// It isn't on the stack, so it never changes which steps an unbroken run calculates. It borrows the
// slot above the starting state's, until the next snapshot replaces it (see `Placement`).
import ./binomial { SlotCount, Step }

const steps_between_waypoints = 500

// The starting state's, the waypoint's, and one to write the next snapshot in.
const slots_for_waypoints = 3

pub data Snapshot { slot: Int, step: Step }

// Where a new snapshot goes. It's written in the first free slot, and usually stays there. But if
// the plan had a waypoint, that's discarded once the new one is whole, and the new one moves down
// to its slot. So a kill at any moment leaves at least one of the two. The driver's
// `move_into_place` does that, and does the same with a later snapshot that survived a kill.
pub data Placement { step: Step, free_slot: Int, final_slot: Int }

pub fn Placement.replaces_waypoint(self) -> Bool { @final_slot != @free_slot }

pub type Plan {
  pub readonly limit: SlotCount,  // The most snapshots that it may have.
  pub readonly first: Step,       // The earliest step to consume, where the plan ends.
  pub readonly remaining: Step,   // The next step to consume is the one before this.
  stack: List<Step>,              // The step in each slot that the schedule uses.
  waypoint: Step?,
}
  claim 1 <= @stack.size <= @limit
  claim @stack[0] == 0 and @first <= @remaining
  claim every slot in 1..@stack.size { slot <= @stack[slot] and @first <= @stack[slot] }
  claim every slot in 1..@stack.size { @stack[slot - 1] < @stack[slot] < @remaining }
  claim if @waypoint is some(step) {
    @stack.size == 1 and @limit >= slots_for_waypoints and 0 < step < @first < @remaining
  }

pub fn Plan.new(limit: SlotCount, remaining: Step, first: Step = 0) -> Plan {
  require first <= remaining

  Plan { limit, first, remaining, stack: [0], waypoint: none }
}

// Returns the step in each slot that's in use.
pub fn Plan.kept(self) -> List<Step> {
  if @waypoint is some(step) { [0, step] } else { @stack }
}

pub fn Plan.latest(self) -> Snapshot {
  claim 0 <= result.slot <= result.step
  claim result.slot == @kept().size - 1 and result.step == @kept()[result.slot]

  if @waypoint is some(step) { Snapshot { slot: 1, step } } else { @top() }
}

fn Plan.top(self) -> Snapshot {
  Snapshot { slot: @stack.size - 1, step: @stack[@stack.size - 1] }
}

fn Plan.uses_waypoints(self) -> Bool { @limit >= slots_for_waypoints and @first < @remaining }

// Takes a snapshot of this step into the plan, in place of any waypoint. Returns none if there's no
// room for it, or no use.
pub fn Plan.adopt(edit self, step: Step) -> Placement? {
  free_slot = @latest().slot + 1
  is_waypoint = step < @first
  if free_slot >= @limit or not @latest().step < step < @remaining { return none }
  if is_waypoint and not @uses_waypoints() { return none }

  final_slot = @stack.size
  @waypoint = if is_waypoint { step } else { none }
  if not is_waypoint { @stack.push(step) }
  Placement { step, free_slot, final_slot }
}

// Gives up as many of the latest snapshots as makes the rest of the plan cheapest. If the trace has
// gone back, they may all be far behind it, and their slots are then worth more than they are.
pub fn Plan.make_room(edit self) {
  claim @limit == old @limit and @first == old @first and @remaining == old @remaining
  claim @kept() == (old self).kept()[..@kept().size]
  claim @forward_steps() <= (old self).forward_steps()
  claim @forward_steps() <= binomial.forward_steps_down_to(@first, @remaining, @limit)

  cheapest = @forecasts().find_min_by(cost => cost) else panic("the starting state is kept")
  @stack.truncate(cheapest + 1)
}

// Chooses the next snapshot to take on the way from the latest one to the step that's due. Returns
// none when the rest of the way needs no more.
pub fn Plan.next_snapshot(edit self) -> Placement? {
  require @remaining > @first
  claim @limit == old @limit and @first == old @first and @remaining == old @remaining
  claim if result is some(placement) {
    placement.free_slot == (old self).kept().size
      and placement.free_slot < @limit
      and placement.final_slot == (if old @waypoint is none { placement.free_slot } else { 1 })
      and @kept() == (old self).kept()[..placement.final_slot] + [placement.step]
      and @latest() == Snapshot { slot: placement.final_slot, step: placement.step }
  } else {
    identical(self, old self)
  }

  // With three slots or more, no stretch has over 500 steps before the first one to consume.
  claim if @limit >= 3 {
    min(result?.step else @remaining - 1, @first) - (old self).latest().step <= 500
  }

  step = @next_waypoint() else @next_scheduled_stop()
  if step == @remaining - 1 { return none }
  @adopt(step) else panic("the plan only stops where it has a slot")
}

// Returns none if the first step to consume is near enough to need no more waypoints.
fn Plan.next_waypoint(self) -> Step? {
  step = @latest().step + steps_between_waypoints
  if @uses_waypoints() and step < @first { step } else { none }
}

// Returns the step of the schedule's next snapshot, or else the one that's due.
fn Plan.next_scheduled_stop(self) -> Step {
  start = @top()
  length = @remaining - start.step
  if length < 2 { return start.step }

  unvisited = max(@first - start.step, 0)
  start.step + binomial.stride_down_to(unvisited, length, @limit - start.slot)
}

// Notes that the step that was due has been consumed. Returns the slot that this frees, if any.
pub fn Plan.finish_step(edit self) -> Int? {
  require @remaining > @first
  claim @limit == old @limit and @first == old @first and @remaining == old @remaining - 1
  claim if result is some(slot) { 0 < slot <= @remaining }

  latest = @latest()
  @remaining -= 1
  if latest.slot == 0 or @first <= latest.step < @remaining { return none }

  // The latest snapshot isn't of a step that's still to be consumed.
  @stack.truncate(latest.slot)
  @waypoint = none
  latest.slot
}

// Returns the number of forward steps that the rest of the plan takes.
pub fn Plan.forward_steps(self) -> Int {
  claim result == cost_of(@kept(), @limit, @first, @remaining)

  @forecasts()[@top().slot] - (@waypoint else 0)
}

// For each slot of the stack, what the schedule would cost if the later ones were given up.
fn Plan.forecasts(self) -> List<Int> {
  claim result.size == @stack.size
  claim every slot, cost in result {
    cost == cost_of(@stack[..slot + 1], @limit, @first, @remaining)
  }

  claim result[0] == binomial.forward_steps_down_to(@first, @remaining, @limit)

  var costs = List<Int>(), earlier = 0
  for slot, step in @stack {
    invariant if slot == 0 {
      earlier == 0
    } else {
      earlier == cost_of(@stack[..slot - 1], @limit, @first, @stack[slot - 1])
    }

    if slot > 0 {
      earlier += stretch_cost(@first, @stack[slot - 1], step, @limit - slot + 1)
    }

    costs.push(earlier + stretch_cost(@first, step, @remaining, @limit - slot))
  }

  costs
}

// The cost of the stretch from a snapshot of `start` to `end`, which leaves out any steps before
// `first`.
fn stretch_cost(first: Step, start: Step, end: Step, slots: SlotCount) -> Int {
  binomial.forward_steps_down_to(max(first - start, 0), end - start, slots)
}

// The cost of the steps before `end`. Each snapshot begins a stretch, which has its slot and the
// later ones. A waypoint just saves the steps before it, once.
spec fn cost_of(kept: [Step], limit: SlotCount, first: Step, end: Step) -> Int {
  latest = kept.last() else return 0
  slot = kept.size - 1
  if latest > end or slot >= limit { return 0 }
  if 0 < latest < first { return cost_of(kept[..slot], limit, first, end) - latest }
  cost_of(kept[..slot], limit, first, latest) + (try_cost(first, latest, end, limit - slot) else 0)
}

// A recursive spec can only call code that may panic through a function with an optional result.
fn try_cost(first: Step, start: Step, end: Step, slots: SlotCount) -> Int? {
  stretch_cost(first, start, end, slots)
}
