// Follows a plan through one step, and returns the number of forward steps that it took.
fn follow_one_step(edit plan: Plan) -> Int {
  from = plan.latest().step
  while plan.next_snapshot() is some(placement) {
    expect 0 < placement.final_slot <= placement.free_slot < plan.limit
    expect from < placement.step < plan.remaining
  }

  cost = plan.remaining - 1 - from
  expect cost >= 0
  expect plan.finish_step() != 0
  cost
}

fn follow_to_end(take plan: Plan) -> Int {
  var cost = 0
  while plan.remaining > plan.first { cost += follow_one_step(edit plan) }
  expect plan.kept() == [0]
  cost
}

// The plan that a new run makes if it finds snapshots of these steps.
fn replan(before: Plan, survivors: [Step]) -> Plan {
  var plan = Plan.new(before.limit, before.remaining, before.first)
  for step in survivors { expect plan.adopt(step)?.final_slot == plan.kept().size - 1 }

  // While the trace hasn't gone back, every survivor is worth its slot.
  plan.make_room()
  expect plan.kept()[1..] == survivors
  plan
}

// A snapshot that stays in the slot where it's written.
fn stacked(step: Step, slot: Int) -> Placement {
  Placement { step, free_slot: slot, final_slot: slot }
}

test "ten steps with three slots" {
  var plan = Plan.new(3, 10)
  expect plan.next_snapshot() == stacked(4, slot: 1)
  expect plan.next_snapshot() == stacked(7, slot: 2)
  expect plan.next_snapshot() is none
  expect [plan.finish_step(), plan.finish_step(), plan.finish_step()] == [none, none, 2]
  expect plan.next_snapshot() == stacked(5, slot: 2)
}

test "an unbroken run costs the binomial minimum" {
  for limit in 1..=7 {
    for steps in 0..=130 {
      expect follow_to_end(Plan.new(limit, steps)) == binomial.forward_steps(steps, limit)
    }
  }
}

test "a run that stops early costs its forecast, and no more than either simple schedule" {
  limit = each(1..=6)
  for steps in 1..=70 {
    for first in 0..steps {
      plan = Plan.new(limit, steps, first)
      cost = follow_to_end(plan)
      expect cost == plan.forward_steps()
      expect cost <= binomial.forward_steps(steps, limit)
      if limit >= 2 {
        expect cost <= first + binomial.forward_steps(steps - first, limit - 1)
      }
    }
  }
}

test "a few steps at the end of a long run begin with a snapshot of the earliest" {
  var plan = Plan.new(2, 1000, first: 990)
  expect plan.forward_steps() == 990 + 45
  expect plan.next_snapshot() == stacked(990, slot: 1)
  expect plan.next_snapshot() is none
}

test "planning again after any step costs nothing, if every snapshot survives" {
  (limit, first) = (each(1..=5), each(0, 1, 3, 8, 20, 55))
  var plan = Plan.new(limit, 60, first), spent = 0
  while plan.remaining > first {
    spent += follow_one_step(edit plan)
    expect spent + follow_to_end(replan(plan, plan.kept()[1..]))
      == binomial.forward_steps_down_to(first, 60, limit)
  }
}

test "losing any of the snapshots costs at most one more pass, and the forecast is exact" {
  var plan = Plan.new(each(2..=5), 40, first: each(0, 1, 3, 8, 20))
  while plan.remaining > plan.first {
    _ = follow_one_step(edit plan)
    for choice in 0..(1 << (plan.kept().size - 1)) {
      var survivors = List<Step>()
      for index, step in plan.kept()[1..] {
        if ((choice >> index) & 1) == 1 { survivors.push(step) }
      }

      resumed = replan(plan, survivors)
      cost = follow_to_end(resumed)
      expect cost == resumed.forward_steps()
      expect cost <= plan.forward_steps() + plan.remaining
    }
  }
}

test "if the trace starts over, the plan keeps just the snapshots that make it cheapest" {
  var plan = Plan.new(each(1..=6), 60, first: each(0, 1, 3, 8, 20))
  while plan.remaining > plan.first {
    _ = follow_one_step(edit plan)
    var again = Plan { ..plan, remaining: 60 }
    costs = List.filled_by(plan.kept().size, slot => {
      follow_to_end(Plan { ..again, stack: copy plan.stack[..slot + 1] })
    })

    again.make_room()
    expect follow_to_end(again) == costs.min() and again.forward_steps() == costs.min()
  }
}

// Otherwise runs that are killed often could undo each other's work, and never reach a step.
test "planning again keeps each snapshot that's just been taken, even if the trace started over" {
  var plan = Plan.new(each(2..=6), 40, first: each(0, 1, 3, 8, 20))
  for _ in 0..each(0..40 - plan.first) { _ = follow_one_step(edit plan) }
  plan = Plan { ..plan, remaining: 40 }
  plan.make_room()
  while plan.remaining > plan.first {
    while plan.next_snapshot() is not none { expect replan(plan, plan.kept()[1..]) == plan }
    _ = plan.finish_step()
  }
}

test "a snapshot that's spent, out of order or one too many isn't adopted" {
  var plan = Plan.new(3, 10)
  expect plan.adopt(0) is none
  expect plan.adopt(10) is none
  expect plan.adopt(5) == stacked(5, slot: 1)
  expect plan.adopt(5) is none
  expect plan.adopt(4) is none
  expect plan.adopt(6) == stacked(6, slot: 2)
  expect plan.adopt(7) is none
  expect plan.kept() == [0, 5, 6]
}

test "a waypoint is adopted until a later snapshot takes its place" {
  var plan = Plan.new(3, 10, first: 4)
  expect plan.adopt(2) == stacked(2, slot: 1)
  expect plan.adopt(1) is none
  expect plan.adopt(3) == Placement { step: 3, free_slot: 2, final_slot: 1 }
  expect plan.adopt(4) == Placement { step: 4, free_slot: 2, final_slot: 1 }
  expect plan.adopt(3) is none
  expect plan.kept() == [0, 4]
}

test "a waypoint isn't adopted with two slots, or once the plan is finished" {
  var plan = each(Plan.new(2, 10, first: 4), Plan.new(3, 4, first: 4))
  expect plan.adopt(3) is none
}

test "waypoints add nothing to an unbroken run, even one that passes the first step again" {
  (limit, first) = (each(1..=5), each(500, 501, 1000, 1001, 2345))
  steps = first + each(1, 2, 40, 3000, 20_000)
  expect follow_to_end(Plan.new(limit, steps, first))
    == binomial.forward_steps_down_to(first, steps, limit)
}

test "with another number of slots at any step, the forecast is exact and no more than a new plan's" {
  var plan = Plan.new(each(1..=7), 40, first: each(0, 1, 3, 8, 20))
  while plan.remaining > plan.first {
    _ = follow_one_step(edit plan)
    for limit in 1..=9 {
      fresh = Plan.new(limit, plan.remaining, plan.first)
      var changed = fresh
      for step in plan.kept()[1..] { _ = changed.adopt(step) }
      changed.make_room()

      cost = follow_to_end(changed)
      expect cost == changed.forward_steps() and cost <= follow_to_end(fresh)
      if limit > plan.limit { expect cost <= plan.forward_steps() }
    }
  }
}

// A run that has this many slots, and is killed after this many snapshots and consumed steps.
data Turn { limit: SmallLimit, stops: u8 }
type SmallLimit = Int where 1 <= it <= 8
type LongStretch = Int where 1 <= it <= 4000

test "however it's killed and its slots change, a kill before the first step costs at most 500" (
  first: LongStretch,
  length: LongStretch,
  turns: [Turn; 4],
) {
  var plan = Plan.new(1, first + length, first)
  for turn in turns {
    before = plan
    plan = Plan.new(turn.limit, before.remaining, first)
    for step in before.kept()[1..] { _ = plan.adopt(step) }
    plan.make_room()

    // Any number from three on carries on from where the model was.
    if turn.limit >= 3 and before.latest().step < first { expect plan.kept() == before.kept() }

    forecast = plan.forward_steps()
    var spent = 0
    for _ in 0..turn.stops {
      if plan.remaining == first { break }
      from = plan.latest().step
      to = plan.next_snapshot()?.step else {
        spent += plan.remaining - 1 - from
        _ = plan.finish_step()
        if turn.limit >= 3 { expect first - from <= 500 }
        continue
      }

      spent += to - from
      if turn.limit >= 3 { expect min(to, first) - from <= 500 }
    }

    expect spent + follow_to_end(plan) == forecast
    expect forecast <= binomial.forward_steps_down_to(first, before.remaining, turn.limit)
  }
}
