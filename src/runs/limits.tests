// A resumed run can be given another limit on its snapshots.
import server/scenarios { run_command, write_file }
import ../binomial { SlotCount }
import ../main {
  all_files, command_for, copy_file, expect_each_step_at_most_once, expect_finds_answer,
  expect_lone_answer, file_names, finds_command, job_options, make_older, refusal, start_and_reach,
  start_command_and_reach, three_finds, with_tool,
}
import ../samples { consumed_steps, lone_job }

fn forecast(steps: Int, kept: Str, cost: Int) -> Text {
  "steps to trace: {steps}; snapshots at {kept}; forward steps needed: {cost}"
}

// A refusal gives the number, and changes nothing.
fn remembered() -> Int? {
  (_, rest) = run_command("sea --seed 99").stderr.cut_text(" --snapshots ")
  (try (try rest).words().first()).to_int()
}

test "a run with another number carries on from the trace, and plans with that number"
    with scenarios {
  job = lone_job(10)
  (limit, kept, cost) =
    each((1, "[0]", 36), (2, "[0, 4]", 14), (4, "[0, 4, 7]", 6), (Int.max_value(), "[0, 4, 7]", 6))

  with_tool(() => {
    start_and_reach(job, 3, 9).signal(:kill)
    result = run_command("{command_for(job, limit)} -v")
    expect_lone_answer(job, result, others: ["limit"])
    expect consumed_steps(result.stderr) == [8, 7, 6, 5, 4, 3, 2, 1, 0]
    expect result.stderr.lines().has(forecast(9, kept, cost))
    expect result.stderr.ends_with("forward steps in this run: {cost}\n")
  })
}

test "finds carry on with another number too" with scenarios {
  (limit, kept, cost) = each((1, "[0]", 42), (2, "[0]", 18), (9, "[0, 3, 8]", 5))
  with_tool(() => {
    write_file("finds.txt", three_finds)
    start_command_and_reach(finds_command(3), 10).signal(:kill)
    result = run_command("{finds_command(limit)} -v")
    expect_finds_answer(three_finds, result, others: ["limit"])
    expect consumed_steps(result.stderr) == [9, 8, 7, 6, 5, 4, 3]
    expect result.stderr.lines().has(forecast(7, kept, cost))
    expect result.stderr.ends_with("forward steps in this run: {cost}\n")
  })
}

test "a run without a number uses the last one given, even once the trace is removed"
    with scenarios {
  job = lone_job(12)
  limits: List<SlotCount?> =
    each([none], [2], [2, 4], [none, 1, none], [2, 6], [3, 1, 3], [3, 1, 2])
  expected = limits.filter_map(limit => limit).last() else 6
  with_tool(() => {
    for limit in limits { expect run_command(command_for(job, limit)).exit_code == 0 }
    expect remembered() == expected

    scenarios.remove_file("sea/trace")
    cost = binomial.forward_steps(12, expected)
    expect run_command(command_for(job, none)).stderr.lines()
      == [forecast(12, "[0]", cost), "finished; forward steps in this run: {cost}"]
  })
}

test "a run that's refused, or finds its trace damaged, doesn't change the number" with scenarios {
  job = lone_job(10)
  with_tool(() => {
    start_and_reach(job, 2, 9).signal(:kill)
    start_and_reach(job, 4, 7).signal(:kill)
    write_file("sea/trace", "oops")
    before = all_files()

    original =
      "--east 300 --north 480 --steps 10 --snapshots 4 --grid coarse --drifters 20 --seed 7"
    expect run_command(command_for(lone_job(11), each(1, 9, none)))
      == refusal(2, "the folder has another job; to resume it, use {original}")
    expect run_command("{command_for(job, none)} --snapshots 0").exit_code == 2
    expect run_command(command_for(job, 1)).exit_code == 1
    expect all_files() == before
  })
}

test "a damaged limit is never guessed at, and giving any number mends it" with scenarios {
  job = lone_job(3)
  limit = each(2, 3, 4)
  with_tool(() => {
    for earlier in [2, 3] {
      _ = run_command(command_for(job, earlier))
      _ = run_command("other {job_options(lone_job(4), earlier)}")
    }

    match each(0..3) {
      0 => write_file("sea/limit", "oops")
      1 => make_older("sea/limit")
      else => copy_file("other/limit", "sea/limit")
    }

    before = all_files()
    expect run_command(command_for(job, none))
      == refusal(1, "the file `limit` is damaged or another job's; give --snapshots again")
    original = "--east 300 --north 480 --steps 3 --grid coarse --drifters 20 --seed 7"
    expect run_command(command_for(lone_job(4), 2))
      == refusal(2, "the folder has another job; to resume it, use {original}")
    expect all_files() == before

    expect_lone_answer(job, run_command(command_for(job, limit)), others: ["limit"])
    expect remembered() == limit
  })
}

test "a kill, a power cut or a bad disk never brings back a number once another is logged"
    with scenarios {
  set_time_limit(120s)
  job = lone_job(6)
  with_tool(() => {
    start_and_reach(job, 3, 5).signal(:kill)
    scenarios.set_disk_fault(:ok)

    // The last of these is the restart script's.
    limits: List<SlotCount?> = [2, 3, none]
    logs = simulate(() => limits.map(limit => run_command("{command_for(job, limit)} -v").stderr))
    kept = remembered() else panic("the limit is whole")
    expect kept == 3 or (kept == 2 and not logs[1].contains("steps to trace"))
    expect file_names().count(name => name.contains("snapshot")) <= kept

    last = run_command("{command_for(job, 4)} -v")
    expect_lone_answer(job, last, others: ["limit"])
    expect_each_step_at_most_once(logs.join("") + last.stderr)
  })
}

test "two runs with different numbers act as if one ran after the other" with scenarios {
  set_time_limit(120s)
  job = lone_job(3)
  second = command_for(job, each(3, none))
  with_tool(() => {
    scenarios.check_concurrent(command_for(job, 1), second, busy: [
      "another run is using the folder",
    ])
  })
}
