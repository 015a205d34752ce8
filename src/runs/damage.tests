// A file that's lost or spoiled is made again, or else stops the run.
import server/scenarios { CommandResult, run_command, write_file }
import ../binomial
import ../job
import ../main {
  command_for, copy_file, expect_finds_answer, expect_lone_answer, finds_command, make_older,
  start_and_reach, start_command_and_reach, three_finds, with_tool,
}
import ../samples { consumed_steps, lone_job }

test "a file that can't be read or saved gives exit code 1, and no map" with scenarios {
  path = each("sea/snapshot-0", "sea/trace", "sea/origins.svg")
  command = command_for(lone_job(2), 2)
  with_tool(() => {
    _ = run_command(command)
    scenarios.remove_file(path)
    write_file("{path}/in the way", "")
    result = run_command(command)
    expect result.exit_code == 1 and result.stdout == "" and result.stderr.contains(path)
  })
}

test "a trace that's removed late in a job is made again at no more than a new job's cost"
    with scenarios {
  (job, limit) = (lone_job(20), 3)
  with_tool(() => {
    // By now every slot is taken, by one of the first few steps.
    start_and_reach(job, limit, 9).signal(:kill)
    scenarios.remove_file("sea/trace")
    result = run_command(command_for(job, limit))
    expect_lone_answer(job, result)
    cost = result.stderr.words().last()?.to_int() else panic("the log ends with the cost")
    expect cost <= binomial.forward_steps(job.end_step(), limit)
  })
}

test "a snapshot that's lost in the middle of a run is recomputed" with scenarios {
  (job, limit) = (lone_job(10), 3)
  with_tool(() => {
    process = start_and_reach(job, limit, 9)
    if each(true, false) {
      write_file("sea/snapshot-1", "oops")
    } else {
      scenarios.remove_file("sea/snapshot-1")
    }

    exit_code = process.wait_for_exit(1m) else panic("it finishes")
    expect process.stderr().contains("the snapshot of step 4 has been lost")
    expect consumed_steps(process.stderr()) == [9, 8, 7, 6, 5, 4, 3, 2, 1, 0]
    expect_lone_answer(job, CommandResult { exit_code, stdout: process.stdout() })
  })
}

test "a snapshot that's replaced by another step's in the middle of a run isn't used"
    with scenarios {
  (job, limit) = (lone_job(10), 3)
  with_tool(() => {
    process = start_and_reach(job, limit, 9)
    copy_file(each("sea/snapshot-0", "sea/snapshot-2"), "sea/snapshot-1")
    exit_code = process.wait_for_exit(1m) else panic("it finishes")
    expect process.stderr().contains("the snapshot of step 4 has been lost")
    expect_lone_answer(job, CommandResult { exit_code, stdout: process.stdout() })
  })
}

test "a starting state that's spoiled in the middle of a run stops it, and is kept" with scenarios {
  with_tool(() => {
    process = start_and_reach(lone_job(10), 3, 9)
    copy_file(each("sea/trace", "sea/snapshot-1"), "sea/snapshot-0")
    spoiled = scenarios.read_file_bytes("sea/snapshot-0")
    expect process.wait_for_exit(1m) == 1 and process.stdout() == ""
    expect process.stderr().contains("the starting state is damaged")
    expect scenarios.read_file_bytes("sea/snapshot-0") == spoiled
  })
}

test "another version's starting state or trace stops the run, and is kept" with scenarios {
  command = command_for(lone_job(2), 2)
  path = each("sea/snapshot-0", "sea/trace")
  with_tool(() => {
    _ = run_command(command)
    make_older(path)
    older = scenarios.read_file_bytes(path)
    result = run_command(command)
    expect result.exit_code == 1 and result.stdout == "" and result.stderr.contains("is damaged")
    expect scenarios.read_file_bytes(path) == older
  })
}

test "another version's snapshot is recomputed" with scenarios {
  (job, limit) = (lone_job(10), 3)
  with_tool(() => {
    start_and_reach(job, limit, 9).signal(:kill)
    make_older("sea/snapshot-1")
    result = run_command(command_for(job, limit))
    expect result.stderr.contains("snapshots at [0, 7];")
    expect_lone_answer(job, result)
  })
}

test "finds resume without the snapshot of their earliest step, or without their trace"
    with scenarios {
  path = each("sea/snapshot-1", "sea/trace")
  with_tool(() => {
    write_file("finds.txt", three_finds)
    start_command_and_reach(finds_command(3), 9).signal(:kill)
    scenarios.remove_file(path)
    result = run_command(finds_command(3))
    expect_finds_answer(three_finds, result)
    costs = result.stderr.lines().map(line => line.words().last())
    expect costs.first() == costs.last()
  })
}
