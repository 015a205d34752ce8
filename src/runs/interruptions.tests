// Kills, power cuts, disk faults and other runs in the same folder change no answer.
import unix
import server/scenarios { run_command, write_file }
import ../main {
  command_for, expect_each_step_at_most_once, expect_finds_answer, expect_lone_answer, file_names,
  finds_command, start_and_reach, start_command_and_reach, three_finds, with_tool,
}
import ../samples { consumed_steps, lone_job }

test "a run that's killed after every step still finishes, with no step wasted" with scenarios {
  (job, limit) = (lone_job(8), 3)
  signal = each(unix.SignalKind.kill, :term, :int)
  with_tool(() => {
    var log = ""
    for step in reverse 1..job.end_step() {
      process = start_and_reach(job, limit, step)
      process.signal(signal)
      expect process.wait_for_exit(1s) != 0
      log += process.stderr()
    }

    last = run_command("{command_for(job, limit)} -v")
    expect_lone_answer(job, last)
    expect consumed_steps(log + last.stderr) == [7, 6, 5, 4, 3, 2, 1, 0]
  })
}

test "a resumed run starts from the snapshots that it finds" with scenarios {
  (job, limit) = (lone_job(10), 3)
  with_tool(() => {
    // The whole job takes 15 forward steps, and reaching step 9 took 9 of them.
    start_and_reach(job, limit, 9).signal(:kill)
    expect run_command(command_for(job, limit)).stderr.lines() == [
      "steps to trace: 9; snapshots at [0, 4, 7]; forward steps needed: 6",
      "finished; forward steps in this run: 6",
    ]
  })
}

test "a kill, a power cut or a bad disk at any point changes nothing in the end" with scenarios {
  set_time_limit(120s)
  (job, limit) = (lone_job(6), 3)
  command = "{command_for(job, limit)} -v"
  with_tool(() => {
    // The second run is there so that faults also fall on a run that's recovering.
    log = simulate(() => run_command(command).stderr + run_command(command).stderr)
    others = file_names().count(name => name.contains("trace") or name.contains("origins.svg"))
    expect file_names().size - others <= limit
    last = run_command(command)
    expect_lone_answer(job, last)
    expect_each_step_at_most_once(log + last.stderr)
  })
}

test "two runs in one folder act as if one ran after the other" with scenarios {
  set_time_limit(120s)
  first = command_for(lone_job(3), 2)
  second = command_for(lone_job(each(3, 4)), 2)
  with_tool(() => scenarios.check_concurrent(first, second, busy: [
    "another run is using the folder",
  ]))
}

test "finds that are killed after every step count each age once" with scenarios {
  command = finds_command(each(1, 2, 3))
  with_tool(() => {
    write_file("finds.txt", three_finds)
    var log = ""
    for step in reverse 4..=10 {
      process = start_command_and_reach(command, step)
      process.signal(:kill)
      expect process.wait_for_exit(1s) != 0
      log += process.stderr()
    }

    last = run_command("{command} -v")
    expect_finds_answer(three_finds, last)
    expect consumed_steps(log + last.stderr) == [10, 9, 8, 7, 6, 5, 4, 3]
  })
}

test "a kill, a power cut or a bad disk at any point changes no find's map" with scenarios {
  set_time_limit(120s)
  file = "net 300 480 3 1 2\nraft 620 380 5 2 3"
  command = "{finds_command(2)} -v"
  with_tool(() => {
    write_file("finds.txt", file)
    log = simulate(() => run_command(command).stderr + run_command(command).stderr)
    expect file_names().count(name => not (name.contains("trace") or name.contains(".svg"))) <= 2
    last = run_command(command)
    expect_finds_answer(file, last)
    expect_each_step_at_most_once(log + last.stderr)
  })
}

test "two runs with finds in one folder act as if one ran after the other" with scenarios {
  set_time_limit(120s)
  second = each(finds_command(2), command_for(lone_job(3), 2))
  with_tool(() => {
    write_file("finds.txt", "net 300 480 3 1 2")
    scenarios.check_concurrent(finds_command(2), second, busy: ["another run is using the folder"])
  })
}
