// These tests run the real main on a simulated machine.
import server/scenarios { CommandResult, main_host, run_command, write_file }
import ./trace { Trace }

fn with_tool(scene: fn()) { scenarios.run(main, autostart: false, scene) }

fn small_job(steps: StepCount, snapshots: SlotCount) -> Job {
  Job {
    found: Point { x: 300.0, y: 480.0 },
    steps,
    snapshots,
    grid: :coarse,
    drifters: 20,
    seed: 7,
  }
}

fn command_for(job: Job) -> Text { "sea {options_for(job)}" }

// Traces a job with every state in memory, and so with no plan and no disk.
fn plain_trace(job: Job) -> Trace {
  model = Model(job.grid)
  var states: List<ocean.Ocean> = [model.start(job.seed)]
  for step in 1..job.steps {
    var next = states[step - 1]
    next.advance_to(model, step)
    states.push(next)
  }

  var traced = Trace(job.found, job.drifters, job.steps, job.seed)
  for state in reverse states { traced.consume(state) }
  traced
}

fn file_names() -> List<Text> {
  paths = main_host().edit_disk(disk => disk.files.keys())
  paths.filter_map(path => Text(try path.strip_prefix("sea/"))).sorted()
}

// The map is too coarse to show every slip, so this compares the drifters themselves too.
fn expect_right_answer(job: Job, result: CommandResult) {
  expected = plain_trace(job)
  expect result.exit_code == 0
  expect result.stdout == origins.report(job, expected.drifters)
  expect file_names() == ["snapshot-0", "trace"]
  saved = main_host().run_function(() => {
    Workspace.open("sea", job, () => panic("the starting state is there")).load_trace()
  })

  expect saved == expected
}

fn consumed_steps(log: Str) -> List<Int> {
  log.lines().filter_map(line => (try line.strip_prefix("consumed step ")).to_int())
}

test "any number of snapshots gives the plain answer, at the binomial cost" with scenarios {
  job = small_job(each(1, 2, 11), each(1, 2, 3, 1000))
  with_tool(() => {
    result = run_command("{command_for(job)} -v")
    expect_right_answer(job, result)
    expect consumed_steps(result.stderr) == List.filled_by(job.steps, step => step).reversed()
    cost = binomial.forward_steps(job.steps, job.snapshots)
    expect result.stderr.ends_with("forward steps in this run: {cost}\n")
  })
}

test "a finished job prints its map again, and consumes nothing" with scenarios {
  job = small_job(5, 2)
  with_tool(() => {
    _ = run_command(command_for(job))
    again = run_command("{command_for(job)} -v")
    expect_right_answer(job, again)
    expect consumed_steps(again.stderr) == []
  })
}

test "options that make no sense are refused before anything is written" with scenarios {
  options = each(
    "--snapshots 0",
    "--steps 0",
    "--steps 1000000001",
    "--drifters 0",
    "--east 560 --north 690",
    "--east 1440",
    "--grid huge",
  )

  with_tool(() => {
    expect run_command("sea {options}").exit_code == 2
    expect file_names() == []
  })
}

fn refusal(exit_code: Int, message: Str) -> CommandResult {
  CommandResult { exit_code, stderr: "backdrift: {message}\n" }
}

test "each refusal says what to do" with scenarios {
  command = command_for(small_job(2, 2))
  with_tool(() => {
    write_file("home/notes", "mine")
    expect run_command("home") == refusal(2, "the folder isn't empty, and has no starting state")

    _ = run_command(command)
    original = "--east 300 --north 480 --steps 2 --snapshots 2 --grid coarse --drifters 20 --seed 7"
    expect run_command(command_for(small_job(2, 3)))
      == refusal(2, "the folder has another job; to resume it, use {original}")

    write_file("sea/trace", "oops")
    expect run_command(command)
      == refusal(1, "the file `trace` is damaged or another job's; remove it to trace again")

    write_file("sea/snapshot-0", "oops")
    expect run_command(command)
      == refusal(1, "the starting state is damaged or from another version; use a new folder")
  })
}
