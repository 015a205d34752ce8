// These tests run the real main on a simulated machine.
import bytes
import unix
import xxh
import server/scenarios { CommandResult, main_host, run_command, start_command, write_file }
import ./samples { consumed_steps, finds_in, lone_job, state_at, states_before }
import ./tally { Tally }
import ./trace { Trace }

fn with_tool(scene: fn()) { scenarios.run(main, autostart: false, scene) }

fn lone_of(job: Job) -> Lone {
  :lone(lone) = job.debris else panic("the job has no finds")
  lone
}

fn command_for(job: Job, limit: SlotCount?) -> Text { "sea {options_for(job, limit)}" }

// Traces a job with every state in memory, and so with no plan and no disk.
fn plain_trace(job: Job) -> Trace {
  states = states_before(job.end_step(), job.seed, job.grid)
  var traced = Trace(lone_of(job).found, job.drifters, job.end_step(), job.seed)
  for state in reverse states { traced.consume(state) }
  traced
}

fn file_names() -> List<Text> {
  paths = main_host().edit_disk(disk => disk.files.keys())
  paths.filter_map(path => Text(try path.strip_prefix("sea/"))).sorted()
}

// The map is too coarse to show every slip, so this compares the drifters themselves too.
fn expect_lone_answer(job: Job, result: CommandResult, others: List<Text> = []) {
  expected = plain_trace(job)
  map = Origins.of_drifters(lone_of(job).found, job.end_step(), expected.drifters)
  expect result.exit_code == 0
  expect result.stdout == origins.report(map)
  expect scenarios.read_file("sea/origins.svg") == picture.svg(map)
  expect file_names() == others + ["origins.svg", "snapshot-0", "trace"]
  saved = scenarios.read_file_bytes("sea/trace") else panic("the file is there")
  expect contents.trace_in(saved, job) == :lone(expected)
}

test "any number of snapshots gives the plain answer, at the binomial cost" with scenarios {
  (job, limit) = (lone_job(each(1, 2, 11)), each(1, 2, 3, 1000))
  with_tool(() => {
    result = run_command("{command_for(job, limit)} -v")
    expect_lone_answer(job, result)
    expect consumed_steps(result.stderr) == List.filled_by(job.end_step(), step => step).reversed()
    cost = binomial.forward_steps(job.end_step(), limit)
    expect result.stderr.ends_with("forward steps in this run: {cost}\n")
  })
}

test "each option reaches the job, whatever its size" with scenarios {
  debris = lone_job(2, east: 1200.0, north: 700.0).debris
  seed: u64 = each(0, 0xfedc_ba98_7654_3210)
  job = Job { debris, grid: each(:coarse, :medium), drifters: 300, seed }
  with_tool(() => expect_lone_answer(job, run_command(command_for(job, 2))))
}

test "a folder is refused if any one option differs" with scenarios {
  (job, limit) = (lone_job(2), 2)
  other = each(
    lone_job(2, east: 301.0),
    lone_job(2, north: 481.0),
    lone_job(3),
    Job { ..job, grid: :medium },
    Job { ..job, drifters: 21 },
    Job { ..job, seed: job.seed + (1 << 32) },
  )

  with_tool(() => {
    _ = run_command(command_for(job, limit))
    message = "the folder has another job; to resume it, use {options_for(job, limit)}"
    expect run_command(command_for(other, limit)) == refusal(2, message)
    expect_lone_answer(job, run_command(command_for(job, limit)))
  })
}

test "a finished job prints its map again, and consumes nothing" with scenarios {
  (job, limit) = (lone_job(5), 2)
  with_tool(() => {
    _ = run_command(command_for(job, limit))
    again = run_command("{command_for(job, limit)} -v")
    expect_lone_answer(job, again)
    expect consumed_steps(again.stderr) == []
  })
}

test "options that make no sense are refused before anything is written" with scenarios {
  options = each(
    "--snapshots 0",
    "--steps 0",
    "--steps 1000000001",
    "--drifters 0",
    "--east 560 --north 690",
    "--east 1440",
    "--grid huge",
  )

  with_tool(() => {
    expect run_command("sea {options}").exit_code == 2
    expect file_names() == []
  })
}

fn refusal(exit_code: Int, message: Str) -> CommandResult {
  CommandResult { exit_code, stderr: "backdrift: {message}\n" }
}

test "each refusal says what to do" with scenarios {
  command = command_for(lone_job(2), 2)
  with_tool(() => {
    write_file("home/notes", "mine")
    expect run_command("home") == refusal(2, "the folder isn't empty, and has no starting state")
    expect run_command("home/notes")
      == refusal(2, "FOLDER has to name a folder, or a place where one can be made")

    _ = run_command(command)
    original = "--east 300 --north 480 --steps 2 --snapshots 2 --grid coarse --drifters 20 --seed 7"
    expect run_command(command_for(lone_job(3), 3))
      == refusal(2, "the folder has another job; to resume it, use {original}")

    write_file("sea/trace", "oops")
    expect run_command(command)
      == refusal(1, "the file `trace` is damaged or another job's; remove it to trace again")

    write_file("sea/snapshot-0", "oops")
    expect run_command(command)
      == refusal(1, "the starting state is damaged or from another version; use a new folder")
  })
}

test "a file that can't be read or saved gives exit code 1, and no map" with scenarios {
  path = each("sea/snapshot-0", "sea/trace", "sea/origins.svg")
  command = command_for(lone_job(2), 2)
  with_tool(() => {
    _ = run_command(command)
    scenarios.remove_file(path)
    write_file("{path}/in the way", "")
    result = run_command(command)
    expect result.exit_code == 1 and result.stdout == "" and result.stderr.contains(path)
  })
}

// A run that's stopped between saving a step and logging it leaves a gap, so the log can show only
// that no step is repeated or out of order. The final trace shows that none was left out.
fn expect_each_step_at_most_once(log: Str) {
  steps = consumed_steps(log)
  for index in 1..steps.size { expect steps[index] < steps[index - 1] }
}

test "a kill, a power cut or a bad disk at any point changes nothing in the end" with scenarios {
  set_time_limit(120s)
  (job, limit) = (lone_job(6), 3)
  command = "{command_for(job, limit)} -v"
  with_tool(() => {
    // The second run is there so that faults also fall on a run that's recovering.
    log = simulate(() => run_command(command).stderr + run_command(command).stderr)
    others = file_names().count(name => name.contains("trace") or name.contains("origins.svg"))
    expect file_names().size - others <= limit
    last = run_command(command)
    expect_lone_answer(job, last)
    expect_each_step_at_most_once(log + last.stderr)
  })
}

// Starts a run on a slow disk, and returns once it has consumed this step.
fn start_and_reach(job: Job, limit: SlotCount, step: Int) -> scenarios.HostProcess {
  start_command_and_reach(command_for(job, limit), step)
}

fn start_command_and_reach(command: Str, step: Int) -> scenarios.HostProcess {
  scenarios.set_disk_fault(:slow(10ms))
  process = start_command("{command} -v")
  while not consumed_steps(process.stderr()).has(step) { scenarios.wait(1ms) }
  process
}

test "a run that's killed after every step still finishes, with no step wasted" with scenarios {
  (job, limit) = (lone_job(8), 3)
  signal = each(unix.SignalKind.kill, :term, :int)
  with_tool(() => {
    var log = ""
    for step in reverse 1..job.end_step() {
      process = start_and_reach(job, limit, step)
      process.signal(signal)
      expect process.wait_for_exit(1s) != 0
      log += process.stderr()
    }

    last = run_command("{command_for(job, limit)} -v")
    expect_lone_answer(job, last)
    expect consumed_steps(log + last.stderr) == [7, 6, 5, 4, 3, 2, 1, 0]
  })
}

test "a resumed run starts from the snapshots that it finds" with scenarios {
  (job, limit) = (lone_job(10), 3)
  with_tool(() => {
    // The whole job takes 15 forward steps, and reaching step 9 took 9 of them.
    start_and_reach(job, limit, 9).signal(:kill)
    expect run_command(command_for(job, limit)).stderr.lines() == [
      "steps to trace: 9; snapshots at [0, 4, 7]; forward steps needed: 6",
      "finished; forward steps in this run: 6",
    ]
  })
}

test "a trace that's removed late in a job is made again at no more than a new job's cost"
    with scenarios {
  (job, limit) = (lone_job(20), 3)
  with_tool(() => {
    // By now every slot is taken, by one of the first few steps.
    start_and_reach(job, limit, 9).signal(:kill)
    scenarios.remove_file("sea/trace")
    result = run_command(command_for(job, limit))
    expect_lone_answer(job, result)
    cost = result.stderr.words().last()?.to_int() else panic("the log ends with the cost")
    expect cost <= binomial.forward_steps(job.end_step(), limit)
  })
}

test "a snapshot that's lost in the middle of a run is recomputed" with scenarios {
  (job, limit) = (lone_job(10), 3)
  with_tool(() => {
    process = start_and_reach(job, limit, 9)
    if each(true, false) {
      write_file("sea/snapshot-1", "oops")
    } else {
      scenarios.remove_file("sea/snapshot-1")
    }

    exit_code = process.wait_for_exit(1m) else panic("it finishes")
    expect process.stderr().contains("the snapshot of step 4 has been lost")
    expect consumed_steps(process.stderr()) == [9, 8, 7, 6, 5, 4, 3, 2, 1, 0]
    expect_lone_answer(job, CommandResult { exit_code, stdout: process.stdout() })
  })
}

fn copy_file(from: Str, to: Str) {
  write_file(to, scenarios.read_file_bytes(from) else panic("the file is there"))
}

test "a snapshot that's replaced by another step's in the middle of a run isn't used"
    with scenarios {
  (job, limit) = (lone_job(10), 3)
  with_tool(() => {
    process = start_and_reach(job, limit, 9)
    copy_file(each("sea/snapshot-0", "sea/snapshot-2"), "sea/snapshot-1")
    exit_code = process.wait_for_exit(1m) else panic("it finishes")
    expect process.stderr().contains("the snapshot of step 4 has been lost")
    expect_lone_answer(job, CommandResult { exit_code, stdout: process.stdout() })
  })
}

test "a starting state that's spoiled in the middle of a run stops it, and is kept" with scenarios {
  with_tool(() => {
    process = start_and_reach(lone_job(10), 3, 9)
    copy_file(each("sea/trace", "sea/snapshot-1"), "sea/snapshot-0")
    spoiled = scenarios.read_file_bytes("sea/snapshot-0")
    expect process.wait_for_exit(1m) == 1 and process.stdout() == ""
    expect process.stderr().contains("the starting state is damaged")
    expect scenarios.read_file_bytes("sea/snapshot-0") == spoiled
  })
}

// Leaves the file whole, with the same value and a right checksum, as version 0 would have saved
// it.
fn make_older(path: Str) {
  file = scenarios.read_file_bytes(path) else panic("the file is there")
  (_, some(rest)) = file.cut('\n') else panic("it has a header")
  var older = concat(["backdrift 0\n", rest[..rest.size - 8]])
  older.put_le64(xxh.xxh64(older))
  write_file(path, older)
}

test "another version's starting state or trace stops the run, and is kept" with scenarios {
  command = command_for(lone_job(2), 2)
  path = each("sea/snapshot-0", "sea/trace")
  with_tool(() => {
    _ = run_command(command)
    make_older(path)
    older = scenarios.read_file_bytes(path)
    result = run_command(command)
    expect result.exit_code == 1 and result.stdout == "" and result.stderr.contains("is damaged")
    expect scenarios.read_file_bytes(path) == older
  })
}

test "another version's snapshot is recomputed" with scenarios {
  (job, limit) = (lone_job(10), 3)
  with_tool(() => {
    start_and_reach(job, limit, 9).signal(:kill)
    make_older("sea/snapshot-1")
    result = run_command(command_for(job, limit))
    expect result.stderr.contains("snapshots at [0, 7];")
    expect_lone_answer(job, result)
  })
}

test "two runs in one folder act as if one ran after the other" with scenarios {
  set_time_limit(120s)
  first = command_for(lone_job(3), 2)
  second = command_for(lone_job(each(3, 4)), 2)
  with_tool(() => scenarios.check_concurrent(first, second, busy: [
    "another run is using the folder",
  ]))
}

// If this fails, earlier builds' folders can't be resumed. Raise the version in src/sealed.stet.
test "the arithmetic is the same as when this version's files were first saved" {
  places = plain_trace(lone_job(4)).drifters.map(drifter => (drifter.x, drifter.y))
  expect xxh.xxh64(bytes.encode(places)) == 18243799394036815661
}

// They need steps 10 down to 3, and none drifts through step 6.
const three_finds = "net 300 480 6 1 3\nraft 620 380 11 2 4\ncrate 700 480 10 3 3\n"
const finds_options = "--finds finds.txt --grid coarse --drifters 20 --seed 7"

fn finds_command(limit: SlotCount) -> Text { "sea {finds_options} --snapshots {limit}" }

// Traces a find by itself, afresh for each age, with no plan and no disk.
fn plain_map(find: finds.Find) -> Origins {
  var places = List<Point>()
  for age in find.youngest..=find.oldest {
    var traced = Trace(find.found, samples.drifters, find.step, samples.seed)
    for step in reverse find.step - age..find.step { traced.consume(state_at(step)) }
    places.extend(traced.drifters)
  }

  Origins.of_find(find, Tally.of(places))
}

fn expect_finds_answer(file: Str, result: CommandResult, others: List<Text> = []) {
  listed = finds_in(file)
  maps = listed.map(find => plain_map(find))
  expect result.exit_code == 0
  expect result.stdout == maps.map(map => origins.report(map)).join("\n")

  pictures = listed.map(find => "origins-{find.name}.svg")
  expect file_names() == others + pictures.sorted() + ["snapshot-0", "trace"]
  for index, name in pictures {
    expect scenarios.read_file("sea/{name}") == picture.svg(maps[index])
  }

  // The maps are too coarse to show every slip, so this compares the counts themselves too.
  saved = scenarios.read_file_bytes("sea/trace") else panic("the file is there")
  start = scenarios.read_file_bytes("sea/snapshot-0") else panic("the file is there")
  (job, _) = contents.job_in(start) else panic("it's whole")
  expect contents.trace_in(saved, job)?.maps(job) == maps
}

test "finds get their plain maps in one pass, which costs what was forecast" with scenarios {
  (limit, cost) = each((1, 52), (2, 22), (3, 17), (1000, 10))
  with_tool(() => {
    write_file("finds.txt", three_finds)
    result = run_command("{finds_command(limit)} -v")
    expect_finds_answer(three_finds, result)
    expect consumed_steps(result.stderr) == [10, 9, 8, 7, 6, 5, 4, 3]
    expect result.stderr.starts_with(
      "steps to trace: 8; snapshots at [0]; forward steps needed: {cost}\n"
    )
    expect result.stderr.ends_with("forward steps in this run: {cost}\n")
  })
}

test "a find that's as old as the model has the lone job's map, but for its title" with scenarios {
  with_tool(() => {
    write_file("finds.txt", "raft 620 380 12 1 2\nnet 300 480 9 9 9")
    lone = run_command("lone {options_for(lone_job(9), 2)}").stdout
    expect run_command(finds_command(3)).stdout
      .ends_with(lone.replace("Where", "net: where").replace(" was 2.25", " on day 2.25 was 2.25"))
  })
}

test "bad finds are refused, and nothing is made" with scenarios {
  (options, message) = each(
    ("--finds missing.txt", `--finds: "missing.txt": no such file or folder`),
    ("--finds empty.txt", "--finds: the file has no finds"),
    ("--finds bad.txt", "--finds: line 4: EAST and NORTH aren't at sea"),
    (
      "--finds finds.txt --drifters 3333334",
      "--finds: with --drifters 3333334 for each find, there are over ten million in all",
    ),
  )

  with_tool(() => {
    write_file("finds.txt", three_finds)
    write_file("empty.txt", "")
    write_file("bad.txt", three_finds + "hull 560 690 1 1 1\nbad")
    expect run_command("sea {options}") == refusal(2, message)
    expect not main_host().run_function(() => io.exists("sea"))
  })
}

test "finds can't have a place or steps too, even the default ones" with scenarios {
  option = each("--east 620", "--north 380", "--steps 360")
  with_tool(() => {
    write_file("finds.txt", three_finds)
    expect run_command("{finds_command(2)} {option}")
      == refusal(2, "--finds can't be used with --east, --north or --steps (see --help)")
    expect file_names() == []
  })
}

test "a folder of finds refuses any other job, and gives the original one" with scenarios {
  (file, options) = each(
    (three_finds.replace("net", "nets"), finds_command(2)),
    (three_finds.replace("300", "301"), finds_command(2)),
    (three_finds.replace("380", "381"), finds_command(2)),
    (three_finds.replace("10 3 3", "9 3 3"), finds_command(2)),
    (three_finds.replace("11 2 4", "11 3 4"), finds_command(2)),
    (three_finds.replace("11 2 4", "11 2 5"), finds_command(2)),
    (three_finds + "hull 300 480 6 1 3", finds_command(2)),
    ("net 300 480 6 1 3\nraft 620 380 11 2 4", finds_command(2)),
    ("raft 620 380 11 2 4\nnet 300 480 6 1 3\ncrate 700 480 10 3 3", finds_command(2)),
    (three_finds, finds_command(3).replace("seed 7", "seed 8")),
    (three_finds, finds_command(2).replace("coarse", "medium")),
    (three_finds, finds_command(2).replace("drifters 20", "drifters 21")),
    (three_finds, finds_command(2).replace("seed 7", "seed 8")),
    (three_finds, command_for(lone_job(11), 2)),
  )

  with_tool(() => {
    write_file("finds.txt", three_finds.replace(" ", " \t"))
    _ = run_command(finds_command(2))
    before = main_host().edit_disk(disk => disk.files.filter((path, _) => path != "finds.txt"))

    write_file("finds.txt", file)
    original = "--finds FILE --snapshots 2 --grid coarse --drifters 20 --seed 7"
    message =
      "the folder has another job; to resume it, use {original}\nwhere FILE has these lines:"
    expect run_command(options) == refusal(2, "{message}\n{three_finds.trim()}")
    expect main_host().edit_disk(disk => disk.files.filter((path, _) => path != "finds.txt"))
      == before
  })
}

test "a lone job's folder refuses a find, even the same debris" with scenarios {
  (job, limit) = (lone_job(6), 2)
  with_tool(() => {
    _ = run_command(command_for(job, limit))
    write_file("finds.txt", "net 300 480 6 6 6")
    expect run_command(finds_command(2))
      == refusal(2, "the folder has another job; to resume it, use {options_for(job, limit)}")
  })
}

test "finished finds give their maps again, whatever their file's name and spacing" with scenarios {
  with_tool(() => {
    write_file("finds.txt", three_finds)
    _ = run_command(finds_command(2))
    scenarios.remove_file("sea/origins-raft.svg")
    write_file(
      "other.txt",
      "# the same\n" + three_finds.replace(" ", "\t0").replace("\n", "\r\n\n"),
    )
    again = run_command(finds_command(2).replace("finds.txt", "other.txt") + " -v")
    expect_finds_answer(three_finds, again)
    expect again.stderr.lines() == [
      "steps to trace: 0; snapshots at [0]; forward steps needed: 0",
      "finished; forward steps in this run: 0",
    ]
  })
}

test "finds that are killed after every step count each age once" with scenarios {
  command = finds_command(each(1, 2, 3))
  with_tool(() => {
    write_file("finds.txt", three_finds)
    var log = ""
    for step in reverse 4..=10 {
      process = start_command_and_reach(command, step)
      process.signal(:kill)
      expect process.wait_for_exit(1s) != 0
      log += process.stderr()
    }

    last = run_command("{command} -v")
    expect_finds_answer(three_finds, last)
    expect consumed_steps(log + last.stderr) == [10, 9, 8, 7, 6, 5, 4, 3]
  })
}

test "finds resume without the snapshot of their earliest step, or without their trace"
    with scenarios {
  path = each("sea/snapshot-1", "sea/trace")
  with_tool(() => {
    write_file("finds.txt", three_finds)
    start_command_and_reach(finds_command(3), 9).signal(:kill)
    scenarios.remove_file(path)
    result = run_command(finds_command(3))
    expect_finds_answer(three_finds, result)
    costs = result.stderr.lines().map(line => line.words().last())
    expect costs.first() == costs.last()
  })
}

test "a kill, a power cut or a bad disk at any point changes no find's map" with scenarios {
  set_time_limit(120s)
  file = "net 300 480 3 1 2\nraft 620 380 5 2 3"
  command = "{finds_command(2)} -v"
  with_tool(() => {
    write_file("finds.txt", file)
    log = simulate(() => run_command(command).stderr + run_command(command).stderr)
    expect file_names().count(name => not (name.contains("trace") or name.contains(".svg"))) <= 2
    last = run_command(command)
    expect_finds_answer(file, last)
    expect_each_step_at_most_once(log + last.stderr)
  })
}

test "two runs with finds in one folder act as if one ran after the other" with scenarios {
  set_time_limit(120s)
  second = each(finds_command(2), command_for(lone_job(3), 2))
  with_tool(() => {
    write_file("finds.txt", "net 300 480 3 1 2")
    scenarios.check_concurrent(finds_command(2), second, busy: ["another run is using the folder"])
  })
}

fn forecast(steps: Int, kept: Str, cost: Int) -> Text {
  "steps to trace: {steps}; snapshots at {kept}; forward steps needed: {cost}"
}

// A refusal gives the number, and changes nothing.
fn remembered() -> Int? {
  (_, rest) = run_command("sea --seed 99").stderr.cut_text(" --snapshots ")
  (try (try rest).words().first()).to_int()
}

fn all_files() -> Map<Text, List<u8>> { main_host().edit_disk(disk => copy disk.files) }

test "a run with another number carries on from the trace, and plans with that number"
    with scenarios {
  job = lone_job(10)
  (limit, kept, cost) =
    each((1, "[0]", 36), (2, "[0, 4]", 14), (4, "[0, 4, 7]", 6), (Int.max_value(), "[0, 4, 7]", 6))

  with_tool(() => {
    start_and_reach(job, 3, 9).signal(:kill)
    result = run_command("{command_for(job, limit)} -v")
    expect_lone_answer(job, result, others: ["limit"])
    expect consumed_steps(result.stderr) == [8, 7, 6, 5, 4, 3, 2, 1, 0]
    expect result.stderr.lines().has(forecast(9, kept, cost))
    expect result.stderr.ends_with("forward steps in this run: {cost}\n")
  })
}

test "finds carry on with another number too" with scenarios {
  (limit, kept, cost) = each((1, "[0]", 42), (2, "[0]", 18), (9, "[0, 3, 8]", 5))
  with_tool(() => {
    write_file("finds.txt", three_finds)
    start_command_and_reach(finds_command(3), 10).signal(:kill)
    result = run_command("{finds_command(limit)} -v")
    expect_finds_answer(three_finds, result, others: ["limit"])
    expect consumed_steps(result.stderr) == [9, 8, 7, 6, 5, 4, 3]
    expect result.stderr.lines().has(forecast(7, kept, cost))
    expect result.stderr.ends_with("forward steps in this run: {cost}\n")
  })
}

test "a run without a number uses the last one given, even once the trace is removed"
    with scenarios {
  job = lone_job(12)
  limits: List<SlotCount?> =
    each([none], [2], [2, 4], [none, 1, none], [2, 6], [3, 1, 3], [3, 1, 2])
  expected = limits.filter_map(limit => limit).last() else 6
  with_tool(() => {
    for limit in limits { expect run_command(command_for(job, limit)).exit_code == 0 }
    expect remembered() == expected

    scenarios.remove_file("sea/trace")
    cost = binomial.forward_steps(12, expected)
    expect run_command(command_for(job, none)).stderr.lines()
      == [forecast(12, "[0]", cost), "finished; forward steps in this run: {cost}"]
  })
}

test "a run that's refused, or finds its trace damaged, doesn't change the number" with scenarios {
  job = lone_job(10)
  with_tool(() => {
    start_and_reach(job, 2, 9).signal(:kill)
    start_and_reach(job, 4, 7).signal(:kill)
    write_file("sea/trace", "oops")
    before = all_files()

    original =
      "--east 300 --north 480 --steps 10 --snapshots 4 --grid coarse --drifters 20 --seed 7"
    expect run_command(command_for(lone_job(11), each(1, 9, none)))
      == refusal(2, "the folder has another job; to resume it, use {original}")
    expect run_command("{command_for(job, none)} --snapshots 0").exit_code == 2
    expect run_command(command_for(job, 1)).exit_code == 1
    expect all_files() == before
  })
}

test "a damaged limit is never guessed at, and giving any number mends it" with scenarios {
  job = lone_job(3)
  limit = each(2, 3, 4)
  with_tool(() => {
    for earlier in [2, 3] {
      _ = run_command(command_for(job, earlier))
      _ = run_command("other {options_for(lone_job(4), earlier)}")
    }

    match each(0..3) {
      0 => write_file("sea/limit", "oops")
      1 => make_older("sea/limit")
      else => copy_file("other/limit", "sea/limit")
    }

    before = all_files()
    expect run_command(command_for(job, none))
      == refusal(1, "the file `limit` is damaged or another job's; give --snapshots again")
    original = "--east 300 --north 480 --steps 3 --grid coarse --drifters 20 --seed 7"
    expect run_command(command_for(lone_job(4), 2))
      == refusal(2, "the folder has another job; to resume it, use {original}")
    expect all_files() == before

    expect_lone_answer(job, run_command(command_for(job, limit)), others: ["limit"])
    expect remembered() == limit
  })
}

test "a kill, a power cut or a bad disk never brings back a number once another is logged"
    with scenarios {
  set_time_limit(120s)
  job = lone_job(6)
  with_tool(() => {
    start_and_reach(job, 3, 5).signal(:kill)
    scenarios.set_disk_fault(:ok)

    // The last of these is the restart script's.
    limits: List<SlotCount?> = [2, 3, none]
    logs = simulate(() => limits.map(limit => run_command("{command_for(job, limit)} -v").stderr))
    kept = remembered() else panic("the limit is whole")
    expect kept == 3 or (kept == 2 and not logs[1].contains("steps to trace"))
    expect file_names().count(name => name.contains("snapshot")) <= kept

    last = run_command("{command_for(job, 4)} -v")
    expect_lone_answer(job, last, others: ["limit"])
    expect_each_step_at_most_once(logs.join("") + last.stderr)
  })
}

test "two runs with different numbers act as if one ran after the other" with scenarios {
  set_time_limit(120s)
  job = lone_job(3)
  second = command_for(job, each(3, none))
  with_tool(() => {
    scenarios.check_concurrent(command_for(job, 1), second, busy: [
      "another run is using the folder",
    ])
  })
}

test "a dated copy or backup that's named like a snapshot is left alone" with scenarios {
  path = each("sea/snapshot-20270109", "sea/snapshot-20270109/notes.txt")
  command = command_for(lone_job(40), none)
  with_tool(() => {
    first = run_command(command)
    copy_file("sea/origins.svg", path)
    before = all_files()
    again = run_command(command)
    expect again.exit_code == 0 and again.stdout == first.stdout
    expect all_files() == before
  })
}

test "a job of finds owns the slots below its latest step, and no others" with scenarios {
  file = "net 300 480 12 6 12\n"
  command = finds_command(each(2, 6, 1000))
  with_tool(() => {
    write_file("finds.txt", file)
    first = run_command(command)
    write_file("sea/snapshot-20270109", file)
    write_file("sea/snapshot-12/notes.txt", "mine\n")
    before = all_files()

    write_file("sea/snapshot-11", "torn")
    again = run_command(command.replace("finds.txt", "sea/snapshot-20270109"))
    expect again.exit_code == 0 and again.stdout == first.stdout
    expect again.stderr.contains("discarding slot 11,") and again.stderr.count("discarding") == 1
    expect all_files() == before
  })
}

// What a user may keep under a name that README.md doesn't reserve.
type OwnName = past_last_slot(u8) | far_slot(u64) | lookalike(Lookalike)
type OwnItem = notes | subfolder | whole_snapshot

table Lookalike | path: Str {
  padded        | "snapshot-01"
  backup        | "snapshot-1.bak"
  old_trace     | "trace.old"
  other_picture | "origins-hull.svg"
  dated         | "tmp-2027-01-09"
  hidden        | ".notes"
}

test "a resumed run does the same with the user's files as without, and leaves them alone" (
  own: [(OwnName, OwnItem); 3],
  has_finds: Bool,
  limit: SlotCount,
) with scenarios {
  options = if has_finds { finds_options } else { options_for(lone_job(11), none) }
  with_tool(() => {
    write_file("finds.txt", three_finds)
    for folder in ["sea", "bare"] {
      start_command_and_reach("{folder} {options} --snapshots 4", 10).signal(:kill)
    }

    var paths = Map<Text, Text>()
    for (name, item) in own {
      place = match name {
        :past_last_slot(by) => "sea/snapshot-{11 + Int(by % 3)}"
        :far_slot(slot) => "sea/snapshot-{max(slot, 11)}"
        :lookalike(lookalike) => "sea/{lookalike.path}"
      }

      if paths.has(place) { continue }
      path = if item is :subfolder { "{place}/notes" } else { copy place }
      if item is :whole_snapshot {
        copy_file("sea/snapshot-1", path)
      } else {
        write_file(path, "mine")
      }

      paths[place] = path
    }

    before = all_files()
    expect run_command("sea {options} --snapshots {limit} -v")
      == run_command("bare {options} --snapshots {limit} -v")
    for _, path in paths { expect scenarios.read_file_bytes(path) == before.get(path) }
  })
}

test "the help warns that the origin may be outside the shading" with scenarios {
  with_tool(() => {
    expect run_command("--help").stdout
      .replace("\n", " ")
      .contains(
        "With few drifters, or a long trace, the origin may well lie outside the shaded area."
      )
  })
}
