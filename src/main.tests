// Runs the real main on a simulated machine, and checks what it leaves. The tests that use these
// helpers are in runs/, by subject.
import xxh
import server/scenarios { CommandResult, main_host, start_command, write_file }
import ./plain { lone_of, plain_map, plain_trace }
import ./samples { consumed_steps, finds_in }

// They need steps 10 down to 3, and none drifts through step 6.
pub const three_finds = "net 300 480 6 1 3\nraft 620 380 11 2 4\ncrate 700 480 10 3 3\n"
pub const finds_options = "--finds finds.txt --grid coarse --drifters 20 --seed 7"

pub fn with_tool(scene: fn()) { scenarios.run(main, autostart: false, scene) }

// This lets the tests in runs/ use a function that's private to main.
pub fn job_options(job: Job, limit: SlotCount?) -> Text { options_for(job, limit) }

pub fn command_for(job: Job, limit: SlotCount?) -> Text { "sea {options_for(job, limit)}" }

pub fn finds_command(limit: SlotCount) -> Text { "sea {finds_options} --snapshots {limit}" }

// Starts a run on a slow disk, and returns once it has consumed this step.
pub fn start_and_reach(job: Job, limit: SlotCount, step: Int) -> scenarios.HostProcess {
  start_command_and_reach(command_for(job, limit), step)
}

pub fn start_command_and_reach(command: Str, step: Int) -> scenarios.HostProcess {
  scenarios.set_disk_fault(:slow(10ms))
  process = start_command("{command} -v")
  while not consumed_steps(process.stderr()).has(step) { scenarios.wait(1ms) }
  process
}

pub fn file_names() -> List<Text> {
  paths = main_host().edit_disk(disk => disk.files.keys())
  paths.filter_map(path => Text(try path.strip_prefix("sea/"))).sorted()
}

pub fn all_files() -> Map<Text, List<u8>> { main_host().edit_disk(disk => copy disk.files) }

pub fn copy_file(from: Str, to: Str) {
  write_file(to, scenarios.read_file_bytes(from) else panic("the file is there"))
}

// Leaves the file whole, with the same value and a right checksum, as version 0 would have saved
// it.
pub fn make_older(path: Str) {
  file = scenarios.read_file_bytes(path) else panic("the file is there")
  (_, some(rest)) = file.cut('\n') else panic("it has a header")
  var older = concat(["backdrift 0\n", rest[..rest.size - 8]])
  older.put_le64(xxh.xxh64(older))
  write_file(path, older)
}

pub fn refusal(exit_code: Int, message: Str) -> CommandResult {
  CommandResult { exit_code, stderr: "backdrift: {message}\n" }
}

// For a job without finds. The map is too coarse to show every slip, so this compares the drifters
// themselves too.
pub fn expect_lone_answer(job: Job, result: CommandResult, others: List<Text> = []) {
  expected = plain_trace(job)
  map = Origins.of_drifters(lone_of(job).found, job.end_step(), expected.drifters)
  expect result.exit_code == 0
  expect result.stdout == origins.report(map)
  expect scenarios.read_file("sea/origins.svg") == picture.svg(map)
  expect file_names() == others + ["origins.svg", "snapshot-0", "trace"]
  saved = scenarios.read_file_bytes("sea/trace") else panic("the file is there")
  expect contents.trace_in(saved, job) == :lone(expected)
}

// For a job of the finds in this file, with `finds_options`.
pub fn expect_finds_answer(file: Str, result: CommandResult, others: List<Text> = []) {
  listed = finds_in(file)
  maps = listed.map(find => plain_map(find))
  expect result.exit_code == 0
  expect result.stdout == maps.map(map => origins.report(map)).join("\n")

  pictures = listed.map(find => "origins-{find.name}.svg")
  expect file_names() == others + pictures.sorted() + ["snapshot-0", "trace"]
  for index, name in pictures {
    expect scenarios.read_file("sea/{name}") == picture.svg(maps[index])
  }

  // The maps are too coarse to show every slip, so this compares the counts themselves too.
  saved = scenarios.read_file_bytes("sea/trace") else panic("the file is there")
  start = scenarios.read_file_bytes("sea/snapshot-0") else panic("the file is there")
  (job, _) = contents.job_in(start) else panic("it's whole")
  expect contents.trace_in(saved, job)?.maps(job) == maps
}

// A run that's stopped between saving a step and logging it leaves a gap, so the log can show only
// that no step is repeated or out of order. The final trace shows that none was left out.
pub fn expect_each_step_at_most_once(log: Str) {
  steps = consumed_steps(log)
  for index in 1..steps.size { expect steps[index] < steps[index - 1] }
}
