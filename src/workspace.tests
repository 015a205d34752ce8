import system { FakeDisk }
import ./samples { lone_job, state_at }

with Fs, Disk, FileInfo, FileControl = FakeDisk.new()

const our_job = lone_job(11)
const their_job = Job { ..our_job, seed: our_job.seed + 1 }

fn open_job(path: Path, job: Job = our_job) -> Workspace {
  Workspace.open(path, job, 12, () => state_at(0))
}

test "snapshots and the trace are there for the next run" {
  first = open_job("sea")
  expect first.load_trace() is none
  for slot in [10, 2, 1] { first.store(slot, state_at(slot)) }
  first.discard(1)
  traced = Progress(our_job)
  first.save_trace(traced)
  _ = take first

  second = Workspace.open("sea", our_job, 12, () => panic("the starting state is made only once"))
  expect second.later_slots() == [2, 10]
  expect second.load(0) == state_at(0) and second.load(2) == state_at(2)
  expect second.load(1) is none
  expect second.load_trace() == traced
}

test "a snapshot that goes missing just before it's moved doesn't stop the run" {
  workspace = open_job("sea")
  workspace.move_down(2, 1)
  expect workspace.load(1) is none
}

test "only a slot's own name is taken for a snapshot" {
  workspace = open_job("sea")
  for name in ["snapshot-01", "snapshot--1", "snapshot-+1", "snapshot-1.bak", "snapshot-"] {
    io.save("sea/{name}", "mine")
  }

  expect workspace.later_slots() == []
}

test "another job's files aren't used" {
  ours = open_job("ours")
  theirs = open_job("theirs", their_job)
  theirs.store(1, state_at(1))
  theirs.save_trace(Progress(their_job))
  for name in ["snapshot-1", "trace"] { io.copy_file("theirs/{name}", "ours/{name}") }
  expect ours.load(1) is none
  expect ours.load_trace() fails Problem.damaged_trace
}

test "a folder is refused while it's in use, or if it isn't this job's" {
  first = open_job("sea")
  expect open_job("sea") fails Problem.in_use
  _ = take first
  expect open_job("sea", their_job) fails Problem.other_job(_, _)

  io.make_folders("home")
  io.save("home/trace", "mine")
  expect open_job("home") fails Problem.not_ours
  expect io.list_names("home") == ["trace"]
}

test "a new job isn't begun beside another's snapshots or picture, or any other file" {
  name = each("snapshot-1", "origins.svg", ".hidden")
  io.make_folders("sea")
  io.save("sea/{name}", "left over")
  expect open_job("sea") fails Problem.not_ours
  expect io.list_names("sea") == [name]
}

test "a second run waits two seconds for the folder" {
  first = open_job("sea")
  began = Clock.monotonic()
  expect open_job("sea") fails Problem.in_use
  expect 2s <= Clock.monotonic() - began < 2.1s
  _ = take first
}

test "a new disk's top folder counts as empty" {
  io.make_folders("sea/lost+found")
  _ = open_job("sea")
  expect io.list_names("sea") == ["lost+found", "snapshot-0"]
}

test "a damaged starting state is reported, and left alone" {
  _ = open_job("sea")
  io.save("sea/snapshot-0", "oops")
  expect open_job("sea") fails Problem.damaged_start
  expect io.read_text("sea/snapshot-0") == "oops"
}

test "a starting state that a killed run left unsynced is made to last" {
  io.make_folders("sea", durable: each(true, false))
  draft = io.create_new("sea/draft", replacing: none)
  draft.add(contents.state_file(our_job, 12, state_at(0)))
  draft.sync()
  io.rename("sea/draft", "sea/snapshot-0", durable: false)

  _ = open_job("sea")
  Disk.restart(each(0..10))
  expect io.exists("sea/snapshot-0")
}
