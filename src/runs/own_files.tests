// The user's own files in a job's folder are left alone.
import server/scenarios { run_command, write_file }
import ../binomial { SlotCount }
import ../main {
  all_files, command_for, copy_file, finds_command, finds_options, job_options,
  start_command_and_reach, three_finds, with_tool,
}
import ../samples { lone_job }

// What a user may keep under a name that README.md doesn't reserve.
type OwnName = past_last_slot(u8) | far_slot(u64) | lookalike(Lookalike)
type OwnItem = notes | subfolder | whole_snapshot

table Lookalike | path: Str {
  padded        | "snapshot-01"
  backup        | "snapshot-1.bak"
  old_trace     | "trace.old"
  other_picture | "origins-hull.svg"
  dated         | "tmp-2027-01-09"
  hidden        | ".notes"
}

test "a dated copy or backup that's named like a snapshot is left alone" with scenarios {
  path = each("sea/snapshot-20270109", "sea/snapshot-20270109/notes.txt")
  command = command_for(lone_job(40), none)
  with_tool(() => {
    first = run_command(command)
    copy_file("sea/origins.svg", path)
    before = all_files()
    again = run_command(command)
    expect again.exit_code == 0 and again.stdout == first.stdout
    expect all_files() == before
  })
}

test "a job of finds owns the slots below its latest step, and no others" with scenarios {
  file = "net 300 480 12 6 12\n"
  command = finds_command(each(2, 6, 1000))
  with_tool(() => {
    write_file("finds.txt", file)
    first = run_command(command)
    write_file("sea/snapshot-20270109", file)
    write_file("sea/snapshot-12/notes.txt", "mine\n")
    before = all_files()

    write_file("sea/snapshot-11", "torn")
    again = run_command(command.replace("finds.txt", "sea/snapshot-20270109"))
    expect again.exit_code == 0 and again.stdout == first.stdout
    expect again.stderr.contains("discarding slot 11,") and again.stderr.count("discarding") == 1
    expect all_files() == before
  })
}

test "a resumed run does the same with the user's files as without, and leaves them alone" (
  own: [(OwnName, OwnItem); 3],
  has_finds: Bool,
  limit: SlotCount,
) with scenarios {
  options = if has_finds { finds_options } else { job_options(lone_job(11), none) }
  with_tool(() => {
    write_file("finds.txt", three_finds)
    for folder in ["sea", "bare"] {
      start_command_and_reach("{folder} {options} --snapshots 4", 10).signal(:kill)
    }

    var paths = Map<Text, Text>()
    for (name, item) in own {
      place = match name {
        :past_last_slot(by) => "sea/snapshot-{11 + Int(by % 3)}"
        :far_slot(slot) => "sea/snapshot-{max(slot, 11)}"
        :lookalike(lookalike) => "sea/{lookalike.path}"
      }

      if paths.has(place) { continue }
      path = if item is :subfolder { "{place}/notes" } else { copy place }
      if item is :whole_snapshot {
        copy_file("sea/snapshot-1", path)
      } else {
        write_file(path, "mine")
      }

      paths[place] = path
    }

    before = all_files()
    expect run_command("sea {options} --snapshots {limit} -v")
      == run_command("bare {options} --snapshots {limit} -v")
    for _, path in paths { expect scenarios.read_file_bytes(path) == before.get(path) }
  })
}
