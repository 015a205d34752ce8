// A wrong option, folder or file of finds is refused, and changes nothing.
import io
import server/scenarios { main_host, run_command, write_file }
import ../job { Job }
import ../main {
  command_for, expect_lone_answer, file_names, finds_command, job_options, refusal, three_finds,
  with_tool,
}
import ../samples { lone_job }

test "options that make no sense are refused before anything is written" with scenarios {
  options = each(
    "--snapshots 0",
    "--steps 0",
    "--steps 1000000001",
    "--drifters 0",
    "--east 560 --north 690",
    "--east 1440",
    "--grid huge",
  )

  with_tool(() => {
    expect run_command("sea {options}").exit_code == 2
    expect file_names() == []
  })
}

test "each refusal says what to do" with scenarios {
  command = command_for(lone_job(2), 2)
  with_tool(() => {
    write_file("home/notes", "mine")
    expect run_command("home") == refusal(2, "the folder isn't empty, and has no starting state")
    expect run_command("home/notes")
      == refusal(2, "FOLDER has to name a folder, or a place where one can be made")

    _ = run_command(command)
    original = "--east 300 --north 480 --steps 2 --snapshots 2 --grid coarse --drifters 20 --seed 7"
    expect run_command(command_for(lone_job(3), 3))
      == refusal(2, "the folder has another job; to resume it, use {original}")

    write_file("sea/trace", "oops")
    expect run_command(command)
      == refusal(1, "the file `trace` is damaged or another job's; remove it to trace again")

    write_file("sea/snapshot-0", "oops")
    expect run_command(command)
      == refusal(1, "the starting state is damaged or from another version; use a new folder")
  })
}

test "a folder is refused if any one option differs" with scenarios {
  (job, limit) = (lone_job(2), 2)
  other = each(
    lone_job(2, east: 301.0),
    lone_job(2, north: 481.0),
    lone_job(3),
    Job { ..job, grid: :medium },
    Job { ..job, drifters: 21 },
    Job { ..job, seed: job.seed + (1 << 32) },
  )

  with_tool(() => {
    _ = run_command(command_for(job, limit))
    message = "the folder has another job; to resume it, use {job_options(job, limit)}"
    expect run_command(command_for(other, limit)) == refusal(2, message)
    expect_lone_answer(job, run_command(command_for(job, limit)))
  })
}

test "bad finds are refused, and nothing is made" with scenarios {
  (options, message) = each(
    ("--finds missing.txt", `--finds: "missing.txt": no such file or folder`),
    ("--finds empty.txt", "--finds: the file has no finds"),
    ("--finds bad.txt", "--finds: line 4: EAST and NORTH aren't at sea"),
    (
      "--finds finds.txt --drifters 3333334",
      "--finds: with --drifters 3333334 for each find, there are over ten million in all",
    ),
  )

  with_tool(() => {
    write_file("finds.txt", three_finds)
    write_file("empty.txt", "")
    write_file("bad.txt", three_finds + "hull 560 690 1 1 1\nbad")
    expect run_command("sea {options}") == refusal(2, message)
    expect not main_host().run_function(() => io.exists("sea"))
  })
}

test "finds can't have a place or steps too, even the default ones" with scenarios {
  option = each("--east 620", "--north 380", "--steps 360")
  with_tool(() => {
    write_file("finds.txt", three_finds)
    expect run_command("{finds_command(2)} {option}")
      == refusal(2, "--finds can't be used with --east, --north or --steps (see --help)")
    expect file_names() == []
  })
}

test "a folder of finds refuses any other job, and gives the original one" with scenarios {
  (file, options) = each(
    (three_finds.replace("net", "nets"), finds_command(2)),
    (three_finds.replace("300", "301"), finds_command(2)),
    (three_finds.replace("380", "381"), finds_command(2)),
    (three_finds.replace("10 3 3", "9 3 3"), finds_command(2)),
    (three_finds.replace("11 2 4", "11 3 4"), finds_command(2)),
    (three_finds.replace("11 2 4", "11 2 5"), finds_command(2)),
    (three_finds + "hull 300 480 6 1 3", finds_command(2)),
    ("net 300 480 6 1 3\nraft 620 380 11 2 4", finds_command(2)),
    ("raft 620 380 11 2 4\nnet 300 480 6 1 3\ncrate 700 480 10 3 3", finds_command(2)),
    (three_finds, finds_command(3).replace("seed 7", "seed 8")),
    (three_finds, finds_command(2).replace("coarse", "medium")),
    (three_finds, finds_command(2).replace("drifters 20", "drifters 21")),
    (three_finds, finds_command(2).replace("seed 7", "seed 8")),
    (three_finds, command_for(lone_job(11), 2)),
  )

  with_tool(() => {
    write_file("finds.txt", three_finds.replace(" ", " \t"))
    _ = run_command(finds_command(2))
    before = main_host().edit_disk(disk => disk.files.filter((path, _) => path != "finds.txt"))

    write_file("finds.txt", file)
    original = "--finds FILE --snapshots 2 --grid coarse --drifters 20 --seed 7"
    message =
      "the folder has another job; to resume it, use {original}\nwhere FILE has these lines:"
    expect run_command(options) == refusal(2, "{message}\n{three_finds.trim()}")
    expect main_host().edit_disk(disk => disk.files.filter((path, _) => path != "finds.txt"))
      == before
  })
}

test "a lone job's folder refuses a find, even the same debris" with scenarios {
  (job, limit) = (lone_job(6), 2)
  with_tool(() => {
    _ = run_command(command_for(job, limit))
    write_file("finds.txt", "net 300 480 6 6 6")
    expect run_command(finds_command(2))
      == refusal(2, "the folder has another job; to resume it, use {job_options(job, limit)}")
  })
}
