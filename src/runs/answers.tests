// What a run prints and saves when nothing goes wrong.
import server/scenarios { run_command, write_file }
import ../binomial
import ../job { Job }
import ../main {
  command_for, expect_finds_answer, expect_lone_answer, finds_command, job_options, three_finds,
  with_tool,
}
import ../samples { consumed_steps, lone_job }

test "any number of snapshots gives the plain answer, at the binomial cost" with scenarios {
  (job, limit) = (lone_job(each(1, 2, 11)), each(1, 2, 3, 1000))
  with_tool(() => {
    result = run_command("{command_for(job, limit)} -v")
    expect_lone_answer(job, result)
    expect consumed_steps(result.stderr) == List.filled_by(job.end_step(), step => step).reversed()
    cost = binomial.forward_steps(job.end_step(), limit)
    expect result.stderr.ends_with("forward steps in this run: {cost}\n")
  })
}

test "each option reaches the job, whatever its size" with scenarios {
  debris = lone_job(2, east: 1200.0, north: 700.0).debris
  seed: u64 = each(0, 0xfedc_ba98_7654_3210)
  job = Job { debris, grid: each(:coarse, :medium), drifters: 300, seed }
  with_tool(() => expect_lone_answer(job, run_command(command_for(job, 2))))
}

test "a finished job prints its map again, and consumes nothing" with scenarios {
  (job, limit) = (lone_job(5), 2)
  with_tool(() => {
    _ = run_command(command_for(job, limit))
    again = run_command("{command_for(job, limit)} -v")
    expect_lone_answer(job, again)
    expect consumed_steps(again.stderr) == []
  })
}

test "finds get their plain maps in one pass, which costs what was forecast" with scenarios {
  (limit, cost) = each((1, 52), (2, 22), (3, 17), (1000, 10))
  with_tool(() => {
    write_file("finds.txt", three_finds)
    result = run_command("{finds_command(limit)} -v")
    expect_finds_answer(three_finds, result)
    expect consumed_steps(result.stderr) == [10, 9, 8, 7, 6, 5, 4, 3]
    expect result.stderr.starts_with(
      "steps to trace: 8; snapshots at [0]; forward steps needed: {cost}\n"
    )
    expect result.stderr.ends_with("forward steps in this run: {cost}\n")
  })
}

test "a find that's as old as the model has the lone job's map, but for its title" with scenarios {
  with_tool(() => {
    write_file("finds.txt", "raft 620 380 12 1 2\nnet 300 480 9 9 9")
    lone = run_command("lone {job_options(lone_job(9), 2)}").stdout
    expect run_command(finds_command(3)).stdout
      .ends_with(lone.replace("Where", "net: where").replace(" was 2.25", " on day 2.25 was 2.25"))
  })
}

test "finished finds give their maps again, whatever their file's name and spacing" with scenarios {
  with_tool(() => {
    write_file("finds.txt", three_finds)
    _ = run_command(finds_command(2))
    scenarios.remove_file("sea/origins-raft.svg")
    write_file(
      "other.txt",
      "# the same\n" + three_finds.replace(" ", "\t0").replace("\n", "\r\n\n"),
    )
    again = run_command(finds_command(2).replace("finds.txt", "other.txt") + " -v")
    expect_finds_answer(three_finds, again)
    expect again.stderr.lines() == [
      "steps to trace: 0; snapshots at [0]; forward steps needed: 0",
      "finished; forward steps in this run: 0",
    ]
  })
}

test "the help warns that the origin may be outside the shading" with scenarios {
  with_tool(() => {
    expect run_command("--help").stdout
      .replace("\n", " ")
      .contains(
        "With few drifters, or a long trace, the origin may well lie outside the shaded area."
      )
  })
}
