import ./finds

fn job_of(debris: Debris) -> Job { Job { debris, grid: :coarse, drifters: 3, seed: 1 } }

fn finds_job(file: Str) -> Job {
  job_of(:finds(finds.parse(file) catch _ { panic("they're valid") }))
}

test "a file is only read for its own job, with finds or without" {
  jobs = [
    job_of(:lone(Lone { found: Point { x: 300.0, y: 480.0 }, steps: 9 })),
    finds_job("net 300 480 9 9 9"),
    finds_job("net 300 480 9 8 9"),
  ]

  state = ocean.Model(:coarse).start(1)
  for writer in jobs {
    (snapshot, traced) = (state_file(writer, 2, state), trace_file(writer, 2, Progress(writer)))
    limit = limit_file(writer, 5)
    expect job_in(snapshot) == (writer, 2) and job_in(traced) is none and job_in(limit) is none
    for reader in jobs {
      expect state_in(snapshot, reader) == if reader == writer { state } else { none }
      expect trace_in(traced, reader) == if reader == writer { Progress(writer) } else { none }
      expect state_in(traced, reader) is none and trace_in(snapshot, reader) is none
      expect limit_in(limit, reader) == if reader == writer { 5 } else { none }
      expect limit_in(snapshot, reader) is none and limit_in(traced, reader) is none
      expect state_in(limit, reader) is none and trace_in(limit, reader) is none
    }
  }
}
