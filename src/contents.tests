import ./samples { finds_job, state_at }

test "a file is only read for its own job, with finds or without" {
  jobs = [samples.lone_job(9), finds_job("net 300 480 9 9 9"), finds_job("net 300 480 9 8 9")]
  state = state_at(0)
  for writer in jobs {
    (snapshot, traced) = (state_file(writer, 2, state), trace_file(writer, 2, Progress(writer)))
    limit = limit_file(writer, 5)
    expect job_in(snapshot) == (writer, 2) and job_in(traced) is none and job_in(limit) is none
    for reader in jobs {
      expect state_in(snapshot, reader) == if reader == writer { state } else { none }
      expect trace_in(traced, reader) == if reader == writer { Progress(writer) } else { none }
      expect state_in(traced, reader) is none and trace_in(snapshot, reader) is none
      expect limit_in(limit, reader) == if reader == writer { 5 } else { none }
      expect limit_in(snapshot, reader) is none and limit_in(traced, reader) is none
      expect state_in(limit, reader) is none and trace_in(limit, reader) is none
    }
  }
}
