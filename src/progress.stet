// How far a job's backward trace has got, whichever kind of debris it's for.
import ./answer { is_right_state, is_right_trace }
import ./batch { Batch }
import ./binomial { Step }
import ./job { Job }
import ./ocean { Ocean }
import ./origins { Origins }
import ./trace { Trace }

pub type Progress = lone(Trace) | finds(Batch)

pub fn Progress.new(job: Job) -> Progress {
  claim result.remaining() == job.end_step() and is_right_trace(job, result)

  match job.debris {
    :lone(lone) => :lone(Trace(lone.found, job.drifters, lone.steps, job.seed))
    :finds(finds) => :finds(Batch(finds, job.drifters, job.seed))
  }
}

// The steps from this one on have been consumed.
pub fn Progress.remaining(self) -> Step {
  match self {
    :lone(traced) => traced.remaining
    :finds(batch) => batch.remaining
  }
}

pub fn Progress.consume(edit self, state: Ocean) {
  proved require state.step == @remaining() - 1
  claim @remaining() == state.step
  claim every job: Job {
    if is_right_trace(job, old self) and is_right_state(job, state) { is_right_trace(job, self) }
  }

  match edit self {
    :lone(traced) => traced.consume(state)
    :finds(batch) => batch.consume(state)
  }
}

// Returns a finished job's maps, in the order of its finds.
pub fn Progress.maps(self, job: Job) -> List<Origins> {
  claim if is_right_trace(job, self) and @remaining() == job.first_step() {
    answer.are_right_maps(job, result)
  }

  match self {
    :lone(traced) => {
      :lone(lone) = job.debris else panic("the trace is this job's")
      [Origins.of_drifters(lone.found, lone.steps, traced.drifters)]
    }
    :finds(batch) => batch.tracks.map(track => Origins.of_find(track.find, track.tally))
  }
}
