// How far a job's backward trace has got, whichever kind of debris it's for.
import ./batch { Batch }
import ./binomial { Step }
import ./job { Job }
import ./ocean { Ocean }
import ./origins { Origins }
import ./trace { Trace }

pub type Progress = lone(Trace) | finds(Batch)

pub fn Progress.new(job: Job) -> Progress {
  claim result.remaining() == job.end_step()

  match job.debris {
    :lone(lone) => :lone(Trace(lone.found, job.drifters, lone.steps, job.seed))
    :finds(finds) => :finds(Batch(finds, job.drifters, job.seed))
  }
}

// The steps from this one on have been consumed.
pub fn Progress.remaining(self) -> Step {
  match self {
    :lone(traced) => traced.remaining
    :finds(batch) => batch.remaining
  }
}

pub fn Progress.consume(edit self, state: Ocean) {
  proved require state.step == @remaining() - 1
  claim @remaining() == state.step

  match edit self {
    :lone(traced) => traced.consume(state)
    :finds(batch) => batch.consume(state)
  }
}

// Returns a finished job's maps, in the order of its finds.
pub fn Progress.maps(self, job: Job) -> List<Origins> {
  match self {
    :lone(traced) => {
      :lone(lone) = job.debris else panic("the trace is this job's")
      [Origins.of_drifters(lone.found, lone.steps, traced.drifters)]
    }
    :finds(batch) => batch.tracks.map(track => Origins.of_find(track.find, track.tally))
  }
}
