// Plain models of a job's answer, which the runs of the real main are compared with.
import bytes
import xxh
import ./chart { Point }
import ./finds
import ./job { Job, Lone }
import ./origins { Origins }
import ./samples { lone_job, state_at, states_before }
import ./tally { Tally }
import ./trace { Trace }

pub fn lone_of(job: Job) -> Lone {
  :lone(lone) = job.debris else panic("the job has no finds")
  lone
}

// Traces a job with every state in memory, and so with no plan and no disk.
pub fn plain_trace(job: Job) -> Trace {
  states = states_before(job.end_step(), job.seed, job.grid)
  var traced = Trace(lone_of(job).found, job.drifters, job.end_step(), job.seed)
  for state in reverse states { traced.consume(state) }
  traced
}

// Traces a find by itself, afresh for each age, with no plan and no disk.
pub fn plain_map(find: finds.Find) -> Origins {
  var places = List<Point>()
  for age in find.youngest..=find.oldest {
    var traced = Trace(find.found, samples.drifters, find.step, samples.seed)
    for step in reverse find.step - age..find.step { traced.consume(state_at(step)) }
    places.extend(traced.drifters)
  }

  Origins.of_find(find, Tally.of(places))
}

// If this fails, earlier builds' folders can't be resumed. Raise the version in src/sealed.stet.
test "the arithmetic is the same as when this version's files were first saved" {
  places = plain_trace(lone_job(4)).drifters.map(drifter => (drifter.x, drifter.y))
  expect xxh.xxh64(bytes.encode(places)) == 18243799394036815661
}
