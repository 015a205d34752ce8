# Notes

## Open questions
SPEC.md is a short brief. These are the readings that were chosen.
- **Does the starting state count as one of the allowed snapshots?** Here it does, since it takes
  the same room on the disk. The state that's being worked on in memory doesn't, nor does the trace.
- **What does "exactly once" mean across a kill?** Here a step is consumed when the trace that
  includes it has been saved. A kill before that loses the attempt, and the next run makes it again.

## Rules that must always hold
1. The backward trace consumes every time step exactly once, from the last to the first.
2. There are never more snapshots on my disk than I allowed, counting one that's being written.
3. My starting state is never discarded.
4. I get the same map, byte for byte, however often the run is killed.
5. A run carries on from what survived, and repeats no more calculation than the binomial schedule
   needs.
6. A damaged file, or one from another job, never gets into my map.
