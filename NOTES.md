# Notes

## Open questions
SPEC.md is a short brief. These are the readings that were chosen.
- **Does the starting state count as one of the allowed snapshots?** Here it does, since it takes
  the same room on the disk. The state that's being worked on in memory doesn't, nor does the trace.
- **What does "exactly once" mean across a kill?** Here a step is consumed when the trace that
  includes it has been saved. A kill before that loses the attempt, and the next run makes it again.
- **May a resumed job have another number of snapshots?** Here it may not, though the map doesn't
  depend on that number. So if the disk fills up, the user has to free space or start again.
- **May a change to the arithmetic rely on someone raising the version?** Here it does, and tests
  catch the changes that they sample. Tying files to one build would catch them all, but no job
  could then be resumed after any upgrade.

## Rules that must always hold
1. The backward trace consumes every time step exactly once, from the last to the first.
2. There are never more snapshots on my disk than I allowed, counting one that's being written.
3. My starting state is never discarded.
4. I get the same map, byte for byte, however often the run is killed.
5. A run carries on from what survived, and repeats no more calculation than the binomial schedule
   needs.
6. A damaged file, or one from another job, never gets into my map.

## Other rules
- Step k runs from state k to state k + 1, and the trace crosses it with state k's currents.
- A folder belongs to one job. Other options, even another number of snapshots, are refused with a
  message that gives the original ones.
- A new job needs a folder that's missing or empty, apart from lost+found and the unfinished saves
  of Stet programs. A run clears abandoned saves out of its folder, whichever program left them.
- A snapshot that's damaged, missing or another job's is dropped and recomputed, even in mid-run. One
  that the disk fails to read stops the run, and is kept.
- A damaged starting state or trace stops the run, and is left as it is. Removing `trace` starts the
  backward trace over. Whole snapshots are then given up if their slots save more on later steps.
- Files from a version with other arithmetic count as damaged.
- A finished job keeps its starting state and its trace, and running it again gives the map again.
- A second run waits two seconds for the folder before it gives up.
- A model that blows up stops the run with a panic, and gives no map. It has blown up once a height
  isn't finite, or a current would cross a cell in one substep, at 17 m/s (22 on the fine grid).
- Ctrl-C and SIGTERM act as a kill does.
- A drifter stays put for any move that would take it out of the sea. Nothing washes ashore.
- Drifters gather a little along the shore, so the map overstates it: the nearest 5 km by about 15%
  after 90 days, or 40% on the coarse grid.
- A job has at most a billion steps, so that its cost fits in 64 bits, and ten million drifters,
  which take about 330 MB of memory.
