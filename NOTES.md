# Notes

## Open questions
None.

## Rules that must always hold
1. The backward trace consumes every time step exactly once, from the last to the first. With finds,
   those are the steps from N − 1 down to L, where N is the latest STEP and L the least STEP − OLDEST.
2. With any finds or none, there are never more snapshots on my disk than I allowed, counting one
   that's being written. So a lower number is only remembered once the snapshots beyond it are gone,
   and a higher one is remembered before it's used.
3. My starting state is never discarded.
4. I get the same maps, byte for byte, however often the run is killed, and whichever numbers of
   snapshots their runs were given.
5. A run carries on from what survived, and repeats no more calculation than the binomial schedule
   needs. With finds, that's no more than a job of N steps takes, nor, with two snapshots or more,
   than L plus a job of N − L steps with one snapshot fewer. A lower number of snapshots may cost up
   to one more forward pass than the best choice of survivors would.
6. A damaged file, or one from another job, never gets into my map.
7. A find's map is the same, byte for byte, whatever other finds share its job.
8. However often the run is killed, each of a find's drifters is counted exactly once at each age in
   its range.
9. The number of snapshots that I gave last stays in force, however often the run is killed, until I
   give another. It counts as given, at the latest, once its run has logged its forecast.
10. A run leaves my own files alone, unless README.md reserves their names.
11. With three snapshots or more, a kill on the way to L repeats at most 500 forward steps, and rule 2
    still holds.

## Other rules
- Step k runs from state k to state k + 1, and the trace crosses it with state k's currents.
- The starting state counts as one of the allowed snapshots. The state that's being worked on in
  memory doesn't, nor does the trace.
- A step is consumed when the trace that includes it has been saved. A kill before that loses the
  attempt, and the next run makes it again.
- A find's drifters move as those of a job with its place and `--steps STEP` do. They have age A once
  step STEP − A has been consumed. Steps in which no find drifts are consumed too.
- Memory and disk use don't grow with the width of a find's range. Each step saves every find's
  drifters and counts, whether or not it's drifting then.
- A waypoint is in the forecast's list of snapshots, and `--verbose` logs it like any other. It's kept
  until the next snapshot is whole, even if that's far beyond L, or else until step L is consumed.
- Snapshots aren't synced, so a power cut may lose them, waypoints too. The 500 steps are for kills.
- A title that wouldn't fit its picture in DejaVu Sans is drawn smaller, down to the size of the other
  text. If that isn't enough, it takes two lines.
- The label "found" is centered above its mark. It's below it within 42 km of the north edge, and moves
  east within 32 km of the west edge.
- A file of finds that breaks a rule or can't be read is refused before anything is made or changed.
  Its numbers are digits alone, with no sign, and may begin with zeros. A comment needn't be UTF-8.
  It may be a pipe. It can't be in a new job's folder, which has to be empty.
- The 101st find is a bad line. Too many drifters in all is no line's fault, so it's only reported
  once every line has passed.
- A folder belongs to one job. Other options are refused with a message that gives the original ones,
  the number of snapshots that the folder remembers, and each original find on a line of its own. The
  finds and their order are part of the job, but their file's name, spacing and comments aren't, and
  nor is the number of snapshots.
- A run that's refused, or that finds the starting state or the trace damaged, doesn't change the
  number of snapshots.
- With a lower number, a run keeps the earliest snapshots that fit, but no waypoint if the number is
  one or two. With any new number, it then gives up as many of the latest as makes its plan cheapest.
  It doesn't try other choices.
- A changed number is remembered in the file `limit`, which isn't a snapshot. Without that file, the
  number is the one that the job began with. If it's damaged or another job's, a run without
  `--snapshots` stops, a run with it replaces the file, and a refusal gives no number.
- A new job needs a folder that's missing or empty, apart from lost+found and the unfinished saves
  of Stet programs. A run clears abandoned saves out of its folder, whichever program left them.
- A snapshot that's damaged, missing or another job's is dropped and recomputed, even in mid-run. One
  that the disk fails to read stops the run, and is kept.
- A damaged starting state or trace stops the run, and is left as it is. Removing `trace` starts the
  backward trace over. Whole snapshots are then given up if their slots save more on later steps.
- Files from a version with other arithmetic count as damaged. The version is raised by hand.
- A finished job keeps its starting state, its trace and its pictures, and running it again gives the
  maps again.
- A second run waits two seconds for the folder before it gives up.
- A model that blows up stops the run with a panic, and gives no map. It has blown up once a height
  isn't finite, or a current would cross a cell in one substep, at 17 m/s (22 on the fine grid).
- Ctrl-C and SIGTERM act as a kill does.
- A drifter stays put for any move that would take it out of the sea. Nothing washes ashore.
- Drifters gather a little along the shore, so the map overstates it: the nearest 5 km by about 15%
  after 90 days, or 40% on the coarse grid.
- A job has at most a billion steps, so that its cost fits in 64 bits, and ten million drifters
  in all, which take 330 to 380 MB of memory.
