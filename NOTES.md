# Notes

## Rules that must always hold
1. The backward trace consumes every time step exactly once, from the last to the first. With finds,
   those are the steps from N − 1 down to L, where N is the latest STEP and L the least STEP − OLDEST.
   However often the run is killed, each of a find's drifters is counted exactly once at each age in
   its range.
2. There are never more snapshots on my disk than I allowed, counting waypoints and one that's being
   written. So a lower number is only remembered once the snapshots beyond it are gone, and a higher
   one is remembered before it's used.
3. My starting state is never discarded.
4. I get the same map, byte for byte, however often the run is killed, whichever numbers of snapshots
   its runs were given, and whatever other finds share its job.
5. A run carries on from what survived, and repeats no more calculation than the binomial schedule
   needs. With finds, that's no more than a job of N steps takes, nor, with two snapshots or more,
   than L plus a job of N − L steps with one snapshot fewer. With three snapshots or more, a kill on
   the way to L repeats at most 500 forward steps. A lower number of snapshots may cost up to one more
   forward pass than the best choice of survivors would.
6. A damaged file, or one from another job, never gets into my map.
7. The number of snapshots that I gave last stays in force, however often the run is killed, until I
   give another. It counts as given, at the latest, once its run has logged its forecast.
8. A run leaves my own files alone, unless README.md reserves their names.

## Other rules
### Steps and drifters
- Step k runs from state k to state k + 1, and the trace crosses it with state k's currents. A find's
  drifters have age A once step STEP − A has been consumed.
- Steps in which no find drifts are consumed too, and each step saves every find's drifters and counts.
- A drifter stays put for any move that would take it out of the sea, so nothing washes ashore. After
  90 days, the map overstates the 5 km nearest the shore by about 15% on average, or 40% on the coarse
  grid.
- A model that blows up stops the run with a panic, and gives no map. It has blown up once a height
  isn't finite, or a current would cross a cell in one substep, at 17 m/s (22 on the fine grid).
- A job without finds also has at most a billion steps, so that its cost fits in 64 bits, and ten
  million drifters. That many take 330 to 380 MB of memory, with finds or without.

### Snapshots
- The state that's being worked on in memory doesn't count as a snapshot, nor does the trace or `limit`.
- A waypoint is in the forecast's list of snapshots, and `--verbose` logs it like any other. It's kept
  until the next snapshot is whole, even if that's far beyond L, or else until step L is consumed.
- Snapshots aren't synced, so a power cut may lose them, waypoints too. The 500 steps are for kills.
- With a lower number, a run keeps the earliest snapshots that fit. With any new number, or once `trace`
  is removed, it then gives up as many of the latest as makes its plan cheapest.
- Ctrl-C and SIGTERM act as a kill does.

### The folder
- A folder counts as empty if it has only lost+found and the unfinished saves of Stet programs.
- A second run waits two seconds for the folder before it gives up.
- The name, spacing and comments of a file of finds aren't part of the job. The message that refuses
  another job gives each original find on a line of its own, and no number of snapshots if `limit` is
  damaged.
- A file that's another job's, or from a version with other arithmetic, counts as damaged. A snapshot
  that's damaged or lost in mid-run is calculated again too.
- A run that stops at a damaged starting state, trace or `limit`, or at a snapshot that can't be read,
  keeps that file. If it stops before its forecast for that reason, its number isn't remembered.
- A finished job keeps its starting state, its trace and its pictures, and running it again gives the
  maps again.

### The file of finds
- One that breaks a rule or can't be read is refused before anything is made or changed. The 101st find
  is a bad line. Too many drifters in all is no line's fault, so it's only reported once every line has
  passed.
- Its numbers are digits alone, with no sign, and may begin with zeros. A comment needn't be UTF-8.
- It may be a pipe. It can't be in a new job's folder, which has to be empty.

### Pictures
- A title that wouldn't fit its picture in DejaVu Sans is drawn smaller, down to the size of the other
  text. If that isn't enough, it takes two lines.
- The label "found" is centered above its mark. It's below it within 42 km of the north edge, and moves
  east within 32 km of the west edge.
