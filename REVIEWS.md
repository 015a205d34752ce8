# Reviews

## 2027-01-09, of fd292dc
One small bug, in the pictures. No wrong map, lost step, panic or snapshot over the limit was found.

### Bug: a long title runs off the edge of its picture
- **Input:** `tmp/main tmp/beach --finds finds.txt`, where the file has the line
  `container-door 1100 600 401 41 121`. View origins-container-door.svg where `sans-serif` is
  DejaVu Sans, a common default on Linux. It was drawn here with librsvg.
- **Right answer:** the whole title, ending "was 10.25 to 30.25 days earlier". NOTES.md says that a
  title of over 110 characters is drawn smaller "so that it fits", and this one has 114.
- **What it did:** the picture ends at "30.25 day". The title is about 1,600 units wide, in a space of
  1,490. Titles of 111 and 134 characters were cut too, and one of 92 fitted. The text report is whole.

### For the owner to decide
README.md or NOTES.md names each of these, so none is counted as a bug.
1. **A job of late finds may never finish if it's killed often.** No snapshot is taken before step L,
   however many are allowed. `net 300 480 14600 1 40` with `--snapshots 50` takes 4 s unbroken. Killed
   after 2 s, five times over, it still had only its starting state and all 14,599 forward steps to go.
   Should spare slots be used on the way to L?
2. **Deleting `limit` brings back the first number, with no warning.** A job that began with 50 and was
   lowered to 3 had 19 snapshots on disk soon after `limit` was deleted and it was rerun. That could
   fill the disk that the number was lowered for. README.md doesn't warn against deleting it.
3. **A lower number can discard the snapshots that are worth most.** `--steps 1460 --snapshots 1460`,
   killed after its first step and resumed with 100, took 2,768 forward steps. With all but every 15th
   snapshot deleted by hand first, it took 1,416. Is up to one more forward pass acceptable?
4. **A damaged starting state ends the job, even a finished one.** With one byte cut from `snapshot-0`,
   the run says "use a new folder", though the trace is whole and the seed gives that state again.
5. **Every step saves every find, even when none is drifting.** With 100 finds of 100,000 drifters,
   each one step old, moving one of them from STEP 1 to STEP 100 took the run from 1.6 s to 12 s, and
   wrote the 183 MB trace 100 times. At that rate, finds a year apart would write about 270 GB.

### What was tried
- 846 random jobs, with finds and without, under 10,756 signals at random moments, with changing
  numbers of snapshots, and with snapshots removed, cut short, swapped or replaced. The maps, the
  pictures, the remembered number and the forecast were right each time, as was a find run alone.
- 1,260 kills, disk errors and full disks at chosen system calls of the built program, in new jobs
  and while a number was raised or lowered. Real power cuts weren't tried.
- Folders reached by a link, inside another job's, oddly named, in use, and moved or deleted in mid-run.
  Links in place of the job's files. Full and closed outputs, and the program piped into itself.
- Files of finds with CRLF, a byte order mark (refused at line 1), twin finds, huge numbers and places
  on the chart's edge. Ten million drifters, 2^63 − 1 snapshots, and forecasts for a billion steps.
- The model's stability, in over 8,000 short runs with different seeds or grids, and 160 runs of 6,000
  to a million steps. None blew up.
- The schedule's formulas with L above 0, against a search, up to 1,460 steps: at most 4% dearer.

### What's called proved
With these four slips together in a scratch copy, all 134 claims were still proved. README.md had called
each of the four things proved, or read that way, and now says that they're only tested.
- `Origins.of_find` gives a map no name, and for a late find an empty tally.
- `Workspace.discard` leaves the file in place if its slot is beyond the limit.
- `Job.first_step` gives 0 for finds, in place of L.
- `binomial.forward_steps` gives too high a cost.

## 2027-01-09, of 16e9332
A second look at the same code, where the review above didn't go. One cosmetic bug, again in the
pictures. No wrong count, lost step, panic or snapshot over the limit was found.

### Bug: the label "found" is drawn over the title, for a find on the north shore
- **Input:** `tmp/main tmp/north --east 895 --north 959 --steps 40`, and view origins.svg. It was drawn
  here with librsvg, in DejaVu Sans.
- **Right answer:** a title and a label that can both be read. The place is at sea, and a shore is
  where debris tends to be found.
- **What it did:** "found" covers most of "days" in "was 10 days earlier". With `--east 700` it covers
  "north". At `--north 950` they're just clear of each other. The text report is whole.

### For the owner to decide
Each of these is documented or could fairly be meant, so none is counted as a bug.
1. **A user's file is deleted if its name is `snapshot-` and any plain number.** In a finished job's
   folder, `cp origins.svg snapshot-20270109` and a rerun removed the copy, with "discarding slot
   20270109, which is damaged or no longer needed". The job only ever had 6 slots. A subfolder of that
   name, as for a dated backup, is kept, but stops the run with "it's a folder". Should README.md
   reserve those names, or should a run leave such files alone?
2. **One unreadable snapshot stops the job, even if it isn't wanted.** With 12 snapshots on disk and
   every read of `snapshot-9` failing, `--snapshots 3` and then `--snapshots 1` each discarded good
   snapshots, stopped with "the system reported an error", and left the number at 12. The message names
   the file, but doesn't say that it's safe to delete. An unreadable `limit` stops a run that has
   `--snapshots` too. Should a file that's about to be discarded or replaced have to be readable?
3. **The legend's chances are too high when the drifters are few or far apart.** They're shares of the
   drifters that were traced, and `--help` only says that more make a smoother map. With
   `--drifters 100`, the picture's whole "100%" area held 25% of 90,000 further drifters of the same
   job, and with 1,000 it held 86%. The default job is close, at 49, 79, 94 and 99%, but with
   `--steps 1460` the four bands held 42, 79, 94 and 94%. Should the map or README.md say so?
4. **On the coarse grid, the shore can decide a map.** NOTES.md's 40% is an average. The find
   `a 1030 370 360 120 120` with `--grid coarse` ends with 39% of its drifters within 5 km of the
   shore, and gives 98% to two squares at the island. The other two grids put none that near, and
   agree on a square 180 km away. With finds spread evenly over the sea, the tile at 970 east, 370
   north got about three times its share on the coarse grid. Is that "gather a little"?
5. **Saving needs room that README.md doesn't mention.** The trace is on disk twice while it's saved: a
   kill left 329 MB for a trace of 180 MB. And on a full disk, a finished job prints no report, since
   it first saves its picture again, though the one that's there is the same.

### What was tried
- The reports and the pictures' tiles of 150 random jobs, against ones worked out in Python from the
  saved drifters. All agreed. Finds all over the sea on each grid, and traces of five years.
- 300 folders of killed jobs from a build of 4288bb8, with finds and without, resumed with no number and
  with another. The maps were the same, and with no number so was the log. The two builds are as fast.
- The same job in a development build and under valgrind, on each grid: the same bytes.
- Each kind of saved file in each other's place, between a lone job and a find with the same debris.
  Each of the 56 was refused, or was recomputed and gave the right map.
- Systems that lack openat2, renameat2, links, statx, attributes or flock, by injected errors, as were
  the disk errors above. Without flock it stops, and otherwise the map is the same.
- Finds from a terminal, a late named pipe, a deleted file and a writer that paused for 70 s. A slow
  reader of the reports, and 975 stops and continues in one run.
- Odd and repeated options, paths with `..` or invalid UTF-8, and a deleted working folder.
- Resuming with 57,000 snapshots on disk, and memory when resuming ten million drifters (380 MiB at
  most) and over 100,000 steps (no growth).
- In a Python copy of the formula with L above 0, one more snapshot never costs a new job more, for
  every L in jobs of under 200, 360 and 1,460 steps, up to 14 snapshots.
- Not tried: real power cuts, real network or FAT disks, and a user other than root.
