# Reviews

## 2027-01-09, of fd292dc
One small bug, in the pictures. No wrong map, lost step, panic or snapshot over the limit was found.

### Bug: a long title runs off the edge of its picture
- **Input:** `tmp/main tmp/beach --finds finds.txt`, where the file has the line
  `container-door 1100 600 401 41 121`. View origins-container-door.svg where `sans-serif` is
  DejaVu Sans, a common default on Linux. It was drawn here with librsvg.
- **Right answer:** the whole title, ending "was 10.25 to 30.25 days earlier". NOTES.md says that a
  title of over 110 characters is drawn smaller "so that it fits", and this one has 114.
- **What it did:** the picture ends at "30.25 day". The title is about 1,600 units wide, in a space of
  1,490. Titles of 111 and 134 characters were cut too, and one of 92 fitted. The text report is whole.

### For the owner to decide
README.md or NOTES.md names each of these, so none is counted as a bug.
1. **A job of late finds may never finish if it's killed often.** No snapshot is taken before step L,
   however many are allowed. `net 300 480 14600 1 40` with `--snapshots 50` takes 4 s unbroken. Killed
   after 2 s, five times over, it still had only its starting state and all 14,599 forward steps to go.
   Should spare slots be used on the way to L?
2. **Deleting `limit` brings back the first number, with no warning.** A job that began with 50 and was
   lowered to 3 had 19 snapshots on disk soon after `limit` was deleted and it was rerun. That could
   fill the disk that the number was lowered for. README.md doesn't warn against deleting it.
3. **A lower number can discard the snapshots that are worth most.** `--steps 1460 --snapshots 1460`,
   killed after its first step and resumed with 100, took 2,768 forward steps. With all but every 15th
   snapshot deleted by hand first, it took 1,416. Is up to one more forward pass acceptable?
4. **A damaged starting state ends the job, even a finished one.** With one byte cut from `snapshot-0`,
   the run says "use a new folder", though the trace is whole and the seed gives that state again.
5. **Every step saves every find, even when none is drifting.** With 100 finds of 100,000 drifters,
   each one step old, moving one of them from STEP 1 to STEP 100 took the run from 1.6 s to 12 s, and
   wrote the 183 MB trace 100 times. At that rate, finds a year apart would write about 270 GB.

### What was tried
- 846 random jobs, with finds and without, under 10,756 signals at random moments, with changing
  numbers of snapshots, and with snapshots removed, cut short, swapped or replaced. The maps, the
  pictures, the remembered number and the forecast were right each time, as was a find run alone.
- 1,260 kills, disk errors and full disks at chosen system calls of the built program, in new jobs
  and while a number was raised or lowered. Real power cuts weren't tried.
- Folders reached by a link, inside another job's, oddly named, in use, and moved or deleted in mid-run.
  Links in place of the job's files. Full and closed outputs, and the program piped into itself.
- Files of finds with CRLF, a byte order mark (refused at line 1), twin finds, huge numbers and places
  on the chart's edge. Ten million drifters, 2^63 − 1 snapshots, and forecasts for a billion steps.
- The model's stability, in over 8,000 short runs with different seeds or grids, and 160 runs of 6,000
  to a million steps. None blew up.
- The schedule's formulas with L above 0, against a search, up to 1,460 steps: at most 4% dearer.

### What's called proved
With these four slips together in a scratch copy, all 134 claims were still proved. README.md had called
each of the four things proved, or read that way, and now says that they're only tested.
- `Origins.of_find` gives a map no name, and for a late find an empty tally.
- `Workspace.discard` leaves the file in place if its slot is beyond the limit.
- `Job.first_step` gives 0 for finds, in place of L.
- `binomial.forward_steps` gives too high a cost.
