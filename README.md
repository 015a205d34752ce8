# backdrift

Traces drifting debris back to where it probably came from. That needs an ocean model's states from
last to first, and backdrift gets them with only a few snapshots on disk, by binomial checkpointing.
You can kill it at any moment. Run the same command again, and it plans afresh from the snapshots
that survived, and ends with the same map.

    stet build                # writes tmp/main
    tmp/main tmp/sea          # traces 90 days with 6 snapshots, in a second or two

It prints the map as text, with the likeliest places, and saves a picture as origins.svg in the
folder. This kills a longer job, and resumes it:

    timeout -s KILL 2 tmp/main tmp/year --steps 1460 --snapshots 5 --east 300 --north 480
    tmp/main tmp/year --steps 1460 --snapshots 5 --east 300 --north 480

The sea is invented: 1,440 by 960 km of wind-driven shallow water, in steps of six hours. `--help`
lists the options, and `--verbose` logs each snapshot and step. Fewer snapshots cost more calculation:

| Snapshots for 360 steps | 1 | 2 | 3 | 6 | 20 | 360 |
|-|-:|-:|-:|-:|-:|-:|
| Forward steps | 64,620 | 6,084 | 2,959 | 1,470 | 827 | 359 |

The folder has `snapshot-0`, which is the starting state, the other snapshots in numbered slots, and
`trace`, which is replaced and synced after each step. The exit code is 1 for a failed or damaged
file, 2 for a wrong option, folder or file of finds, and 3 if another run is using the folder.

## Changing the number of snapshots
Give another `--snapshots` when you resume, with finds or without. The run carries on from the step
that the trace had reached, plans with the new number, and gives the same maps.

    timeout -s KILL 2 tmp/main tmp/long --steps 1460 --snapshots 2
    timeout -s KILL 2 tmp/main tmp/long --steps 1460 --snapshots 12
    tmp/main tmp/long --steps 1460    # still has 12

A run without `--snapshots` uses the number that was given last, or 6 for a new job. A number counts as
given, at the latest, once its run has logged its forecast, the line that begins "steps to trace". By
then, any snapshots beyond it are gone. A changed number is kept in the folder's file `limit`. If
that's damaged, give `--snapshots` again. Any other difference in the job is refused, changes nothing,
and gives the folder's options with the number that it remembers.

## Many finds in one pass
`--finds FILE` takes the place of `--east`, `--north` and `--steps`. The file lists 1 to 100 finds, in
any order, with spaces or tabs between the words. Blank lines and those that begin with `#` are ignored.

    # NAME  EAST NORTH STEP YOUNGEST OLDEST
    net     300  480   100  40       100
    buoy-7  620  380   160  40       121

The net was found 100 steps after the starting state, having drifted for 40 to 100 steps. A name is
unique, and has 1 to 32 lowercase ASCII letters, digits or hyphens. The place has to be at sea, and
1 ≤ YOUNGEST ≤ OLDEST ≤ STEP ≤ a billion. Each find has `--drifters` drifters, and there can be ten
million in all.

    tmp/main tmp/beach --finds finds.txt

A find's map counts each drifter once at every age in its range. The reports are printed in the file's
order, and the pictures are saved as origins-NAME.svg. To resume, give the same finds in the same
order, with the same options but for `--snapshots`.

The pass consumes steps N − 1 down to L, where N is the latest STEP and L is the least STEP − OLDEST.
Once it pays, one snapshot is kept at L, so that the steps before it aren't repeated. Whatever the
ranges, the trace takes about 18 bytes for each drifter and 28 KB for each find, from the first step on.

## What's proved
- **The same map.** Whichever snapshots survived, and however many are allowed, every state and trace
  that a run saves is the one that an unbroken run of the job on the command line would have, bit for
  bit. So are the counts that each report and picture is drawn from. That's proved of a run that reads
  only right states and traces, and what's saved is proved to read back unchanged. So it carries from
  run to run, as long as any file that passes its checksum is one that backdrift saved, in a build
  with the same arithmetic.
- **A find's map is its own.** On the same terms, its counts are those of a job with just its place and
  `--steps STEP`, with each drifter counted exactly once at each age in its range. So they don't depend
  on kills or on the other finds. Each picture is saved under its find's name. Reading the finds from
  their file, and which square a place is in, are only tested.
- **Each step once.** A run consumes the steps one by one, downward from where its saved trace had
  got to. After each it saves the trace, with a sync, and it only succeeds by stopping at step 0,
  or with finds at L.
- **The number of snapshots.** Each file that the program makes is the trace, `limit`, a picture, or
  one snapshot that's written straight into a slot below the allowed number. So it never has more
  snapshot files than that, even half written. When the number changes, each snapshot that's found in
  a slot beyond it is discarded or moved down before the number is saved or a snapshot is taken.
  Finding them is only tested. Of the snapshots, the starting state alone begins as a draft, which is
  made after a call that clears earlier drafts, in a folder that was found empty. That the call leaves
  no draft, and the test for "empty", are only tested. Files that others put there aren't counted.
- **The number that was given last.** A run plans with the number on its command line, or else the one
  in `limit`, or if that's missing the one in the starting state, which is 6 unless another was given.
  A changed number is saved, with a sync, before the forecast is logged. `limit` is never removed or
  renamed, and only ever gets the command line's number. Both files' numbers read back unchanged.
  That clearing away drafts leaves `limit` alone, and that a starting state of finds isn't mistaken
  for one without, are only tested.
- **The starting state's file** is never removed, renamed or saved over. That clearing away drafts
  leaves it alone is only tested.
- **A snapshot, a trace or `limit` is only used** if it has this version's header, the right checksum
  and this job's options. The number of snapshots isn't one of those.
- **The cost.** Whichever snapshots survived, a new plan's forecast is no more than the binomial
  formula gives from the starting state alone. If L is above 0 and there are two snapshots or more,
  it's also no more than L plus the formula for the steps from L on, with one snapshot fewer. The same
  bound at L = 0, that a run then takes what was forecast, and that it keeps the survivors that help,
  are only tested. The count of forward steps that a run logs at its end is proved to be the number
  that it calculated.
- Saving a snapshot only succeeds if its write did. That a failure then stops the run is only tested.
- No drifter is lost or leaves the sea, and a map's tiles add up to the number of drifters, times
  the number of ages for a find.

The proofs stop at the calls of Stet's file library, so what a kill or a power cut leaves on the disk
is only tested. So is that a run finishes at all. The unbroken run that they compare with uses the
program's own arithmetic, so they don't say that the physics is right.

## What's checked as it runs
Each file's version, checksum and job are checked whenever it's read, and the model's state is checked
for instability after each stretch. It's proved that no drifter is moved by a state that fails that
check, but not that the model stays stable.

## What's tested
- **Across kills,** each step is still consumed once, and the map is the same as with every state in
  memory. This is tested with simulated kills, power cuts and disk errors, and with real kills.
- **The files on disk** never exceed the limit, counting one that's half written, and the starting
  state stays as it is. For jobs of five or six steps, with finds and without, the tests look after
  each operation, under every single simulated fault (with `--thorough`). They also cut the power at
  each change, and watch the real program by inotify.
- **The schedule** costs the least that an exhaustive search finds, up to 150 steps and 9 snapshots,
  and sampled splits of larger jobs are no cheaper. A kill repeats only the forward steps since the
  latest snapshot, and losing snapshots costs at most one more pass. If the trace is removed, the
  plan gives up as many of the latest snapshots as makes it cheapest. It doesn't try other choices.
  With L above 0, a run costs its forecast and keeps both bounds, for every L up to 70 steps and 6
  snapshots, but its schedule isn't always the cheapest.
- **Changing the number.** Under simulated faults, power cuts at each change and real kills, the folder
  remembers the old number or the new, the new once its forecast is logged, and keeps to the one that
  it remembers. A refused run changes nothing. After a change at any step of a 40-step job, the run
  costs its forecast, and a higher number never costs more. The snapshots that a lower one keeps
  aren't always the best choice.
- **Finds:** the file's rules and messages, the titles, that memory and the trace don't grow with a
  range, and a job of 100 finds and ten million drifters.
- **Older folders.** A job whose number never changes writes the same files as it always did. One that
  an older program left half done, with finds or without, resumes with its own number or another.
- **The version.** It has to be raised by hand when the arithmetic changes. To catch that, tests pin
  the results on every grid, for jobs of up to 800 steps, for a few steps near the billionth, and
  for one step of ten million drifters.
- The lock, the model's stability, the drifters' motion, and the drawing of the maps and their
  legends. slow/long.sh runs the model for years, with the built program's path in `PROGRAM`.

## Where things are
In src/, binomial and plan make the schedule, driver carries it out, and workspace, contents and
sealed keep the files. chart, ocean and trace are the simulation. finds reads the file of finds, batch
traces them together, and progress is either kind of trace. tally counts the drifters, and origins and
picture draw the maps. answer defines the unbroken run for the proofs.
