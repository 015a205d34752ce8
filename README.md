# backdrift

backdrift works out where drifting debris probably came from. You tell it where the debris was found
and how long it drifted, and it follows the currents of an ocean model backward and draws a map of
likely origins. It needs little disk space, and you can kill it at any moment and resume it later.

The sea is invented. It's 1,440 by 960 km of wind-driven shallow water, with headlands and islands.

## Running it
These commands build the program, and trace debris that was found 300 km east and 480 km north of the
sea's southwest corner. The model moves in steps of six hours, so 360 steps go back 90 days.

```sh
stet build
tmp/main tmp/sea --east 300 --north 480 --steps 360
```

The run takes a second or two. It prints the map as text, with the likeliest places, and saves it as a
picture, tmp/sea/origins.svg. The folder tmp/sea holds all of this job's files, and each job needs a
folder of its own. `--help` lists the options and their defaults, and `--verbose` logs the run's work.

The exit code is 1 for a failed or damaged file, 2 for a wrong option, folder or file of finds, and 3
if another run is using the folder.

## How it works
**Drifters** are imaginary floats. The program releases 10,000 of them, or as many as `--drifters` says,
where the debris was found. It carries them backward through the currents a step at a time, with small
random nudges, and the map shows where they end.

**The trace** is the record of that backward journey. It says where the drifters are, and which step
they've reached. A step is *consumed* once the drifters have crossed it and the trace has been saved.

**A snapshot** is a saved copy of the model's state, which is its currents at one step. The drifters
need the states from last to first, but the model only runs forward. So the program keeps a few
snapshots, and calculates each state again from the nearest one before it. The first snapshot is the
*starting state*. A schedule called binomial checkpointing chooses the others. Each is a file in a
numbered *slot*, which is used again once its snapshot is no longer needed.

`--snapshots` says how many may be on disk, counting the starting state, and is 6 by default. Any number
gives the same map, but fewer cost more calculation:

| Snapshots for 360 steps | 1 | 2 | 3 | 6 | 20 | 360 |
|-|-:|-:|-:|-:|-:|-:|
| Forward steps | 64,620 | 6,084 | 2,959 | 1,470 | 827 | 359 |

Each run logs a *forecast* before it begins to calculate. That's the line that begins "steps to trace",
and it says how many forward steps are needed.

## Reading the map
The percentages are shares of the drifters that were traced, and not chances. With few drifters, or a
long trace, the origin may well lie outside the shaded area.

Drifters gather at the shore, so the map overstates it. On the coarse grid (`--grid coarse`), which is
the quickest and roughest of the model's three, that can decide a map. There's an example at the end of
"Many finds in one pass".

## Resuming a job
Run the same command again. It carries on from the trace, plans afresh from the snapshots that
survived, and ends with the same map. This kills a longer job after two seconds, and resumes it:

```sh
timeout -s KILL 2 tmp/main tmp/year --steps 1460 --snapshots 5
tmp/main tmp/year --steps 1460 --snapshots 5
```

You can give another `--snapshots` when you resume. The run plans with the new number, and a run without
the option uses the number that was given last. So the last of these runs still has 12:

```sh
timeout -s KILL 2 tmp/main tmp/long --steps 1460 --snapshots 2
timeout -s KILL 2 tmp/main tmp/long --steps 1460 --snapshots 12
tmp/main tmp/long --steps 1460
```

A number counts as given, at the latest, once its run has logged its forecast. By then, any snapshots
beyond it are gone. A lower number may cost up to one more forward pass than the best choice of
snapshots to keep would. A changed number is kept in the folder's file `limit`. **Deleting `limit`
silently brings back the job's first number of snapshots, even a larger one.**

Any other difference in the job is refused, and changes nothing. The message gives the folder's options,
with the number of snapshots that it remembers.

## Many finds in one pass
A *find* is a piece of debris with a name, a place, the step at which it was found, and a range of ages,
since you may not know just how long it drifted. `--finds FILE` traces up to 100 of them together, and
takes the place of `--east`, `--north` and `--steps`.

```sh
cat > tmp/finds.txt <<END
# NAME  EAST NORTH STEP YOUNGEST OLDEST
net     300  480   100  40       100
buoy-7  620  380   160  40       121
END
tmp/main tmp/beach --finds tmp/finds.txt
```

The net was found 100 steps after the starting state, having drifted for 40 to 100 steps. A find's map
counts each of its drifters once at every age in its range. The maps are printed as reports in the
file's order, and the pictures are saved as origins-NAME.svg. To resume, give the same finds in the
same order, with the same options but for `--snapshots`.

The file lists 1 to 100 finds, in any order, with spaces or tabs between the words. Blank lines and
those that begin with `#` are ignored. A name is unique, and has 1 to 32 lowercase ASCII letters, digits
or hyphens. The place has to be at sea, and 1 ≤ YOUNGEST ≤ OLDEST ≤ STEP ≤ a billion. Each find has
`--drifters` drifters, and there can be ten million in all.

**L** is the earliest step that any of the finds may have drifted through, which is the least
STEP − OLDEST. The job consumes the steps from just before the latest STEP down to L. No drifter needs
the steps before L, but the model has to run through them. So once it pays, one snapshot is kept at L,
and they aren't repeated.

With three snapshots or more, the model also saves a snapshot every 500 steps on its way to L, so a kill
there repeats at most 500 forward steps. Such a snapshot is a *waypoint*. It counts toward the number
of snapshots, takes the place of the waypoint before it, and adds no forward steps. With one or two
snapshots, a run that's killed on its way to L starts over, and so does one that's resumed with so few.

For this find, the shore decides the map. The coarse grid puts nearly all of the drifters beside an
island, and the default grid puts its likeliest square about 180 km away:

```sh
echo 'a 1030 370 360 120 120' > tmp/shore.txt
tmp/main tmp/shore-coarse --finds tmp/shore.txt --grid coarse
tmp/main tmp/shore-medium --finds tmp/shore.txt
```

## The job's folder
A new job needs a folder that's empty, or that doesn't exist yet. After that you can keep what you like
in it, but for these names, which a run may delete or replace:

| Name | What it is |
|-|-|
| `snapshot-K`, where K is below the job's number of steps, or its latest STEP with finds | The snapshot in slot K. K is in plain digits, with no leading zero. `snapshot-0`, the starting state, is written once, and then kept |
| `trace` | The backward trace |
| `limit` | A changed number of snapshots |
| `origins.svg`, or with finds `origins-NAME.svg` for each of the job's finds | A picture |
| `.*.saving~` | A draft, or unfinished save, which is deleted whichever program left it |
| `tmp-A-B-C-D`, where A to D are numbers | The same, if it's a Stet program's temporary file |

Anything else is yours, such as `snapshot-40` or `snapshot-20270109` in a job of 40 steps. It isn't
used, moved or deleted, and doesn't stop a resumed run.

**Leave room for more than the snapshots.** The trace takes about 18 bytes for each drifter and 28 KB for
each find, from the first step on, whatever the ranges of ages. It's replaced and synced after each
step, and is on disk twice while it's saved. Even a finished job needs room to save its pictures before
it prints its reports.

**If a file goes bad,** what to do depends on the file:
- A snapshot that's damaged or missing is calculated again, but one that the disk can't read stops the
  run. Any but `snapshot-0` is safe to delete.
- If `snapshot-0` is damaged, the job needs a new folder.
- A damaged `trace` stops the run. Delete it, and the backward trace starts over.
- If `limit` is damaged, give `--snapshots` again.

## What's proved
`stet prove` proves these rules for every input. They're about the calls that the program makes to
Stet's file library, apart from the one that clears away drafts. They compare a run with an unbroken
one that uses the same arithmetic. The section "What's only tested" says where each of them stops.

- **The same map.** Whichever snapshots survived, and however many are allowed, a run saves the same
  states and traces as an unbroken run, bit for bit, and draws its maps from the same counts. What's
  saved reads back unchanged. This assumes that any file that passes its checksum was saved by
  backdrift, in a build with the same arithmetic.
- **A find's counts are its own.** On the same assumption, its drifters move as in a job with just its
  place and `--steps STEP`, and each is counted exactly once at each age in its range. So the counts
  don't depend on kills or on the other finds.
- **No drifter is lost** or leaves the sea. The counts add up to the number of drifters, times the
  number of ages for a find.
- **Each step once.** A run consumes the steps one by one, downward from where its saved trace had
  got to, and saves and syncs the trace after each. It only succeeds once it has consumed every step
  that its maps need.
- **The number of snapshots.** Once it has the starting state, a run only writes snapshots into the slots
  that its number allows, with no temporary copies. So from then on, a job whose number is never lowered
  never has too many, even half written. After a lower number, a run asks for each extra snapshot that
  it finds to be discarded or moved, before it saves that number or takes a snapshot.
- **The number that was given last.** A run plans with the number on its command line, or else the one
  in `limit`. If there's no `limit`, it uses the number in the starting state's file, which is 6 by
  default. A changed number is saved and synced before the forecast is logged. `limit` is never removed
  or renamed, and only ever gets a number from the command line. That number reads back unchanged, and
  so does the one that a job without finds began with.
- **The starting state's file** is never removed, renamed or saved over.
- **Your own files.** A run only removes or moves `snapshot-K` with K below the job's number of steps. It
  only writes those, `trace`, `limit`, and pictures whose names have the form `origins.svg` or
  `origins-NAME.svg`.
- **A snapshot, a trace or `limit` is only used** if it has this version's header, the right checksum
  and this job's options. The number of snapshots isn't one of those.
- **The cost.** Whichever snapshots survived, the forecast is no more than the program's formula gives
  from the starting state alone. If L is above 0 and there are two snapshots or more, it's also no
  more than L plus the formula for the steps from L on, with one snapshot fewer. The count of forward
  steps at the end of the log is the number that the run calculated.
- **The way to L.** With three snapshots or more, the model is never over 500 steps past the state that
  it has just saved or loaded, until it gets to L.
- **Saving a snapshot** only succeeds if its write did.

## What's checked as it runs
Each file's version, checksum and job are checked whenever it's read. The model's state is checked for
instability each time that it has run forward, and no drifter is moved by a state that fails that
check. That last part is proved.

## What's only tested
None of this section is proved. `stet test --thorough --scripts` runs the tests.

### Where the proved rules stop
- **The disk.** The proofs don't say what a kill or a power cut leaves behind, or that a run finishes
  at all. They don't count files that others put in the folder.
- **The physics.** They don't say that the model stays stable, or that the currents and the drifters'
  motion are right. slow/long.sh runs the model for years, with the built program's path in `PROGRAM`.
- **Reading and drawing.** Tests cover reading the file of finds, working out which tile of the map a
  place is in, and turning the counts into reports and pictures, each with the right find's counts,
  name and title.
- **Each step once.** Tests show that a job of finds goes no further back than L.
- **The number of snapshots.** Tests show that all the extra snapshots are found after a lower number,
  that their files really go, and that the number that a job of finds began with reads back.
- **Drafts.** Unlike the other snapshots, the starting state is first written as a draft, in an empty
  folder. Tests cover the check for "empty". They also show that a run clears away all old drafts, and
  leaves the starting state, `limit` and your own files alone when it does. Stet's library picks the
  drafts out, and their two names in the table above were found by trial.
- **Your own files.** Tests show that a picture's NAME is one of the job's finds, and that a resumed run
  goes just as it would without your files.
- **The cost.** Tests show that the formula gives the binomial minimum, that a run takes what was
  forecast, and that it keeps the survivors that help.
- **The way to L.** Tests show that the saved state survives a kill, and that the next run carries on
  from it.
- **Saving a snapshot.** Tests show that a failed write stops the run.

### What the tests try
- **Across kills,** each step is still consumed once, and the map is the same as with every state in
  memory. This is tested with simulated kills, power cuts and disk errors, and with real kills.
- **The files on disk** never exceed the limit, counting one that's half written, and the starting
  state stays as it is. For jobs of five or six steps, with finds and without, the tests look after
  each operation, under every single simulated fault (with `--thorough`). They also cut the power at
  each change, and watch the real program by inotify.
- **The schedule** costs the least that an exhaustive search finds, up to 150 steps and 9 snapshots,
  and sampled splits of larger jobs are no cheaper. A kill repeats only the forward steps since the
  latest snapshot, and losing snapshots costs at most one more pass. If the trace is removed, the
  plan gives up as many of the latest snapshots as makes it cheapest. It doesn't try other choices.
  With L above 0, a run costs its forecast and keeps both bounds, for every L up to 70 steps and 6
  snapshots, but its schedule isn't always the cheapest.
- **Waypoints.** A run that's stopped at any change on its way to L, or really killed there, repeats at
  most 500 steps. Resumed with any number, it costs its forecast. An unbroken run costs nothing more.
- **Changing the number.** Under simulated faults, power cuts at each change and real kills, the folder
  remembers the old number or the new, the new once its forecast is logged, and keeps to the one that
  it remembers. A refused run changes nothing. After a change at any step of a 40-step job, the run
  costs its forecast, and a higher number never costs more. The snapshots that a lower one keeps
  aren't always the best choice.
- **Finds.** Tests cover the file's rules and messages, the titles, and a job of 100 finds and ten million
  drifters. They also show that memory and the trace don't grow with a range of ages.
- **A picture's text** is whole, and no line of it covers another, for drawn names, steps and places, the
  longest titles and places along each edge. That goes by the widths of DejaVu Sans's characters.
- **Older folders.** A job whose number never changes writes the same starting state and trace as it
  always did. One that an older program left half done, with finds or without, resumes with its own
  number or another, to the same maps but for the legend's words and the places of a picture's text.
- **The version** in each file has to be raised by hand when the arithmetic changes. To catch that, tests
  pin the results on every grid, for jobs of up to 800 steps, for a few steps near the billionth, and
  for one step of ten million drifters.
- **The lock** keeps a second run out of a folder that's in use.

## Where things are
The code is in src/, where the number of snapshots is called the limit. NOTES.md has the rules that
must always hold, and some finer points of behavior.

| Modules | What they do |
|-|-|
| main, job | They read the command line into a job. main ends with the rules about files |
| binomial, plan, driver | The first two make the schedule, and driver carries it out |
| workspace, contents, sealed | They keep the folder, lay out its files, and add their checksums |
| chart, ocean, trace | They are the geography, the model and the drifters |
| finds, batch, progress | They read the finds and trace them together. progress is either kind of trace |
| tiling, tally, origins, picture | They count the drifters by tile, and draw the reports and the pictures |
| answer | It defines the unbroken run for the proofs |

A module's tests are beside it, and share the jobs and states in samples.tests. Those in src/runs/ run
the whole program on a simulated machine, with the helpers in main.tests and the plain models in
plain.tests. The scripts in test/ run the built program, and each has one subject.
