# backdrift

Traces drifting debris back to where it probably came from. That needs an ocean model's states from
last to first, and backdrift gets them with only a few snapshots on disk, by binomial checkpointing.
You can kill it at any moment. Run the same command again, and it plans afresh from the snapshots
that survived, and ends with the same map.

    stet build                # writes tmp/main
    tmp/main tmp/sea          # traces 90 days with 6 snapshots, in a second or two

It prints the map as text, with the likeliest places, and saves a picture as origins.svg in the
folder. The percentages are shares of the drifters that were traced, and not chances. With few drifters,
or a long trace, the origin may well lie outside the shaded area.

This kills a longer job, and resumes it:

    timeout -s KILL 2 tmp/main tmp/year --steps 1460 --snapshots 5 --east 300 --north 480
    tmp/main tmp/year --steps 1460 --snapshots 5 --east 300 --north 480

The sea is invented: 1,440 by 960 km of wind-driven shallow water, in steps of six hours. `--help`
lists the options, and `--verbose` logs each snapshot and step. Fewer snapshots cost more calculation:

| Snapshots for 360 steps | 1 | 2 | 3 | 6 | 20 | 360 |
|-|-:|-:|-:|-:|-:|-:|
| Forward steps | 64,620 | 6,084 | 2,959 | 1,470 | 827 | 359 |

The folder has `snapshot-0`, which is the starting state, the other snapshots in numbered slots, and
`trace`, which is replaced and synced after each step. The exit code is 1 for a failed or damaged
file, 2 for a wrong option, folder or file of finds, and 3 if another run is using the folder.

## Your own files in the folder
A new job needs an empty folder. After that you can keep what you like in it, but for these names, which
a run may delete or replace:

| Name | What it is |
|-|-|
| `snapshot-K`, where K is below the job's number of steps, or its latest STEP with finds | A snapshot. K is in plain digits, with no leading zero. `snapshot-0` is written once, and then kept |
| `trace` | The backward trace |
| `limit` | A changed number of snapshots |
| `origins.svg`, or with finds `origins-NAME.svg` for each of the job's finds | A picture |
| `.*.saving~` | An unfinished save, which is deleted whichever program left it |
| `tmp-A-B-C-D`, where A to D are numbers | The same, if it's a Stet program's temporary file |

Anything else is yours, such as `snapshot-40` or `snapshot-20270109` in a job of 40 steps. It isn't
used, moved or deleted, and doesn't stop a resumed run.

## Changing the number of snapshots
Give another `--snapshots` when you resume, with finds or without. The run carries on from the step
that the trace had reached, plans with the new number, and gives the same maps.

    timeout -s KILL 2 tmp/main tmp/long --steps 1460 --snapshots 2
    timeout -s KILL 2 tmp/main tmp/long --steps 1460 --snapshots 12
    tmp/main tmp/long --steps 1460    # still has 12

A run without `--snapshots` uses the number that was given last, or 6 for a new job. A number counts as
given, at the latest, once its run has logged its forecast, the line that begins "steps to trace". By
then, any snapshots beyond it are gone. A changed number is kept in the folder's file `limit`. If
that's damaged, give `--snapshots` again. Any other difference in the job is refused, changes nothing,
and gives the folder's options with the number that it remembers.

A lower number may cost up to one more forward pass than the best choice of snapshots to keep would.

## Many finds in one pass
`--finds FILE` takes the place of `--east`, `--north` and `--steps`. The file lists 1 to 100 finds, in
any order, with spaces or tabs between the words. Blank lines and those that begin with `#` are ignored.

    # NAME  EAST NORTH STEP YOUNGEST OLDEST
    net     300  480   100  40       100
    buoy-7  620  380   160  40       121

The net was found 100 steps after the starting state, having drifted for 40 to 100 steps. A name is
unique, and has 1 to 32 lowercase ASCII letters, digits or hyphens. The place has to be at sea, and
1 ≤ YOUNGEST ≤ OLDEST ≤ STEP ≤ a billion. Each find has `--drifters` drifters, and there can be ten
million in all.

    tmp/main tmp/beach --finds finds.txt

A find's map counts each drifter once at every age in its range. The reports are printed in the file's
order, and the pictures are saved as origins-NAME.svg. To resume, give the same finds in the same
order, with the same options but for `--snapshots`.

The pass consumes steps N − 1 down to L, where N is the latest STEP and L is the least STEP − OLDEST.
Once it pays, one snapshot is kept at L, so that the steps before it aren't repeated. Whatever the
ranges, the trace takes about 18 bytes for each drifter and 28 KB for each find, from the first step on.

With three snapshots or more, the model saves a waypoint every 500 steps on its way to L, so a kill there
repeats at most 500 forward steps. A waypoint counts as a snapshot, takes the place of the one before,
and adds no forward steps. With one or two snapshots, a run that's killed on its way to L starts over,
and so does one that's resumed with so few.

## What's proved
- **The same map.** Whichever snapshots survived, and however many are allowed, a run saves the same
  states and traces as an unbroken run, bit for bit, and draws its maps from the same counts. What's
  saved reads back unchanged. This assumes that any file that passes its checksum was saved by
  backdrift, in a build with the same arithmetic.
- **A find's counts are its own.** On the same assumption, its drifters move as in a job with just its
  place and `--steps STEP`, and each is counted exactly once at each age in its range. So the counts
  don't depend on kills or on the other finds.
- **No drifter is lost** or leaves the sea. The counts add up to the number of drifters, times the
  number of ages for a find.
- **Each step once.** A run consumes the steps one by one, downward from where its saved trace had
  got to, and saves and syncs the trace after each. It only succeeds once it has consumed every step
  that its maps need. That a job of finds goes no further back than L is only tested.
- **The number of snapshots.** A run only writes snapshots into the slots that its number allows, with
  no temporary copies. So a job whose number is never lowered never has too many, even half written.
  After a lower number, the extra snapshots are dealt with before that number is saved or a snapshot
  is taken. That they're all found, and that their files really go, is only tested.
- **The number that was given last.** A run plans with the number on its command line, or else the one
  in `limit`. If there's no `limit`, it uses the number that the job began with, which is 6 by default.
  A changed number is saved and synced before the forecast is logged. `limit` is never removed or
  renamed, and only ever gets a number from the command line. A saved number reads back unchanged,
  though for the number that a job of finds began with, that's partly only tested.
- **The starting state's file** is never removed, renamed or saved over.
- **Your own files.** Drafts aside, a run only removes or moves `snapshot-K` with K below the job's
  number of steps. It only writes those, `trace`, `limit`, and pictures named `origins.svg` or
  `origins-NAME.svg`. It's only tested that NAME is one of the job's finds, and that a resumed run goes
  just as it would without your files.
- **A snapshot, a trace or `limit` is only used** if it has this version's header, the right checksum
  and this job's options. The number of snapshots isn't one of those.
- **The cost.** Whichever snapshots survived, the forecast is no more than the program's formula gives
  from the starting state alone. If L is above 0 and there are two snapshots or more, it's also no
  more than L plus the formula for the steps from L on, with one snapshot fewer.
  The count of forward steps at the end of the log is the number that the run calculated. It's only
  tested that the formula gives the binomial minimum, that a run takes what was forecast, and that it
  keeps the survivors that help.
- **The way to L.** With three snapshots or more, the model is never over 500 steps past the state that
  it has just saved or loaded, until it gets to L. That this state survives a kill, and that the next run
  carries on from it, is only tested.
- **Saving a snapshot** only succeeds if its write did. That a failure then stops the run is only tested.

Those rules rely on some things that are only tested:
- **Reading and drawing.** That's reading the file of finds, working out which square a place is in,
  and turning the counts into reports and pictures, each with the right find's counts, name and title.
- **The disk.** The proofs stop at the calls of Stet's file library, so they don't say what a kill or a
  power cut leaves behind. Files that others put in the folder aren't counted.
- **Drafts.** Unlike the other snapshots, the starting state is first written as a draft, in an empty
  folder. The check for "empty" is only tested. So is that a run clears away all old drafts, and leaves
  the starting state, `limit` and your own files alone when it does. Stet's library picks them out, and
  their two names in the table above were found by trial.
- **That a run finishes** at all.

The unbroken run that the proofs compare with uses the program's own arithmetic, so they don't say
that the physics is right.

## What's checked as it runs
Each file's version, checksum and job are checked whenever it's read, and the model's state is checked
for instability after each stretch. It's proved that no drifter is moved by a state that fails that
check, but not that the model stays stable.

## What's tested
- **Across kills,** each step is still consumed once, and the map is the same as with every state in
  memory. This is tested with simulated kills, power cuts and disk errors, and with real kills.
- **The files on disk** never exceed the limit, counting one that's half written, and the starting
  state stays as it is. For jobs of five or six steps, with finds and without, the tests look after
  each operation, under every single simulated fault (with `--thorough`). They also cut the power at
  each change, and watch the real program by inotify.
- **The schedule** costs the least that an exhaustive search finds, up to 150 steps and 9 snapshots,
  and sampled splits of larger jobs are no cheaper. A kill repeats only the forward steps since the
  latest snapshot, and losing snapshots costs at most one more pass. If the trace is removed, the
  plan gives up as many of the latest snapshots as makes it cheapest. It doesn't try other choices.
  With L above 0, a run costs its forecast and keeps both bounds, for every L up to 70 steps and 6
  snapshots, but its schedule isn't always the cheapest.
- **Waypoints.** A run that's stopped at any change on its way to L, or really killed there, repeats at
  most 500 steps. Resumed with any number, it costs its forecast. An unbroken run costs nothing more.
- **Changing the number.** Under simulated faults, power cuts at each change and real kills, the folder
  remembers the old number or the new, the new once its forecast is logged, and keeps to the one that
  it remembers. A refused run changes nothing. After a change at any step of a 40-step job, the run
  costs its forecast, and a higher number never costs more. The snapshots that a lower one keeps
  aren't always the best choice.
- **Finds:** the file's rules and messages, the titles, that memory and the trace don't grow with a
  range, and a job of 100 finds and ten million drifters.
- **A picture's text** is whole, and no line of it covers another, for drawn names, steps and places, the
  longest titles and places along each edge. That goes by the widths of DejaVu Sans's characters.
- **Older folders.** A job whose number never changes writes the same starting state and trace as it
  always did. One that an older program left half done, with finds or without, resumes with its own
  number or another, to the same maps but for the legend's words and the places of a picture's text.
- **The version.** It has to be raised by hand when the arithmetic changes. To catch that, tests pin
  the results on every grid, for jobs of up to 800 steps, for a few steps near the billionth, and
  for one step of ten million drifters.
- The lock, the model's stability, the drifters' motion, and the drawing of the maps and their
  legends. slow/long.sh runs the model for years, with the built program's path in `PROGRAM`.

## Where things are
In src/, binomial and plan make the schedule, driver carries it out, and workspace, contents and
sealed keep the files. chart, ocean and trace are the simulation. finds reads the file of finds, batch
traces them together, and progress is either kind of trace. tally counts the drifters, and origins and
picture draw the maps. answer defines the unbroken run for the proofs.
