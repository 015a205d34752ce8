# backdrift

Traces drifting debris back to where it probably came from. That needs an ocean model's states from
last to first, and backdrift gets them with only a few snapshots on disk, by binomial checkpointing.
You can kill it at any moment. Run the same command again, and it plans afresh from the snapshots
that survived, and ends with the same map.

    stet build                # writes tmp/main
    tmp/main tmp/sea          # traces 90 days with 6 snapshots, in a second or two

It prints the map as text, with the likeliest places, and saves a picture as origins.svg in the
folder. This kills a longer job, and resumes it:

    timeout -s KILL 2 tmp/main tmp/year --steps 1460 --snapshots 5 --east 300 --north 480
    tmp/main tmp/year --steps 1460 --snapshots 5 --east 300 --north 480

The sea is invented: 1,440 by 960 km of wind-driven shallow water, in steps of six hours. `--help`
lists the options, and `--verbose` logs each snapshot and step. Fewer snapshots cost more calculation:

| Snapshots for 360 steps | 1 | 2 | 3 | 6 | 20 | 360 |
|-|-:|-:|-:|-:|-:|-:|
| Forward steps | 64,620 | 6,084 | 2,959 | 1,470 | 827 | 359 |

The folder has `snapshot-0`, which is the starting state, the other snapshots in numbered slots, and
`trace`, which is replaced and synced after each step. The exit code is 1 for a failed or damaged
file, 2 for a wrong option or folder, and 3 if another run is using the folder.

## What's proved
- A run consumes the steps one by one, downward from where its saved trace had got to. It saves the
  trace after each, and doesn't succeed until none is left.
- A snapshot is only ever written or moved into a slot below the allowed number.
- The program never removes, renames or saves over the starting state's file.
- No drifter is lost or leaves the sea, and the map's tiles add up to the number of drifters.

## What's tested
- **Across kills,** each step is still consumed once, and the map is the same as with every state in
  memory. This is tested with simulated kills, power cuts and disk errors, and with real kills.
- **The files on disk** never exceed the limit, counting one that's half written. The tests count
  them after each operation, and by inotify for the real program.
- **The schedule** costs the least that an exhaustive search finds. A kill repeats only the forward
  steps since the latest snapshot, and losing snapshots costs at most one more pass.
- The lock, the model's stability, the drifters' motion and the drawing of the map. slow/long.sh runs
  the model for years, with the built program's path in `PROGRAM`.

Each file's checksum and job are checked whenever it's read, and the model's state is checked for
instability after each stretch.

## Where things are
In src/, binomial and plan make the schedule, driver carries it out, and workspace and sealed keep
the files. chart, ocean and trace are the simulation, and origins and picture draw the map.
