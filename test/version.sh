#!/bin/sh
# Runs a job on each grid, and compares its finished trace with the one that version 1 first wrote.
# The trace depends on every step of the model, and on every move of the drifters.
#
# If this fails, earlier builds' folders can't be resumed. Raise the version in src/sealed.stet.
set -eu

# Over two cycles of the wind, with a seed that needs all 64 bits.
"$PROGRAM" coarse --grid coarse --steps 800 --snapshots 12 --drifters 200 \
  --seed 18364758544493064720 > /dev/null

# These start beside an island and beside the chart's edge, so that some moves are refused.
"$PROGRAM" medium --grid medium --steps 400 --snapshots 30 --drifters 200 \
  --east 560 --north 639 > /dev/null
"$PROGRAM" fine --grid fine --steps 60 --drifters 200 --east 1 --north 480 > /dev/null

# The default job, and the most drifters, since a faster trace might move large crowds differently.
"$PROGRAM" default > /dev/null
"$PROGRAM" crowd --grid coarse --steps 1 --drifters 10000000 > /dev/null

# Finds also depend on how their drifters are counted.
printf 'net 300 480 100 40 100\nbuoy-7 620 380 160 40 121\n' > finds.txt
"$PROGRAM" finds --finds finds.txt --grid coarse --drifters 200 > /dev/null

sha256sum --check --quiet <<END
02360166fe25c1be2e7d380329836c67507b10afd55105a6cbc416e59a1f08bc  coarse/trace
e69adcf208b0277f7f169bf073ceaa859fa77f30fba2fad5f4bbeae2af9ba10e  medium/trace
0148356cfda34093a3520ad7ccfebd65eac2337ee36a8fd340614b081d9086b8  fine/trace
a03a418131e90e1b8faaa131851e8212b81417ceb99c2e9a4d94cf78bd26ae9b  default/trace
7339324ecb4be48c7ea55c335c8c8b311ac2db6583b4c3db358c59e90722abad  crowd/trace
52ca609983123e4e449f30427af1b32bb7719ca9bfc2bdfe4b0cca869dd03a67  finds/trace
END
