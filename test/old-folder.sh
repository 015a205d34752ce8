#!/bin/sh
# Resumes killed-job/, which the program left before it had --finds, and then runs the finished job
# again. Both have to give the maps that that program gave, and leave the files that it left, but for
# the legend's caption.
set -eu

cp -R "$(dirname "$0")/killed-job" sea
for plan in 'steps to trace: 29; snapshots at [0, 25, 28];' 'steps to trace: 0;'; do
  "$PROGRAM" sea --grid coarse --steps 40 --snapshots 3 --drifters 50 --east 300 --north 480 \
    > map.txt 2> log
  grep -qF "$plan" log
  sed -i 's/Share of drifters within/Chance that it was within/' map.txt sea/*.svg
  sha256sum --check --quiet <<END
458aaf4a2c38f7359d9172e62a8c6bc16c58a207c495e06665d0f86b4fd32269  map.txt
2e8f0d88b09b85f264c7981c95d627b9c87c60d150e9df068b19e3e3297fb477  sea/origins.svg
3ba281b79fa0307ac744c64834ab2996e63edba014a11106c9709ef2b5128cac  sea/snapshot-0
9c09458aa3e86333c4b0498e2c4208c3e73e9240d56ccafad1e2617ec7b04177  sea/trace
END
done
