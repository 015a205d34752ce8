#!/bin/sh
# Resumes killed-finds/, which the program left before the number of snapshots could change, and
# then runs the finished job again. Both have to give the maps that that program gave, and leave the
# files that it left, but for the legend's caption.
set -eu

printf 'net 300 480 30 4 20\nraft 620 380 40 10 25\n' > finds.txt
cp -R "$(dirname "$0")/killed-finds" sea
for plan in 'steps to trace: 25; snapshots at [0, 20, 30, 33];' 'steps to trace: 0;'; do
  "$PROGRAM" sea --finds finds.txt --grid coarse --drifters 50 --snapshots 4 > map.txt 2> log
  grep -qF "$plan" log
  sed -i 's/Share of drifters within/Chance that it was within/' map.txt sea/*.svg
  sha256sum --check --quiet <<END
3bb9076036984a59a1764411ef15ce3a7503671b2f5a76578680fd187e506eec  map.txt
1cac32da06b344e18c83506d31867d9226a59a326e6798e564869a18ecd45e64  sea/origins-net.svg
b25997052de5106499b97b2a2460cf2928d0c45de28ba2d9dc012a98a648d992  sea/origins-raft.svg
3d1b793135a2005084c21964009938dddd5cb1281b24148f8e7c1d856c48a320  sea/snapshot-0
5a1887a3a46676f682b631dcc7736f71edecaef37b8ac3b68b21ed6a7dc8b7b9  sea/trace
END
done
