#!/bin/sh
# Resumes the folders that older programs left half done. killed-job/ is from before there was
# --finds, and killed-finds/ is from before the number of snapshots could change.
set -eu
. "$(dirname "$0")/helpers.sh"

# Resumes a copy of the folder, and then runs the finished job again. Both runs have to give the maps
# that the older program gave, and leave the files that it left, but for the legend's caption.
# Standard input has their checksums.
expect_as_before() {
  cat > checksums
  rm -rf sea
  cp -R "$here/$older" sea
  for forecast in "$left; snapshots at $survivors;" '0;'; do
    expect_exit 0 sea $job --snapshots "$first_limit"
    expect_logged "steps to trace: $forecast"
    sed -i 's/Share of drifters within/Chance that it was within/' out sea/*.svg
    sha256sum --check --quiet checksums
  done
}

# With another number of snapshots or none, it has to give a new job's maps, and remember the number.
expect_any_limit_to_work() {
  "$PROGRAM" "new-$older" $job > maps.txt 2> log
  for limit in '' 1 2 12; do
    cp -R "$here/$older" "$older$limit"
    expect_exit 0 "$older$limit" $job ${limit:+--snapshots $limit}
    cmp out maps.txt
    expect_logged "steps to trace: $left;"
    expect_refusal "--snapshots ${limit:-$first_limit} " "$older$limit" $job --seed 2
  done
}

older=killed-job first_limit=3 left=29 survivors='[0, 25, 28]'
job='--grid coarse --drifters 50 --steps 40 --east 300 --north 480'
expect_any_limit_to_work
expect_as_before <<END
458aaf4a2c38f7359d9172e62a8c6bc16c58a207c495e06665d0f86b4fd32269  out
2e8f0d88b09b85f264c7981c95d627b9c87c60d150e9df068b19e3e3297fb477  sea/origins.svg
3ba281b79fa0307ac744c64834ab2996e63edba014a11106c9709ef2b5128cac  sea/snapshot-0
9c09458aa3e86333c4b0498e2c4208c3e73e9240d56ccafad1e2617ec7b04177  sea/trace
END

printf 'net 300 480 30 4 20\nraft 620 380 40 10 25\n' > finds.txt
older=killed-finds first_limit=4 left=25 survivors='[0, 20, 30, 33]'
job='--grid coarse --drifters 50 --finds finds.txt'
expect_any_limit_to_work
expect_as_before <<END
3bb9076036984a59a1764411ef15ce3a7503671b2f5a76578680fd187e506eec  out
1cac32da06b344e18c83506d31867d9226a59a326e6798e564869a18ecd45e64  sea/origins-net.svg
b25997052de5106499b97b2a2460cf2928d0c45de28ba2d9dc012a98a648d992  sea/origins-raft.svg
3d1b793135a2005084c21964009938dddd5cb1281b24148f8e7c1d856c48a320  sea/snapshot-0
5a1887a3a46676f682b631dcc7736f71edecaef37b8ac3b68b21ed6a7dc8b7b9  sea/trace
END
