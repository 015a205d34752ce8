#!/bin/sh
# Runs the finest grid for three and a half years. With too little viscosity, this very job became
# unstable at about step 5,060.
set -eu

"$PROGRAM" sea --grid fine --seed 0 --steps 5200 --snapshots 120 --drifters 10 > map.txt
grep -q '1300 days earlier' map.txt
