#!/bin/sh
# Tries the built program, $PROGRAM. It runs in an empty folder.
set -eu

"$PROGRAM" sample --out home --splats 1000
head -c 100 home/room.ply | grep -aq 'element vertex 1000'
