#!/bin/sh
# Runs the built program, $PROGRAM, on a real disk. It starts in an empty folder.
set -e

"$PROGRAM" sample > profile.json
grep -q lifetimes profile.json
