#!/bin/sh
# Tries the built program, $PROGRAM. It runs in an empty folder.
set -e

"$PROGRAM" > out
grep -q '^500 ' out
