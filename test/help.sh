#!/bin/sh
# The built program can say how it's used.
set -eu

"$PROGRAM" --help | grep -q usage
