#!/bin/sh
# Times optimized code, as a user's program would have.
set -eu

stet build bench/scaling.stet -o tmp/scaling
tmp/scaling
