#!/bin/sh
# Plays a night of a hundred joins on the page, and checks its desk and its report. It takes about
# four minutes.
cd "$(dirname "$0")/.." || exit 1
printed=$(stet eval site/src/long_night.tests --for 20m 'expect_long_night(100); 6 * 7')
echo "$printed"
echo "$printed" | grep -q '=> 42'
