#!/bin/sh
# No change of size may hold the built page for five seconds, in any show of
# site/src/resize_long_show.tests.
set -e
report=$(stet profile site/src/resize_long_show.tests 2>&1) || { echo "$report"; exit 1; }

# A step's line has the milliseconds for scripts, layout and painting, and then the step.
echo "$report" | awk '
  $4 == "press(\"enter\")" {
    steps += 1
    took = $1 + $2 + $3
    print "Change " steps " took " took " ms."
    if (took >= 5000) slow += 1
  }
  END {
    if (!steps) print "No change was timed."
    exit !steps || slow
  }'
