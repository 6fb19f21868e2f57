#!/bin/sh
# The forecast follows every edit, so no map may make it slow. A unit of work is roughly a
# nanosecond, and the count is the same on any machine.
set -e
most=1000000000

costs=$(stet eval site/src/rules/long_maps.tests --cost 'line_with_bypasses().meetings.size')
echo "$costs" | awk -v most=$most '
  { print }
  $1 == "cost:" { measured += 1; if ($2 > most) too_slow += 1 }
  END { print too_slow + 0 " of " measured + 0 " are too slow"; exit too_slow > 0 || measured != 1 }'
