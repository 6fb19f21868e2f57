#!/bin/sh
# The corridors' times are placed again at each move of a drag. A unit of work is roughly a
# nanosecond, and doesn't depend on how fast the machine is.
set -e
most=150000000

cost=$(stet eval site/src/board/times.tests --cost <<'END'
uncovered(wall_of_rooms(), wall_of_rooms().rooms.keys()).corridors.size
END
)

echo "$cost"
units=$(echo "$cost" | grep -o '[0-9]* units of work' | cut -d ' ' -f 1)
echo "It may take $most."
[ "$units" -le "$most" ]
