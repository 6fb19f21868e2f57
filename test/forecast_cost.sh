#!/bin/sh
# The forecast follows every edit, so no map may make it slow. A unit of work is roughly a
# nanosecond, and doesn't depend on how fast the machine is.
set -e
most=1000000000

# Of several cases, this prints the costliest few.
costs=$(stet eval site/src/rules/long_maps.tests --cost <<'END'
line_with_bypasses().meetings.size
drawn(each(Order.all), each(1, 2, 4, 30)).meetings.size
trips_with_a_drop(each(Order.all), each(1, 2, 4, 30))
END
)

echo "$costs"
worst=$(echo "$costs" | grep -o '[0-9]* units of work' | cut -d ' ' -f 1 | sort -n | tail -n 1)
echo "The costliest map took $worst units, and may take $most."
[ "$worst" -le "$most" ]
