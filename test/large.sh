#!/bin/sh
# Runs the built program, $PROGRAM, on the largest areas that a job can have, the widest swing and
# 100 struts. Then it checks the printed design by a separate calculation.
set -eu

cat > job.json <<'END'
{
  "mass_kg": 30, "hinge": { "x": 0, "y": 0 }, "center_of_mass": { "along": 700, "above": 300 },
  "handle": { "along": 1400, "above": 0 }, "lowered_deg": -90, "stowed_deg": 180,
  "coldest_c": -5, "hottest_c": 65, "strut_count": 2, "clear_space": [],
  "van_areas": [{ "name": "van", "x": [-10000, 10000], "y": [-10000, 10000] }],
  "ramp_areas": [{ "name": "ramp", "along": [-10000, 10000], "above": [-10000, 10000] }]
}
END

# Each strut is named for its stroke and its force.
awk 'BEGIN {
  print "name,extended_mm,compressed_mm,extended_n,compressed_n,diameter_mm,friction_n"
  for (stroke = 50; stroke <= 500; stroke += 50)
    for (force = 200; force <= 2000; force += 200)
      print stroke "/" force "," 2 * stroke + 90 "," stroke + 90 "," force "," force * 1.5 ",22,40"
}' > struts.csv

"$PROGRAM" --stand-ins job.json struts.csv > out
[ "$(grep -c ': up to ' out)" = 5 ] || { echo "expected five stand-ins"; exit 1; }

awk '
  function abs(value) { return value < 0 ? -value : value }
  function refuse(why) { print why; exit 1 }
  /^Fit / { split($4, name, "/"); stroke = name[1] + 0; force = name[2] + 0 }
  /^The worst/ { printed = $6 }
  /^  Van / { x = $4; y = $7 }
  /^  Ramp / { along = $4; above = $7 }
  END {
    for (degrees = -90; degrees <= 180; degrees++) {
      c = cos(degrees * atan2(1, 1) / 45); s = sin(degrees * atan2(1, 1) / 45)
      tip_x = along * c - above * s; tip_y = along * s + above * c
      size = sqrt((tip_x - x) ^ 2 + (tip_y - y) ^ 2)
      spare = 2 * stroke + 90 - size
      if (spare < 9.998 || spare > stroke - 9.998) refuse("out of stroke at " degrees)
      arm = (x * tip_y - y * tip_x) / size
      for (celsius = -5; celsius <= 65; celsius += 70) {
        push = 2 * force * (1 + 0.5 * spare / stroke) * (273.15 + celsius) / 293.15
        net = (30 * 9.80665 * (700 * c - 300 * s) - push * arm) / 1400
        if (degrees == -90 && net < 9.99) refuse("not held down at " celsius)
        hand = abs(net) + 2 * 40 * abs(arm) / 1400
        if (hand > worst) worst = hand
      }
    }
    if (printed < worst - 0.01 || printed > worst + 0.11) refuse(printed " N should be " worst)
  }
' out
