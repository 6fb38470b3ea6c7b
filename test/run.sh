#!/bin/sh
# Tests the output and exit codes of the built program, $PROGRAM. It runs in an empty folder.
set -eu

# Runs a command, saves what it prints in the files out and err, and checks its exit code.
expect_exit() {
  expected_code=$1
  shift
  code=0
  "$@" > out 2> err || code=$?
  if [ "$code" != "$expected_code" ]; then
    echo "$*: expected exit code $expected_code, but got $code: $(cat err)"
    exit 1
  fi
}

expect_text() {
  grep -qF -- "$2" "$1" || { echo "expected '$2' in $1, but got: $(cat "$1")"; exit 1; }
}

cat > lanes.geojson <<'END'
{"type": "FeatureCollection", "features": [{"type": "Feature", "properties": {"name": "Elm St"},
 "geometry": {"type": "Polygon", "coordinates": [[[0,0], [0.001,0], [0.001,0.00004], [0,0.00004], [0,0]]]}}]}
END
printf 'truck,blade_width\nA,5\n' > trucks.csv
cat > fixes.csv <<'END'
truck,time,lat,lon,blade
A,2027-01-07T04:00:00Z,0.00002,0,down
A,2027-01-07T04:00:05Z,0.00002,0.00025,down
A,2027-01-07T04:00:20Z,0.00002,0.001,up
END

plowmap() { "$PROGRAM" --lanes lanes.geojson --trucks trucks.csv --out map.ppm "$@"; }

expect_exit 0 plowmap fixes.csv
expect_text out '0.2500  Elm St  A'
expect_text err 'lanes under 1.0000: 1 of 1'
[ "$(head -n 2 map.ppm | tr '\n' ' ')" = 'P6 1200 900 ' ]

expect_exit 1 plowmap trucks.csv

expect_exit 2 plowmap missing
expect_text err 'no such file or folder'

expect_exit 0 "$PROGRAM" --help
expect_text out usage
expect_text out '--from TIME'
expect_text out '--until TIME'
