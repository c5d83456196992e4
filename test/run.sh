#!/bin/sh
# Runs the built program, $PROGRAM, on the textbook disc, with the most rings that it allows.
set -e

cat > disc.json <<'END'
{
  "foil": { "radius_mm": 4.5, "tension_n_per_m": 3000, "mass_g_per_m2": 44.5 },
  "gap_um": 20,
  "backplate": { "radius_mm": 4.5 },
  "bias_v": 200,
  "margin_percent": 25
}
END

# Takes the exit code, a pattern that the output has to match, and the program's arguments.
check() {
  expected_code=$1
  pattern=$2
  shift 2
  code=0
  "$PROGRAM" "$@" > out 2>&1 || code=$?
  if [ "$code" != "$expected_code" ] || ! grep -q -- "$pattern" out; then
    echo "$*: expected exit code $expected_code and '$pattern', but got $code: $(head -n 30 out)"
    exit 1
  fi
}

# The disc's known turning point, 0.78923, gives 459.52 V.
check 0 'Pull-in voltage *459.52 V' solve disc.json --rings 100000
check 1 'mV/Pa' solve disc.json --rings 100000 --bias 459.52
check 1 'no operating point' solve disc.json --rings 100000 --bias 459.53
check 0 '^4.5000000,0$' shape disc.json --rings 100000
check 0 '^459.52.*,stable$' curve disc.json --rings 100000
check 0 'Recommended gap: 13.33 ' gap disc.json --rings 100000
check 0 'Recommended gap: 13.33 ' search disc.json --rings 100000
check 0 'Recommended gap: 15.00 ' gap disc.json --rings 100000 --step 2.5
check 0 '1 of 1' corners disc.json --rings 100000
check 2 'no such file or folder' solve missing.json
check 0 usage --help

# The longest lists that a search allows.
tensions=$(seq 2000 100 3900 | paste -sd, -)
radii=$(seq -f '%ge-1' 26 45 | paste -sd, -)
search="\"search\": { \"tension_n_per_m\": [$tensions], \"backplate_radius_mm\": [$radii] }"
sed "s/\"gap_um\"/$search, &/" disc.json > search.json
check 0 'Candidates that pass: 400 of 400' search search.json
check 0 'Candidates that pass: 400 of 400' search search.json --step 2.5

check_full_disk() {
  code=0
  "$PROGRAM" "$@" > /dev/full 2> out || code=$?
  if [ "$code" != 3 ] || ! grep -q 'the output is incomplete' out; then
    echo "$*: on a full disk, expected exit code 3, but got $code: $(cat out)"
    exit 1
  fi
}

# Output that can't be written mustn't look like a pass, or a crash. Not every system has /dev/full.
if [ -c /dev/full ]; then
  for request in --help -h help; do check_full_disk "$request"; done
  for command in solve shape curve corners gap search; do
    check_full_disk "$command" disc.json
    check_full_disk "$command" --help
    check_full_disk help "$command"
  done
fi
