#!/bin/sh
# Runs a tree of many files, one of the greatest depth, one with offsets beyond 32 bits, and one
# whose only file is 1G long and busy.
set -e

# Takes a name, a number of operations, and the rest of a profile.
age() {
  echo "{ \"allowance\": { \"bytes\": \"1P\", \"entries\": 1000000000 }, $3 }" > "$1.json"
  "$PROGRAM" init "$1-state" "$1" --profile "$1.json" --seed 18446744073709551615
  "$PROGRAM" run "$1-state" "$1" --ops "$2" --sync-every 10000
}

long_lives='"lifetimes": [{ "up_to": "100y", "weight": 1000000000 }]'

age many 100000 "$long_lives"', "files": 50000, "sizes": [{ "up_to": "100", "weight": 1 }]'
test "$(ls many | wc -l)" -ge 49999

age deep 1500 "$long_lives"', "files": 50, "folders": 150, "links": { "hard": 9, "symbolic": 9 },
  "sizes": [{ "up_to": "1K", "weight": 1 }], "depths": ['"$(printf '0, %.0s' $(seq 100))"'1]'
test "$(find deep -mindepth 101 -type f | wc -l)" -ge 50

age huge 1 "$long_lives"', "files": 1, "holes": { "files": 1, "piece": "1M", "percent": 99 },
  "sizes": [{ "up_to": "4200M", "weight": 0 }, { "up_to": "4300M", "weight": 1 }]'
path=$(ls huge)
printf 'bit rot!' | dd of="huge/$path" bs=1 seek=4300000000 conv=notrunc 2> /dev/null
"$PROGRAM" check huge-state huge | grep 'wrong bytes at offsets 4300000000 to 4300000007'

# Reading the whole file for each of these rewrites, or copying its recipe, would take far too long.
age busy 5000 "$long_lives"', "files": 1, "rewrites": { "every": "1s", "files": 1 },
  "sizes": [{ "up_to": "1023M", "weight": 0 }, { "up_to": "1G", "weight": 1 }]'
path=$(ls busy)
"$PROGRAM" log busy-state --ops 1000000 | tail -n 1 | grep "^1000000 .* rewrite $path, 4096 bytes"
offset=$("$PROGRAM" log busy-state --ops 5001 | awk 'END { print $NF / 4096 }')
dd if="busy/$path" of=saved bs=4096 skip="$offset" count=1 2> /dev/null
"$PROGRAM" run busy-state busy --ops 5010
dd if=saved of="busy/$path" bs=4096 seek="$offset" conv=notrunc 2> /dev/null
test "$("$PROGRAM" check busy-state busy | awk '$NF == "(lost)" { print $1 }')" = 5001
