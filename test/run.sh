#!/bin/sh
# Ages the sample profile on a real disk, damages a file, and mends it from the model.
set -e

"$PROGRAM" sample | sed 's/"files": 10000/"files": 2000/; s/"files": 100,/"files": 20,/' > profile.json
"$PROGRAM" init state tree --profile profile.json --seed 1
"$PROGRAM" run state tree --age 180d --check-every 5000

# The mix is on target, by the program's count and by find's.
"$PROGRAM" status state | awk 'NR > 3 && $NF != $(NF - 1) { print "off target: " $0; exit 1 }'
test "$(find tree -type f -printf '%i\n' | sort -u | wc -l)" = 2000
test "$(find tree -type f | wc -l)" = 2200
test "$(find tree -type l | wc -l)" = 200
test "$(find tree -mindepth 1 -type d | wc -l)" = 900

# The holes are real, and the files carry the simulated dates.
test "$(find tree -type f -printf '%i %b %s\n' | sort -u | awk '$2 * 512 < $3' | wc -l)" -ge 20
test -n "$(find tree -type f -newermt 2015-06-01)"
test -z "$(find tree -type f -newermt 2015-07-01)"

path=$(cd tree && find . -type f -links 1 -size +8k -printf '%P\n' | sort | head -n 1)
printf 'bit rot!' | dd of="tree/$path" bs=1 seek=5000 conv=notrunc 2> /dev/null
code=0
"$PROGRAM" check state tree > report || code=$?
test "$code" = 1
grep -F "$path has 8 wrong bytes at offsets 5000 to 5007" report
grep -E '^    [0-9]+ [0-9yd:]+ (create|copy) ' report

"$PROGRAM" expected state "$path" > "tree/$path"
"$PROGRAM" check state tree
