#!/bin/sh
# Kills and interrupts real runs of a tree that's pressing on its allowance. It has to stay within
# that, and end up the same as a tree that was left in peace, with or without rewrites, and
# whether or not the runs skip their first check.
set -e

cat > profile.json <<'END'
{
  "allowance": { "bytes": "6M", "entries": 206 },
  "files": 300,
  "folders": 60,
  "sizes": [
    { "up_to": "4K", "weight": 5 }, { "up_to": "64K", "weight": 4 }, { "up_to": "512K", "weight": 1 }
  ],
  "lifetimes": [{ "up_to": "1d", "weight": 1 }, { "up_to": "30d", "weight": 3 }],
  "depths": [1, 2, 3, 2],
  "holes": { "files": 15, "piece": "8K" },
  "links": { "hard": 20, "symbolic": 20 }
}
END

# Runs a command, which has to end with one of the codes in a pattern such as '0|4'.
expect_exit() {
  codes=$1
  shift
  code=0
  "$@" || code=$?
  echo "$code" | grep -qxE "$codes" || { echo "$*: exit code $code, not $codes"; exit 1; }
}

describe() {
  (cd "$1" && find . -type f -printf '%p %n %T@\n' -o -printf '%p %y %l\n' | sort)
}

# Its arguments are options for the runs that are killed, and for the undo after them.
interrupt_runs() {
  "$PROGRAM" init state tree --profile profile.json --seed 42
  for delay in 0.05 0.3 0.02 0.11 0.4 0.03 0.17 0.25 0.04 0.21; do
    expect_exit 137 timeout --foreground -s KILL "$delay" \
      "$PROGRAM" run state tree --sync-every 300 "$@"
    test "$(find tree -mindepth 1 | wc -l)" -le 206
    bytes=$(find tree ! -type d -printf '%i %s\n' | sort -u |
      awk '{ sum += $2 } END { print sum + 0 }')
    test "$bytes" -le 6291456

    # The kill may land inside a batch, or between two.
    expect_exit '0|4' "$PROGRAM" check state tree
  done

  # This batch would take minutes, so Ctrl-C has to be noticed inside it.
  "$PROGRAM" run state tree --ops 0 "$@"
  expect_exit 130 timeout --foreground --preserve-status -k 120 -s INT 1 \
    "$PROGRAM" run state tree --sync-every 1000000 --check-every 1000000
  "$PROGRAM" check state tree

  last=$(($("$PROGRAM" log state | wc -l) + 500))
  "$PROGRAM" run state tree --ops "$last"
  "$PROGRAM" init calm-state calm --profile profile.json --seed 42
  "$PROGRAM" run calm-state calm --ops "$last"
  diff -r --no-dereference tree calm
  test "$(describe tree)" = "$(describe calm)"
  cmp state/model calm-state/model
}

mkdir plain busy skipping
cp profile.json plain
sed 's/"links"/"rewrites": { "every": "20m", "files": 40, "piece": "8K" }, &/' profile.json \
  > busy/profile.json
cp busy/profile.json skipping
(cd plain; interrupt_runs)
(cd busy; interrupt_runs)
(cd skipping; interrupt_runs --skip-first-check)
"$PROGRAM" log busy/state | grep -c ' rewrite '
