#!/bin/sh
set -eu
# Runs real appraisers that leave helpers behind, which the simulated machine can't do.

config='{ "shops": { "north": { "space": 1 } }, "categories": { "rings": { "appraise": true } } }'

# set_up NAME SCRIPT: moves to a new folder that has this appraiser.
set_up() {
  mkdir "$1" && cd "$1"
  echo "$config" > depot.json
  printf '#!/usr/bin/env bash\n%s\n' "$2" > appraise
  chmod +x appraise
}

sorter() { "$PROGRAM" --config depot.json --data data --appraiser ./appraise "$@" > out 2> err; }
fail() { echo "${PWD##*/}: $1: $(cat out err)"; exit 1; }

# check NAME SCRIPT NEWS [TIMEOUT]: the appraisal ends in this news. If the script notes a process
# in `helper`, that has been stopped.
check() (
  set_up "$1" "$2"
  echo 'scan R rings' | sorter --appraisal-timeout "${4:-10m}"
  [ "$(sed -n 2p out)" = "* R $3" ] || fail "expected '$3'"
  if [ -e helper ] && kill -0 "$(cat helper)" 2> /dev/null; then fail 'a helper is still running'; fi
)

valued='is on the side shelf, valued at'
failed="isn't valued yet: the appraiser"

for try in $(seq 20); do
  check "log-$try" 'exec > >(tee -a appraisals.log); echo 75.00' "$valued 75.00"
  [ "$(cat "log-$try/appraisals.log")" = 75.00 ]
done

# With `set -m`, a helper leaves the appraiser's process group.
for mode in +m -m; do
  stays="set $mode; sleep 30 & echo \$! > helper;"
  check "late$mode" "set $mode; (sleep 0.3; echo 75.00) &" "$valued 75.00"
  check "shared$mode" "$stays printf 7; (sleep 0.3; echo 5.00) &" "$valued 75.00"
  check "too-late$mode" "set $mode; (sleep 5; echo 75.00) &" "$failed didn't print a price"
  check "silent$mode" "$stays echo 20.00" "$valued 20.00"
  check "failing$mode" "$stays (sleep 0.3; echo 75.00) & exit 3" "$failed exited with code 3"

  # Only an appraiser that's still running itself has taken too long.
  check "in-time$mode" "$stays echo 20.00" "$valued 20.00" 1500ms
  check "hanging$mode" "$stays echo 20.00; wait" "$failed took too long" 1500ms
done

# A scan is answered while a helper is being waited for.
(
  set_up scanning 'sleep 30 & echo 20.00; touch exited'
  {
    echo 'scan R rings'
    for _ in $(seq 300); do [ -e exited ] || sleep 0.1; done
    echo 'scan R'
  } | sorter
  [ "$(sed -n 2,3p out)" = "R -> side shelf
* R $valued 20.00" ] || fail 'the scan waited'
)

# With no helper there's no wait, which would make this take 200 s.
(
  set_up prompt 'echo 20.00'
  started=$(date +%s)
  seq 100 | sed 's/.*/scan R& rings/' | sorter
  [ "$(grep -c "$valued 20.00" out)" = 100 ] || fail 'an item has no value'
  [ $(($(date +%s) - started)) -lt 50 ] || fail 'the prices were slow'
)
