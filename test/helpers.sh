#!/bin/sh
set -eu
# Runs real appraisers that leave helpers behind, which the simulated machine can't do.

config='{ "shops": { "north": { "space": 1 } }, "categories": { "rings": { "appraise": true } } }'

# check NAME SCRIPT NEWS: in a folder of its own, this appraiser's work on R has to end in this news.
check() (
  mkdir "$1" && cd "$1"
  echo "$config" > depot.json
  printf '#!/usr/bin/env bash\n%s\n' "$2" > appraise
  chmod +x appraise
  echo 'scan R rings' | "$PROGRAM" --config depot.json --data data --appraiser ./appraise > out 2> err
  [ "$(sed -n 2p out)" = "* R $3" ] || { echo "$1: expected '$3', but got: $(cat out err)"; exit 1; }
)

valued='is on the side shelf, valued at'

for try in $(seq 20); do
  check "log-$try" 'exec > >(tee -a appraisals.log); echo 75.00' "$valued 75.00"
  [ "$(cat "log-$try/appraisals.log")" = 75.00 ]
done

check late '(sleep 0.3; echo 75.00) &' "$valued 75.00"
check silent 'sleep 30 & echo 20.00' "$valued 20.00"
