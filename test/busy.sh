#!/bin/sh
set -eu
# Puts 200,000 donations through the built program, for 40 shops. Then it scans another
# while a report of all their sales is being read and the appraiser is busy.

count=200000
shops=$(seq 40 | sed 's/.*/"shop-&": { "space": 5000 }/' | paste -sd, -)
echo "{ \"shops\": { $shops }, \"categories\": { \"books\": {} }, \"cage_size\": 50 }" > depot.json
printf '#!/bin/sh\nsleep 600\n' > appraise
chmod +x appraise

sorter() { "$PROGRAM" --config depot.json --data data --appraiser ./appraise; }

# Every item is on the list of just the cage that it was sent to, and one more doesn't fit.
seq $((count + 1)) | sed 's/.*/scan T& books/' | sorter > out
awk '$2 == "->" && $3 == "cage" { print $4, $1 }' out | sort > told
awk '$1 == "*" { cage = $3 } /^    / { print cage, $1 }' out | sort > listed
cmp told listed
[ "$(wc -l < listed)" -eq $count ]
[ "$(tail -n 1 out)" = "T$((count + 1)) -> holding shelf" ]

seq $((count / 50)) | sed 's/^/delivered /' | sorter > out
seq $count | sed 's/^/T/' > data/sales/inbox/year
{
  echo 'scan ring books valuable'
  for _ in $(seq 6000); do
    [ -e data/sales/inbox/year ] || break
    sleep 0.01
  done
  echo 'scan late books'
  echo 'value ring 5'
} | sorter > out

grep -q '^LATE -> cage' out
grep -qxF "* sales report year: $count sold, 0 already known, 0 refused" out

# A file of 200 MB is turned away, and one of just the limit is read.
truncate -s 200000000 data/sales/inbox/video
seq -f 'Z%08.0f' 1000000 > data/sales/inbox/longest
[ "$(wc -c < data/sales/inbox/longest)" -eq 10000000 ]
sorter < /dev/null > out
grep -qxF "* sales report video: not read, since it's over 10000000 bytes" out
grep -qxF "* sales report longest: 0 sold, 0 already known, 1000000 refused" out
[ "$(wc -c < data/sales/refused/video)" -eq 200000000 ]
[ "$(wc -l < data/sales/refused/longest)" -eq 1000000 ]
