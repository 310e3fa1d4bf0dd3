#!/bin/sh
set -eu
# Recalls 200,000 items at once with the built program, and closes the recall in another run.

count=200000
cat > depot.json <<END
{
  "shops": { "north": { "space": $count } },
  "categories": { "books": {}, "coats": {} },
  "cage_size": 1000,
  "shelf_days": 0
}
END

sorter() { "$PROGRAM" --config depot.json --data data; }

seq $count | awk '{ print "    T" $1 "  " ($1 % 3 ? "books" : "coats") }' \
  | LC_ALL=C sort -b -k2,2 -k1,1 > rows
awk '{ print "scan", $1, $2 }' rows | sort | sorter > out
seq $((count / 1000)) | sed 's/^/delivered /' | sorter > out

echo 'recall north' | sorter > out
{ echo 'recall 1 (north) has 200,000 items to come back'; cat rows; } | cmp - out

printf 'keep T1\nclose 1\n' | sorter > out
{
  echo 'T1 is on sale at north'
  echo 'recall 1 (north) is closed, with 199,999 items missing'
  grep -v ' T1 ' rows
} | cmp - out

printf 'sold T2\nwhere T3\nstatus\n' | sorter > out
cmp - out <<END
T2 was sold
T3 is missing from north
north: 1 of $count space taken, 1 item due back
side shelf: 0 items
holding shelf: 0 items
END
