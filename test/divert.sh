#!/bin/sh
set -eu
# Diverts a cage of 200,000 items with the built program, and delivers it in another run.

count=200000
set_spaces() {
  cat > depot.json <<END
{
  "shops": { "north": { "space": $1 }, "south": { "space": $2 } },
  "categories": { "books": {} },
  "cage_size": $count
}
END
}

sorter() { "$PROGRAM" --config depot.json --data data; }

set_spaces $count 0
seq $count | sed 's/.*/    T&  books/' | LC_ALL=C sort > rows
{ seq $count | sed 's/.*/scan T& books/'; echo 'loaded 1'; } | sorter > out

set_spaces 0 $((count - 1))
echo 'divert 1 south' | sorter > out
echo '! not done: south has no room for cage 1' | cmp - out

set_spaces 0 $count
echo 'divert 1 south' | sorter > out
{ echo 'cage 1 (south) is on a van, with 200,000 items'; cat rows; } | cmp - out

printf 'delivered 1\nwhere T1\nstatus\n' | sorter > out
cmp - out <<END
cage 1 (south) is delivered, with 200,000 items
T1 is on sale at south
north: 0 of 0 space taken
south: $count of $count space taken
side shelf: 0 items
holding shelf: 0 items
END
