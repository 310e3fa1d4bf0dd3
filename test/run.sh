#!/bin/sh
set -eu
# Holds a conversation with the built program, $PROGRAM, through a pipe that stays open.

cat > depot.json <<'END'
{
  "shops": { "north": { "space": 2 } },
  "categories": { "books": {}, "rings": { "appraise": true } },
  "cage_size": 2
}
END

await() {
  for _ in $(seq 300); do
    if grep -qxF -- "$1" out; then return; fi
    sleep 0.1
  done
  echo "expected '$1', but got: $(cat out)"
  exit 1
}

ask() {
  echo "$1" >&3
  await "$2"
}

# The appraiser takes as long as the test likes.
cat > appraise <<'END'
#!/bin/sh
until [ -e go ]; do sleep 0.1; done
echo 75
END
chmod +x appraise

mkfifo scanner
"$PROGRAM" --config depot.json --data data --appraiser ./appraise > out < scanner &
sorter=$!
trap 'kill $sorter 2> /dev/null || true' EXIT
exec 3> scanner

ask 'scan r rings' 'R -> side shelf'
ask 'scan a books' 'A -> cage 1 (north)'
ask 'scan b books' '* cage 1 (north) is sealed, with 2 items'
ask 'scan c books' 'C -> holding shelf'
touch go
await '* R is on the side shelf, valued at 75.00'
ask 'scan r' 'R -> auction'

# A second worker is turned away, and a killed one forgets nothing.
code=0
"$PROGRAM" --config depot.json --data data < /dev/null 2> err || code=$?
[ $code = 1 ]
kill -KILL $sorter
wait $sorter || true
echo 'where a' | "$PROGRAM" --config depot.json --data data > out
await 'A is in cage 1 (north), which is sealed'
