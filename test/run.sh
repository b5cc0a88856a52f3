#!/bin/sh
# Tries the built program, $PROGRAM, on what only a real kernel shows: leases, file times, inotify,
# locks and special files. It runs in an empty folder.
set -eu

# Runs a command, saves what it prints in the files out and err, and checks its exit code.
expect_exit() {
  expected_code=$1
  shift
  code=0
  "$@" > out 2> err || code=$?
  if [ "$code" != "$expected_code" ]; then
    echo "$*: expected exit code $expected_code, but got $code: $(cat err)"
    exit 1
  fi
}

expect_text() {
  grep -qF -- "$2" "$1" || { echo "expected '$2' in $1, but got: $(cat "$1")"; exit 1; }
}

# Prints a report that gives one household this amount.
report() { printf 'district,activity,household,amount\nNorth,food,HH-1,%s\nEND,,1,%s\n' "$1" "$1"; }

sync_books() { "$PROGRAM" sync --inbox in --books books --settle 20ms; }

has_amount() { grep -qx "overall,,,$1,1" books/published/figures.csv; }

# Waits up to 20 seconds, which is well short of the watcher's own rescan.
await_amount() {
  for _ in $(seq 200); do
    if has_amount "$1"; then return; fi
    sleep 0.1
  done
  echo "the amount never became $1: $(cat books/published/figures.csv watch.log)"
  exit 1
}

expect_exit 0 "$PROGRAM" --help
expect_text out usage

mkdir in
report 1 > in/jan.csv
expect_exit 0 "$PROGRAM" check in/jan.csv
expect_exit 0 sync_books
has_amount 1

# A correction of the same size, with the old modification time.
touch -r in/jan.csv time
report 2 > in/jan.csv
touch -r time in/jan.csv
expect_exit 0 sync_books
has_amount 2

# A writer that has stalled with the file open, even though what it has written is valid.
exec 3> in/jan.csv
report 3 >&3
expect_exit 1 sync_books
expect_text err 'still being written'
has_amount 2
exec 3>&-
expect_exit 0 sync_books
has_amount 3

# A pipe doesn't hang the keeper, a link isn't followed, and an odd name is just a name.
mkfifo in/pipe.csv
report 100 > outside.csv
ln -s ../outside.csv in/link.csv
ln -s .. in/west
odd=$(printf 'in/\377\n=x,"y.csv')
report 10 > "$odd"
expect_exit 1 sync_books
expect_text err pipe.csv
expect_text err "link.csv: it's a link"
expect_text err "west: it's a link"
has_amount 13
expect_exit 1 "$PROGRAM" figures --books books --from 2027-01
expect_text err "y.csv\": it's undated"
expect_text err "west: it's a link"
rm in/pipe.csv in/link.csv in/west
echo WITHDRAWN > "$odd"
expect_exit 0 sync_books
has_amount 3

# Neither folder may be inside the other, even by way of a link, and the inbox is left as it was.
ln -s in inbox-link
ln -s books/published books-link
inbox_state() { find in -exec stat -c '%n %i %a %s %y %z' {} + | sort; }
report 7 > in/jan.csv
inbox_state > before
expect_exit 2 "$PROGRAM" sync --inbox in --books inbox-link/books
expect_text err 'inside one another'
expect_exit 2 "$PROGRAM" sync --inbox books-link --books books
expect_text err 'inside one another'
expect_exit 0 sync_books
has_amount 7
inbox_state | diff before -

# A file that no memory could hold doesn't hold up the others. It's sparse, so it takes no space.
truncate -s 1T in/huge.csv
report 6 > in/jan.csv
expect_exit 1 sync_books
expect_text err 'too large'
has_amount 6
rm in/huge.csv

"$PROGRAM" watch --inbox in --books books --settle 50ms > watch.log 2>&1 &
watcher=$!
trap 'kill $watcher 2> /dev/null || true' EXIT
report 4 > in/jan.csv
await_amount 4
expect_exit 2 sync_books
expect_text err 'another keeper'

# An upload under a temporary name, into a new folder.
mkdir -p in/south/2026
report 20 > in/south/2026/.feb.csv.part
mv in/south/2026/.feb.csv.part in/south/2026/feb.csv
await_amount 24
expect_exit 0 "$PROGRAM" audit --books books
diff out books/published/figures.csv

# An inbox that goes away for a while.
mv in away
sleep 2
report 8 > away/jan.csv
mv away in
await_amount 28
[ "$(grep -c 'until the inbox is back' watch.log)" = 1 ]

# A killed keeper leaves no lock behind.
kill -KILL $watcher
wait $watcher || true
trap - EXIT
report 5 > in/jan.csv
expect_exit 0 sync_books
has_amount 25

# A watch stops at its next round if its books are replaced, even by a copy over their own files.
cp -a books backup
cp in/jan.csv jan.csv
for replace in 'cp -a backup/. books' 'rm -r books/*; cp -r backup/* books' \
    'rm -r books; cp -a backup books'; do
  timeout 20 "$PROGRAM" watch --inbox in --books books --settle 50ms > watch.log 2>&1 &
  watcher=$!
  report 9 > in/jan.csv
  await_amount 29
  flock books sh -c "$replace; rm -rf left; cp -a books left"
  cp jan.csv in/jan.csv
  expect_exit 2 wait $watcher
  expect_text watch.log 'deleted, moved or replaced'
  diff -r left books
done

if grep -qi hh-1 books/published/*; then echo "a household's code was published"; exit 1; fi
[ "$(stat -c %a books/copies books/contributions books/journal | sort -u)" = 700 ]
