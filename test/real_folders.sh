#!/bin/sh
# Tries the built program, $PROGRAM, on what a fake disk can't show: reused inodes, a real inotify
# overflow, open files and signals. It runs in an empty folder.
set -eu

# Waits up to 30 seconds for a command to succeed.
eventually() {
  for _ in $(seq 300); do
    if "$@" > /dev/null 2>&1; then return; fi
    sleep 0.1
  done
  echo "still not true: $*"
  tail -20 daemon.log
  exit 1
}

is_idle() { board=$("$PROGRAM" board lab) && ! echo "$board" | grep -q 'still to be checked'; }
history_has() { "$PROGRAM" history lab "$1" | grep -qF -- "$2"; }

start() {
  "$PROGRAM" watch lab 2>> daemon.log &
  daemon=$!
  eventually is_idle
}

# add_sheets FOLDER SAMPLE
add_sheets() {
  printf 'sample: %s\n' "$2" > "$1/roast.sheet"
  printf 'sample: %s\npercent: 11\n' "$2" > "$1/moisture.sheet"
  printf 'sample: %s\ngrader: Ann\nscore: 84\n' "$2" > "$1/cupping-ann.sheet"
  printf 'sample: %s\ngrader: Bo\nscore: 85\n' "$2" > "$1/cupping-bo.sheet"
}

"$PROGRAM" init lab
sed -i 's/^settle .*/settle 200ms/' lab/rules.txt
trap 'kill -KILL $daemon 2> /dev/null || true' EXIT
start

echo "A lot advances by itself, whatever its name."
odd=$(printf 'caf\351 \033[2J')
mkdir lab/Received/kenya "lab/Received/$odd"
add_sheets lab/Received/kenya kenya
add_sheets "lab/Received/$odd" odd
eventually test -d lab/Approved/kenya -a -d "lab/Approved/$odd"
eventually history_has "$odd" 'advanced automatically to Approved'
if history_has "$odd" "$(printf '\033')"; then echo "an escape reached the terminal"; exit 1; fi

echo "No kind of copy stays in Approved."
for flags in -r -a -al; do
  cp $flags lab/Approved/kenya "lab/Approved/copy$flags"
  eventually test -f "lab/Received/copy$flags/RETURNED.txt"
done

echo "A sheet that's open is waited for, and a named pipe isn't."
exec 3> lab/Approved/kenya/moisture.sheet
printf 'sample: kenya\npercent: 1' >&3
sleep 1
printf '1.0\n' >&3
exec 3>&-
eventually is_idle
test -d lab/Approved/kenya
if history_has kenya withdrawn; then echo "half a sheet was judged"; exit 1; fi
mkfifo "lab/Approved/$odd/cupping-pipe.sheet"
eventually grep -q "isn't an ordinary file" "lab/Cupped/$odd/RETURNED.txt"

echo "A move whose report was lost in an overflow is inferred."
mkdir lab/Received/peru lab/Received/noisy
eventually history_has peru arrived
eventually is_idle
kill -STOP $daemon
(cd lab/Received/noisy && seq "$(cat /proc/sys/fs/inotify/max_queued_events)" | xargs touch)
add_sheets lab/Received/peru peru
mv lab/Received/peru lab/Approved/cusco
kill -CONT $daemon
eventually history_has cusco '[inferred after a watch overflow] accepted, as it could have gone'
test -d lab/Approved/cusco

echo "A copy that replaces its original after a crash, often on the same inode, is a new lot."
eventually is_idle
kill -KILL $daemon
wait $daemon 2> /dev/null || true
cp -a lab/Approved/cusco backup
rm -r lab/Approved/cusco
cp -a backup lab/Approved/cusco
start
test -f lab/Received/cusco/RETURNED.txt
history_has cusco '[inferred after downtime] arrived as Approved/cusco'

echo "The audit finds a sheet that was changed through a hard link outside the lab."
ln lab/Approved/kenya/cupping-bo.sheet elsewhere
sed -i 's/^audit .*/audit 3s/' lab/rules.txt
sleep 1
eventually is_idle
printf 'grader: Bo\nscore: 60\n' > elsewhere
eventually history_has kenya '[inferred from the folders] correction: cupping-bo.sheet'
eventually test -d lab/Cupped/kenya

echo "The daemon stops cleanly on SIGTERM, and with an error if its lab goes."
kill -TERM $daemon
wait $daemon
start
mv lab moved
if wait $daemon; then echo "it didn't notice"; exit 1; fi
grep -q "moved or removed" daemon.log

echo "The rules hold in the simulated lab."
"$PROGRAM" simulate busy --graders 8 --lots 8 2> busy.log | grep -q 'Nothing was lost'
