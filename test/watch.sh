#!/bin/sh
# Runs the built watcher, $PROGRAM, against the real kernel. It starts in an empty folder.
set -eu

# wait_for TEST...: waits up to thirty seconds for the test to pass.
wait_for() {
  for _ in $(seq 300); do
    if "$@"; then return; fi
    sleep 0.1
  done
  echo "still not true: $*"
  exit 1
}

# start LOG [OPTION...]: starts a watcher, and waits until it's watching.
launcher=
start() {
  $launcher "$PROGRAM" watch share --log "$@" 2> "$1.err" &
  watcher=$!
  wait_for grep -qs watching "$1.err"
}

stop() {
  kill -TERM "$watcher"
  wait "$watcher"
}

# is_logged LOG TEXT
is_logged() { grep -qsF -- "$2" "$1"/*.jsonl; }

# expect_in FILE TEXT
expect_in() {
  grep -qF -- "$2" "$1" || { echo "expected '$2' in $1, but got: $(head -c 2000 "$1")"; exit 1; }
}

watcher=
trap 'kill -KILL $watcher 2> /dev/null || true' EXIT
mkdir -p share/hr share/tax

# The log can't get into the share by way of a link.
ln -s share/hr back_door
code=0
timeout 30 "$PROGRAM" watch share --log back_door/log 2> out || code=$?
test "$code" = 2
test ! -e share/hr/log

start saves
for size in $(seq 50); do head -c "$size" /dev/zero > share/hr/rota; done
stop
"$PROGRAM" hours --log saves --files > out
expect_in out '50 B  hr/rota'

# The kernel reports a write through a memory map only as a close.
head -c 70 /dev/zero > share/hr/mapped
start mapped
python3 -c 'import mmap; f = open("share/hr/mapped", "r+b"); mmap.mmap(f.fileno(), 0)[0] = 1'
stop
"$PROGRAM" hours --log mapped --files > out
expect_in out '70 B  hr/mapped'

# A name can hold any byte but a slash, and two that would print alike are still two files.
start names
for name in 'x\376' 'x\377' 'x\ny' 'x\\y' '...'; do echo 1234 > "share/hr/$(printf "$name")"; done
stop
"$PROGRAM" hours --log names --files > out
test "$(grep -c ' 5 B  hr/' out)" = 5

# While the watcher is frozen, there are more events than the kernel will queue. Two files take
# turns, since the kernel merges an event with the one before it.
start flood
kill -STOP "$watcher"
for _ in $(seq "$(cat /proc/sys/fs/inotify/max_queued_events)"); do
  echo >&3
  echo >&4
done 3> share/hr/a 4> share/hr/b
kill -CONT "$watcher"
wait_for grep -q 'events were lost' flood.err
stop
"$PROGRAM" hours --log flood > out
expect_in out "tax: unknown, as the kernel's queue overflowed"

# A folder can be too deep for Linux to watch, whether it's new or was there at the start.
start deep
(cd share/tax && for _ in $(seq 25); do name=$(printf %0200d 0); mkdir "$name"; cd -P "$name"; done)
stop
start still_deep
stop
for log in deep still_deep; do
  "$PROGRAM" hours --log "$log" > out
  expect_in out 'tax: unknown, as tax/000'
done
rm -r share/tax/000*

# A folder that can't be read takes the place of an empty one. Root has to give up its right to read
# everything for this, which not every machine allows.
if [ "$(id -u)" = 0 ]; then launcher='setpriv --bounding-set=-dac_override,-dac_read_search'; fi
if $launcher true; then
  mkdir share/hr/scans scans
  chmod 300 scans
  start locked
  mv scans share/hr/
  stop
  rmdir share/hr/scans
  expect_in locked.err "can't watch hr/scans"
  "$PROGRAM" hours --log locked > out
  expect_in out "hr: unknown, as hr/scans couldn't be watched"
else
  echo "not trying an unreadable folder, since root can't give up that right here"
fi
launcher=

# The share's own path counts toward Linux's limit, even if it's reached by a link. However the two
# add up, a file is logged, or its team is unknown, or the share is refused.
long_path() { for _ in $(seq "$1"); do printf %099d/ 0; done; }
mv share usual
for lengths in '1 30' '8 30' '8 33' '12 29' '16 20' '16 28'; do
  set -- $lengths
  mkdir -p "long/$(long_path "$1")"
  ln -sfn "long/$(long_path "$1")" share
  (cd -P share && mkdir -p "hr/$(long_path "$2")")
  "$PROGRAM" watch share --log long/log 2> long/err &
  watcher=$!
  wait_for grep -qsE 'watching|path is too long' long/err
  if grep -q watching long/err; then
    (cd -P share && echo > "hr/$(long_path "$2")file")
    stop
    grep -qE '/file"|"unseen":\["hr/' long/log/*.jsonl || { echo "idle at $lengths"; exit 1; }
  else
    test "$1" -gt 8
    if wait "$watcher"; then exit 1; fi
  fi
  rm -r long
done
rm share
mv usual share

mkdir share/hr/case
echo notes > share/hr/case/notes
touch -d yesterday share/hr/leave
touch -d yesterday share/hr/synced
echo 1 > share/hr/export
touch -d yesterday share/hr/weekly share/hr/own
touch -d 'last week' share/tax/weekly share/tax/own
start moves
mv share/hr/rota share/hr/case share/tax
cp -p share/hr/leave share/tax && rm share/hr/leave  # as mv does between two disks
cp -p share/hr/synced share/tax/.part && mv share/tax/.part share/tax/synced && rm share/hr/synced
cp -p share/hr/weekly share/tax && rm share/hr/weekly
: >> share/tax/own && chmod 600 share/tax/own && rm share/hr/own
kill -STOP "$watcher"
mkdir share/tax/today && mv share/hr/export share/tax/today
kill -CONT "$watcher"
stop
cat moves/*.jsonl > out
expect_in out '{"from":"hr/rota","to":"tax/rota","kind":"file"}'
expect_in out '{"from":"hr/case","to":"tax/case","kind":"folder"}'
expect_in out '{"from":"hr/leave","to":"tax/leave","kind":"copied"}'
expect_in out '{"from":"hr/synced","to":"tax/synced","kind":"copied"}'
expect_in out '{"from":"hr/export","to":"tax/today/export","kind":"file"}'
expect_in out '{"from":"hr/weekly","to":"tax/weekly","kind":"copied"}'
expect_in out '{"path":"tax/case/notes","size":6}'
if grep -F '"from":"hr/own"' out; then exit 1; fi

# Three ways to update a file in every team's folder, none of which is trade.
touch -d yesterday phones.ods
tar cf x.tar phones.ods
for team in share/*; do cp -p phones.ods "$team"; done
start updates
for team in share/*; do tar xf x.tar -C "$team"; done
for team in share/*; do install -p phones.ods "$team"; done
for team in share/*; do rm "$team/phones.ods" && cp -p phones.ods "$team"; done
stop
is_logged updates tax/phones.ods
if is_logged updates '"kind"'; then echo 'an update was taken for a move'; exit 1; fi

# A recycle bin isn't a team, though a team may have a folder of that name.
mkdir share/.recycle share/hr/.recycle
start bin --exclude .recycle
mv share/tax/rota share/.recycle
echo kept > share/hr/.recycle/file
stop
cat bin/*.jsonl > out
expect_in out '"teams":["hr","tax"]'
expect_in out '{"path":"hr/.recycle/file","size":5}'
if grep -F '".recycle' out; then exit 1; fi

# Every file of a large folder is counted when it arrives.
for folder in $(seq 100); do
  mkdir -p "archive/$folder"
  (cd "archive/$folder" && touch $(seq 500))
done
start large
mv archive share/tax
wait_for is_logged large tax/archive
stop
"$PROGRAM" hours --log large --files > out
test "$(grep -c ' tax/archive/' out)" = 50000

# If the share's path comes to lead to another folder, the kernel goes on watching the old one. The
# watcher has to fail, and not vouch for the time in which it saw nothing.
mv share first
mkdir -p second/hr
ln -s first share
start swapped
ln -sfn second share
swapped_by=$(date +%s%N)
echo unseen > share/hr/file
if stop; then echo 'the swap went unnoticed'; exit 1; fi
expect_in swapped.err 'the share was removed, moved, replaced or unmounted'

# If a minute ended before the swap, that batch is rightly there.
for end in $(grep -sho '"to":"[^"]*"' swapped/*.jsonl | cut -d '"' -f 4); do
  test "$(date -d "$end" +%s%N)" -le "$swapped_by" || { echo "it vouched until $end"; exit 1; }
done
