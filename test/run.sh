#!/bin/sh
# Runs the built program, $PROGRAM, with real helper processes. It starts in an empty folder.
set -eu

expect_text() {
  grep -qF -- "$2" "$1" || { echo "expected '$2' in $1, but got: $(cat "$1")"; exit 1; }
}

wait_for() {
  for _ in $(seq 300); do
    if "$@"; then return; fi
    sleep 0.1
  done
  echo "gave up waiting for: $*"
  exit 1
}

expect_gone() {
  if kill -0 "$(cat sleeper)" 2> /dev/null; then echo "a helper's child is still running"; exit 1; fi
  rm sleeper
}

# send NAME DAY MASK
send() {
  echo "{\"captured\":\"2020-01-$2T00:00:00Z\",\"x\":0,\"y\":0,\"mask\":$3}" > m/inbox/.new
  mv m/inbox/.new "m/inbox/$1.json"
}

cat > helper <<'END'
#!/bin/sh
case $1 in
  *chatty.json) yes ;;
  *hazy.json) printf '#.\n..\n' ;;
  *slow.json) sleep 100 & echo $! > sleeper; wait ;;
  *) cat ;;
esac
END
chmod +x helper
mkdir -p m/inbox

# The newest scene's helper never stops printing, and the next one finds cloud.
send old 01 '["..", ".."]'
send hazy 02 '["..", ".."]'
send chatty 03 '["..", ".."]'
code=0
"$PROGRAM" m --helper ./helper --tile-size 2 --retry-after 10ms --once 2> log || code=$?
test $code = 3
expect_text log '"chatty" on tile 0_0: the helper failed: it printed too much'
expect_text m/tiles/0_0.json '"sources":[{"scene":"old",'
expect_text m/tiles/0_0.json '"cells":[0,1,1,1]'
test -f m/failed/chatty.json

# A scene that's sent again as a hard link leaves the inbox, like any other copy.
ln m/done/old.json m/inbox/old.json
"$PROGRAM" m --helper ./helper --once 2> log
expect_text log '"old": already done'
test -z "$(ls m/inbox)$(ls m/working)"

# A file that's too large to hold in memory is rejected. This one takes no room on the disk.
python3 -c 'open("m/inbox/huge.json", "w").truncate(1 << 40)'
code=0
"$PROGRAM" m --helper ./helper --once 2> log || code=$?
test $code = 3
expect_text log '"huge": rejected: it has over 1 GiB'
rm m/rejected/huge.json

# A helper that's overtaken is stopped, along with the processes that it started.
"$PROGRAM" m --helper ./helper 2> log &
worker=$!
trap 'kill $worker 2> /dev/null || true' EXIT
send slow 04 '["..", ".."]'
wait_for test -s sleeper
send better 05 '["..", ".."]'
wait_for test -f m/done/slow.json
expect_text log '"slow" on tile 0_0: overtaken'
expect_text m/tiles/0_0.json '"sources":[{"scene":"better",'
expect_gone

# So is one that's running at SIGTERM.
send also_slow 06 '["..", ".."]'
wait_for test -s sleeper
kill $worker
code=0
wait $worker || code=$?
test $code = 143
expect_gone
test -f m/working/also_slow.json
