#!/bin/sh
# Runs the built program, $PROGRAM, with real helper processes. It starts in an empty folder.
set -eu

expect_text() {
  grep -qF -- "$2" "$1" || { echo "expected '$2' in $1, but got: $(cat "$1")"; exit 1; }
}

# send NAME DAY MASK
send() {
  echo "{\"captured\":\"2020-01-$2T00:00:00Z\",\"x\":0,\"y\":0,\"mask\":$3}" > m/inbox/.new
  mv m/inbox/.new "m/inbox/$1.json"
}

cat > helper <<'END'
#!/bin/sh
case $1 in
  *chatty.json) yes ;;
  *hazy.json) printf '#.\n..\n' ;;
  *) cat ;;
esac
END
chmod +x helper
mkdir -p m/inbox

# The newest scene's helper never stops printing, and the next one finds cloud.
send old 01 '["..", ".."]'
send hazy 02 '["..", ".."]'
send chatty 03 '["..", ".."]'
"$PROGRAM" m --helper ./helper --tile-size 2 2> log
expect_text log '"chatty" on tile 0_0: the helper failed: it printed too much'
expect_text m/tiles/0_0.json '"sources":[{"scene":"old",'
expect_text m/tiles/0_0.json '"cells":[0,1,1,1]'
test -f m/failed/chatty.json
