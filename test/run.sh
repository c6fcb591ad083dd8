#!/bin/sh
# Tests the output and exit codes of the built program, $PROGRAM. It runs in an empty folder.
set -eu

# Runs a command, saves what it prints in the files out and err, and checks its exit code.
expect_exit() {
  expected_code=$1
  shift
  code=0
  "$@" > out 2> err || code=$?
  if [ "$code" != "$expected_code" ]; then
    echo "$*: expected exit code $expected_code, but got $code: $(cat err)"
    exit 1
  fi
}

expect_text() {
  grep -qF -- "$2" "$1" || { echo "expected '$2' in $1, but got: $(cat "$1")"; exit 1; }
}

cat > site.json <<'END'
{
  "wind": {"speed": 5, "from": 270, "stability": "D"},
  "stacks": [{"x": 0, "y": 0, "height": 50, "rates": [100, 50, 0]}]
}
END
expect_exit 0 "$PROGRAM" site.json map.ppm
expect_text out 'SO₂: peak'
expect_text out 'PM₁₀: zero in every cell'

size=$(head -n 2 map.ppm | tail -n 1)
header_bytes=$(head -n 3 map.ppm | wc -c)
[ "$(wc -c < map.ppm)" -eq $((header_bytes + 3 * ${size% *} * ${size#* })) ]

expect_exit 2 "$PROGRAM" site.json /dev/stdout
expect_text err "the map can't go to standard output"
[ ! -s out ]

if [ -c /dev/full ]; then
  expect_exit 3 sh -c '"$PROGRAM" site.json map.ppm > /dev/full'
  expect_text err "the peaks weren't printed"
fi

# A link is judged by the file that it leads to.
cp site.json other.json
ln -s other.json link.ppm
expect_exit 2 "$PROGRAM" site.json link.ppm
expect_text err "isn't a PPM"
cmp site.json other.json

# A device is written to, and a folder or a pipe is refused without being read.
expect_exit 0 "$PROGRAM" site.json /dev/null
mkdir folder
mkfifo pipe
for map in folder pipe; do
  expect_exit 3 "$PROGRAM" site.json $map
  expect_text err "the map wasn't saved"
done

expect_exit 2 "$PROGRAM" missing map.ppm
expect_text err 'no such file or folder'

expect_exit 0 "$PROGRAM" --help
expect_text out usage
