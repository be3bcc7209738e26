#!/bin/sh
# Tests the output and exit codes of the built program, $PROGRAM. It runs in an empty folder.
set -eu

# Runs a command, saves what it prints in the files out and err, and checks its exit code.
expect_exit() {
  expected_code=$1
  shift
  code=0
  "$@" > out 2> err || code=$?
  if [ "$code" != "$expected_code" ]; then
    echo "$*: expected exit code $expected_code, but got $code: $(cat err)"
    exit 1
  fi
}

expect_text() {
  grep -qF -- "$2" "$1" || { echo "expected '$2' in $1, but got: $(cat "$1")"; exit 1; }
}

cat > grid.asc <<END
ncols 3 nrows 5 xllcenter 146 yllcenter -42.04 cellsize 0.01
0 500 0  0 0 0  600 700 600  0 400 0  0 0 0
END
cat > peaks.csv <<END
name,latitude,longitude,height
Wall,-42.02,146.01,700
Low,-42.03,146.01,400
END

expect_exit 0 "$PROGRAM" grid.asc peaks.csv --from -42,146.01
expect_text out 'Visible (1)'
expect_text out 'Wall, 2.2 km away at -42.0200,146.0100'

expect_exit 1 "$PROGRAM" grid.asc peaks.csv --from Nowhere
expect_exit 2 "$PROGRAM" missing peaks.csv --from Wall
expect_text err 'no such file or folder'

ln -s peaks.csv link
ln grid.asc twin
for input in link twin "$PWD/peaks.csv"; do
  expect_exit 2 "$PROGRAM" grid.asc peaks.csv --from Wall --sheet "$input"
  expect_text err "$input"
done
expect_exit 2 "$PROGRAM" /dev/stdin peaks.csv --from Wall --sheet grid.asc < grid.asc
for piped in 'cat grid.asc | "$PROGRAM" /dev/stdin peaks.csv' 'cat peaks.csv | "$PROGRAM" grid.asc /dev/stdin'; do
  for input in grid.asc peaks.csv link twin; do
    cp "$input" kept
    expect_exit 2 sh -c "$piped --from Wall --sheet $input"
    expect_text err "$input"
    [ ! -s out ]
    cmp "$input" kept
  done
done
mkdir folder
expect_exit 3 "$PROGRAM" grid.asc peaks.csv --from Wall --sheet folder
expect_text err folder
[ ! -s out ]
expect_exit 0 "$PROGRAM" grid.asc peaks.csv --from Wall --sheet folder/view.html
expect_text folder/view.html '</html>'

# A list that's piped in doesn't stop an earlier sheet from being replaced.
expect_exit 0 sh -c 'cat peaks.csv | "$PROGRAM" grid.asc /dev/stdin --from Low --sheet folder/view.html'
expect_text folder/view.html 'From Low'

# A device or a named pipe isn't read to see what it holds, and nor is standard output.
expect_exit 0 "$PROGRAM" grid.asc peaks.csv --from Wall --sheet /dev/null
mkfifo pipe
expect_exit 3 "$PROGRAM" grid.asc peaks.csv --from Wall --sheet pipe
expect_exit 0 sh -c 'echo first; "$PROGRAM" grid.asc peaks.csv --from Wall --sheet /dev/stdout'
expect_text out first
expect_text out '</html>'

# But another name in /dev may lead to a file.
expect_exit 2 sh -c 'cat grid.asc | "$PROGRAM" /dev/stdin peaks.csv --from Wall --sheet /dev/fd/3 3< grid.asc'
expect_text grid.asc ncols

if [ -w /dev/full ]; then
  expect_exit 3 sh -c '"$PROGRAM" grid.asc peaks.csv --from Wall > /dev/full'
  expect_text err 'output was lost'
fi

expect_exit 0 "$PROGRAM" --help
expect_text out usage
