#!/bin/sh
# Tests the output and exit codes of the built program, $PROGRAM. It runs in an empty folder.
set -eu

# Runs a command, saves what it prints in the files out and err, and checks its exit code.
expect_exit() {
  expected_code=$1
  shift
  code=0
  "$@" > out 2> err || code=$?
  if [ "$code" != "$expected_code" ]; then
    echo "$*: expected exit code $expected_code, but got $code: $(cat err)"
    exit 1
  fi
}

expect_text() {
  grep -qF -- "$2" "$1" || { echo "expected '$2' in $1, but got: $(cat "$1")"; exit 1; }
}

printf 'v 0 0 0\nv 6 0 0\nv 0 6 0\nv 0 0 6\nf 1 3 2\nf 1 2 4\nf 1 4 3\nf 2 3 4\n' > sound.obj
expect_exit 0 "$PROGRAM" sound.obj
expect_text out 'SOUND: no defects'

sed '$d' sound.obj > holed.obj
expect_exit 1 "$PROGRAM" - < holed.obj
expect_text out '1. At (2, 2, 2), area 31.1769: 1 hole'

expect_exit 0 "$PROGRAM" holed.obj --mend mended.obj --up-to 32
expect_text out '1 hole filled (area 31.1769)'
expect_text mended.obj 'g filled'

# A link is never followed to the scan, or to a new file.
ln -s holed.obj to_scan.obj
ln -s new.obj to_nothing.obj
for taken in mended.obj to_scan.obj to_nothing.obj; do
  expect_exit 3 "$PROGRAM" holed.obj --mend "$taken" --up-to 32
  expect_text err exists
done
sed '$d' sound.obj | cmp - holed.obj
[ ! -e new.obj ]

# With --replace, a link stays, and the file that it leads to is replaced or made, in any folder.
mkdir tray links
seq 1000 > tray/old.obj
chmod 640 tray/old.obj
for name in old.obj new.obj; do
  ln -s "../tray/$name" "links/$name"
  expect_exit 0 "$PROGRAM" holed.obj --mend "links/$name" --up-to 32 --replace
  [ -L "links/$name" ]
  cmp mended.obj "tray/$name"
done
ls -l tray/old.obj > out
expect_text out '-rw-r-----'

# But the scan's own file isn't, by whatever name it's read or written.
ln holed.obj hard.obj
for own in holed.obj to_scan.obj hard.obj; do
  for scan in holed.obj to_scan.obj -; do
    expect_exit 3 "$PROGRAM" "$scan" --mend "$own" --up-to 32 --replace < holed.obj
    expect_text err "scan's own file"
    [ ! -s out ]
  done
done
expect_exit 3 "$PROGRAM" - --mend holed.obj --up-to 32 --replace <> holed.obj
sed '$d' sound.obj | cmp - holed.obj

# A redirected input protects only its own file, and only if it's the scan.
expect_exit 0 "$PROGRAM" - --mend tray/old.obj --replace < sound.obj
cmp sound.obj tray/old.obj
expect_exit 0 "$PROGRAM" holed.obj --mend tray/old.obj --up-to 32 --replace < tray/old.obj
cmp mended.obj tray/old.obj

# Nothing is written in place, where a kill would leave a part.
mkfifo pipe
for stream in pipe /dev/stdout /dev/fd/3; do
  expect_exit 3 "$PROGRAM" sound.obj --mend "$stream" --replace 3<> tray/old.obj
  [ ! -s out ]
done
cmp mended.obj tray/old.obj

# The report goes to the file out, so replacing that would lose it.
expect_exit 3 "$PROGRAM" sound.obj --mend out --replace
expect_text err 'the report would go to'
[ ! -s out ]

# That's so under any of its names, and what it held stays.
echo 'an earlier report' > log
ln -s log to_log
ln log hard_log
for own in log ./log to_log hard_log; do
  for option in --all --json; do
    code=0
    "$PROGRAM" sound.obj --mend "$own" --replace "$option" >> log 2> err || code=$?
    [ "$code" = 3 ]
    expect_text err 'the report would go to'
    echo 'an earlier report' | cmp - "$own"
  done
done

# An unreadable scan is still what's reported, and a report that goes anywhere else is no obstacle.
expect_exit 2 "$PROGRAM" missing --mend out --replace
"$PROGRAM" sound.obj --mend log --replace | grep -q SOUND
"$PROGRAM" sound.obj --mend log --replace > /dev/null
"$PROGRAM" sound.obj --mend /dev/null --replace > /dev/null
cmp sound.obj log

expect_exit 3 "$PROGRAM" holed.obj --mend missing/mended.obj
[ ! -s out ]

expect_exit 2 "$PROGRAM" missing
expect_text err 'no such file or folder'

expect_exit 0 "$PROGRAM" --help
expect_text out usage
expect_text out --replace
