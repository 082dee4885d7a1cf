#!/bin/sh
# Tests the output and exit codes of the built program, $PROGRAM. It runs in an empty folder.
set -eu

# Runs a command, saves what it prints in the files out and err, and checks its exit code.
expect_exit() {
  expected_code=$1
  shift
  code=0
  "$@" > out 2> err || code=$?
  if [ "$code" != "$expected_code" ]; then
    echo "$*: expected exit code $expected_code, but got $code: $(cat err)"
    exit 1
  fi
}

expect_text() {
  grep -qF -- "$2" "$1" || { echo "expected '$2' in $1, but got: $(cat "$1")"; exit 1; }
}

export TZ=UTC
mkdir radar hail
echo 'clean radar/* at "30 2 * * *" age 10d' > rules

# This name isn't UTF-8, and has a newline and an escape in it.
odd=$(printf 'a\377\n\033b')
truncate -s 5G "radar/$odd"
touch -d 2090-01-01 "radar/$odd"
ln -s "../radar/$odd" hail/scan
expect_exit 1 "$PROGRAM" --now 2090-01-07 rules hail
expect_text out '2090-01-11 02:30 line 1 removes radar/a���b (via hail/scan)'
expect_text out 'preserve 5,368,709,120 bytes (5.4 GB) in 1 file'

# A hard link keeps its data, and a named pipe is never opened.
mkdir kept
ln "radar/$odd" kept/scan
mkfifo kept/pipe
expect_exit 0 "$PROGRAM" --now 2090-01-07 rules kept

# The calendar is in the user's zone, whatever the rules' is.
{ echo 'zone UTC'; cat rules; } > utc-rules
expect_exit 1 env TZ=MST7 "$PROGRAM" --now 2090-01-07 utc-rules hail
expect_text out 'Tue 2090-01-10'

# Paths in the rules start at their file, and a study's at the working folder.
(cd hail && expect_exit 1 "$PROGRAM" --now 2090-01-07 ../rules .)

# That's the file itself, and not a link to it. Rules can come down a pipe too.
mkdir etc
ln -s ../rules etc/rules
expect_exit 1 "$PROGRAM" --now 2090-01-07 etc/rules hail
expect_exit 1 "$PROGRAM" --now 2090-01-07 /dev/stdin hail < rules
echo "clean '$PWD/radar/*' at @daily age 10d" |
  expect_exit 1 "$PROGRAM" --now 2090-01-07 /dev/stdin hail

# Rules that no folder holds start at the working folder.
cat rules | expect_exit 1 "$PROGRAM" --now 2090-01-07 /dev/stdin hail

# So the calendar is the same, however the rules arrive.
cp out calendar
expect_calendar() {
  expect_exit 1 "$PROGRAM" --now 2090-01-07 "$1" hail
  cmp out calendar
}

ln -s /dev/stdin etc/stdin
for name in /dev/stdin /dev/fd/0 /proc/self/fd/0 etc/stdin; do
  expect_calendar $name < rules
  cat rules | expect_calendar $name
  cp rules etc/unlinked
  { rm etc/unlinked; expect_calendar $name; } < etc/unlinked
done

mkfifo named
ln -s ../named etc/named
for name in named etc/named; do
  timeout 60 cp rules named &
  expect_calendar $name
  wait
done

expect_exit 2 "$PROGRAM" rules missing
expect_text err 'no such file or folder'

# A pipe whose writer died looks empty.
true | expect_exit 2 "$PROGRAM" /dev/stdin hail
expect_text err 'no rules'
test ! -s out

expect_exit 0 "$PROGRAM" --help
expect_text out usage

# What's written while the program runs isn't from the future.
mkdir fresh
{ sleep 1; touch fresh/notes; cat rules; } | expect_exit 0 "$PROGRAM" /dev/stdin fresh
if grep 'fresh.* is dated' out; then exit 1; fi

# But --now stands still, however long the survey takes.
touch -d '2090-01-07 00:00:00.000001' fresh/notes
expect_exit 0 "$PROGRAM" --now 2090-01-07 rules fresh
expect_text out 'fresh/notes is dated'

# A list keeps its paths' bytes, and is sorted by them as they're printed.
mkdir -p site/out
for name in '\200' '\303\251' '\364\217\272\200' '\377\n\033' 'a\\n'; do
  echo data > "site/out/$(printf "$name")"
done
ln -s "../radar/$odd" site/-C
ln -s ../-C site/out/scan
mkfifo site/out/pipe
echo 'clean {site,radar}/* at @daily keep 0' > sweep
(cd site && "$PROGRAM" --now 2090-01-07 ../sweep out --files) > list 2> err || test $? = 1
{
  printf '%s\0' -C "$(pwd -P)/radar/$odd" out 'out/a\n' out/pipe out/scan
  printf 'out/\200\0out/\303\251\0out/\364\217\272\200\0out/\377\n\033\0'
} | cmp - list
expect_text err 'save out: adds 5,368,709,145 bytes (5.4 GB) in 6 files'

# tar finds each of them, even one that looks like an option or an escape.
truncate -s 1 "radar/$odd"
(cd site && tar --null --no-recursion -T - -cf ../rescue.tar) < list 2> err
test "$(tar -tf rescue.tar | wc -l)" = 10

# If the list or the report is lost, the other is still written.
expect_exit 2 sh -c '"$PROGRAM" --now 2090-01-07 sweep hail --files > /dev/full'
expect_text err 'Rescue plan'
expect_exit 2 sh -c '"$PROGRAM" --now 2090-01-07 sweep hail --files 2> /dev/full'
printf '%s\0' "radar/$odd" | cmp - out

# Copying ends in local time, even as the clocks go forward.
expect_exit 1 env TZ=MST7MDT,M3.2.0,M11.1.0 "$PROGRAM" --now 2090-03-12T01:59 sweep hail --rate 1
expect_text out 'done by 2090-03-12 03:00'

# A study doesn't need the working folder, if its name only starts by leaving that.
mkdir -p gfs/a gfs/b fog empty
echo x > gfs/b/t2m
ln -s ../gfs/b/t2m fog/t2m
touch -d 2030-01-01 gfs/a
touch -d 2030-01-07 gfs/b
echo 'clean gfs/* at @daily age 7d' > weekly
(cd gfs/a && "$PROGRAM" --now 2030-01-07T12:00 ../../weekly ../../fog ../../empty) > out ||
  test $? = 1
tr '\n' '|' < out > joined
expect_text joined '|Mon 2030-01-14|  ../../fog|'
expect_text joined '|Safe through 2030-02-18|  ../../empty|'
