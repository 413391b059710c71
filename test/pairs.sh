#!/bin/sh
# Gives --pairs each kind of place, under each kind of name, with real files and redirections.
# $PROGRAM is the built program.
set -eu

wrong() { echo "$1: $(cat err)"; exit 1; }

# Runs a study that's withheld, so 1 is the exit code of a run that worked.
run() {
  code=0
  "$PROGRAM" tiny.csv -n prior --pairs "$1" || code=$?
}

printf 'id,school,joined,prior,outcome\na,Oak,yes,1,5\nb,Oak,no,1,3\n' > tiny.csv
run pairs > report 2> err
: > empty
echo 'my notes' > notes
: > file
ln file hard_link
ln -s file link
ln -s link link_to_link

for name in file ./file "$PWD/file" hard_link link link_to_link; do
  # The report's file is refused, whatever it holds.
  for contents in empty pairs notes; do
    cat "$contents" > file
    run "$name" >> file 2> err
    [ "$code" = 2 ] && grep -q -- --pairs err && cmp file "$contents" ||
      wrong "$name, with $contents, is the report's file"
  done

  cat notes > file
  run "$name" > out 2> err
  [ "$code" = 2 ] && grep -q -- --pairs err && cmp file notes && cmp out empty ||
    wrong "$name has other data"
done

# Replacing a file that has another name would print a notice.
rm hard_link
for name in link_to_link file; do
  cat empty > file
  run "$name" > out 2> err
  [ "$code" = 1 ] && cmp file pairs && cmp out report && cmp err empty || wrong "$name is empty"
done

# A standard stream is only added to, even if it goes to a file.
ln -s /dev/stdout link_to_stdout
for name in /dev/stdout /dev/fd/1 link_to_stdout; do
  for contents in empty notes; do
    cat "$contents" > out
    run "$name" >> out 2> err
    [ "$code" = 1 ] && cat "$contents" pairs report | cmp - out || wrong "$name, after $contents"
  done

  run "$name" 2> err | cat > out
  cat pairs report | cmp - out || wrong "$name is a pipe"
done

for name in /dev/stderr /dev/fd/2; do
  cat notes > err
  run "$name" > out 2>> err
  [ "$code" = 1 ] && cat notes pairs | cmp - err && cmp out report || wrong "$name, after notes"
done

run /dev/null > /dev/null 2> err
[ "$code" = 1 ] || wrong "the report's device"

run /dev/fd/3 > out 2> err 3> file
[ "$code" = 1 ] && cmp file pairs && cmp out report || wrong "another descriptor"

mkfifo pipe
timeout 20 cat pipe > file &
run pipe > out 2> err
wait
[ "$code" = 1 ] && cmp file pairs && cmp out report || wrong "a named pipe"

# This file gets its data only after the command has started.
code=0
{ sleep 1; tee late < tiny.csv; } | "$PROGRAM" - -n prior --pairs late > out 2> err || code=$?
[ "$code" = 2 ] && cmp late tiny.csv || wrong "a file that's filled by the same pipeline"
