#!/bin/sh
# Tests the output and exit codes of the built program, $PROGRAM. It runs in an empty folder.
set -eu

# Runs a command, saves what it prints in the files out and err, and checks its exit code.
expect_exit() {
  expected_code=$1
  shift
  code=0
  "$@" > out 2> err || code=$?
  if [ "$code" != "$expected_code" ]; then
    echo "$*: expected exit code $expected_code, but got $code: $(cat err)"
    exit 1
  fi
}

expect_text() {
  grep -qF -- "$2" "$1" || { echo "expected '$2' in $1, but got: $(cat "$1")"; exit 1; }
}

expect_exit 0 "$PROGRAM" --text --seed 9223372036854775807 --suspects 6 --liars 5
expect_text out 'Exactly five of the six are lying.'

expect_exit 2 "$PROGRAM" --liars 4
expect_text err 'has to be less than'

expect_exit 0 "$PROGRAM" --help
expect_text out usage

"$PROGRAM" --seed 1 --text | sed 's/^Delia: .*/Delia: ?/' > unfinished

# Nobody reads what's written to descriptor 4.
mkfifo pipe
exec 3<> pipe 4> pipe 3<&-
into_closed_pipe() { "$@" >&4; }
with_no_output() { "$@" >&-; }
onto_full_disk() { "$@" > /dev/full; }

# If it can't print, it says so, and both pages are saved all the same.
for run in into_closed_pipe with_no_output onto_full_disk; do
  for option in --help -h --text; do
    expect_exit 1 $run "$PROGRAM" $option
    expect_text err 'standard output'
  done

  # The error comes alone, though this case is flawed.
  mv err only_error
  expect_exit 1 $run "$PROGRAM" --seed 47 --liars 1 --text
  cmp err only_error
  expect_exit 1 $run "$PROGRAM" --seed 47 --liars 1 --answer
  cmp err only_error

  # Nor is a seed shown for a puzzle that wasn't printed.
  expect_exit 1 $run "$PROGRAM" --from unfinished --text
  cmp err only_error

  expect_exit 1 $run "$PROGRAM" --seed 1 --out $run
  expect_text err 'standard output'
  expect_text $run/case-1-4-2-puzzle.svg 'Exactly two of the four are lying.'
  expect_text $run/case-1-4-2-key.svg 'Ben ate the cake.'
done

errors_into_closed_pipe() { "$@" 2>&4; }
with_no_error_stream() { "$@" 2>&-; }
errors_onto_full_disk() { "$@" 2> /dev/full; }

# A warning or a seed that can't be written changes nothing else.
expect_exit 0 "$PROGRAM" --seed 47 --liars 1 --text
expect_text err 'Astrid and Diego say the same thing'
mv out flawed
for run in errors_into_closed_pipe with_no_error_stream errors_onto_full_disk; do
  expect_exit 0 $run "$PROGRAM" --seed 47 --liars 1 --text
  cmp out flawed
  expect_exit 0 $run "$PROGRAM" --from unfinished --text
  expect_text out 'The key to case own-'
done

mkdir home elsewhere
cd home
ln -s ../elsewhere link

# However a folder is named, the pages go where the shell would look for them.
for start in . .. "$PWD" link ../elsewhere "$PWD/link"; do
  for rest in '' / /new '/two new/földers'; do
    folder=$start$rest
    expect_exit 0 "$PROGRAM" --seed 1 --out "$folder"
    expect_text "$folder/case-1-4-2-key.svg" 'Ben ate the cake.'
    rm "$folder/case-1-4-2-puzzle.svg" "$folder/case-1-4-2-key.svg"
  done
done

latin_1=$(printf 'caf\351')
expect_exit 0 "$PROGRAM" --seed 1 --out "$latin_1"
printf '%s/case-1-4-2-%s.svg\n' "$latin_1" puzzle "$latin_1" key | cmp - out

# A link that the user didn't name isn't followed.
echo precious > ../elsewhere/diary
ln -s ../elsewhere/diary case-1-4-2-key.svg
expect_exit 1 "$PROGRAM" --seed 1
expect_text ../elsewhere/diary precious

# However a draft is named, it's read from where the shell would look for it.
"$PROGRAM" --seed 1 --text > ../elsewhere/draft
ln -s ../elsewhere/draft linked_draft
for draft in ../elsewhere/draft link/draft linked_draft "$PWD/linked_draft"; do
  expect_exit 0 "$PROGRAM" --from "$draft"
  rm case-own-50d8e732-puzzle.svg case-own-50d8e732-key.svg
  for folder in link week; do
    expect_exit 0 "$PROGRAM" --from "$draft" --out $folder
    rm $folder/case-own-50d8e732-puzzle.svg $folder/case-own-50d8e732-key.svg
  done
done

# A draft may be in --out's folder, but the limits let no link lead out of that.
cp linked_draft draft
expect_exit 0 "$PROGRAM" --from draft --out .
for draft in link/draft linked_draft; do
  expect_exit 1 "$PROGRAM" --from $draft --out .
  expect_text err 'access is denied'
done

for unreadable in lost lost/draft week; do
  expect_exit 1 "$PROGRAM" --from $unreadable
  expect_text err $unreadable
done
