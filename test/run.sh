#!/bin/sh
# Tests the output and exit codes of the built program, $PROGRAM. It runs in an empty folder.
set -eu

# Runs a command, saves what it prints in the files out and err, and checks its exit code.
expect_exit() {
  expected_code=$1
  shift
  code=0
  "$@" > out 2> err || code=$?
  if [ "$code" != "$expected_code" ]; then
    echo "$*: expected exit code $expected_code, but got $code: $(cat err)"
    exit 1
  fi
}

expect_text() {
  grep -qF -- "$2" "$1" || { echo "expected '$2' in $1, but got: $(cat "$1")"; exit 1; }
}

mkdir archive
expect_exit 2 "$PROGRAM" record archive
expect_text err 'the archive has no files'

# Beside plain files, the archive has a pipe, links and a name that isn't UTF-8.
mkdir archive/deeds
for number in $(seq 100 199); do echo "deed $number" > "archive/deeds/$number"; done
odd_name=$(printf 'archive/odd\n\377')
echo odd > "$odd_name"
mkfifo archive/pipe
ln -s nowhere archive/dangling
ln -s .. archive/loop

# The file `out` is inside this folder.
expect_exit 2 "$PROGRAM" record .
expect_text err 'the output file is inside the archive'

expect_exit 0 "$PROGRAM" record archive
expect_text err "isn't covered (2 found; the first is dangling)"
mv out page
expect_text page 'files 104 '
expect_exit 0 "$PROGRAM" check archive page

# No command takes its own output or its log for a file of the archive.
for command in 'list archive' 'check archive page' 'record archive'; do
  expect_exit 2 sh -c '"$PROGRAM" $0 > archive/own' "$command"
  expect_text err 'the output file is inside the archive'
  test ! -s archive/own
  expect_exit 2 sh -c '"$PROGRAM" $0 2> archive/own' "$command"
  expect_text archive/own 'the output file is inside the archive'
  test ! -s out
  rm archive/own
done

# Nor is it let in under an ignored name.
expect_exit 2 sh -c '"$PROGRAM" list archive --ignore own > archive/own'
expect_text err 'the output file is inside the archive'
rm archive/own

# An ignored name needn't be UTF-8, and may be a link's or a pipe's.
expect_exit 0 "$PROGRAM" list archive --ignore "${odd_name#archive/}" --ignore deeds --ignore loop --ignore pipe
echo '1 dangling' | diff - out
expect_exit 0 "$PROGRAM" list archive --ignore "$(printf 'odd\n\376')" --ignore 'odd\x0a\xff'
expect_text out 'odd\x0a\xff'

# A copy is intact too, whatever its files' times and modes.
cp -R archive copy
chmod 400 copy/deeds/100
expect_exit 0 "$PROGRAM" check copy - < page

echo changed > "$odd_name"
ln -sfn elsewhere archive/dangling
expect_exit 1 "$PROGRAM" check archive page
diff - out <<'END'
CHANGED: 2 of 104 files
changed 1 dangling
changed 103 odd\x0a\xff
END

# With a list of the names, a lost file can be named too.
"$PROGRAM" list copy > list
rm "$odd_name"
expect_exit 3 "$PROGRAM" check archive page
expect_exit 1 "$PROGRAM" check archive page --list list
expect_text out 'missing 103 odd\x0a\xff'

# A list that's lost, a loop of links or too large for memory doesn't change a verdict.
ln -s circle circle
dd if=/dev/null of=huge bs=1048576 seek=1000 2> /dev/null
for list in lost circle huge; do
  expect_exit 0 env STET_MEMORY=200M "$PROGRAM" check copy page --list "$list"
  echo 'INTACT: no change in 104 files' | diff - out
  expect_text err "onepage: can't read the list $list: "
  expect_exit 2 env STET_MEMORY=200M "$PROGRAM" check archive page --list "$list"
  expect_text err "onepage: $list: "
done

# As a ledger, each of those stops the command.
for ledger in lost circle huge; do
  expect_exit 2 env STET_MEMORY=200M "$PROGRAM" check copy page --ledger "$ledger"
  expect_text err "onepage: $ledger: "
  test ! -s out
done

# A ledger can follow a name that isn't UTF-8, a link and a pipe, and can come from a pipe itself.
mkdir copy/attic
mv copy/odd* copy/attic/odd
mv copy/loop copy/pipe copy/attic
expect_exit 0 sh -c 'cat | "$PROGRAM" check copy page --ledger /dev/stdin' <<'END'
moved odd\x0a\xff -> attic/odd
moved loop -> attic/loop
moved pipe -> attic/pipe
END
expect_text out 'ledger: 3 moved, 0 added'

expect_exit 0 "$PROGRAM" --help
expect_text out usage
