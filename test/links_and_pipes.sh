#!/bin/sh
# Gives the built program, $PROGRAM, real links and pipes for its recording, mix and sheet. It runs
# in an empty folder.
set -eu

# Runs a command, saves what it prints in the files out and err, and checks its exit code.
expect_exit() {
  expected_code=$1
  shift
  code=0
  "$@" > out 2> err || code=$?
  if [ "$code" != "$expected_code" ]; then
    echo "$*: expected exit code $expected_code, but got $code: $(cat err)"
    exit 1
  fi
}

expect_text() {
  grep -qF -- "$2" "$1" || { echo "expected '$2' in $1, but got: $(cat "$1")"; exit 1; }
}

printf 'AAaaBBbbCCccDDdd' > drums
expect_exit 0 "$PROGRAM" drums --beats 2 --pattern '2r 1h 1s2' --out mix --sheet sheet
expect_text mix DDddCCccAAaaAAaaBBbbBBbbAAaaAAaa
expect_text sheet 'slice 2, reversed'

# The recording is safe under any of its names.
ln -s drums soft
ln drums hard
for name in soft hard; do
  expect_exit 2 "$PROGRAM" drums --beats 2 --pattern 2r --out $name
  expect_text err 'would overwrite the recording'
done
expect_text drums AAaaBBbbCCccDDdd

# A printed sheet doesn't go into the recording or the mix, under any of their names.
chop='"$PROGRAM" drums --beats 2 --pattern 2r'
ln -s mix soft_mix
for redirect in '>>' '1<>'; do
  for name in drums soft hard; do
    expect_exit 2 sh -c "$chop --out mix $redirect $name"
    expect_text err 'would overwrite the recording'
  done

  for name in mix soft_mix; do
    expect_exit 2 sh -c "$chop --out mix $redirect $name"
    expect_text err 'would overwrite the mix'
  done
done
printf 'AAaaBBbbCCccDDdd' | cmp - drums
[ "$(cat mix)" = DDddCCccAAaaAAaaBBbbBBbbAAaaAAaa ]

# The sheet can go anywhere else, and both outputs can be thrown away.
expect_exit 0 sh -c "$chop --out mix > printed"
expect_text printed 'slice 2, reversed'
expect_exit 0 sh -c "$chop --out mix | cat"
expect_text out 'slice 2, reversed'
expect_exit 0 sh -c "$chop --out /dev/null > /dev/null"

# The sheet doesn't replace the mix through a link to a file that isn't there yet.
ln -s new link
for outputs in '--out new --sheet link' '--out link --sheet new'; do
  expect_exit 2 "$PROGRAM" drums --beats 2 --pattern '1 2' $outputs
  expect_text err 'would overwrite the mix'
  cmp new drums
  rm new
done

# Unless the recording is first, no file is replaced through a link either.
printf 'another take' > take
ln -s take soft_take
for outputs in '--out soft_take' '--out new --sheet soft_take'; do
  expect_exit 2 "$PROGRAM" --beats 2 --pattern 2r $outputs drums
  expect_text err 'name the recording first'
done
[ "$(cat take)" = 'another take' ]
[ ! -e new ]

# A device, or a link to a new name, works in any order.
expect_exit 0 "$PROGRAM" --beats 2 --pattern '1 2' --out link --sheet /dev/null drums
cmp new drums

# The recording can come through a pipe, which is how a shell passes <(sox drums.wav -t raw -).
for pipe in /dev/fd/3 /dev/stdin; do
  for sheet in '' '--sheet sheet'; do
    rm mix
    cat drums | expect_exit 0 "$PROGRAM" $pipe --beats 2 --pattern '1 2' --out mix $sheet 3<&0
    cmp mix drums
  done
done

expect_exit 0 "$PROGRAM" --help
expect_text out usage
