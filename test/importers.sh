#!/bin/sh
# Releases separate programs that add this package without trusting it, and checks what they print.
# They prove what they need of it for themselves, and that can fail where its own proofs pass.
set -eu

package=$PWD
program=$(mktemp -d)
trap 'rm -rf "$program"' EXIT
cd "$program"
mkdir src
cp "$package/package.stet" .
stet add "$package" local/sharpen

status=0

# Usage: expect_release NAME OUTPUT [ARGUMENT...] < SOURCE
expect_release() {
  name=$1 expected=$2
  shift 2
  cat > src/main.stet
  if ! stet release; then
    echo "FAILED: $name isn't released"
    status=1
  elif ! printed=$(out/main "$@") || [ "$printed" != "$expected" ]; then
    echo "FAILED: $name printed: $printed"
    status=1
  fi
}

expect_release "a strict sender" "sizes 16 and 32, cuts 13 and 29" <<'END'
must not panic
must terminate

import local/sharpen

fn main() {
  (plain, smooth) = (sharpen.encode([0, 900, -1250]), sharpen.encode_smooth([0, 900, -1250]))
  sizes = "sizes {plain.bytes.size} and {smooth.bytes.size}"
  Console.print("{sizes}, cuts {plain.cut_for(100)} and {smooth.cut_for(100)}")
}
END

expect_release "a strict viewer" "32 bytes
size 3
range -1250 to 900
error bound 0
3 estimates
900 at index 1
complete, with [0, 900, -1250]" <<'END'
must not panic
must terminate

import local/sharpen

fn main() {
  bytes = sharpen.encode_smooth([0, 900, -1250]).packets_for(100, 8) else return
  Console.print("{bytes.size} bytes")
  var decoder = sharpen.Decoder.new(max_values: 1000)
  decoder.push(bytes)
  if decoder.size() is some(size) { Console.print("size {size}") }
  if decoder.range() is some(range) { Console.print("range {range.low} to {range.high}") }
  if decoder.error_bound() is some(bound) { Console.print("error bound {bound}") }
  if decoder.estimates() is some(all) { Console.print("{all.size} estimates") }
  if decoder.estimate_at(1) is some(shown) { Console.print("{shown.value} at index 1") }
  if decoder.is_complete() and decoder.exact_values() is some(values) {
    Console.print("complete, with {values}")
  }
}
END

exit $status
