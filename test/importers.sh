#!/bin/sh
# Releases separate programs that add this package without trusting it, and checks what they print.
# They prove what they need of it for themselves, and that can fail where its own proofs pass.
set -eu

package=$PWD
program=$(mktemp -d)
trap 'rm -rf "$program"' EXIT
cd "$program"
mkdir src
cp "$package/package.stet" .
stet add "$package" local/sharpen

status=0

# Usage: expect_release NAME OUTPUT [ARGUMENT...] < SOURCE
expect_release() {
  name=$1 expected=$2
  shift 2
  cat > src/main.stet
  if ! stet release; then
    echo "FAILED: $name isn't released"
    status=1
  elif ! printed=$(out/main "$@") || [ "$printed" != "$expected" ]; then
    echo "FAILED: $name printed: $printed"
    status=1
  fi
}

expect_release "a strict sender" "sizes 16 and 32, cuts 13 and 29" <<'END'
must not panic
must terminate

import local/sharpen

fn main() {
  (plain, smooth) = (sharpen.encode([0, 900, -1250]), sharpen.encode_smooth([0, 900, -1250]))
  sizes = "sizes {plain.bytes.size} and {smooth.bytes.size}"
  Console.print("{sizes}, cuts {plain.cut_for(100)} and {smooth.cut_for(100)}")
}
END

expect_release "a strict viewer" "32 bytes
size 3
range -1250 to 900
error bound 0
3 estimates
900 at index 1
complete, with [0, 900, -1250]" <<'END'
must not panic
must terminate

import local/sharpen

fn main() {
  bytes = sharpen.encode_smooth([0, 900, -1250]).packets_for(100, 8) else return
  Console.print("{bytes.size} bytes")
  var decoder = sharpen.Decoder.new(max_values: 1000)
  decoder.push(bytes)
  if decoder.size() is some(size) { Console.print("size {size}") }
  if decoder.range() is some(range) { Console.print("range {range.low} to {range.high}") }
  if decoder.error_bound() is some(bound) { Console.print("error bound {bound}") }
  if decoder.estimates() is some(all) { Console.print("{all.size} estimates") }
  if decoder.estimate_at(1) is some(shown) { Console.print("{shown.value} at index 1") }
  if decoder.is_complete() and decoder.exact_values() is some(values) {
    Console.print("complete, with {values}")
  }
}
END

# This makes every call, on values that are only known when it runs, so its proof covers any.
cat > every_call.txt <<'END'
import local/sharpen { Decoder, Encoded }

fn send(encoded: Encoded, tolerance: u64, packet_size: Int) -> List<u8> {
  prefix = encoded.bytes[..encoded.cut_for(tolerance)]
  encoded.packets_for(tolerance, packet_size) else copy prefix
}

fn view(edit decoder: Decoder, bytes: [u8], index: Int) -> Text {
  decoder.push(bytes) catch refusal { return "{refusal}" }
  shown = decoder.estimate_at(index) else return "no estimate"
  "{decoder.size() else 0} {decoder.range()?.low else 0} {decoder.error_bound() else 0} "
    + "{shown.value} {shown.error_bound()} {decoder.estimates()?.size else 0} "
    + "{decoder.is_complete()} {decoder.exact_values() else []}"
}

fn main() {
  values = Env.args().filter_map(arg => arg.to_int())
  [tolerance, packet_size, index, ..] = values else return
  for encoded in [sharpen.encode(values), sharpen.encode_smooth(values)] {
    var decoder = Decoder.new(values.size)
    Console.print(view(edit decoder, send(encoded, u64.wrap(tolerance), packet_size), index))
  }
}
END

for call in $(sed -n 's/^pub fn \([A-Za-z]*\.\)*\([a-z_]*\)(.*/\2/p' "$package/sharpen.stet"); do
  if ! grep -q "\.$call(" every_call.txt; then
    echo "FAILED: the program that makes every call leaves out $call"
    status=1
  fi
done

for demands in "must not panic" "must terminate" "must not panic
must terminate"; do
  { printf '%s\n\n' "$demands"; cat every_call.txt; } > demanding.txt
  expect_release "every call, with $demands," "4 0 0 -7 0 4 true [0, 8, 3, -7]
4 -7 0 -7 0 4 true [0, 8, 3, -7]" 0 8 3 -7 < demanding.txt
done

exit $status
