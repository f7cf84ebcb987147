// Sends a signal over a pretend link, and draws what the viewer knows at several cuts.
import sharpen { Decoder, Estimate }

const peak = 8000
const columns = 72
const rows_per_side = 5

// Silence, and then a bell that rings and fades.
fn signal() -> List<Int> {
  List.filled_by(72_000, i => {
    time = F64(i - 18_000) / 2500.0
    level = if time < 0.0 { 0.0 } else { time.sin() * (-time / 12.0).exp() }
    (F64(peak) * level).to_int() else panic("the level is between -1 and 1")
  })
}

fn row_of(value: Int) -> Int { (2 * value * rows_per_side + peak).floor_div(2 * peak) }

// Draws each column's estimate as a dot, and shades the rest of its interval.
fn chart(estimates: [Estimate]) -> Text {
  var lines = List<Text>()
  for row in reverse -rows_per_side..=rows_per_side {
    var line = ""
    for column in 0..columns {
      shown = estimates[column * estimates.size / columns]
      is_possible = row_of(shown.low) <= row <= row_of(shown.high)
      line.add(if row == row_of(shown.value) { "●" } else if is_possible { "░" } else { " " })
    }

    lines.push(line.trim_end())
  }

  lines.join("\n")
}

fn main() {
  values = signal()
  encoded = sharpen.encode(values)
  var decoder = Decoder.new(max_values: 1_000_000), sent = 0
  for tolerance in [u64(5000), 2500, 1100, 100] {
    cut = encoded.cut_for(tolerance)
    decoder.push(encoded.bytes[sent..cut])
    sent = cut

    estimates = decoder.estimates() else panic("every cut has the header")
    Console.print("After {cut.with_commas()} bytes, every estimate is within {tolerance}:")
    Console.print(chart(estimates))
  }

  decoder.push(encoded.bytes[sent..])
  if decoder.exact_values() != values { panic("the complete stream restores the array") }
  Console.print("After all {encoded.bytes.size.with_commas()} bytes, every value is exact.")
}
