// Draws a strip as text. The line is made of Braille characters, which have 2 by 4 dots each.
import ./strip { Note, Source, Strip }

// The scale always covers these levels, so that strips can be compared, and grows to fit others.
const usual_lowest = -400
const usual_highest = 1100

const blank_braille = 0x2800
const dot_bits: [[u8; 2]; 4] = [[0x01, 0x08], [0x02, 0x10], [0x04, 0x20], [0x40, 0x80]]

pub type Extent = Int where it >= 1

pub fn plot(strip: Strip, columns: Extent, rows: Extent) -> List<Text> {
  line_rows(strip.levels, columns, rows)
    + Source.all.flat_map(source => label_rows(strip, source, columns))
}

fn line_rows(levels: [i32], columns: Extent, rows: Extent) -> List<Text> {
  lowest = min(Int(levels.min() else 0), usual_lowest)
  highest = max(Int(levels.max() else 0), usual_highest)
  var dots = List.filled(rows, List.filled(columns, u8(0)))
  for x in 0..2 * columns {
    // A column of dots spans all its levels and the one after, so no spike is lost and the line
    // has no gaps.
    from = x * levels.size / (2 * columns)
    span = levels[from..].first_items((x + 1) * levels.size / (2 * columns) - from + 1)
    (some(high), some(low)) = (span.max(), span.min()) else continue
    top = (highest - high) * (4 * rows - 1) / (highest - lowest)
    bottom = (highest - low) * (4 * rows - 1) / (highest - lowest)
    for y in top..=bottom { dots[y / 4][x / 2] |= dot_bits[y % 4][x % 2] }
  }

  dots.map(row => braille(row))
}

fn braille(row: [u8]) -> Text {
  var text = ""
  for bits in row {
    symbol = Char.of(blank_braille + u32(bits)) else panic("every pattern of dots is a character")
    text.push_char(if bits == 0 { ' ' } else { symbol })
  }

  text
}

// Each source has rows of its own, and usually needs only one.
fn label_rows(strip: Strip, source: Source, columns: Extent) -> List<Text> {
  var rows = List<Text>()

  // For each column, the first row that may have room there. Rows only grow, so it never goes back.
  var first_open = List.filled(columns, 0)

  // For `touch` and `set`, whether the word is shown starting at each column, in whichever row.
  var shown = Map<Note, List<Bool>>()
  for mark in strip.marks {
    if mark.note.source != source { continue }
    offset = mark.at_ms - strip.first_ms
    if not (0 <= offset < strip.levels.size) { continue }  // A caller has marked some other time.

    label = mark.note.label
    column = max(min(offset * columns / strip.levels.size, columns - label.size), 0)

    // A finger or the pedals can send hundreds of these a second, so a label stands for all those
    // that would overlap it or run into it.
    if mark.note is :touched | :pacer_set {
      edit starts = shown.get_or_insert_by(mark.note, () => List.filled(columns, false))
      near = starts[max(column - label.size, 0)..min(column + label.size + 1, columns)]
      if near.has(true) { continue }
      starts[column] = true
    }

    edit row = first_open[column]
    while row < rows.size and rows[row].size >= column { row += 1 }
    if row == rows.size { rows.push("") }
    rows[row] += " ".repeat(column - rows[row].size) + label
  }

  rows
}
