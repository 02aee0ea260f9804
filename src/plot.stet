// Draws a strip as text. The line is made of Braille characters, which have 2 by 4 dots each.
import ./strip { Mark, Note, Source, Strip }

// The scale always covers these levels, so that strips can be compared, and grows to fit others.
const usual_lowest = -400
const usual_highest = 1100

const blank_braille = 0x2800
const dot_bits: [[u8; 2]; 4] = [[0x01, 0x08], [0x02, 0x10], [0x04, 0x20], [0x40, 0x80]]

pub type Extent = Int where it >= 1

pub fn plot(strip: Strip, columns: Extent, rows: Extent) -> List<Text> {
  line_rows(strip.levels, columns, rows)
    + Source.all.flat_map(source => label_rows(strip, source, columns))
}

fn line_rows(levels: [i32], columns: Extent, rows: Extent) -> List<Text> {
  lowest = min(Int(levels.min() else 0), usual_lowest)
  highest = max(Int(levels.max() else 0), usual_highest)
  var dots = List.filled(rows, List.filled(columns, u8(0)))
  for x in 0..2 * columns {
    // A column of dots spans all its levels and the one after, so no spike is lost and the line
    // has no gaps.
    from = x * levels.size / (2 * columns)
    span = levels[from..].first_items((x + 1) * levels.size / (2 * columns) - from + 1)
    (some(high), some(low)) = (span.max(), span.min()) else continue
    top = (highest - high) * (4 * rows - 1) / (highest - lowest)
    bottom = (highest - low) * (4 * rows - 1) / (highest - lowest)
    for y in top..=bottom { dots[y / 4][x / 2] |= dot_bits[y % 4][x % 2] }
  }

  dots.map(row => braille(row))
}

fn braille(row: [u8]) -> Text {
  var text = ""
  for bits in row {
    symbol = Char.of(blank_braille + u32(bits)) else panic("every pattern of dots is a character")
    text.push_char(if bits == 0 { ' ' } else { symbol })
  }

  text
}

// Each source has rows of its own, and usually needs only one.
fn label_rows(strip: Strip, source: Source, columns: Extent) -> List<Text> {
  var shown = ShownLabels { columns }, packed = PackedLabels.new(columns)
  for mark in strip.marks {
    if mark.note.source != source { continue }
    column = label_column(mark, strip, columns) else continue
    if mark.note.may_be_left_out and not shown.add_unless_crowded(mark.note, column) { continue }
    packed.add(mark.note.label, column)
  }

  packed.rows
}

// A label starts under its moment, unless that would take it past the right edge. This is none if a
// caller has marked a time that's outside the strip.
inline fn label_column(mark: Mark, strip: Strip, columns: Extent) -> Size? {
  offset = mark.at_ms - strip.first_ms
  if not (0 <= offset < strip.levels.size) { return none }
  max(min(offset * columns / strip.levels.size, columns - mark.note.label.size), 0)
}

// For each note that may be left out, whether its label starts at each column, in whichever row.
type ShownLabels { columns: Extent, starts: Map<Note, List<Bool>> = Map() }

// Returns false if the label would overlap one of the same word or run into it, since that one then
// stands for both.
inline fn ShownLabels.add_unless_crowded(edit self, note: Note, column: Size) -> Bool {
  (columns, width) = (@columns, note.label.size)
  edit starts = @starts.get_or_insert_by(note, () => List.filled(columns, false))
  if starts[max(column - width, 0)..min(column + width + 1, columns)].has(true) { return false }

  starts[column] = true
  true
}

type PackedLabels {
  rows: List<Text> = [],
  // For each column, the first row that may have room there. Rows only grow, so it never goes back.
  first_open: List<Int>,
}

fn PackedLabels.new(columns: Extent) -> PackedLabels {
  PackedLabels { first_open: List.filled(columns, 0) }
}

// Puts a label in the first row that has room for it and a space before it, or else in a new row.
fn PackedLabels.add(edit self, label: Str, column: Size) {
  edit row = @first_open[column]
  while row < @rows.size and @rows[row].size >= column { row += 1 }
  if row == @rows.size { @rows.push("") }
  @rows[row] += " ".repeat(column - @rows[row].size) + label
}
