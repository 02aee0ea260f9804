// Why the bit tricks in counters.stet do plain arithmetic. Each lemma is about one line of 64
// cells.
part of counters

// The cells that have a bit set in one of the planes from..to.
spec fn any_bit(words: Words, from: Int, to: Int) -> u64 {
  (if from <= 0 < to { words[0] } else { u64(0) })
    | (if from <= 1 < to { words[1] } else { u64(0) })
    | (if from <= 2 < to { words[2] } else { u64(0) })
    | (if from <= 3 < to { words[3] } else { u64(0) })
    | (if from <= 4 < to { words[4] } else { u64(0) })
    | (if from <= 5 < to { words[5] } else { u64(0) })
    | (if from <= 6 < to { words[6] } else { u64(0) })
    | (if from <= 7 < to { words[7] } else { u64(0) })
    | (if from <= 8 < to { words[8] } else { u64(0) })
}

spec fn borrow_into(words: Words, b: Int) -> u64 { any_bit(words, 0, 9) & ~any_bit(words, 0, b) }

proof fn borrow_moves_on(words: Words, b: Int) {
  require 0 <= b < 9
  claim borrow_into(words, b + 1)
    == borrow_into(words, b) & (words[b] ^ borrow_into(words, b)) by bits
}

spec fn is_counted_down(before: Words, after: Words, ended: u64) -> Bool {
  every x in 0..64 {
    value(after, x) == max(value(before, x) - 1, 0) and has_bit(ended, x) == (value(before, x) == 1)
  }
}

proof fn borrowing_subtracts_one(before: Words, after: Words, ended: u64) {
  require every b in 0..9 { after[b] == before[b] ^ borrow_into(before, b) }
  require ended == before[0] & ~any_bit(before, 1, 9)
  claim is_counted_down(before, after, ended) by bits
}

spec fn is_loaded(before: Words, after: Words, values: Words, cells: u64) -> Bool {
  every x in 0..64 {
    if not has_bit(cells, x) {
      value(after, x) == value(before, x)
    } else if value(before, x) == 0 {
      value(after, x) == value(values, x)
    }
  }
}

proof fn masking_loads(before: Words, after: Words, values: Words, cells: u64) {
  require every b in 0..9 { after[b] == before[b] | (values[b] & cells) }
  claim is_loaded(before, after, values, cells) by bits
}

proof fn bits_add_up(words: Words, x: Int, number: Int) {
  require 0 <= x < 64 and 0 <= number < 512
  require every b in 0..9 { has_bit(words[b], x) == ((number >> b) & 1 == 1) }
  claim value(words, x) == number by bits
}
