// The contents of a box of gauge blocks. A box has one block of each size, so a size names a block.
import json { Json }
import ./length { Length, Unit, has_decimal_comma, show, value_of, values_in }

pub const max_blocks = 200

// The blocks are kept in rows, as they are in the box.
pub type BlockSet { pub readonly unit: Unit, pub readonly rows: List<List<Length>> }
  claim 1 <= @rows.sum(row => row.size) <= max_blocks
  // No size comes twice, in one row or in two. The search would never settle who had such a block.
  claim every row in @rows { not has_repeats(row) }
  // allow(slow-guard): A box has at most 200 blocks.
  claim every i in 0..@rows.size {
    every j in 0..i {
      every block in @rows[i] { not @rows[j].has(block) }
    }
  }

// A saved box is only read back if it keeps those rules.
pub BlockSet is Json

pub fn BlockSet.has(self, block: Length) -> Bool { @rows.any(row => row.has(block)) }

pub fn BlockSet.blocks(self) -> List<Length> { @rows.flat_map(row => row) }

pub fn has_repeats(blocks: [Length]) -> Bool {
  claim result == not blocks.all_distinct(block => block)

  for i in 0..blocks.size {
    for j in 0..i {
      if blocks[i] == blocks[j] { return true }
    }
  }

  false
}

pub type Mistake =
  | no_blocks
  | too_many
  | repeated(Length)
  | bad_series(line: Text)
  | uneven_series(line: Text)

pub fn Mistake.message(self) -> Text {
  match self {
    :no_blocks => "A box needs at least one block."
    :too_many => "A box can have at most {max_blocks} blocks."
    :repeated(block) => "{show(block)} is listed twice. A box has one block of each size."
    :bad_series(line) => "“{line}” should look like “1.01 to 1.49 by 0.01”."
    :uneven_series(line) => "In “{line}”, the steps don’t land on the last size."
  }
}

// Reads a row from each line, which is a list of sizes or a series such as "10 to 100 by 10".
pub fn parse(text: Str, unit: Unit) -> BlockSet {
  // The box has a row for each line with sizes on it, and no others.
  claim if succeeds {
    result.unit == unit
      and (every row in result.rows {
        any line in text.lines() { describes(line.trim(), unit, row) }
      })
      and every line in text.lines() {
        describes(line.trim(), unit, [])
          or any row in result.rows { describes(line.trim(), unit, row) }
      }
  }

  // A comma that could be a decimal mark is never taken for a gap between sizes.
  claim if succeeds {
    every line in text.lines() { not has_decimal_comma(line.trim()) }
  }

  var rows = List<List<Length>>(), seen = Set<Length>()
  for line in text.lines() {
    invariant every earlier in rows {
      every block in earlier { seen.has(block) }
    }

    invariant every i in 0..rows.size {
      every j in 0..i {
        every block in rows[i] { not rows[j].has(block) }
      }
    }

    row = parse_row(line.trim(), unit)
    spec seen_above = seen
    for at, block in row {
      invariant every size in seen_above { seen.has(size) }
      invariant every k in 0..at { seen.has(row[k]) and not seen_above.has(row[k]) }

      if seen.has(block) { fail Mistake.repeated(block) }
      seen.add(block)
    }

    if not row.is_empty() { rows.push(row) }
  }

  if rows.is_empty() { fail Mistake.no_blocks }
  if seen.size > max_blocks { fail Mistake.too_many }
  BlockSet { unit, rows }
}

fn parse_row(line: Str, unit: Unit) -> List<Length> {
  claim if succeeds {
    describes(line, unit, result) and not has_decimal_comma(line)
  }

  words = line.words().list()
  if not words.has("to") { return length.parse_list(line, unit) }

  length.refuse_unclear_commas(line, unit)
  [from, "to", to, "by", increment] = words else fail Mistake.bad_series(line)
  (first, last, step) = (length.parse(from), length.parse(to), length.parse(increment))
  if last < first or (last - first) % step != 0 { fail Mistake.uneven_series(line) }
  count = (last - first) / step + 1
  if count > max_blocks { fail Mistake.too_many }
  List.filled_by(count, i => Length(first + i * step))
}

// A series begins and ends on the figures that she typed, and goes up by her step.
spec fn describes(line: [u8], unit: Unit, row: [Length]) -> Bool {
  opaque

  words = line.word_list()
  if not words.has("to") { return row == values_in(line, unit) }
  words.size == 5
    and row.size > 0
    and value_of(words[0]) == row[0]
    and value_of(words[2]) == row[row.size - 1]
    and every i in 1..row.size { value_of(words[4]) == row[i] - row[i - 1] }
}

// The text that `parse` reads.
pub fn BlockSet.listing(self) -> Text { @rows.map(row => row_listing(row)).join("\n") }

fn row_listing(row: [Length]) -> Text {
  step = even_step(row) else return row.map(show).join(", ")
  "{show(row[0])} to {show(row[row.size - 1])} by {show(step)}"
}

fn even_step(row: [Length]) -> Length? {
  if row.size < 3 { return none }
  step = try Length.of(row[1] - row[0])
  for i in 2..row.size {
    if row[i] - row[i - 1] != step { return none }
  }

  step
}

// The sets that gauge makers commonly sell.
pub table Standard | title: Str           | unit: Unit {
  metric_32        | "Metric, 32 blocks"  | :millimetre
  metric_47        | "Metric, 47 blocks"  | :millimetre
  metric_87        | "Metric, 87 blocks"  | :millimetre
  metric_103       | "Metric, 103 blocks" | :millimetre
  metric_112       | "Metric, 112 blocks" | :millimetre
  inch_36          | "Inch, 36 blocks"    | :inch
  inch_81          | "Inch, 81 blocks"    | :inch
}

pub fn Standard.contents(self) -> BlockSet {
  rows: List<Str> = match self {
    :metric_32 => [
      "1.005",
      "1.01 to 1.09 by 0.01",
      "1.1 to 1.9 by 0.1",
      "1 to 9 by 1",
      "10, 20, 30, 60",
    ]
    :metric_47 => [
      "1.005",
      "1.01 to 1.09 by 0.01",
      "1.1 to 1.9 by 0.1",
      "1 to 24 by 1",
      "25 to 100 by 25",
    ]
    :metric_87 => [
      "1.001 to 1.009 by 0.001",
      "1.01 to 1.49 by 0.01",
      "0.5 to 9.5 by 0.5",
      "10 to 100 by 10",
    ]
    :metric_103 => ["1.005", "1.01 to 1.49 by 0.01", "0.5 to 24.5 by 0.5", "25 to 100 by 25"]
    :metric_112 => [
      "1.0005",
      "1.001 to 1.009 by 0.001",
      "1.01 to 1.49 by 0.01",
      "0.5 to 24.5 by 0.5",
      "25 to 100 by 25",
    ]
    :inch_36 => [
      "0.05",
      "0.1001 to 0.1009 by 0.0001",
      "0.101 to 0.109 by 0.001",
      "0.11 to 0.19 by 0.01",
      "0.1 to 0.5 by 0.1",
      "1, 2, 4",
    ]
    :inch_81 => [
      "0.1001 to 0.1009 by 0.0001",
      "0.101 to 0.149 by 0.001",
      "0.05 to 0.95 by 0.05",
      "1 to 4 by 1",
    ]
  }

  parse(rows.join("\n"), @unit) catch _ { panic("a standard set is listed wrongly") }
}
