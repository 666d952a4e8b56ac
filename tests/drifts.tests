// Runs made-up translators that forget the lines that they insert, and expects the drifts to be
// found at the default reach.

import ../core/model { with_correction }
import ../mapcheck { Correction, Entry, Stage, verify }
import ./helpers { at, stage_of }

type Inserted = Int where 0 <= it <= 12
type Indent = Int where 0 <= it <= 2

// A line goes on in the copy before it, or starts one that ends with its text or with the file.
type Copying = same_copy | new_copy(Indent) | nested_copy(Indent)

// Every line begins and ends with the same names. Some have one of their own between those.
type Line { has_own_name: Bool, blank_lines_before: Inserted?, copying: Copying }

// Lines of output, from `first` to `last`, that the same insertions have moved.
type Block { first: Int, last: Int, has_own_name: Bool }

fn copied_lines(lines: [Line]) -> (Stage, List<Block>) {
  var input = "", output = "", entries = List<Entry>(), blocks = List<Block>(), shift = 0
  var is_nested = false
  for index, line in lines {
    number = index + 1
    text = if line.has_own_name { "self.v{number} = None" } else { "self.x = None" }
    indent = if line.copying is :new_copy(spaces) | :nested_copy(spaces) { spaces } else { 0 }
    if index == 0 or line.copying is not :same_copy {
      entries.push(Entry.copied(at(number, 1 + indent), at(lines.size + 1, 1), at(number, 1)))
      is_nested = line.copying is :nested_copy(_)
    }

    if not is_nested {
      entries[entries.size - 1].end = at(number, 1 + indent + text.size)
    }

    inserted = line.blank_lines_before else 0
    shift += inserted
    input.add("{text}\n")
    output.add("{"\n".repeat(inserted)}{" ".repeat(indent)}{text}\n")

    if inserted > 0 {
      blocks.push(Block { first: number + shift, last: number + shift, has_own_name: false })
    }

    if edit blocks.last() is some(block) {
      block.last = number + shift
      if line.has_own_name { block.has_own_name = true }
    }
  }

  (stage_of(input, output, entries), blocks)
}

test "lines that moved are found wherever they lie in a copy, if one has a name of its own" (
  lines: [Line; 20],
) {
  (stage, blocks) = copied_lines(lines)
  report = verify([stage]).stages[0]
  for block in blocks.filter(block => block.has_own_name) {
    failures = report.wrong_origins
      .map(wrong => wrong.anchor)
      .filter(anchor => block.first <= anchor.start.line <= block.last)
    if failures.size < 2 { continue }

    // A neighboring drift may take some anchors by chance, but only if it fixes as many.
    expect report.drifts.any(drift => drift.failures >= failures.size)

    // One failing anchor may be left between two drifts, but never two in a row.
    unexplained = report.unexplained().map(wrong => wrong.anchor)
    for index in 1..failures.size {
      expect not (unexplained.has(failures[index - 1]) and unexplained.has(failures[index]))
    }
  }
}

type Header = Int where 1 <= it <= 12
type Brackets = Int where 0 <= it <= 5

// A translator puts a name in brackets, and has one entry for them all.
type Wrapped { brackets: Brackets, is_range: Bool }

test "following the correction for a header makes the stage clean, wherever its entries start" (
  header: Header,
  names: [Wrapped; 6],
  line_length: Header,
) {
  var input = "", output = "\n".repeat(header), entries = List<Entry>(), column = 1
  for index, name in names {
    line = 1 + index / line_length
    if index > 0 and index % line_length == 0 {
      output.add("\n")
      column = 1
    }

    text = "{"(".repeat(name.brackets)}v{index}{")".repeat(name.brackets)};"
    end = if name.is_range { some(at(line, column + text.size)) } else { none }
    entries.push(Entry { start: at(line, column), end, source: at(index + 1, 1) })
    input.add("v{index}\n")
    output.add(text)
    column += text.size
  }

  stage = stage_of(input, output, entries)
  [drift] = verify([stage]).stages[0].drifts else panic("expected one drift")
  expect drift.correction == Correction { side: :output, lines: header, columns: 0 }
  expect verify([with_correction(stage, drift.correction)]).is_clean()
}
