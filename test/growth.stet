// Checks that no shape of input takes time that grows with the square of its size. Each case needs
// about a tenth of its limit or less, and would need several times the limit if it did grow so.

import random
import tasks
import ../mapcheck { Entry, Input, Rename, Span, Stage, Token, simple_tokens, verify }
import ../tests/helpers { at, has_one_drift, stage_of }

const cpu_limit = 5s

data Failed { cases: Int }

// Runs a check within the limit, and prints how it went.
fn holds_in_time<E: Copy>(title: Str, check: concurrent fn() -> Bool fails E) -> Bool {
  started = Clock.monotonic()
  holds = tasks.isolated(
    limits: tasks.Limits { cpu: :total(cpu_limit) },
    () => check(),
  ) catch tasks.StopReport(_) {
    Console.print("{title}: TOO SLOW")
    return false
  }

  Console.print("{title}: {Clock.monotonic() - started}{if holds { "" } else { ", WRONG REPORT" }}")
  holds
}

// If the stage's entries are all off alike, speed mustn't come from missing that drift.
fn passes(title: Str, build: concurrent fn() -> Stage, is_one_drift: Bool = false) -> Bool {
  holds_in_time(title, () => {
    report = verify([build()]).stages[0]
    not is_one_drift or report.wrong_origins.size < 2 or has_one_drift(report)
  })
}

type Pattern = one_name | few_names | all_different
type Entries = one_copy | copy_per_line | point_per_token

table Fault            | is_one_drift: Bool {
  short_header         | true
  long_header          | true
  sources_past_the_end | true
  text_repeated        | false
  half_left_out        | false
}

// Each line has two anchors.
const lines = 15_000

fn faulty_stage(pattern: Pattern, style: Entries, fault: Fault) -> Stage {
  input = List
    .filled_by(lines, line => match pattern {
      :one_name => "x=x\n"
      :few_names => "x={line % 3}\n"
      :all_different => "x{line}={line}\n"
    })
    .join("")

  output = match fault {
    :short_header => "\n\n" + input
    :long_header => "\n".repeat(lines) + input
    :sources_past_the_end => input
    :text_repeated => input + input
    :half_left_out => input.replace("x", " x").last_bytes(input.size / 2)
  }

  offset = if fault is :sources_past_the_end { lines } else { 0 }
  var entries = List<Entry>()
  for index, text in input.lines() {
    line = index + 1
    match style {
      :one_copy => if line == 1 {
        entries.push(Entry.copied(at(1, 1), at(lines + 1, 1), at(1 + offset, 1)))
      }
      :copy_per_line =>
        entries.push(Entry.copied(at(line, 1), at(line + 1, 1), at(line + offset, 1)))
      :point_per_token => for token in simple_tokens(text) {
        column = token.span.start + 1
        entries.push(Entry.point(at(line, column), at(line + offset, column)))
      }
    }
  }

  stage_of(input, output, entries)
}

fn table_of_zeros() -> Stage {
  zeros = "0, ".repeat(30_000)
  stage_of(zeros, " " + zeros, [Entry.copied(at(1, 1), at(1, zeros.size + 1), at(1, 1))])
}

fn overlapping_generated_spans() -> Stage {
  text = " ".repeat(4_000_000)
  generated = List.filled_by(200_000, start => Span { start, end: text.size })
  Stage { ..stage_of("", text, []), generated }
}

fn names_that_lead_to_a_huge_token() -> Stage {
  huge = "'{"a".repeat(4_000_000)}'"
  renames = List.filled_by(50, n => Rename { original: "v{n}", renamed: "x" })
  Stage { ..stage_of(huge, "x ".repeat(30_000), [Entry.point(at(1, 1), at(1, 1))]), renames }
}

fn renamed_from(huge: Str, count: Size) -> Stage {
  output = "x ".repeat(count)
  Stage {
    ..stage_of(huge, output, [Entry.range(at(1, 1), at(1, output.size + 1), at(1, 1))]),
    renames: [Rename { original: huge, renamed: "x" }],
  }
}

// Repeats a piece, as a token each time, and leads them all to the start of the input.
fn joined_from(input: Str, piece: Str, count: Size) -> Stage {
  output_tokens = List.filled_by(count, n => Token {
    span: Span { start: n * piece.size, end: (n + 1) * piece.size },
    kind: :other,
  })

  Stage { ..stage_of(input, piece.repeat(count), [Entry.point(at(1, 1), at(1, 1))]), output_tokens }
}

// Each piece of a name was renamed from the whole name, so the ways back multiply at each stage.
fn checks_pieces_of_pieces(count: Size, stages: Size) -> Bool {
  name = "a".repeat(count)
  multiply = Stage {
    ..joined_from(name, "a", count),
    renames: [Rename { original: name, renamed: "a" }],
  }

  var chain = List.filled(stages, multiply)
  chain.insert(0, joined_from("?", "a", count))
  chain.push(renamed_from(name, 1))
  verify(chain).stages[0].broken_trails.size == count
}

// What the stage before does to make the huge token, if there's such a stage.
type Maker = nobody | copier | joiner | renamer | wrong_renamer
type Trouble = no_trouble | stray_names | sources_off

fn maker_of(huge: Str, maker: Maker) -> Stage? {
  points = [Entry.point(at(1, 1), at(1, 1))]
  match maker {
    :nobody => none
    :copier => stage_of(huge, huge, points)
    :joiner => joined_from("a".repeat(20), "a".repeat(20), huge.size / 20)
    :renamer => Stage {
      ..stage_of("h", huge, points),
      renames: [Rename { original: "h", renamed: huge }],
    }
    :wrong_renamer => stage_of("h", huge, points)
  }
}

// Every check that meets the huge token has to meet it once, and not once for each name.
fn checks_names_from_a_huge_token(maker: Maker, trouble: Trouble, has_points: Bool) -> Bool {
  huge = "a".repeat(2_000_000)
  names = 100_000
  var stage = renamed_from(huge, names)
  if has_points {
    stage.entries = List.filled_by(names, n => Entry.point(at(1, 2 * n + 1), at(1, 1)))
  }

  match trouble {
    :no_trouble => {}
    :stray_names => {
      stage.output.add("\nx x")
      stage.output_tokens = simple_tokens(stage.output)
    }
    :sources_off => for edit entry in stage.entries { entry.source.line += 1 }
  }

  chain: List<Stage> = if maker_of(huge, maker) is some(first) { [first, stage] } else { [stage] }
  reports = verify(chain).stages
  last = reports[reports.size - 1]
  has_right_findings = match trouble {
    :no_trouble => last.is_clean()
    :stray_names => last.wrong_origins.size == 2
    :sources_off => last.drifts.map(drift => drift.failures) == [names]
  }

  trails = if maker is :wrong_renamer and trouble is not :sources_off { names } else { 0 }
  has_right_findings and reports[0].broken_trails.size == trails
}

// Every entry has one huge name, which fits its token or differs from it only at the end.
fn checks_a_huge_name(does_fit: Bool, line: Int) -> Bool {
  huge = "a".repeat(2_000_000)
  count = 100_000
  entries =
    List.filled_by(count, n => Entry { start: at(1, 2 * n + 1), source: at(line, 1), name: 0 })
  stage = stage_of(huge + if does_fit { "a" } else { "b" }, "x ".repeat(count), entries)
  report = verify([Stage { ..stage, names: [huge + "a"] }]).stages[0]

  // A source that's out of bounds is one fault, and the name that can't fit there is another.
  faults = if line != 1 { 2 } else { Int(not does_fit) }
  report.bad_entries.size == faults * count and report.drifts.size == Int(does_fit and line != 1)
}

// Every name fits, so any anchor may be tried at any entry, and many short runs match by chance.
fn names_at_random_places(count: Size) -> Stage {
  var rng = random.new(1), output = "", entries = List<Entry>(), column = 1
  for _ in 0..count {
    output.add("x".pad_end(2 + rng.below(3)))
    entries.push(Entry { start: at(1, column), source: at(1, 1), name: 0 })
    column += 2 + rng.below(3)
  }

  Stage { ..stage_of("total", output, entries), names: ["total"] }
}

fn stage_with_inputs(take inputs: List<Input>, output: Str, entries: [Entry]) -> Stage {
  Stage { ..stage_of("", output, entries), inputs }
}

// Each input has a name and a rename of its own, and all are a line off.
fn many_inputs_with_many_renames() -> Stage {
  count = 50_000
  names = List.filled_by(count, n => "v{n}")
  inputs = names.map(name => Input { name, text: name, tokens: simple_tokens(name) })
  entries = List.filled_by(count, n => Entry {
    start: at(1, 2 * n + 1),
    source: at(2, 1),
    input: n,
    name: n,
  })

  renames = names.map(original => Rename { original, renamed: "y" })
  Stage { ..stage_with_inputs(inputs, "x ".repeat(count), entries), names, renames }
}

fn findings_in_an_input_with_a_huge_name() -> Stage {
  input = Input { name: "a".repeat(2_000_000), text: "", tokens: [] }
  entries = List.filled_by(100_000, n => Entry.point(at(1, 2 * n + 1), at(2, 1)))
  stage_with_inputs([input, input], "x ".repeat(entries.size), entries)
}

// The first stage maps none of its marks, and the second needs an origin for each.
fn checks_unmapped_marks(count: Size) -> Bool {
  marks = "+ ".repeat(count)
  first = Stage { ..stage_of(marks, marks, []), allows_unmapped_others: true }
  second = stage_of(marks, marks, [Entry.copied(at(1, 1), at(1, marks.size + 1), at(1, 1))])
  verify([first, second]).stages.map(stage => stage.unmapped.size) == [0, 1]
}

fn lines_with_names_of_their_own(count: Size) -> List<Text> {
  List.filled_by(count, n => "self.v{n} = None\n")
}

// One copy has every line, and each ten are moved further than those before them.
fn checks_many_drifts_in_one_copy(count: Size) -> Bool {
  input = lines_with_names_of_their_own(10 * count)
  output = input.chunks(10).map(block => "\n".repeat(7) + block.join("")).join("")
  whole = Entry.copied(at(1, 1), at(input.size + 1, 1), at(1, 1))
  report = verify([stage_of(input.join(""), output, [whole])]).stages[0]
  report.drifts.size == count and report.unexplained().is_empty()
}

// Every copy leads to all of the input. They nest if they're closer together than it's long.
fn copies_of_the_whole_input(count: Size, spacing: Size) -> Stage {
  input = lines_with_names_of_their_own(count).join("")
  entries = List.filled_by(count, n => {
    Entry.copied(at(n * spacing + 1, 1), at(n * spacing + count + 1, 1), at(1, 1))
  })

  stage_of(input, "\n" + input, entries)
}

fn quotes_that_never_close() -> Stage { stage_of(`\"\'`.repeat(200_000), "", []) }

fn main() {
  var results: List<Bool> = [
    passes("a table of zeros", table_of_zeros),
    passes("overlapping generated spans", overlapping_generated_spans),
    passes("names that lead to a huge token", names_that_lead_to_a_huge_token),
    passes("quotes that never close", quotes_that_never_close),
    holds_in_time("names that were renamed from a huge token", () => {
      verify([renamed_from("a".repeat(3_200_000), 320_000)]).is_clean()
    }),
    holds_in_time("many pieces of pieces", () => checks_pieces_of_pieces(100_000, 1)),
    holds_in_time("pieces of pieces in many stages", () => checks_pieces_of_pieces(2, 100)),
    holds_in_time("a huge name that fits", () => checks_a_huge_name(true, 1)),
    holds_in_time("a huge name that nearly fits", () => checks_a_huge_name(false, 1)),
    holds_in_time("a huge name that's a line off", () => checks_a_huge_name(true, 2)),
    passes("many inputs with many renames", many_inputs_with_many_renames, is_one_drift: true),
    holds_in_time("marks that may be unmapped", () => checks_unmapped_marks(300_000)),
    passes("names at random places", () => names_at_random_places(20_000)),
    holds_in_time("many drifts in one copy", () => checks_many_drifts_in_one_copy(2000)),
    passes("copies that overlap in the input", () => copies_of_the_whole_input(30_000, 30_000)),
    passes("copies that overlap on both sides", () => copies_of_the_whole_input(30_000, 1)),
    passes("findings in an input with a huge name", findings_in_an_input_with_a_huge_name),
  ]

  for pattern in Pattern.all {
    for style in Entries.all {
      for fault in Fault.all {
        title = "{pattern.name}, {style.name}, {fault.name}"
        results.push(passes(title, () => faulty_stage(pattern, style, fault), fault.is_one_drift))
      }
    }
  }

  for maker in Maker.all {
    for trouble in Trouble.all {
      for has_points in [false, true] {
        title = "a huge token from {maker.name}, {trouble.name}, {if has_points { "points" } else { "a range" }}"
        results.push(
          holds_in_time(title, () => checks_names_from_a_huge_token(maker, trouble, has_points))
        )
      }
    }
  }

  if results.has(false) { fail Failed { cases: results.count(each => not each) } }
}
