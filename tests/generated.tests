// Runs a made-up translator, spoils its entries, and compares the report with the plain model.

import ../core/model {
  entry_at, is_declared_generated, plain_anchors, plain_faults, plain_head, plain_is_blank,
  plain_label, plain_leads_nowhere, plain_offset, plain_passes, plain_position, plain_original,
  plain_trail, plain_trace, plain_is_excused, plain_unmapped, with_correction,
}
import ../mapcheck {
  Chain, Correction, Entry, Input, Kind, Numbering, Rename, Span, Stage, StageReport, Token, verify,
}
import ./helpers { at, has_one_drift, span, stage_of }

// With so few words, wrong positions often land on the right spelling by chance.
table Word | text: Str              | kind: Kind {
  a        | "a"                    | :name
  ab       | "ab"                   | :name
  b        | "b"                    | :name
  number   | "7"                    | :literal
  mark     | "+"                    | :other
  accent   | "é€"                   | :name
  emoji    | "😀"                   | :other
  lines    | "`a\n é`"              | :literal
  comment  | "#\r#\r\n#"            | :other
  verse    | "`b\u{2028}é\u{2029}`" | :literal
}

table Gap   | text: Str {
  space     | " "
  line      | "\n"
  indent    | "\n  "
  cr_lf     | "\r\n"
  lone_cr   | "\r"
  separator | "\u{2028}"
  nothing   | ""
}

type Treatment = point | range | copied | renamed | named | after_generated | prefixed | dropped
type Step { gap: Gap, treatment: Treatment }
type Translator { steps: List<Step>, numbering: Numbering }
type Shift = Int where -2 <= it <= 2
type RunSize = Int where 1 <= it <= 3
type CopySize = Int where 2 <= it <= 16

// The tests keep their own tokens, since the simple lexer has none of several lines.
type Lexed { text: Text = "", tokens: List<Token> = [] }

fn Lexed.add_token(edit self, spelling: Str, kind: Kind) {
  @tokens.push(Token { span: span(@text.size, @text.size + spelling.size), kind })
  @text.add(spelling)
}

fn text_of(words: [(Word, Gap)]) -> Lexed {
  var lexed = Lexed {}
  for (word, gap) in words.first_items(16) {
    lexed.add_token(word.text, word.kind)
    lexed.text.add(gap.text)
  }

  lexed
}

// Lays the tokens out anew, and records right entries for them. The steps repeat as needed.
fn translate(input: Lexed, translator: Translator) -> Stage {
  Translator { steps, numbering } = translator
  var stage = Stage { ..stage_of(input.text, "", []), input_tokens: input.tokens, numbering }
  var output = Lexed {}
  for index, token in input.tokens {
    step = steps.get(index % max(steps.size, 1)) else Step { gap: :space, treatment: :point }
    if step.treatment is :dropped { continue }
    if not plain_is_blank(step.gap.text, numbering) {
      stage.generated.push(span(output.text.size, output.text.size + step.gap.text.size))
    }

    output.text.add(step.gap.text)
    if step.treatment is :after_generated | :prefixed {
      stage.generated.push(span(output.text.size, output.text.size + 2))
    }

    original = input.text[token.span.start..token.span.end]
    spelling = if step.treatment is :renamed | :named { "b" } else { original }
    if step.treatment is :renamed { stage.renames.push(Rename { original, renamed: spelling }) }
    if step.treatment is :after_generated {
      output.add_token("ab", :name)
      output.text.add(" ")
    }

    output.add_token(
      if step.treatment is :prefixed { "t_{spelling}" } else { "{spelling}" },
      token.kind,
    )

    offset = output.text.size - spelling.size
    start = plain_position(output.text, numbering, offset)
    end = plain_position(output.text, numbering, output.text.size)
    source = plain_position(input.text, numbering, token.span.start)
    match step.treatment {
      :range => stage.entries.push(Entry.range(start, end, source))
      :copied => stage.entries.push(Entry.copied(start, end, source))
      :named => {
        stage.entries.push(Entry { start, source, name: stage.names.size })
        stage.names.push(original)
      }
      // Each line of the token needs a point of its own.
      else => for inside in 0..spelling.size {
        if not spelling.is_boundary(inside) { continue }
        if inside > 0 and not plain_head(spelling, numbering, inside).ends_with("\n") { continue }
        stage.entries.push(
          Entry.point(
            plain_position(output.text, numbering, offset + inside),
            plain_position(input.text, numbering, token.span.start + inside),
          )
        )
      }
    }
  }

  Stage { ..stage, output: output.text, output_tokens: output.tokens }
}

// Each applies to a run of entries.
type Harm =
  | shift_source(Shift, Shift)
  | shift_output(Shift, Shift)
  | empty
  | stretch(Shift)
  | share_start
  | generate
  | add_twin(Shift)
  | no_source
  | other_input(Shift)
  | other_name(Shift)

type Damage { first: u8, count: u8, harm: Harm }

fn spoil(edit stage: Stage, damage: Damage) {
  if stage.entries.is_empty() { return }
  first = damage.first % stage.entries.size
  first_start = stage.entries[first].start
  var twins = List<Entry>()
  for edit entry in stage.entries[first..min(first + damage.count + 1, stage.entries.size)] {
    match damage.harm {
      :shift_source(lines, columns) =>
        entry.source = at(entry.source.line + lines, entry.source.column + columns)
      :shift_output(lines, columns) => {
        entry.start = at(entry.start.line + lines, entry.start.column + columns)
        entry.end = entry.end.map(end => at(end.line + lines, end.column + columns))
      }
      :empty => entry.end = entry.start
      :stretch(lines) => entry.end = at(entry.start.line + lines, 9)
      :share_start => entry.start = first_start
      :generate => if plain_offset(stage.output, stage.numbering, entry.start) is some(start) {
        stage.generated.push(span(start, start + stage.output[start..].first_chars(1).size))
      }
      :no_source => entry.input = none
      :other_input(distance) => entry.input = (entry.input else 0) + distance
      :other_name(distance) => entry.name = (entry.name else 0) + distance
      :add_twin(columns) => {
        source = at(entry.source.line, entry.source.column + columns)
        twins.push(Entry { ..entry, source, is_copy: not entry.is_copy })
      }
    }
  }

  stage.entries.append(twins)
}

// Cuts a right stage's input before some of its tokens, and makes each part an input of its own.
fn bundled(take stage: Stage, sizes: [RunSize]) -> Stage {
  if sizes.is_empty() { return stage }
  Stage { input: text, input_tokens: tokens, numbering, .. } = stage
  var starts: List<Int> = [0], count = 0
  for size in sizes {
    count += size
    starts.push((tokens.get(count) else break).span.start)
  }

  inputs = List.filled_by(starts.size, index => {
    start = starts[index]
    end = starts.get(index + 1) else text.size
    own = tokens.filter(token => start <= token.span.start < end)
    Input {
      name: "part {index}",
      text: text[start..end],
      tokens: own.map(token => Token {
        ..token,
        span: span(token.span.start - start, token.span.end - start),
      }),
    }
  })

  var entries = stage.entries
  for edit entry in entries {
    offset = plain_offset(text, numbering, entry.source) else panic("the entries are right")
    index = starts.count(start => start <= offset) - 1
    entry.input = index
    entry.source = plain_position(inputs[index].text, numbering, offset - starts[index])
  }

  Stage { ..stage, input: "", input_tokens: [], inputs, entries }
}

fn spoiled(
  words: [(Word, Gap)],
  translator: Translator,
  damages: [Damage],
  input_sizes: [RunSize] = [],
) -> Stage {
  var stage = bundled(translate(text_of(words), translator), input_sizes)
  for damage in damages.first_items(3) { spoil(edit stage, damage) }
  stage
}

fn expect_wrong_origins_as_in_model(stage: Stage) {
  report = verify([stage]).stages[0]
  expect report.anchor_count == plain_anchors(stage).size
  expect report.wrong_origins.map(wrong => wrong.anchor.span)
    == plain_anchors(stage).filter(anchor => not plain_passes(stage, anchor))
  for wrong in report.wrong_origins {
    entry = entry_at(stage, wrong.anchor.span.start)
    expect wrong.input == if entry is some(winner) { plain_label(stage, winner) } else { none }
  }
}

test "the wrong origins are just the anchors that the model fails" (
  words: List<(Word, Gap)>,
  translator: Translator,
  damages: List<Damage>,
) {
  expect_wrong_origins_as_in_model(spoiled(words, translator, damages))
}

fn is_text_at(stage: Stage, offset: Int) -> Bool {
  stage.output.is_boundary(offset)
    and not plain_is_blank(stage.output[offset..].first_chars(1), stage.numbering)
}

fn expect_last_stage_unmapped_as_in_model(chain: [Stage]) {
  stage = chain[chain.size - 1]
  unmapped = verify(chain).stages[chain.size - 1].unmapped
  for offset in 0..stage.output.size {
    is_reported = unmapped.any(stretch => stretch.span.start <= offset < stretch.span.end)
    if is_declared_generated(stage, offset) {
      expect not is_reported
    } else if is_text_at(stage, offset) {
      expect is_reported == plain_leads_nowhere(chain, offset)
    }
  }
}

test "the unmapped text is just what the model finds" (
  words: List<(Word, Gap)>,
  translator: Translator,
  damages: List<Damage>,
) {
  expect_last_stage_unmapped_as_in_model([spoiled(words, translator, damages)])
}

test "the spans with no source are just where such entries win in the model" (
  words: List<(Word, Gap)>,
  translator: Translator,
  damages: List<Damage>,
  first: u8,
) {
  var stage = spoiled(words, translator, damages)
  spoil(edit stage, Damage { first, count: 2, harm: :no_source })
  var expected = List<Span>()
  for start in 0..stage.output.size {
    if not stage.output.is_boundary(start) { continue }
    if not (entry_at(stage, start) is some(entry) and entry.input is none) { continue }
    end = start + stage.output[start..].first_chars(1).size
    if edit expected.last() is some(last) and last.end == start {
      last.end = end
    } else {
      expected.push(span(start, end))
    }
  }

  expect stage.sourceless_spans() == expected
}

fn expect_bad_entries_as_in_model(stage: Stage) {
  var expected = List<(Int, Text)>()
  for index in 0..stage.entries.size {
    for fault in plain_faults(stage, index) { expected.push((index, fault)) }
  }

  found = verify([stage]).stages[0].bad_entries
  expect found.all(bad => bad.entry == stage.entries[bad.index])
  expect found.all(bad => bad.input == plain_label(stage, bad.entry))
  expect expected == found.map(
    bad => (
      bad.index,
      match bad.fault {
        :ends_before_start => "backward"
        :out_of_bounds(edge) => "{edge.name} out of bounds"
        :splits_token(edge, token) => "{edge.name} inside {token.span}"
        :conflicts_with(other) => "conflicts with {other}"
        :unknown_input(input) => "unknown input {input}"
        :unknown_name(name) => "unknown name {name}"
        :unfitting_name(_) => "unfitting name"
      },
    )
  )
}

test "the bad entries are just what the model finds" (
  words: List<(Word, Gap)>,
  translator: Translator,
  damages: List<Damage>,
) {
  expect_bad_entries_as_in_model(spoiled(words, translator, damages))
}

fn expect_drifts_to_fix_their_ranges(stage: Stage) {
  var previous_end = 0
  for drift in verify([stage]).stages[0].drifts {
    range = drift.range.span
    inside = plain_anchors(stage).filter(each => each.start < range.end and range.start < each.end)
    corrected = with_correction(stage, drift.correction)
    expect inside.all(anchor => plain_passes(corrected, anchor))
    if drift.correction.columns != 0 {
      by_lines = with_correction(stage, Correction { ..drift.correction, columns: 0 })
      expect inside.any(anchor => not plain_passes(by_lines, anchor))
    }

    expect drift.failures == inside.count(anchor => not plain_passes(stage, anchor))
    expect drift.failures >= 2 and previous_end <= range.start
    previous_end = range.end
  }
}

test "each drift fixes all of its range in the model" (
  words: List<(Word, Gap)>,
  translator: Translator,
  damages: List<Damage>,
) {
  expect_drifts_to_fix_their_ranges(spoiled(words, translator, damages))
}

test "a stage with several inputs gets the model's findings" (
  words: List<(Word, Gap)>,
  translator: Translator,
  damages: List<Damage>,
  input_sizes: [RunSize; 4],
) {
  expect verify([spoiled(words, translator, [], input_sizes)]).is_clean()
  stage = spoiled(words, translator, damages, input_sizes)
  expect_wrong_origins_as_in_model(stage)
  expect_last_stage_unmapped_as_in_model([stage])
  expect_bad_entries_as_in_model(stage)
  expect_drifts_to_fix_their_ranges(stage)
}

// Has one copy for each `size` tokens, which is right only where their layout was kept.
fn in_long_copies(take stage: Stage, size: CopySize) -> Stage {
  inputs = stage.input_tokens.chunks(size).list()
  stage.entries = []
  for index, outputs in stage.output_tokens.chunks(size).list() {
    stage.entries.push(
      Entry.copied(
        plain_position(stage.output, stage.numbering, outputs[0].span.start),
        plain_position(stage.output, stage.numbering, outputs[outputs.size - 1].span.end),
        plain_position(stage.input, stage.numbering, inputs[index][0].span.start),
      )
    )
  }

  stage
}

test "each drift fixes all of its range, even in copies of several lines" (
  words: List<(Word, Gap)>,
  new_gap: (Gap, Gap),
  size: CopySize,
  numbering: Numbering,
  damage: Damage?,
) {
  input = text_of(words)
  output =
    text_of(words.map(((word, gap)) => (word, if gap == new_gap.0 { new_gap.1 } else { gap })))
  var stage = in_long_copies(
    Stage {
      ..stage_of(input.text, output.text, []),
      input_tokens: input.tokens,
      output_tokens: output.tokens,
      numbering,
    },
    size,
  )

  if damage is some(harm) { spoil(edit stage, harm) }
  expect_drifts_to_fix_their_ranges(stage)
}

test "a copy is moved sideways only if its first line then has an anchor" (
  words: List<(Word, Gap)>,
  kept: u8,
  lines: Shift,
) {
  first_line: List<(Word, Gap)> = [(:mark, :line)]
  input = text_of(first_line + words)
  output = text_of(first_line + words.first_items(kept % 16))
  end = plain_position(output.text, Numbering {}, output.text.size)
  var stage = Stage {
    ..stage_of(input.text, output.text, [Entry.copied(at(1, 1), end, at(1, 1))]),
    input_tokens: input.tokens,
    output_tokens: output.tokens,
  }

  harm = each(Harm.shift_source(lines, 0), Harm.shift_output(lines, 0))
  spoil(edit stage, Damage { first: 0, count: 0, harm })
  anchor_lines = plain_anchors(stage)
    .map(anchor => plain_position(stage.output, stage.numbering, anchor.start).line)
  for drift in Chain([stage]).verify(drift_reach: each(1, 4)).stages[0].drifts {
    corrected = with_correction(stage, drift.correction)
    expect drift.correction.columns == 0 or anchor_lines.has(corrected.entries[0].start.line)
  }
}

test "a shift of every entry is explained by one drift" (
  words: List<(Word, Gap)>,
  translator: Translator,
  lines: Shift,
  columns: Shift,
  input_sizes: List<RunSize>,
) {
  harm = each(Harm.shift_source(lines, columns), Harm.shift_output(lines, columns))
  sizes = input_sizes.first_items(each(0, 4))
  stage = spoiled(words, translator, [Damage { first: 0, count: 255, harm }], sizes)

  // This reach is more than the words in a text, so the search misses nothing.
  report = Chain([stage]).verify(drift_reach: 16).stages[0]
  if report.wrong_origins.size >= 2 { expect has_one_drift(report) }
}

fn right_chain(words: [(Word, Gap)], translators: [Translator]) -> List<Stage> {
  var chain = List<Stage>(), input = text_of(words)
  for translator in translators {
    stage = translate(input, translator)
    input = Lexed { text: stage.output, tokens: stage.output_tokens }
    chain.push(stage)
  }

  chain
}

test "a right chain is clean, and a spoiled stage gets the blame" (
  words: List<(Word, Gap)>,
  translators: [Translator; 3],
  damage: Damage,
) {
  var chain = right_chain(words, translators)
  expect verify(chain).is_clean()

  index = each(0..3)
  spoil(edit chain[index], damage)
  report = verify(chain)
  for other, stage in report.stages {
    if other == index { continue }
    expect StageReport { ..stage, unmapped: [] }.is_clean()

    // A later stage may lead to white space that the spoiled one no longer leads anywhere.
    for stretch in stage.unmapped {
      expect other > index
      expect plain_trace(chain[..other + 1], stretch.span.start) is :lost(lost_at, _)
        and lost_at <= index
    }
  }

  // Some damage does no harm.
  if not verify([chain[index]]).is_clean() { expect report.first_wrong_stage() == index }
}

// Joins tokens into runs, each of which takes as many of them as the next of the sizes says.
fn runs_of(tokens: [Token], sizes: [RunSize]) -> List<Token> {
  var runs = List<Token>(), first = 0
  for size in sizes {
    last = tokens.get(first + size - 1) else break
    runs.push(Token { span: span(tokens[first].span.start, last.span.end), kind: :other })
    first += size
  }

  runs
}

test "a stage that only copies is never blamed, however it divides its text into runs" (
  words: List<(Word, Gap)>,
  translators: [Translator; 2],
  input_runs: List<RunSize>,
  output_runs: List<RunSize>,
) {
  var chain = right_chain(words, translators)
  index = each(0, 1)
  Stage { input: text, input_tokens: tokens, .. } = chain[index]

  // Otherwise it would need an origin for a U+2028 that the stage before it needn't map.
  has_javascript_line_ends = index > 0 and chain[0].numbering.has_javascript_line_ends
  numbering = Numbering { has_javascript_line_ends }
  whole = Entry.copied(at(1, 1), plain_position(text, numbering, text.size), at(1, 1))
  copier = Stage {
    ..stage_of(text, text, [whole]),
    input_tokens: runs_of(tokens, input_runs),
    output_tokens: runs_of(tokens, output_runs),
    numbering,
  }

  chain.insert(index, copier)
  expect verify(chain).is_clean()
}

// A stage may know less of the tokens than its neighbors, as a template engine does.
type Sight = both_sides | input_only | neither
type Link { translator: Translator, damage: Damage?, sight: Sight }

fn spoiled_chain(words: [(Word, Gap)], links: [Link], input_sizes: [RunSize] = []) -> List<Stage> {
  var chain = right_chain(words, links.map(link => link.translator))
  chain[0] = bundled(chain[0], input_sizes)
  for index, link in links {
    edit stage = chain[index]
    if link.damage is some(damage) { spoil(edit stage, damage) }
    if link.sight is not :both_sides and index < links.size - 1 { stage.output_tokens = [] }
    if link.sight is :neither { stage.input_tokens = [] }
  }

  chain
}

fn expect_trails_as_in_model(chain: [Stage]) {
  var expected = List.filled(chain.size, List<(Int, Span, Span)>()), passed = List<(Int, Span)>()
  for from in reverse 0..chain.size {
    for anchor in plain_anchors(chain[from]) {
      if passed.has((from, anchor)) { continue }
      for (index, piece) in plain_trail(chain[..from + 1], anchor) {
        passed.push((index, piece))
        if index < from and plain_original(chain[index], piece) is none {
          expected[index].push((from, anchor, piece))
        }
      }
    }
  }

  expect expected == verify(chain).stages.map(stage => {
    stage.broken_trails.map(
      trail => (trail.final_stage, trail.final_anchor.span, trail.wrong_origin.anchor.span)
    )
  })
}

test "trails break just where they do in the model" (words: List<(Word, Gap)>, links: [Link; 4]) {
  expect_trails_as_in_model(spoiled_chain(words, links))
}

fn expect_no_stage_to_be_cleared(chain: [Stage]) {
  longer = verify(chain).stages
  for index, stage in verify(chain[..each(1..chain.size)]).stages {
    expect stage.is_clean() or not longer[index].is_clean()
  }
}

test "adding a stage never clears an earlier one" (words: List<(Word, Gap)>, links: [Link; 4]) {
  expect_no_stage_to_be_cleared(spoiled_chain(words, links))
}

// How a template makes the next run of its output. A value that it fills in is one character, so
// that no trail comes to just part of one.
type Run = copied(RunSize) | after_comment(RunSize) | filled_in | made_up
type Template { runs: List<Run>, tags: Tags, numbering: Numbering }

// Some tags begin or end with a character that a word may have.
table Tags   | comment: Str | value: Str {
  marks      | "#c#"        | "<v a>"
  braces     | `${c}`       | `${v}`
  dollars    | "$c$"        | "$v a$"
  guillemets | "«c»"        | "«v a»"
  letters    | "\u{feff}"   | "VALUE"
}

// Makes up a right template with this output, cut anywhere but in a CR LF. The runs repeat as
// needed.
fn template_for(text: Str, template: Template) -> Stage {
  Template { runs, tags, numbering } = template
  var input = Lexed {}, output = Lexed {}, renames = List<Rename>(), sources = List<(Int, Bool)>()
  var generated = List<Span>()
  while output.text.size < text.size {
    run = runs.get(sources.size % max(runs.size, 1)) else Run.after_comment(1)
    rest = text[output.text.size..]
    var size =
      rest.first_chars(if run is :copied(chars) | :after_comment(chars) { chars } else { 1 }).size
    if rest.bytes[size - 1..].starts_with("\r\n") { size += 1 }
    is_copy = run is :copied(_) | :after_comment(_) or size > rest.first_chars(1).size
    if run is :after_comment(_) { input.add_token(tags.comment, :other) }
    if run is :made_up {
      generated.push(span(output.text.size, output.text.size + size))
    } else if not is_copy {
      renames.push(Rename { original: tags.value, renamed: rest[..size] })
    }

    sources.push((input.text.size, is_copy))
    input.add_token(if is_copy { rest[..size] } else { tags.value }, :other)
    output.add_token(rest[..size], :other)
  }

  var stage = Stage {
    ..stage_of(input.text, text, []),
    input_tokens: input.tokens,
    generated,
    renames,
    numbering,
  }

  for index, (source, is_copy) in sources {
    stage.entries.push(Entry {
      start: plain_position(text, numbering, output.tokens[index].span.start),
      end: plain_position(text, numbering, output.tokens[index].span.end),
      source: plain_position(input.text, numbering, source),
      is_copy,
    })
  }

  Stage { ..stage, output_tokens: output.tokens }
}

fn after_templates(take chain: List<Stage>, templates: [Template]) -> List<Stage> {
  for template in templates { chain.insert(0, template_for(chain[0].input, template)) }
  chain
}

test "right templates are never blamed, wherever they cut their text" (
  words: List<(Word, Gap)>,
  translator: Translator,
  templates: [Template; 2],
) {
  expect verify(after_templates(right_chain(words, [translator]), templates)).is_clean()
}

// Besides wrong entries, a template may have text between its tokens, names, and empty tokens.
type Flaw = wrong(Damage) | no_token(u8) | name(u8) | empty_token(u8) | no_renames

fn flawed_templates(
  words: [(Word, Gap)],
  link: Link,
  templates: [(Template, List<Flaw>)],
) -> List<Stage> {
  var chain =
    after_templates(spoiled_chain(words.first_items(6), [link]), templates.map(each => each.0))
  for index, (_, flaws) in templates {
    edit stage = chain[templates.size - 1 - index]
    for flaw in flaws.first_items(6) {
      count = stage.output_tokens.size
      if count == 0 { break }
      match flaw {
        :wrong(damage) => spoil(edit stage, damage)
        :no_token(place) => _ = stage.output_tokens.swap_remove(place % count)
        :name(place) => stage.output_tokens[place % count].kind = :name
        :empty_token(chars) => {
          offset = stage.output.first_chars(chars % 16).size
          stage.output_tokens.push(Token { span: span(offset, offset), kind: :other })
        }
        :no_renames => stage.renames = []
      }
    }
  }

  chain
}

test "the pieces that fail are just those that do in the model" (
  words: List<(Word, Gap)>,
  link: Link,
  templates: [(Template, List<Flaw>); 2],
) {
  expect_trails_as_in_model(flawed_templates(words, link, templates))
}

test "adding a stage never clears an earlier template" (
  words: List<(Word, Gap)>,
  link: Link,
  templates: [(Template, List<Flaw>); 2],
) {
  expect_no_stage_to_be_cleared(flawed_templates(words, link, templates))
}

fn expect_traces_as_in_model(stages: [Stage]) {
  chain = Chain(stages)
  Stage { output, numbering, .. } = stages[2]
  for offset in 0..=output.size {
    if not output.is_boundary(offset) { continue }
    expect chain.trace(plain_position(output, numbering, offset)) == plain_trace(stages, offset)
  }
}

test "every position is traced as in the model" (words: List<(Word, Gap)>, links: [Link; 3]) {
  expect_traces_as_in_model(spoiled_chain(words, links))
}

test "a chain that begins with several inputs is followed as in the model" (
  words: List<(Word, Gap)>,
  links: [Link; 3],
  input_sizes: [RunSize; 4],
) {
  chain = spoiled_chain(words, links, input_sizes)
  expect_traces_as_in_model(chain)
  expect_trails_as_in_model(chain)
  expect_last_stage_unmapped_as_in_model(chain)
  expect_no_stage_to_be_cleared(chain)
}

test "a later stage's unmapped text is as in the model" (
  words: List<(Word, Gap)>,
  links: [Link; 3],
) {
  expect_last_stage_unmapped_as_in_model(spoiled_chain(words, links))
}

test "text that can't be traced is always reported" (words: List<(Word, Gap)>, links: [Link; 3]) {
  stages = spoiled_chain(words, links)
  chain = Chain(stages)
  has_unmapped = chain.verify().stages.any(stage => not stage.unmapped.is_empty())
  Stage { output, numbering, .. } = stages[2]
  for offset in 0..output.size {
    if not is_text_at(stages[2], offset) { continue }
    if chain.trace(plain_position(output, numbering, offset)) is some(:lost(_, _)) {
      expect has_unmapped
    }
  }
}

// A stage's setting, and the kinds of token whose entries it leaves out.
type Laxness { allows_unmapped_others: Bool, left_out: LeftOut }
type LeftOut = nothing | others | all_but(Kind)

fn lax_chain(words: [(Word, Gap)], links: [(Link, Laxness)]) -> List<Stage> {
  var chain = spoiled_chain(words, links.map(each => each.0))
  for index, (_, laxness) in links {
    edit stage = chain[index]
    stage.allows_unmapped_others = laxness.allows_unmapped_others
    stage.entries = stage.entries.filter(entry => {
      start = plain_offset(stage.output, stage.numbering, entry.start) else return true
      token = stage.output_tokens.first_where(each => each.span.start <= start < each.span.end)
      match laxness.left_out {
        :nothing => true
        :others => token?.kind != :other
        :all_but(kind) => token?.kind == kind
      }
    })
  }

  chain
}

test "the stretches are just the model's, whichever stages allow unmapped others" (
  words: [(Word, Gap); 8],
  links: [(Link, Laxness); 3],
) {
  chain = lax_chain(words, links)
  for index, stage in verify(chain).stages {
    expect stage.unmapped.map(stretch => stretch.span) == plain_unmapped(chain[..index + 1])
  }
}

test "allowing unmapped others changes nothing but the stretches" (
  words: [(Word, Gap); 8],
  links: [(Link, Laxness); 3],
) {
  lax = lax_chain(words, links)
  strict = lax.map(stage => Stage { ..stage, allows_unmapped_others: false })
  expect verify(lax).stages.map(stage => StageReport { ..stage, unmapped: [] })
    == verify(strict).stages.map(stage => StageReport { ..stage, unmapped: [] })
  expect lax.map(stage => stage.sourceless_spans()) == strict.map(stage => stage.sourceless_spans())
  expect_traces_as_in_model(lax)
  expect_no_stage_to_be_cleared(lax)
}

test "text that's lost is reported, unless its own stage excuses it" (
  words: [(Word, Gap); 8],
  links: [(Link, Laxness); 3],
) {
  stages = lax_chain(words, links)
  reports = verify(stages).stages
  for index, stage in stages {
    has_unmapped = reports[..index + 1].any(report => not report.unmapped.is_empty())
    for offset in 0..stage.output.size {
      if not is_text_at(stage, offset) or plain_is_excused(stage, offset) { continue }
      if plain_trace(stages[..index + 1], offset) is :lost(_, _) { expect has_unmapped }
    }
  }
}

// Leaves LF as the only line end that any numbering would find, and moves no offset.
fn with_only_lfs(text: Str) -> Text {
  text.replace("\r", "\t").replace("\u{2028}", "€").replace("\u{2029}", "€")
}

fn with_texts(take stage: Stage, rewrite: fn(Str) -> Text) -> Stage {
  for edit token in stage.input_tokens { token.span = rewritten(token.span, stage.input, rewrite) }
  for edit token in stage.output_tokens {
    token.span = rewritten(token.span, stage.output, rewrite)
  }

  for edit made_up in stage.generated { made_up = rewritten(made_up, stage.output, rewrite) }
  for edit rename in stage.renames { rename.original = rewrite(rename.original) }
  for edit name in stage.names { name = rewrite(name) }
  Stage { ..stage, input: rewrite(stage.input), output: rewrite(stage.output) }
}

fn rewritten(part: Span, text: Str, rewrite: fn(Str) -> Text) -> Span {
  span(rewrite(text[..part.start]).size, rewrite(text[..part.end]).size)
}

test "each of JavaScript's line ends gets the report that an LF would" (
  words: List<(Word, Gap)>,
  links: [Link; 3],
) {
  (line_end, quoted) = each(("\r", `\u{d}`), ("\u{2028}", `\u{2028}`), ("\u{2029}", `\u{2029}`))
  var with_lf = spoiled_chain(words, links).map(stage => with_texts(stage, with_only_lfs))
  var with_other = List<Stage>()
  for edit stage in with_lf {
    // Offsets in bytes would rightly count a longer line end as more.
    if not stage.numbering.has_lines and stage.numbering.unit is :bytes {
      stage.numbering.unit = :chars
    }

    stage.numbering.has_javascript_line_ends = true
    with_other.push(with_texts(stage, text => text.replace("\n", line_end)))
    stage.numbering.has_javascript_line_ends = false
  }

  expect verify(with_other).summary(1000).replace(quoted, `\n`) == verify(with_lf).summary(1000)
}

test "any entries at all get a report" (
  words: List<(Word, Gap)>,
  translator: Translator,
  entries: List<Entry>,
) {
  var chain = right_chain(words, [translator, translator, translator])
  index = each(0, 2)

  // Few of the inputs that are drawn exist, so the entries are tried in the real one too.
  tried = if each(true, false) {
    entries
  } else {
    entries.map(entry => Entry { ..entry, input: 0 })
  }

  chain[index].entries = if each(true, false) { tried } else { tried + chain[index].entries }
  expect verify(chain).text().size > 0
}

test "extreme positions get a report" {
  extremes = [Int.min_value(), 1, Int.max_value()]
  start = at(each(extremes), each(extremes))
  end = each(none, some(at(Int.max_value(), Int.max_value())))
  entry = Entry { start, end, source: at(each(extremes), each(extremes)), is_copy: true }
  expect verify([stage_of("a b\nc", "b a\nd", [entry])]).text().starts_with("The mappings first")
}
