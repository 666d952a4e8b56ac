import ../tests/helpers { at, copy_of, point_per_token, span, stage_of }
import ./chains { Chain }
import ./lexer { simple_tokens }
import ./mapping { Entry }
import ./positions { Numbering }
import ./renames { Rename }
import ./stages { Stage }
import ./tokens { Token }

// Adds a line of its own, and shortens a name.
fn lower() -> Stage {
  entries = [Entry.point(at(2, 1), at(1, 1)), Entry.copied(at(2, 2), at(2, 6), at(1, 5))]
  Stage {
    ..stage_of("café + b", "init\nc + b", entries, [span(0, 5)]),
    renames: [Rename { original: "café", renamed: "c" }],
  }
}

// Joins the lines, renames that name again, and counts in offsets.
fn minify() -> Stage {
  moves = [(0, 0), (5, 5), (6, 7), (7, 9)]
  entries = moves.map(((output, input)) => Entry.point(at(0, output), at(0, input)))
  Stage {
    ..stage_of("init\nc + b", "init;z+b", entries),
    renames: [Rename { original: "c", renamed: "z" }],
    numbering: Numbering.offsets(),
  }
}

test "a position is traced through stages that count differently" {
  chain = Chain([lower(), minify()])
  expect chain.trace(at(0, 5)) == :source(at(1, 1))
  expect chain.trace(at(0, 7)) == :source(at(1, 8))
  expect chain.trace(at(0, 2)) == :generated(0, at(1, 1))
  expect chain.trace(at(0, 9)) is none
  expect Chain([Stage { ..lower(), entries: [] }, minify()]).trace(at(0, 7)) == :lost(0, at(2, 5))
}

test "trails follow each stage's renames, and may end in generated text" {
  expect Chain([lower(), minify()]).verify().is_clean()
}

test "an early fault is traced to the final anchors that it spoils" {
  report = Chain([Stage { ..lower(), renames: [] }, minify()]).verify()
  expect report.first_wrong_stage() == 0 and report.stages[1].is_clean()
  [trail] = report.stages[0].broken_trails else panic("expected one trail")
  expect trail.final_anchor.preview == "z" and trail.wrong_origin.anchor.preview == "c"
}

// The first stage treats its text as one run, so only composing the stages can check the name.
fn first_wrong_with(input: Str, column: Int) -> Int? {
  copy_run = Stage {
    ..stage_of(input, "<b>", [Entry.copied(at(1, 1), at(1, 4), at(1, column))]),
    input_tokens: [],
    output_tokens: [Token { span: span(0, 3), kind: :other }],
  }

  parse = stage_of("<b>", "b", [Entry.point(at(1, 1), at(1, 2))])
  expect Chain([copy_run]).verify().is_clean()
  Chain([copy_run, parse]).verify().first_wrong_stage()
}

test "a name inside a run of copied text has to lead to the same whole word" {
  expect first_wrong_with("<i><b>", 4) is none
  expect first_wrong_with("<i><b>", 1) == 0
  expect first_wrong_with(each("<br>", "ab>"), 1) == 0
}

test "a name may be part of a longer word only where it already was" {
  // The next stage reads `b` out of `abc`.
  pick = stage_of("abc", "b", [Entry.point(at(1, 1), at(1, 2))])
  copy_run = stage_of("abc", "abc", [Entry.copied(at(1, 1), at(1, 4), at(1, 1))])
  expect Chain([copy_run, Stage { ..pick, input_tokens: simple_tokens(" b ") }]).verify().is_clean()
}

test "a trail that breaks is listed at that stage alone, however far back it is" {
  var chain = List.filled(4, copy_of("a b"))
  wrong = each(0..3)
  chain[wrong].entries[1].source = at(1, 1)

  // Once a trail has broken, an earlier fault is found by a new one, from the stage before.
  is_first_wrong = each(true, false)
  if is_first_wrong { chain[0].entries[1].source = at(1, 1) }
  var expected = List.filled(4, List<(Int, Span)>())
  expected[wrong].push((3, span(2, 3)))
  if is_first_wrong and wrong == 2 { expected[0].push((1, span(2, 3))) }
  expect expected == Chain(chain).verify().stages.map(stage => {
    stage.broken_trails.map(trail => (trail.final_stage, trail.final_anchor.span))
  })
}

test "a token has to lead to a token, and not just to the same text" {
  // The name leads into a string.
  unquote = stage_of("'a'", "a", [Entry.point(at(1, 1), at(1, 2))])
  report = Chain([unquote, copy_of("a")]).verify()
  expect report.stages[0].broken_trails.map(trail => trail.wrong_origin)
    == report.stages[0].wrong_origins

  expect report.stages[0].broken_trails.size == 1
}

test "a trace stops at generated text, even if an entry covers it" {
  var chain = List.filled(3, copy_of("a b"))
  index = each(0..3)
  chain[index].generated = [span(2, 3)]
  expect Chain(chain).trace(at(1, 3)) == :generated(index, at(1, 3))
  expect Chain(chain).trace(at(1, 1)) == :source(at(1, 1))
}

test "a run of copied text may be just one name" {
  text = each("b;", "b")
  copy_run = Stage {
    ..stage_of(text, text, [Entry.copied(at(1, 1), at(1, text.size + 1), at(1, 1))]),
    input_tokens: [],
    output_tokens: [Token { span: span(0, text.size), kind: :other }],
  }

  expect Chain([copy_run, copy_of(text)]).verify().is_clean()
}

test "a fault isn't hidden by a later stage that drops the name or loses it" {
  // Only the second stage knows that `b` is a name, and the first leads it to `i`.
  copy_run = Stage {
    ..stage_of("<i><b>", "<b>", [Entry.copied(at(1, 1), at(1, 4), at(1, 1))]),
    input_tokens: [],
    output_tokens: [],
  }

  parse = stage_of("<b>", "b", [Entry.point(at(1, 1), at(1, 2))])
  last = each(stage_of("b", "", []), stage_of("b", "\nb", [Entry.point(at(1, 1), at(1, 1))]))
  expect Chain([copy_run, parse]).verify().first_wrong_stage() == 0
  expect Chain([copy_run, parse, last]).verify().first_wrong_stage() == 0
}

test "text that leads to white space with no origin is unmapped" {
  // The first stage doesn't map its line's end, and that's where the second says its `;` is from.
  text = each("a\n", "a")
  emit = stage_of("a", text, [Entry.range(at(1, 1), at(1, 2), at(1, 1))])
  finish = stage_of(text, "a;", [Entry.point(at(1, 1), at(1, 1)), Entry.point(at(1, 2), at(1, 2))])
  chain = Chain([emit, finish])
  expect chain.trace(at(1, 2)) == :lost(0, at(1, 2))
  expect chain.verify().stages.map(stage => stage.unmapped.map(stretch => stretch.span))
    == [[], [span(1, 2)]]

  // It's enough if that white space has an origin, or was generated.
  expect Chain([stage_of("a", text, point_per_token("a")), finish]).verify().is_clean()
  expect Chain([Stage { ..emit, generated: [span(1, text.size)] }, finish]).verify().is_clean()
    == (text == "a\n")
}

test "each stage's own numbering says whether U+2028 needs an origin there" {
  text = "\u{2028}"
  emit = Stage { ..stage_of("", text, []), output_tokens: [], numbering: Numbering.source_map() }
  is_line_end = each(true, false)
  finish = Stage {
    ..stage_of(text, text, [Entry.point(at(1, 1), at(1, 1))]),
    output_tokens: [],
    numbering: Numbering { has_javascript_line_ends: is_line_end },
  }

  expect Chain([emit, finish]).verify().stages.map(stage => stage.unmapped.size)
    == [0, if is_line_end { 0 } else { 1 }]
}

test "a line end of JavaScript isn't part of a word" {
  line_end = each("\u{2028}", "\u{2029}")
  is_line_end = each(true, false)
  source = if is_line_end { at(2, 1) } else { at(1, 2) }
  copy_run = Stage {
    ..stage_of("{line_end}b{line_end}", "b", [Entry.point(at(1, 1), source)]),
    input_tokens: [],
    output_tokens: [],
    numbering: Numbering { has_javascript_line_ends: is_line_end },
  }

  expect Chain([copy_run, copy_of("b")]).verify().is_clean() == is_line_end
}

test "the end of the text is traced by a point, but is past the end of a copy" {
  by_points = Chain([copy_of("a b")])
  by_copy = Chain([stage_of("a b", "a b", [Entry.copied(at(1, 1), at(1, 4), at(1, 1))])])
  expect by_points.verify().is_clean() and by_copy.verify().is_clean()
  expect by_points.trace(at(1, 4)) == :source(at(1, 3))
  expect by_copy.trace(at(1, 4)) == :lost(0, at(1, 4))
  expect by_points.trace(at(1, 5)) is none and by_copy.trace(at(1, 5)) is none
}
