import ../tests/helpers { at, copy_of, point_per_token, span, stage_of }
import ./chains { Chain }
import ./mapping { Entry }
import ./positions { Numbering }
import ./stages { Stage }
import ./tokens { Token }

test "a trail that breaks is listed at that stage alone, however far back it is" {
  var chain = List.filled(4, copy_of("a b"))
  wrong = each(0..3)
  chain[wrong].entries[1].source = at(1, 1)

  // Once a trail has broken, an earlier fault is found by a new one, from the stage before.
  is_first_wrong = each(true, false)
  if is_first_wrong { chain[0].entries[1].source = at(1, 1) }
  var expected = List.filled(4, List<(Int, Span)>())
  expected[wrong].push((3, span(2, 3)))
  if is_first_wrong and wrong == 2 { expected[0].push((1, span(2, 3))) }
  expect expected == Chain(chain).verify().stages.map(stage => {
    stage.broken_trails.map(trail => (trail.final_stage, trail.final_anchor.span))
  })
}

test "a token has to lead to a token, and not just to the same text" {
  // The name leads into a string.
  unquote = stage_of("'a'", "a", [Entry.point(at(1, 1), at(1, 2))])
  report = Chain([unquote, copy_of("a")]).verify()
  expect report.stages[0].broken_trails.map(trail => trail.wrong_origin)
    == report.stages[0].wrong_origins

  expect report.stages[0].broken_trails.size == 1
}

test "a run of copied text may be just one name" {
  text = each("b;", "b")
  copy_run = Stage {
    ..stage_of(text, text, [Entry.copied(at(1, 1), at(1, text.size + 1), at(1, 1))]),
    input_tokens: [],
    output_tokens: [Token { span: span(0, text.size), kind: :other }],
  }

  expect Chain([copy_run, copy_of(text)]).verify().is_clean()
}

test "a fault isn't hidden by a later stage that drops the name or loses it" {
  // Only the second stage knows that `b` is a name, and the first leads it to `i`.
  copy_run = Stage {
    ..stage_of("<i><b>", "<b>", [Entry.copied(at(1, 1), at(1, 4), at(1, 1))]),
    input_tokens: [],
    output_tokens: [],
  }

  parse = stage_of("<b>", "b", [Entry.point(at(1, 1), at(1, 2))])
  last = each(stage_of("b", "", []), stage_of("b", "\nb", [Entry.point(at(1, 1), at(1, 1))]))
  expect Chain([copy_run, parse]).verify().first_wrong_stage() == 0
  expect Chain([copy_run, parse, last]).verify().first_wrong_stage() == 0
}

test "text that leads to white space with no origin is unmapped" {
  // The first stage doesn't map its line's end, and that's where the second says its `;` is from.
  text = each("a\n", "a")
  emit = stage_of("a", text, [Entry.range(at(1, 1), at(1, 2), at(1, 1))])
  finish = stage_of(text, "a;", [Entry.point(at(1, 1), at(1, 1)), Entry.point(at(1, 2), at(1, 2))])
  chain = Chain([emit, finish])
  expect chain.trace(at(1, 2)) == :lost(0, at(1, 2))
  expect chain.verify().stages.map(stage => stage.unmapped.map(stretch => stretch.span))
    == [[], [span(1, 2)]]

  // It's enough if that white space has an origin, or was generated.
  expect Chain([stage_of("a", text, point_per_token("a")), finish]).verify().is_clean()
  expect Chain([Stage { ..emit, generated: [span(1, text.size)] }, finish]).verify().is_clean()
    == (text == "a\n")
}

test "each stage's own numbering says whether U+2028 needs an origin there" {
  text = "\u{2028}"
  emit = Stage { ..stage_of("", text, []), output_tokens: [], numbering: Numbering.source_map() }
  is_line_end = each(true, false)
  finish = Stage {
    ..stage_of(text, text, [Entry.point(at(1, 1), at(1, 1))]),
    output_tokens: [],
    numbering: Numbering { has_javascript_line_ends: is_line_end },
  }

  expect Chain([emit, finish]).verify().stages.map(stage => stage.unmapped.size)
    == [0, if is_line_end { 0 } else { 1 }]
}
