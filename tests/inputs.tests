// A first stage may have any number of inputs.

import ../mapcheck {
  Chain, Entry, InputLabel, InvalidStage, Position, Rename, Stage, Token, verify,
}
import ./helpers { at, bundle_of, copy_of, name_token, point_per_token, span, stage_of }

fn point_in(input: Int, start: Position, source: Position) -> Entry {
  Entry { start, source, input }
}

// Each input is copied to a line of its own.
fn two_lines(first: Str, second: Str) -> Stage {
  bundle_of([first, second], "{first}\n{second}", [
    Entry.copied(at(1, 1), at(1, first.size + 1), at(1, 1)),
    Entry { ..Entry.copied(at(2, 1), at(2, second.size + 1), at(1, 1)), input: 1 },
  ])
}

test "each input has its own positions" {
  chain = Chain([two_lines("x y", "zz w")])
  expect chain.verify().is_clean() and chain.verify().stages[0].anchor_count == 4
  expect chain.trace(at(2, 4)) is some(:source_in(InputLabel { index: 1, name: "b.js" }, position))
    and position == at(1, 4)
}

test "an anchor is judged in its entry's input alone" {
  report = verify([bundle_of(["x", "y"], "y", [point_in(0, at(1, 1), at(1, 1))])]).stages[0]
  expect report.wrong_origins.map(wrong => wrong.found) is [:other_token(_)]
}

test "so are bounds and token edges" {
  entry = point_in(1, at(1, 1), at(1, each(2, 4)))
  expect verify([bundle_of(["", "+ + +"], "+", [entry])]).is_clean()
  expect verify([bundle_of(["+ + +", "ab"], "+", [entry])]).stages[0].bad_entries.size == 1
}

test "a copy doesn't run on into the next input" {
  whole = Entry.copied(at(1, 1), at(2, 2), at(1, 1))
  report = verify([bundle_of([each("x", "x\n"), "y"], "x\ny", [whole])]).stages[0]
  expect report.bad_entries.map(bad => bad.fault) == [:out_of_bounds(:source_end)]
  expect report.wrong_origins.map(wrong => wrong.anchor.preview) == ["y"]
}

test "the same position in two inputs is two sources" {
  rivals = [point_in(0, at(1, 1), at(1, 1)), point_in(1, at(1, 1), at(1, 1))]
  expect verify([bundle_of(["x", "x"], "x", rivals)]).stages[0].bad_entries.map(bad => bad.fault)
    == [:conflicts_with(0)]
}

test "an input that isn't listed leads nowhere" {
  input = each(-1, 1, Int.max_value())
  chain = Chain([stage_of("x", "x", [point_in(input, at(1, 1), at(1, 1))])])
  expect chain.trace(at(1, 1)) == :lost(0, at(1, 1))
  expect chain.verify().text().lines()[2..] == [
    "  wrong origin: `x` at 1:1 leads to source {input}, which isn't listed",
    "  unmapped: `x` at 1:1",
    "  bad entry: entry 0, from 1:1 to source 1:1: there's no source {input}",
  ]
}

test "a rename holds in every input, and just for its own spelling" {
  entries = [0, 1, 2].map(input => point_in(input, at(1, 2 * input + 1), at(1, 1)))
  renames = [Rename { original: "x", renamed: "a" }]
  report = verify([Stage { ..bundle_of(["x", "y", "x"], "a a a", entries), renames }]).stages[0]
  expect report.wrong_origins.map(wrong => wrong.anchor.start) == [at(1, 3)]
}

test "a drift may span several inputs" {
  var stage = two_lines("x y", "z w")
  for edit entry in stage.entries { entry.source.line += 2 }
  expect verify([stage]).stages[0].drifts.map(drift => drift.text())
    == ["4 anchors fail from 1:1 to 2:4. To fix them, move the source positions 2 lines up"]
}

test "no correction moves an entry to another input" {
  var stage = two_lines("x y", "z w")
  stage.entries[1].input = 0
  report = verify([stage]).stages[0]
  expect report.wrong_origins.size == 2 and report.drifts == []
}

test "only the first stage may have more or fewer inputs than one" {
  first = bundle_of([], "", [])
  expect verify([first, bundle_of([""], "", [])]).is_clean()
  texts: List<Str> = if each(true, false) { [] } else { ["", ""] }
  expect verify([first, bundle_of(texts, "", [])]) fails InvalidStage {
    mistake: :not_one_input,
    ..,
  }

  expect verify([first, bundle_of(["x"], "", [])]) fails InvalidStage {
    mistake: :not_previous_output,
    ..,
  }
}

test "an input that `inputs` would hide is refused" {
  old_style = copy_of("x")
  inputs = bundle_of(["x"], "", []).inputs
  stage =
    each(Stage { ..old_style, inputs, input: "" }, Stage { ..old_style, inputs, input_tokens: [] })
  expect verify([stage]) fails InvalidStage { mistake: :input_and_inputs, .. }
}

test "each finding that gives an input position says which input" {
  entries = [
    point_in(0, at(1, 1), at(1, 2)),
    point_in(1, at(1, 3), at(1, 2)),
    point_in(0, at(1, 5), at(9, 9)),
    point_in(1, at(1, 7), at(1, 3)),
  ]

  first = bundle_of(["ab", "c d"], "p q r s\nt", entries)
  report = verify([first, stage_of(first.output, "s", [Entry.point(at(1, 1), at(1, 7))])])
  expect report.text().lines()[2..] == [
    "  wrong origin: `p` at 1:1 leads to 1:2 in a.js, which is inside `ab` at 1:1",
    "  wrong origin: `q` at 1:3 leads to 1:2 in b.js, where there's no token",
    "  wrong origin: `r` at 1:5 leads to 9:9, which is outside a.js",
    "  wrong origin: `s` at 1:7 leads to `d` at 1:3 in b.js",
    "  wrong origin: `t` at 2:1 has no entry",
    "  unmapped: `r` at 1:5",
    "  unmapped: `t` at 2:1",
    "  bad entry: entry 0, from 1:1 to source 1:2 in a.js: its source is inside `ab` at 1:1",
    "  bad entry: entry 2, from 1:5 to source 9:9 in a.js: its source is out of bounds",
    "  broken trail: `s` at 1:1 in the output of stage 1, since `s` at 1:7 leads to `d` at 1:3 in b.js",
    "Stage 1, test: clean, 1 anchor checked",
  ]

  stage = report.stages[0]
  expect stage.wrong_origins.map(wrong => wrong.input?.index)
    == [some(0), some(1), some(0), some(1), none]
  expect stage.bad_entries.map(bad => bad.input?.index) == [some(0), some(0)]
  expect stage.broken_trails[0].wrong_origin.input?.name == "b.js"
}

test "a stage with one named input gets the report that it would without the name" {
  entries = [Entry.point(at(1, 1), at(1, 2)), Entry.point(at(1, 3), at(1, 4))]
  named = Chain([bundle_of(["ab c"], "p q", entries)])
  expect named.verify() == verify([stage_of("ab c", "p q", entries)])
  expect named.trace(at(1, 3)) == :source(at(1, 4))
}

test "a trace is put into words" {
  bundle = Chain([two_lines("x", "y")])
  expect bundle.trace(at(2, 1))?.in_words() == "1:1 in b.js"
  single = Chain([stage_of("x", "x\ny\nz", point_per_token("x"), [span(2, 3)])])
  expect [1, 2, 3].filter_map(line => single.trace(at(line, 1))?.in_words())
    == ["1:1 in the input", "generated at 2:1 by stage 0", "lost at 3:1 by stage 0"]
}

test "an input's name is escaped, and one without a name has its index" {
  expect InputLabel { index: 2, name: "a\n\u{1b}.js" }.text() == `a\n\u{1b}.js`
  expect InputLabel { index: 2, name: "" }.text() == "source 2"
}

test "a token that doesn't fit is refused, and its input is named" {
  var stage = two_lines("x y", "z")
  if edit stage.inputs is some(inputs) { inputs[1].tokens = [name_token(2, 3)] }
  expect verify([stage]) fails InvalidStage {
    mistake: :input_token_in(InputLabel { index: 1, .. }, _),
    ..,
  }

  words = verify([stage]).text() catch e { "{e}" }
  expect words.starts_with("stage test: the input token at bytes 2..3 in b.js is out of bounds")
}

// Two inputs that are both given this name. The `y` leads to the second, which has a `z`.
fn namesakes(name: Str) -> Chain {
  entries = [point_in(0, at(1, 1), at(1, 1)), point_in(1, at(1, 3), at(1, 1))]
  var stage = bundle_of(["x", "z"], "x y", entries)
  if edit stage.inputs is some(inputs) {
    for edit input in inputs { input.name = name }
  }

  Chain([stage])
}

test "inputs with the same name, or with none, are told apart by their places" {
  (name, shown) = each(("a.js", "a.js"), ("", "source 1"))
  chain = namesakes(name)
  expect chain.verify().text().lines()[2..]
    == ["  wrong origin: `y` at 1:3 leads to `z` at 1:1 in {shown}"]
  expect chain.trace(at(1, 1)) is some(:source_in(InputLabel { index: 0, .. }, _))
  expect chain.trace(at(1, 3)) is some(:source_in(InputLabel { index: 1, .. }, _))
}

fn refusal_of(chain: [Stage]) -> Text {
  _ = verify(chain) catch e { return "{e}" }
  "none"
}

test "a chain that's refused for its stages or their inputs says why" {
  link = Stage { ..bundle_of(["", ""], "", []), name: "link" }
  expect refusal_of([]) == "a chain needs at least one stage"
  expect refusal_of([stage_of("", "", []), link])
    == "stage link: it needs exactly one input, since it isn't the first stage"
  expect refusal_of([Stage { ..link, input: "x" }])
    == "stage link: it has `inputs`, so it can't have an `input` or `input_tokens` too"
}
