// A compiler and then a minifier, which each rename a name and count positions differently.

import ../mapcheck { Chain, Entry, Numbering, Rename, Stage }
import ./helpers { at, span, stage_of }

// Adds a line of its own, and shortens a name.
fn lower() -> Stage {
  entries = [Entry.point(at(2, 1), at(1, 1)), Entry.copied(at(2, 2), at(2, 6), at(1, 5))]
  Stage {
    ..stage_of("café + b", "init\nc + b", entries, [span(0, 5)]),
    renames: [Rename { original: "café", renamed: "c" }],
  }
}

// Joins the lines, renames that name again, and counts in offsets.
fn minify() -> Stage {
  moves = [(0, 0), (5, 5), (6, 7), (7, 9)]
  entries = moves.map(((output, input)) => Entry.point(at(0, output), at(0, input)))
  Stage {
    ..stage_of("init\nc + b", "init;z+b", entries),
    renames: [Rename { original: "c", renamed: "z" }],
    numbering: Numbering.offsets(),
  }
}

test "a position is traced through stages that count differently" {
  chain = Chain([lower(), minify()])
  expect chain.trace(at(0, 5)) == :source(at(1, 1))
  expect chain.trace(at(0, 7)) == :source(at(1, 8))
  expect chain.trace(at(0, 2)) == :generated(0, at(1, 1))
  expect chain.trace(at(0, 9)) is none
  expect Chain([Stage { ..lower(), entries: [] }, minify()]).trace(at(0, 7)) == :lost(0, at(2, 5))
}

test "trails follow each stage's renames, and may end in generated text" {
  expect Chain([lower(), minify()]).verify().is_clean()
}

test "an early fault is traced to the final anchors that it spoils" {
  report = Chain([Stage { ..lower(), renames: [] }, minify()]).verify()
  expect report.first_wrong_stage() == 0 and report.stages[1].is_clean()
  [trail] = report.stages[0].broken_trails else panic("expected one trail")
  expect trail.final_anchor.preview == "z" and trail.wrong_origin.anchor.preview == "c"
}
