// Reads source maps and checks them, as a user would.

import ../mapcheck {
  BadSegment, Chain, Entry, InputLabel, InvalidStage, Numbering, Stage, read_source_map,
  simple_tokens, verify,
}
import ./helpers { at, drifts_of, findings, map_of, span }

fn stage_from(map: Str, output: Str, supplied: [(Text, Text)] = []) -> Stage {
  read_source_map(map, Map.of_pairs(supplied))
    .stage("map", output, simple_tokens(output), source => simple_tokens(source.text))
}

const minified =
  `{"version":3,"sources":["a.js"],"sourcesContent":["total = price"],"mappings":"AAAA,KAAM,CAAE"}`

test "a right map is clean" {
  stage = stage_from(minified, "total=price")
  expect stage.numbering == Numbering.source_map()
  expect stage.entries
    == [(0, 0), (5, 6), (6, 8)].map(((start, source)) => Entry.point(at(0, start), at(0, source)))
  expect verify([stage]).is_clean() and verify([stage]).stages[0].anchor_count == 2
}

test "a source's text may be supplied" {
  bare = minified.replace(`"total = price"`, "null")
  expect read_source_map(bare) fails :no_text("a.js")
  expect findings([stage_from(bare, "total=price", [("a.js", "total = price")])]) == []
  expect findings([stage_from(minified, "total=price", [("a.js", "total = cost")])])
    == ["wrong origin: `price` at 0:6 leads to `cost` at 0:8"]
}

fn shortened(mappings: Str) -> List<Text> {
  findings([stage_from(map_of(["total price total"], mappings, ["total", "price"]), "a a a")])
}

test "names stand for a minifier's renames" {
  wrong = "wrong origin: `a` at 0:4 leads to `total` at 0:12"
  expect shortened("AAAAA,EAAMC,EAAMD") == []
  expect shortened("AAAAA,EAAMC,EAAM") == [wrong]
  expect shortened("AAAAA,EAAMC,EAAMA") == [
    wrong,
    "bad entry: entry 2, from 0:4 to source 0:12: its name `price` doesn't fit its source",
  ]
  expect findings([stage_from(map_of([`"total"`], "AAAAA", ["total", "price"]), "a")]) == []
}

fn bundle(mappings: Str, header: Str = "") -> Stage {
  stage = stage_from(map_of(["x\ny", "z\nw"], mappings), "{header}x y\nz w")
  Stage { ..stage, generated: [span(0, header.size)] }
}

const right_bundle = "AAAA,EACA;ACDA,EACA"
const wrong_bundle = "AAAA,EACA;ACDA,EDCA"

test "a right bundle is clean, and is traced to its sources" {
  chain = Chain([bundle(right_bundle)])
  expect chain.verify().is_clean() and chain.verify().stages[0].anchor_count == 4
  expect chain.trace(at(1, 2))
    == :source_in(Frozen.of(InputLabel { index: 1, name: "b.js" }), at(1, 0))
}

test "a bundle's findings say which source" {
  expect findings([bundle(wrong_bundle)])
    == ["wrong origin: `w` at 1:2 leads to `y` at 1:0 in a.js"]
  expect findings([bundle("AAAA,EACA;AACA,ECDA")]) == [
    "wrong origin: `z` at 1:0 leads to 2:0, which is outside a.js",
    "unmapped: `z` at 1:0",
    "bad entry: entry 2, from 1:0 to source 2:0 in a.js: its source is out of bounds",
  ]
}

test "a bundle's header is one drift" {
  expect drifts_of(bundle(right_bundle, "// hi\n")) == ["4: move the output positions 1 line down"]
}

test "a minifier's drift is found on either side" {
  names: List<Text> = ["total", "price"]
  expect drifts_of(stage_from(map_of(["\n\ntotal price"], "AAAAA,EAAMC", names), "a b"))
    == ["2: move the source positions 2 lines down"]
  expect drifts_of(stage_from(map_of(["total price"], "AAAAA,EAAMC", names), "\n\na b"))
    == ["2: move the output positions 2 lines down"]
}

test "a segment with no source needs its text to be declared as generated" {
  stage = stage_from(map_of(["x y"], "AAAA,E,IAAE"), "x tmp y")
  expect findings([stage])
    == ["wrong origin: `tmp` at 0:2 has an entry with no source", "unmapped: `tmp` at 0:2"]
  expect Chain([stage]).trace(at(0, 2)) == :lost(0, at(0, 2))
  expect stage.sourceless_spans() == [span(2, 6)]
  expect findings([Stage { ..stage, generated: stage.sourceless_spans() }]) == []
}

fn minifier(more_sources: [Text] = []) -> Stage {
  sources: List<Text> = ["x y\nz w"]
  stage_from(map_of(sources + more_sources, "AAAA,EAAE,EACF,EAAEA", ["w"]), "x y z q")
}

test "a minified bundle is traced through both maps" {
  chain = Chain([bundle(right_bundle), minifier()])
  expect chain.verify().is_clean()
  expect chain.trace(at(0, 6))?.in_words() == "1:0 in b.js"
}

test "the bundler is blamed for its own fault" {
  report = verify([bundle(wrong_bundle), minifier()])
  expect report.first_wrong_stage() == 0 and report.stages[1].is_clean()
  expect report.stages[0].broken_trails.map(trail => trail.text())
    == ["`q` at 0:6 in the output of stage 1, since `w` at 1:2 leads to `y` at 1:0 in a.js"]
}

test "a later map with a second source is refused" {
  expect verify([bundle(right_bundle), minifier([""])]) fails InvalidStage {
    mistake: :not_one_input,
    ..,
  }
}

test "a segment that can't be read fails with its place" {
  mappings = each("AAAA,KA", "AAAA,K!AM", "AAAA,KAAg", "AAAA,,CAAE", "AAAA,ggggggEAAM")
  expect read_source_map(map_of(["total = price"], mappings)) fails :bad_segment(BadSegment {
    line: 0,
    place: 1,
    ..,
  })
}

fn findings_with(mappings: Str) -> List<Text> {
  findings([stage_from(map_of(["total = price"], mappings), "total=price")])
}

test "a source or a name that isn't listed, or a negative position, is a finding" {
  expect findings_with("AAAA,KCAM,CDAE")
    == ["unmapped: `=` at 0:5", "bad entry: entry 1, from 0:5 to source 0:6: there's no source 1"]
  expect findings_with("AAAA,KAAMA,CAAE")
    == ["bad entry: entry 1, from 0:5 to source 0:6: there's no name 0"]
  expect findings_with("DAAA,CAAA,KAAM,CAAE")
    == ["bad entry: entry 0, from 0:-1 to source 0:0: its start is out of bounds"]
  expect findings_with("AAAA,KADM,CACE") == [
    "unmapped: `=` at 0:5",
    "bad entry: entry 1, from 0:5 to source -1:6: its source is out of bounds",
  ]
}

test "a map's columns count UTF-16" {
  expect findings([stage_from(map_of(["'😀' total"], "AAAA,IAAKA", ["total"]), "'😀'a")]) == []
}

test "sources with the same name have their own contents, but share a text that's supplied" {
  map = map_of(["x", "y"], "AAAA,ECAA").replace("b.js", "a.js")
  report = verify([stage_from(map, "x y")])
  expect report.is_clean() and report.stages[0].anchor_count == 2
  expect findings([stage_from(map, "x y", [("a.js", "x")])])
    == ["wrong origin: `y` at 0:2 leads to `x` at 0:0 in a.js"]
}

test "a map that lost all its sources is clean, if its sourceless spans are called generated" {
  stage = stage_from(map_of(["x y"], "A"), "x y")
  report = verify([Stage { ..stage, generated: stage.sourceless_spans() }])
  expect report.is_clean() and report.stages[0].anchor_count == 0
}
