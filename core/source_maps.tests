import ../tests/helpers { at }

fn read_fields(fields: Str, supplied: [(Text, Text)] = []) -> SourceMap {
  read("\{{fields}}", Map.of_pairs(supplied))
}

const version = `"version":3,`
const two_sources = version + `"sources":["a.js","b.js"],"mappings":"",`

test "a map gives its sources, names and entries, and other fields are ignored" {
  deep = "[".repeat(500) + "]".repeat(500)
  ignored = `"file":7,"sourceRoot":"src/","x":{"a":1,"a":2},"deep":` + deep
  map = read_fields(
    version
      + `"sources":["é.js"],"sourcesContent":["x\n"],"names":["x"],"mappings":"AAAAA",`
      + ignored
  )

  expect map.sources == [Source { name: "é.js", text: "x\n" }] and map.names == ["x"]
  expect map.entries == [Entry { start: at(0, 0), source: at(0, 0), name: 0 }]
}

test "a map may have no sources, names or contents" {
  expect read_fields(each(version, `"version":3.0,`) + `"sources":[],"mappings":""`)
    == SourceMap { sources: [], names: [], entries: [] }
}

test "the last of a repeated field counts" {
  expect read_fields(version + `"sources":[],"mappings":"!","mappings":"A"`).entries.size == 1
}

test "a text that's supplied wins over the map's own" {
  contents = each(`["",null]`, `[""]`, `["","old"]`, `["","old","spare"]`)
  map = read_fields(two_sources + `"sourcesContent":` + contents, [("b.js", "new"), ("c.js", "")])
  expect map.sources.map(source => source.text) == ["", "new"]
}

test "a source with no text is named" {
  contents = each(`"sourcesContent":["a",null]`, `"sourcesContent":["a"]`, `"file":""`)
  expect read_fields(two_sources + contents, [("a.js", "a")]) fails :no_text("b.js")
}

fn failure_of(text: Str) -> Text {
  _ = read(text, Map()) catch e { return e.text() }
  "none"
}

test failure_of {
  `[]`                                         => "the map isn't version 3"
  `{"sources":[],"mappings":""}`               => "the map isn't version 3"
  `{"version":2,"sources":[],"mappings":""}`   => "the map isn't version 3"
  `{"version":"3","sources":[],"mappings":""}` => "the map isn't version 3"
  `{"version":3.1,"sources":[],"mappings":""}` => "the map isn't version 3"
  `{"version":3,"sections":[]}`                => "the map has `sections`"
  `{"version":3,"mappings":""}`                => "the map has no `sources`"
  `{"version":3,"sources":[]}`                 => "the map has no `mappings`"
}

fn failure_with(field: Str) -> Text {
  failure_of(`{"version":3,"sources":[],"mappings":"",` + field + "}")
}

test failure_with {
  `"sections":null`               => "the map has `sections`"
  `"sources":"a.js"`              => "the map's `sources` has the wrong type"
  `"sources":["a.js",null]`       => "item 1 of the map's `sources` has the wrong type"
  `"mappings":null`               => "the map's `mappings` has the wrong type"
  `"names":null`                  => "the map's `names` has the wrong type"
  `"names":[1]`                   => "item 0 of the map's `names` has the wrong type"
  `"sourcesContent":{}`           => "the map's `sourcesContent` has the wrong type"
  `"sourcesContent":[null,false]` => "item 1 of the map's `sourcesContent` has the wrong type"
  `"sources":["a\n"]`             => "the map has no text for `a\\n`, and none was supplied"
  `"mappings":";A,g"`             => "in the map's `mappings`, line 1, segment 1 has an unfinished number"
}

test "a text that isn't JSON fails" {
  expect read(each("", "\{", `{"version":3,}`, "\{} \{}"), Map()) fails :not_json(_)
  expect failure_of("nope").starts_with("the map isn't JSON: ")
}

test "a map that's damaged anywhere is read, or fails with a reason" (
  start: u8,
  size: u8,
  insert: Text,
) {
  text =
    `{"version":3,"sources":["a"],"sourcesContent":["x"],"names":["x"],"mappings":"AAAAA,E;IAAE"}`
  cut = start % text.size
  expect not failure_of(text[..cut] + insert + text[min(cut + size % 4, text.size)..]).is_empty()
}
