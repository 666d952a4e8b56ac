// Reads a version 3 source map, and makes a stage of it.

import json
import ./encoding
import ./inputs { Input }
import ./mapping { Entry }
import ./positions { Numbering, escaped }
import ./segments { BadSegment, decode }
import ./stages { Stage }
import ./tokens { Token }

// An entry gives its source and its name by their indexes in these lists.
pub data SourceMap { sources: List<Source>, names: List<Text>, entries: List<Entry> }

pub data Source { name: Text, text: Text }

pub type UnreadableMap =
  // This has the parser's reason.
  | not_json(Text)
  | not_version_3
  | has_sections
  | missing_field(Text)
  // This has the name of the field, and the index of the item if that's what is wrong.
  | wrong_type(Text, Int?)
  // This has the name of the source.
  | no_text(Text)
  | bad_segment(BadSegment)

pub UnreadableMap is Shown {
  fn text(self) -> Text {
    match self {
      :not_json(reason) => "the map isn't JSON: {reason}"
      :not_version_3 => "the map isn't version 3"
      :has_sections => "the map has `sections`"
      :missing_field(field) => "the map has no `{field}`"
      :wrong_type(field, none) => "the map's `{field}` has the wrong type"
      :wrong_type(field, some(index)) => "item {index} of the map's `{field}` has the wrong type"
      :no_text(source) => "the map has no text for `{escaped(source)}`, and none was supplied"
      :bad_segment(segment) => "in the map's `mappings`, {segment}"
    }
  }
}

// The fields that aren't read may hold any JSON.
const options = json.Options { allow_duplicates: true, keep_deeper_raw: true }

// The string that a JSON text has under `mappings`.
pub spec fn mappings_in(text: Str) -> List<u8>? {
  if json.parse_with(text, options) returns document {
    document.root().at("mappings").as_text().map(each => each.bytes)
  } else {
    none
  }
}

pub fn read(text: Str, supplied: Map<Text, Text>) -> SourceMap fails UnreadableMap {
  claim if succeeds {
    mappings_in(text) is some(mappings) and encoding.encodes(mappings, result.entries)
  }

  claim if fails :bad_segment(bad) {
    mappings_in(text) is some(mappings)
      and encoding.is_first_unreadable(mappings, bad.line, bad.place)
  }

  document = json.parse_with(text, options) catch e { fail :not_json("{e}") }
  map = document.root()
  _ = map.at("version").decimal(3, 3, places: 0) catch _ { fail :not_version_3 }
  if map.get("sections") is not none { fail :has_sections }

  source_names = texts_of(map, "sources") else fail :missing_field("sources")
  mappings = map.get("mappings") else fail :missing_field("mappings")
  encoded = mappings.as_text() else fail :wrong_type("mappings", none)
  names = texts_of(map, "names") else []
  sources = with_texts(source_names, supplied, contents_of(map))
  entries = decode(encoded) catch bad { fail :bad_segment(bad) }
  SourceMap { sources, names, entries }
}

// Returns none if the map has no such field.
fn items_of(map: json.Node, field: Str) -> List<json.Node>? fails UnreadableMap {
  items = (try map.get(field)).as_list() else fail :wrong_type(field, none)
  items.list()
}

fn texts_of(map: json.Node, field: Str) -> List<Text>? fails UnreadableMap {
  var texts = List<Text>()
  for index, item in try items_of(map, field) {
    texts.push(item.as_text() else fail :wrong_type(field, index))
  }

  texts
}

fn contents_of(map: json.Node) -> List<Text?> fails UnreadableMap {
  var contents = List<Text?>()
  for index, item in items_of(map, "sourcesContent") else [] {
    content = item.as_text()
    if content is none and item.has_value() { fail :wrong_type("sourcesContent", index) }
    contents.push(content)
  }

  contents
}

fn with_texts(names: [Text], supplied: Map<Text, Text>, contents: [Text?]) -> List<Source>
    fails UnreadableMap {
  var sources = List<Source>()
  for index, name in names {
    if supplied.get(name) is some(text) {
      sources.push(Source { name, text })
    } else if contents.get(index) is some(some(text)) {
      sources.push(Source { name, text })
    } else {
      fail :no_text(name)
    }
  }

  sources
}

// Makes the stage that this map describes. `tokens_of` is called for each source in turn.
pub fn SourceMap.stage<E>(
  self,
  name: Str,
  output: Str,
  output_tokens: [Token],
  tokens_of: fn(Source) -> List<Token> fails E,
) -> Stage fails E {
  claim if succeeds { result.entries == @entries and result.names == @names }

  inputs = @sources.map(source => Input {
    name: source.name,
    text: source.text,
    tokens: tokens_of(source),
  })

  Stage {
    name,
    inputs,
    output,
    output_tokens,
    entries: @entries,
    names: @names,
    numbering: Numbering.source_map(),
  }
}
