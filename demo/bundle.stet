// Checks a minified bundle against its source map. The map's last name is wrong.

import ../mapcheck { Chain, Position, read_source_map, simple_tokens }

const output = "t=1;init();show(t)"
const map_text = """
  \{"version": 3, "sources": ["a.js", "b.js"], "sourcesContent": ["total = 1", null],
   "names": ["total", "price"], "mappings": "AAAAA,CAAM,CAAE,E,OCAR,KAAKC"}
  """

fn main() {
  // The map has no text for b.js, so it's supplied.
  map = read_source_map(map_text, Map.of_pairs([("b.js", "show(total)")]))
  var stage =
    map.stage("bundle", output, simple_tokens(output), source => simple_tokens(source.text))

  // The bundler made up `init();`, and gave it no source.
  stage.generated = stage.sourceless_spans()

  chain = Chain([stage])
  Console.print(chain.verify().text())
  if chain.trace(Position { line: 0, column: 11 }) is some(origin) {
    Console.print("`show` comes from {origin.in_words()}.")
  }
}
