# mapcheck

A compiler, a minifier or a template engine records where each part of its output came from, so that errors can point to the author's text. mapcheck is a Stet package that tests those records. You give it a translator's input, output and mapping, and it tells you where the mapping leads to the wrong text, or to none. If several translators run one after another, it finds the first one that goes wrong.

## How it works

One run of one translator is a *stage*, and stages that each read the output of the one before make a *chain*. A stage's mapping is a list of *entries*, each of which says that some output came from some place in the input. That place is the output's *origin*. Text that the translator made up, such as a header, has no origin, and you declare it as *generated*.

A translator usually keeps the names and literals of its input, so mapcheck uses them to tell whether an origin is right. Every name and literal in the output is an *anchor*, unless some of it is generated. An anchor passes if it leads to the start of an input token that's spelled the same, or that was renamed to it.

When two or more anchors fail because their entries are all off by the same amount, that's a *drift*. mapcheck then suggests a *correction*, such as "move the output positions 2 lines down", with which every anchor in the drift's range passes.

## A first check

In your program's folder, add the package with `stet add PATH/TO/THIS/FOLDER local/mapcheck`. Then describe each stage, and pass the chain to `verify`. Save this as src/main.stet, and run it with `stet run`:

```stet
import local/mapcheck { Entry, Position, Span, Stage, simple_tokens, verify }

fn at(line: Int, column: Int) -> Position { Position { line, column } }

fn main() {
  input = "total = price * 2\n"
  header = "// Generated\n\n"
  output = header + input
  stage = Stage {
    name: "compile",
    input,
    output,
    input_tokens: simple_tokens(input),
    output_tokens: simple_tokens(output),
    // The translator forgot its header: this should run from 3:1 to 4:1.
    entries: [Entry.copied(at(1, 1), at(2, 1), at(1, 1))],
    generated: [Span { start: 0, end: header.size }],
  }

  Console.print(verify([stage]).text())
}
```
```
The mappings first go wrong at stage 0, compile.
Stage 0, compile: wrong, 3 anchors checked
  drift: 3 anchors fail from 3:1 to 3:18. To fix them, move the output positions 2 lines down
  unmapped: `total = price * 2` at 3:1
```

The three anchors are `total`, `price` and `2`. The entry puts them on line 1, but the header has pushed them to line 3, so they all fail, and nothing maps that line. With the correction made, the report is clean. In a test, write `expect verify(stages).is_clean()`.

To try that example from this folder, run `stet run demo/header.stet`. [demo/main.stet](demo/main.stet) checks a compiler followed by a minifier, and traces a position through both.

## Describing a stage

| Field of `Stage` | What it holds |
|-|-|
| `name` | What reports call the stage. |
| `input`, `output` | The texts. Each stage's input is the output of the one before. |
| `input_tokens`, `output_tokens` | Byte spans from your lexer, each a `:name`, a `:literal` or `:other`. `simple_tokens(text, keywords)` will do for a quick test of a language like C. |
| `inputs` | In place of `input` and `input_tokens`, a list of `Input { name, text, tokens }`. The first stage may have any number, and a later one needs exactly one. |
| `entries` | The translator's mapping, in any order. |
| `generated` | Byte spans of output that the translator made up. They never need an origin. `stage.sourceless_spans()` gives those where an entry with no source wins. |
| `renames` | Each `Rename { original, renamed }` allows one change of spelling in this stage. |
| `names` | The names that entries give by index. |
| `allows_unmapped_others` | Whether the output tokens of the kind `:other` need no origin. It's off by default, and has [a section below](#leaving-keywords-marks-and-comments-unmapped). |
| `numbering` | How the entries count. The default is lines and characters from 1. There are also `Numbering.source_map()`, which counts UTF-16 from 0, and `Numbering.offsets()`, or you can set its fields. With `has_javascript_line_ends`, which only `source_map()` sets, a lone CR, U+2028 and U+2029 count as an LF does, in both texts and in every rule. |

The kinds of the output tokens decide which are anchors. Give the kind `:other` to tokens that the translator needn't preserve, such as keywords, or names that it only maps by statement.

There are four ways to make an entry:

| Entry | What it says |
|-|-|
| `Entry.point(start, source)` | All the output up to the next entry, or the end of the line, leads to `source`. This is a JavaScript source map's segment. |
| `Entry.range(start, end, source)` | All the output from `start` up to `end` leads to `source`. |
| `Entry.copied(start, end, source)` | That output has the layout of the input at `source`, so each position leads to its own counterpart. |
| `Entry.sourceless(start)` | This covers output as a point does, but leads nowhere. |

Entries may nest. Where they overlap, the one that starts last wins, then the one that ends first, then a copy, and then the one that's listed first.

An entry may also give an input and a name, as in `Entry { start, source, input: 1, name: 0 }`:

- Its `input` is the index of the input that it leads to, which is 0 unless you set it, or none for no source. The entry is judged in that input alone.
- Its `name` is an index in the stage's `names`. The name *fits* if the source is the start of a token that's spelled so, or so between a pair of single or double quotes. It's then a rename for just the output token that starts at the entry's start, if the entry wins there.

Anything that's wrong with the entries is a finding in the report. `verify` fails, with `NoStages` or `InvalidStage`, only if the rest makes no sense: there are no stages, they don't join up, a later one has more or fewer inputs than one, a stage has both `inputs` and an `input` or `input_tokens`, or the tokens or generated spans don't fit their text.

## Reading a report

A `Report` says whether it `is_clean()`, and gives the index of the `first_wrong_stage()`. `text()` puts it into words, and `summary(max_per_kind)` does so with as many findings of each kind as you choose. Its `stages` have every finding as data, with positions in the numbering of their own stage:

| Field of `StageReport` | What it lists |
|-|-|
| `bad_entries` | Entries that are out of bounds, run backward, begin or end inside a token, give the same output two sources, or have an input that isn't listed or a name that doesn't fit. |
| `unmapped` | Stretches of output that lead to no place in the input. White space and generated text need no origin. |
| `wrong_origins` | Anchors that failed, and what each leads to. `unexplained()` leaves out those in a drift. |
| `drifts` | The range of each drift, and its `Correction`. |
| `broken_trails` | Anchors of later stages that go wrong at this one, as the next section explains. |

A correction adds lines and columns to one side of the entries: to each `source`, or for `:output`, to each `start` and `end`. Each entry keeps its input and its name. A correction has no columns if its lines alone, on the same side, fix every anchor in its range. Where columns are needed and several amounts would do, as when the entries start before their anchors, any of them may be given.

Where a stage has several inputs, the `input` of a bad entry or a wrong origin has the `index` and the `name` of the one that it leads to.

## Checking a chain

Each anchor of a later stage is followed back through all the stages before it, and that path is its *trail*. If an earlier stage leads it to the wrong text, or to none, the trail breaks, and is listed under that earlier stage. The anchor is one of the final output, unless a stage dropped it or lost it, so the finding's `final_stage` says which output has it.

This means that every stage has to preserve the anchors of the later ones, whatever kind it gives them itself. If a stage only maps a name by its statement, that name needs the kind `:other` in every later stage too.

Text that needs an origin needs one through the whole chain. So if it leads to white space that an earlier stage doesn't map, it's unmapped in the later stage.

To follow single positions, make a `Chain(stages)`. Its `verify()` gives the same report, and its `trace(position)` follows a position in the final output back to the author's text, or to the stage that generated or lost it. The answer's `in_words()` describes it. Where the first stage has several inputs, `trace` gives `:source_in(input, position)` in place of `:source(position)`.

### Templates and pieces

A template may build one literal of a later stage from several parts, as when `"Hi {{name}}!"` becomes `"Hi Ann!"`. No one place in the template has that literal, so its trail is cut into *pieces*: `"Hi `, `Ann` and `!"`. The first and the last lead to the same text, and `Ann` has to be declared as renamed or generated.

**When text is cut.** Text that's followed back to a stage is cut at the edges of that stage's output tokens, if it lies across two or more of them and doesn't pass as a whole. If it touches generated text, it's cut there even if it would pass. A stage's own anchors are never cut.

**How each piece is checked.**
- A piece has to lead to the same text, or to an input token that was renamed to it. Each one that doesn't is a broken trail of its own.
- The same text mustn't be just part of a longer word. A word ends wherever one of the stage's input tokens begins or ends, so give a tag such as `${path}` a token of its own.
- A piece that's only white space is left out.
- A piece that touches generated text ends there with no finding, and the others are checked as usual.
- A piece that passes is followed further back, where it may be cut again.

## Checking a source map

If your translator writes a version 3 source map, `read_source_map` reads it. The result's `sources` have each name and text, and its `stage` method makes a `Stage` from the output and your tokens. This is [demo/bundle.stet](demo/bundle.stet), whose map has a wrong name:

```stet
import local/mapcheck { Chain, Position, read_source_map, simple_tokens }

const output = "t=1;init();show(t)"
const map_text = """
  \{"version": 3, "sources": ["a.js", "b.js"], "sourcesContent": ["total = 1", null],
   "names": ["total", "price"], "mappings": "AAAAA,CAAM,CAAE,E,OCAR,KAAKC"}
  """

fn main() {
  // The map has no text for b.js, so it's supplied.
  map = read_source_map(map_text, Map.of_pairs([("b.js", "show(total)")]))
  var stage =
    map.stage("bundle", output, simple_tokens(output), source => simple_tokens(source.text))

  // The bundler made up `init();`, and gave it no source.
  stage.generated = stage.sourceless_spans()

  chain = Chain([stage])
  Console.print(chain.verify().text())
  if chain.trace(Position { line: 0, column: 11 }) is some(origin) {
    Console.print("`show` comes from {origin.in_words()}.")
  }
}
```
```
The mappings first go wrong at stage 0, bundle.
Stage 0, bundle: wrong, 4 anchors checked
  wrong origin: `t` at 0:16 leads to `total` at 0:5 in b.js
  bad entry: entry 5, from 0:16 to source 0:5 in b.js: its name `price` doesn't fit its source
`show` comes from 0:0 in b.js.
```

Each segment of the map's `mappings` becomes one point entry, in the map's order. A source's text is the one that you supply under its name, or else its `sourcesContent`. Reading fails with an `UnreadableMap` that says why, if:

- the text isn't JSON, isn't version 3, has `sections`, or lacks `sources` or `mappings`, or a field that's read has the wrong type;
- a source has no text;
- a segment has a character that isn't Base64, an unfinished number, a number of size 2^31 or more, or other than 1, 4 or 5 numbers.

Anything else, such as a negative position or a source that isn't listed, is left for `verify` to find.

## Leaving keywords, marks and comments unmapped

Many compilers give no entry to an `else`, a closing bracket or the later lines of a comment. If those are your findings, and you don't need errors to point at such text, set `stage.allows_unmapped_others = true`.

The stage's output tokens of the kind `:other` then need no origin, and are called *excused*. An unmapped stretch neither begins nor ends with one, though it may have some in the middle. Names, literals and text that's in no token still need an origin. The other kinds of finding stay as they are, so a later stage's trail still breaks at an excused token with no origin, and `trace` still says that such a token is lost. For text that the translator made up, use `generated` instead.

- Give a whole comment as one token. `simple_tokens` doesn't know comments, and takes their words for names.
- Leave it off if you give the kind `:other` to text that has to be mapped, such as a template's runs of text, or names that are only mapped by statement.
- Each stage has its own setting. If a later stage keeps the text that an earlier one left unmapped, turn it on there too, or that text is unmapped in the later stage.

## Limits

**Some wrong mappings pass.**
- An anchor that leads to the wrong one of two tokens with the same spelling passes.
- Only an anchor's start is looked up, so the later lines of a literal may lead anywhere in the input.
- If every sourceless span is declared as generated, as in the bundle above, a map that lost all its sources is clean, with 0 anchors checked. So test the stage's `anchor_count` too.
- Text that's followed back and touches generated text isn't checked in that stage or before it, unless it lies across two or more of that stage's output tokens. So give a generated value a token of its own, and the text on each side of it too. A name or a literal that's partly generated is never an anchor of the stage that generated it.
- In a template's text, `1` may lead to the start of `1.5`, since a word ends at the point.
- A stage that doesn't find the names in its text, such as a template engine, is checked by the anchors of the stage that does. If those fail there, a fault in the earlier stage may only show once the later one is mended.

**Some right mappings fail.**
- A rename doesn't cover a template's value that has several names. If `{{v}}` is renamed to `a + b`, the trails of `a` and `b` both break. Declaring the value as generated avoids that.
- A name doesn't fit a string with an escape, so the name `a'b` doesn't fit `'a\'b'`.
- `simple_tokens` takes U+2028 and U+2029 for letters, so a source map of a text that has them needs tokens from a real lexer. It gives a byte order mark a token of its own, but the mark still counts in columns and needs an origin.

**A drift may be missed, or may mislead.** The anchors of one that's missed are still reported as wrong origins.
- A stage with no anchors of its own, such as a template whose tokens are runs of text, gets no drift. If it forgets a header, there's a broken trail for each later anchor, and no correction. Give its names and literals as tokens, in its input and its output, to get one.
- Moving a copy doesn't change the columns of its later lines. So if those were indented, their anchors are wrong origins that no drift explains. Give each line an entry of its own.
- The search is bounded by its *reach*, which is 4 unless you ask for more with `Chain(stages).verify(drift_reach: 50)`. Each failing anchor is tried against the 4 nearest tokens of its spelling in each direction, and likewise for the first 4 spellings that were renamed to it, and for the tokens that its entry's name fits. It's also tried at the 4 nearest entries with a fitting name, and the 4 nearest that are as far from the next as it is from the next anchor.
- In long text that repeats, such as a table of zeros, and just after it, only some of the anchors are tried.
- To move a copy's output positions, the search tries just its first and last tokens that some anchor would match, and those whose spelling the inputs have just once. So a drift of whole lines is found wherever it lies in a copy, if one of its failing anchors has such a spelling and just one entry leads there. A correction that fixes more may still take its anchors.
- Where ranges span several lines and begin above their anchors, a correction's lines may not be the fewest that would do. If each range begins a line above its anchor, a header of two lines may get "3 lines down".
- A name that fits allows any spelling. So a few failing anchors may be called a drift just because some named entries are spaced as they are.

**Large inputs take time and memory.**
- A map's text has to be under 1 GiB, which is the limit of Stet's JSON parser.
- A right map of a million segments and 5,000 sources was read and checked in under 2 seconds, and one with a drift in 3 to 8. [test/large_map.stet](test/large_map.stet) measures that.
- A stage with a million anchors took 4 to 12 seconds, or 40 if its entries were random, and the run needed about 2 GB. [test/large.stet](test/large.stet) measures the time.

[NOTES.md](NOTES.md) has the finer rules, such as what ends a line and when two entries conflict.

## What's proved

Nothing in the package panics, and every call ends, whatever a map's text or the entries are. That includes putting a report into words. The rules about a chain hold in every numbering, for `verify` and for `Chain(stages)` and its methods.

**Reading a source map**
- If a map is read, every segment of its `mappings` is well formed, and the entries are just the points that they encode, in order. `stage` keeps those entries and the names.
- If it's refused for a segment, the failure gives the line and the place of the first one that isn't well formed.

**Which chains are refused**
- A chain is refused exactly when it's empty, two neighbors don't join up, a later stage has more or fewer inputs than one, a stage has both kinds of input, tokens overlap, or a token or a generated span doesn't fit its text. The entries never get it refused.

**What's reported**
- Text that's declared as generated is never part of an unmapped stretch or a wrong origin, and no trail breaks in it.
- An anchor is a wrong origin exactly when it doesn't lead to the start of a matching token, in the input that its entry names. A token matches if it's spelled the same, if you declared the rename, or if the entry starts at the anchor and has a name that fits the token.
- Every character needs an origin, unless it's white space, generated or excused. Only tokens of the kind `:other` are excused, and only in a stage that allows it.
- A character that needs an origin is in an unmapped stretch exactly when it has none. It has none if it leads to no place in the input, or only to white space or excused text of earlier stages that has none itself.
- An unmapped stretch never begins or ends with excused text. Apart from white space, nothing in it has an origin.
- An entry is listed as bad exactly when it's out of bounds, runs backward, splits a token, conflicts with an earlier one, or has an input that isn't listed or a name that doesn't fit. [NOTES.md](NOTES.md) has the exceptions.
- A broken trail is listed exactly where a later stage's anchor, or a piece of one, is followed back and first fails to match. Text that touches generated text is cut if it lies across two or more tokens, and only what still touches it ends there with no finding. Every anchor of the final output whose trail breaks is named.
- A generated value hides no token beside it. If an anchor of the next stage leads to text that takes in both, and that token doesn't lead to matching input, it's listed as a broken trail.
- The start and end positions of unmapped stretches, failing anchors, broken trails and drifts are right in their stage's numbering.
- Where a stage has several inputs, each bad entry, wrong origin, broken trail and trace that leads to one has its index and its name.

**The drifts that are reported**
- Every anchor in a drift's range passes once its correction is added to every entry, unless that overflows or an output column is beyond ±2^60. The stage may still have other findings.
- If a correction has columns, its lines alone would leave some anchor in its range failing.
- Each range starts at an anchor that fails, and no two overlap.
- `unexplained()` leaves out just the wrong origins that start in a drift's range, and that drift's correction fixes them.

**Which stage is wrong**
- A stage's `is_clean()` is false exactly when it has a bad entry, unmapped text, a failing anchor or a broken trail. `first_wrong_stage()` is the earliest such stage, and the report is clean if there's none.
- A stage that's wrong is still wrong when more stages are added.

**What a clean report means**
- `trace` loses no character of the final output, except perhaps white space and what the last stage excuses. Names and literals are never excused.
- If no stage has renames, names or generated text, every name and literal in the final output leads to the very same text in the author's input. One that's cut does so piece by piece, leaving out white space. This doesn't cover a map that has `names`, as a minifier's does, since a name that fits allows any spelling.

A clean report doesn't mean that every position is right. Only the start of a name, a literal or a piece is looked up, and it may lead to another copy of the same text. Its later characters, and marks, keywords and comments, may be traced to the wrong place.

**The other calls**
- `trace` follows the entries back from the last stage, and stops early only at a stage that generated the text or has no origin for it.
- A character is in one of `sourceless_spans()` exactly when an entry with no source wins there, and those spans fit the output.
- The tokens from `simple_tokens` fit their text and don't overlap.

"Leads to" is part of what's proved. Converting a position gives the same answer as counting from the start of the text, and a lookup gives the same as trying every entry. [core/rules.stet](core/rules.stet) defines the terms from what you declared, and [core/encoding.stet](core/encoding.stet) says what `mappings` mean, without calling the code that they judge. [core/promises.stet](core/promises.stet) states the promises in those terms.

The proofs don't cover running out of memory, or how long a call takes. They assume the claims of Stet's standard library.

## What's only tested

These have tests, but no proof:

- **That a drift is found at all,** which correction wins, and its count of `failures`. Finding none would keep every promise above, and the anchors would still be listed as wrong origins. Generated inputs test that a shift of every entry is found, as are moved lines in the middle of a copy, that the count is right, and that a forgotten header gets just its lines. Examples test the ranking and the reach.
- **The rest of reading a map:** that a good map is read at all, its other fields, which text a source gets, the inputs and the numbering that `stage` gives, when it fails for anything but a segment, and what it says is wrong with a segment.
- **What a finding says is wrong:** a bad entry's `fault`, a wrong origin's `found`, and each `preview`. Faults are compared with a plain model, and the rest have examples. Generated inputs test that a byte order mark is always quoted as an escape.
- **That the order of the entries makes no difference** to a lookup, unless two cover just the same output and have different sources or names.
- **That `allows_unmapped_others` changes nothing but the unmapped stretches.** The promises about the other findings and about `trace` hold either way, but a generated test compares the whole reports.
- **The order of findings** other than drifts, that none is listed twice, where one unmapped stretch or sourceless span ends and the next begins, and `anchor_count`.
- **The wording** of reports, corrections and failures, and which mistake an `InvalidStage` names.
- **How `simple_tokens` splits a text,** and what the shorthands for an `Entry` or a `Numbering` make.
- **Speed,** by [test/large.stet](test/large.stet) and [test/large_map.stet](test/large_map.stet), and by [test/growth.stet](test/growth.stet), which limits the time for inputs that repeat or overlap, for many inputs, and for huge names and tokens that many entries lead to.

The tests in [tests/properties](tests/properties) also check the rules themselves. They run a made-up translator and made-up templates, whose right chains have to be clean, then spoil the entries and compare reports and traces with a separate [plain model](core/model.tests). Their texts come in every numbering, with characters of several bytes, every kind of line end and tokens of several lines. Their templates have tags of five styles, and may generate values. Their stages may have names, several inputs and entries with no source, and may allow unmapped others.

## Working on the package

[mapcheck.stet](mapcheck.stet) has all that callers can use, and [core/chains.stet](core/chains.stet) runs the checks, each of which is a module in core/. A module's own tests are beside it, and those that use the package as a caller would are in tests/, with the helpers that they all share. The scripts in test/ time large inputs.

`stet test` runs the tests. A change has to pass `stet prove --thorough`, and then `stet test --thorough --scripts`. The rules and the plain model resemble the code on purpose, so never merge them with it.
