# mapcheck

A Stet package that checks that a translator's position mappings lead back to the right original text, and finds the stage at which a chain of mappings first goes wrong.

Add it to a program with `stet add PATH/TO/THIS/FOLDER local/mapcheck`. Then describe each run of a translator as a `Stage`:

```stet
import local/mapcheck { Entry, Position, Span, Stage, simple_tokens, verify }

fn at(line: Int, column: Int) -> Position { Position { line, column } }

fn main() {
  input = "total = price * 2\n"
  header = "// Generated\n\n"
  output = header + input
  stage = Stage {
    name: "compile",
    input,
    output,
    input_tokens: simple_tokens(input),
    output_tokens: simple_tokens(output),
    // The translator forgot its header: this should run from 3:1 to 4:1.
    entries: [Entry.copied(at(1, 1), at(2, 1), at(1, 1))],
    generated: [Span { start: 0, end: header.size }],
  }

  Console.print(verify([stage]).text())
}
```
```
The mappings first go wrong at stage 0, compile.
Stage 0, compile: wrong, 3 anchors checked
  drift: 3 anchors fail from 3:1 to 3:18. To fix them, move the output positions 2 lines down
  unmapped: `total = price * 2` at 3:1
```

In a test, write `expect verify(stages).is_clean()`. [demo/main.stet](demo/main.stet) checks a compiler followed by a minifier, and traces a position through both.

## What you supply

| Field of `Stage` | What it holds |
|-|-|
| `input`, `output` | The texts. Each stage's input is the output of the one before. |
| `input_tokens`, `output_tokens` | Byte spans from your lexer, each a `:name`, a `:literal` or `:other`. `simple_tokens(text, keywords)` will do for a quick test of a language like C. |
| `entries` | The translator's mapping, in any order. |
| `generated` | Byte spans of output that the translator made up. They never need an origin. |
| `renames` | Each `Rename { original, renamed }` allows one change of spelling in this stage. |
| `numbering` | How the entries count. The default is lines and characters from 1. There are also `Numbering.source_map()`, which counts UTF-16 from 0, and `Numbering.offsets()`, or you can set its fields. With `has_javascript_line_ends`, which only `source_map()` sets, a lone CR, U+2028 and U+2029 count as an LF does in both texts. |

| Entry | What it says |
|-|-|
| `Entry.point(start, source)` | All the output up to the next entry, or the end of the line, leads to `source`. This is a JavaScript source map's segment. |
| `Entry.range(start, end, source)` | All the output from `start` up to `end` leads to `source`. |
| `Entry.copied(start, end, source)` | That output has the layout of the input at `source`, so each position leads to its own counterpart. |

Entries may nest. Where they overlap, the one that starts last wins, then the one that ends first, then a copy, and then the one that's listed first.

Every name and literal in the output is an *anchor*, unless some of it is generated. An anchor passes if it leads to the start of an input token that's spelled the same, or was renamed to it. Give the kind `:other` to tokens that the translator needn't preserve, such as keywords, or names that it only maps by statement. In a chain, such a name needs that kind in every later stage too, since each anchor is followed back through all the stages before it.

A template may build a later stage's literal from pieces. So where text that's followed back doesn't pass as a whole, and lies across two or more of that stage's output tokens, it's cut at their edges. Each piece then has to lead to the same text, or to an input token that was renamed to it, and may be cut again further back. A piece that's only white space is left out, and a stage's own anchors are never cut.

`verify` fails with `NoStages` or `InvalidStage` if there are no stages, they don't join up, or the tokens or generated spans don't fit their text. Anything that's wrong with the entries is a finding.

## What you get

A `Report` has `is_clean()`, `first_wrong_stage()`, `text()` and `summary(max_per_kind)`. Its `stages` have every finding as data:

| Field of `StageReport` | What it lists |
|-|-|
| `bad_entries` | Entries that are out of bounds, run backward, begin or end inside a token, or give the same output two sources. |
| `unmapped` | Stretches of output that lead to no place in the input. White space needs no origin, so text that leads to an earlier stage's white space, and no further, is unmapped too. |
| `wrong_origins` | Anchors that failed, and what each leads to. `unexplained()` leaves out those in a drift. |
| `drifts` | Ranges with two or more failing anchors, and a `Correction` with which every anchor in the range passes. |
| `broken_trails` | Anchors of later stages that are rightly followed back to this one, and go wrong here, with one finding for each piece that does. Each is of the final output, unless a stage dropped it or lost it, so `final_stage` says which output has it. |

A correction adds lines and columns to one side of the entries: to each `source`, or for `:output`, to each `start` and `end`.

`Chain(stages)` keeps the composed stages. Its `trace(position)` follows a position in the final output back to the author's text, or to the stage that generated or lost it.

## Limits

- An anchor that leads to the wrong one of two tokens with the same spelling passes.
- Only an anchor's start is looked up, so the later lines of a literal may lead anywhere in the input.
- A stage that doesn't find the names in its text, such as a template engine, is checked by the anchors of the stage that does. If those fail there, a fault in the earlier stage may only show once the later one is mended.
- `simple_tokens` takes U+2028 and U+2029 for letters, so a source map of a text that has them needs tokens from a real lexer.
- Moving a copy doesn't change the columns of its later lines. So if those were indented, their anchors are wrong origins that no drift explains. Give each line an entry of its own.
- The search for drift is bounded. Each failing anchor is tried against the 4 nearest tokens of its spelling in each direction, and likewise for the first 4 spellings that were renamed to it. `Chain(stages).verify(drift_reach: 50)` tries more. In long text that repeats, such as a table of zeros, and just after it, only some of the anchors are tried. The anchors of a drift that's missed are still reported as wrong origins.
- A stage with a million anchors took 4 to 12 seconds, or 40 if its entries were random, and the run needed under 2 GB. [test/large.stet](test/large.stet) measures the time.

## What's proved

These hold for `verify`, and for `Chain(stages)` and its methods, in every numbering:

- A chain is refused exactly when it's empty, any two neighbors don't join up, tokens overlap, or a token or a generated span doesn't fit its text. The entries never get it refused.
- Nothing in the package panics, and every call ends, whatever the entries are. That includes putting a report into words.
- Text that's declared as generated is never part of an unmapped stretch or a wrong origin, and no trail breaks in it.
- An anchor is listed as a wrong origin exactly when it doesn't lead to the start of an input token that's spelled the same, or was declared as renamed to it.
- A character that's neither white space nor generated is in an unmapped stretch exactly when it leads to no place in the input, or is lost in the white space of earlier stages.
- An entry is listed as bad exactly when it's out of bounds, runs backward, splits a token or conflicts with an earlier one, apart from the exceptions in [NOTES.md](NOTES.md).
- Every anchor in a drift's range passes once its correction is added to every entry, unless that overflows or an output column is beyond ±2^60. Each range starts at an anchor that fails, and no two overlap.
- `unexplained()` leaves out just the wrong origins that start in a drift's range, and that drift's correction fixes them.
- A trail is listed as broken at some text of a stage exactly when an anchor of a later stage, or a piece of one, is rightly followed back to that text, meets no generated text, and goes wrong there without being cut. Every such anchor of the final output is named.
- A stage that's wrong is still wrong when more stages are added.
- The start and end positions of unmapped stretches, failing anchors, broken trails and drifts are right in their stage's numbering.
- A stage's `is_clean()` is false exactly when it has a bad entry, unmapped text, a failing anchor or a broken trail. `first_wrong_stage()` is the earliest such stage, and the report is clean if there's none.
- `trace` follows the entries of each stage in turn, and stops at the first stage that generated the text or has no origin for it.
- If the report is clean, `trace` loses no character of the final output, other than white space.
- If the report is clean, and no stage declares renames or generated text, every name and literal in the final output that's never cut leads to the very same text in the author's input. For the others, that holds piece by piece: each character but white space is in a piece that leads to the very same text, at every stage.
- The tokens from `simple_tokens` fit their text and don't overlap.

"Leads to" is part of what's proved. Converting a position gives the same answer as counting from the start of the text, and a lookup gives the same as trying every entry. [core/rules.stet](core/rules.stet) defines the terms from what you declared, without calling the checks' code, and [core/promises.stet](core/promises.stet) states the promises in those terms.

The proofs don't cover running out of memory, or how long a call takes. They assume the claims of Stet's standard library.

## What's only tested

- **That a drift is found at all,** which correction wins, and its count of `failures`. Finding none would keep every promise above, and the anchors would still be listed as wrong origins. Generated inputs test that a shift of every entry is found and that the count is right. Examples test the ranking and the reach.
- **What a finding says is wrong:** a bad entry's `fault`, a wrong origin's `found`, and each `preview`. Faults are compared with a plain model, and the rest have examples.
- **That the order of the entries makes no difference** to a lookup, unless two cover just the same output and have different sources.
- **The order of findings** other than drifts, that none is listed twice, where one unmapped stretch ends and the next begins, and `anchor_count`.
- **The wording** of reports, corrections and failures, and which mistake an `InvalidStage` names.
- **How `simple_tokens` splits a text,** and what the shorthands for an `Entry` or a `Numbering` make.
- **Speed,** by [test/large.stet](test/large.stet), and by [test/growth.stet](test/growth.stet), which limits the time for inputs that repeat or overlap, and for many names that lead to one huge token.

[tests/generated.tests](tests/generated.tests) also checks the rules themselves. It runs a made-up translator and made-up templates, whose right chains have to be clean, then spoils the entries and compares reports and traces with a separate [plain model](core/model.tests). Its texts come in every numbering, with characters of several bytes, every kind of line end and tokens of several lines.
