// Rewrites the line ends of a made-up chain, and expects the same report.

import ../../mapcheck { Span, Stage, verify }
import ../helpers { span }
import ../made_up/spoiling { Link, spoiled_chain }
import ../made_up/translators { Gap, Word }

// Leaves LF as the only line end that any numbering would find, and moves no offset.
fn with_only_lfs(text: Str) -> Text {
  text.replace("\r", "\t").replace("\u{2028}", "€").replace("\u{2029}", "€")
}

fn with_texts(take stage: Stage, rewrite: fn(Str) -> Text) -> Stage {
  for edit token in stage.input_tokens { token.span = rewritten(token.span, stage.input, rewrite) }
  for edit token in stage.output_tokens {
    token.span = rewritten(token.span, stage.output, rewrite)
  }

  for edit made_up in stage.generated { made_up = rewritten(made_up, stage.output, rewrite) }
  for edit rename in stage.renames { rename.original = rewrite(rename.original) }
  for edit name in stage.names { name = rewrite(name) }
  Stage { ..stage, input: rewrite(stage.input), output: rewrite(stage.output) }
}

fn rewritten(part: Span, text: Str, rewrite: fn(Str) -> Text) -> Span {
  span(rewrite(text[..part.start]).size, rewrite(text[..part.end]).size)
}

test "each of JavaScript's line ends gets the report that an LF would" (
  words: List<(Word, Gap)>,
  links: [Link; 3],
) {
  (line_end, quoted) = each(("\r", `\u{d}`), ("\u{2028}", `\u{2028}`), ("\u{2029}", `\u{2029}`))
  var with_lf = spoiled_chain(words, links).map(stage => with_texts(stage, with_only_lfs))
  var with_other = List<Stage>()
  for edit stage in with_lf {
    // Offsets in bytes would rightly count a longer line end as more.
    if not stage.numbering.has_lines and stage.numbering.unit is :bytes {
      stage.numbering.unit = :chars
    }

    stage.numbering.has_javascript_line_ends = true
    with_other.push(with_texts(stage, text => text.replace("\n", line_end)))
    stage.numbering.has_javascript_line_ends = false
  }

  expect verify(with_other).summary(1000).replace(quoted, `\n`) == verify(with_lf).summary(1000)
}
