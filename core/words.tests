import ../tests/helpers { at, copy_of, name_token, span, stage_of }
import ./chains { Chain }
import ./lexer { simple_tokens }
import ./mapping { Entry }
import ./positions { Numbering }
import ./stages { Stage }
import ./tokens { Token }

// The first stage treats its text as one run, so only composing the stages can check the name.
fn first_wrong_with(input: Str, column: Int) -> Int? {
  copy_run = Stage {
    ..stage_of(input, "<b>", [Entry.copied(at(1, 1), at(1, 4), at(1, column))]),
    input_tokens: [],
    output_tokens: [Token { span: span(0, 3), kind: :other }],
  }

  parse = stage_of("<b>", "b", [Entry.point(at(1, 1), at(1, 2))])
  expect Chain([copy_run]).verify().is_clean()
  Chain([copy_run, parse]).verify().first_wrong_stage()
}

test "a name inside a run of copied text has to lead to the same whole word" {
  expect first_wrong_with("<i><b>", 4) is none
  expect first_wrong_with("<i><b>", 1) == 0
  expect first_wrong_with(each("<br>", "ab>"), 1) == 0
}

test "a name may be part of a longer word only where it already was" {
  // The next stage reads `b` out of `abc`.
  pick = stage_of("abc", "b", [Entry.point(at(1, 1), at(1, 2))])
  copy_run = stage_of("abc", "abc", [Entry.copied(at(1, 1), at(1, 4), at(1, 1))])
  expect Chain([copy_run, Stage { ..pick, input_tokens: simple_tokens(" b ") }]).verify().is_clean()
}

test "a line end of JavaScript isn't part of a word" {
  line_end = each("\u{2028}", "\u{2029}")
  is_line_end = each(true, false)
  source = if is_line_end { at(2, 1) } else { at(1, 2) }
  copy_run = Stage {
    ..stage_of("{line_end}b{line_end}", "b", [Entry.point(at(1, 1), source)]),
    input_tokens: [],
    output_tokens: [],
    numbering: Numbering { has_javascript_line_ends: is_line_end },
  }

  expect Chain([copy_run, copy_of("b")]).verify().is_clean() == is_line_end
}

test "a word takes in a byte order mark, though the simple lexer's names don't" {
  text = "a\u{feff}"
  document = Document(text, Numbering {})
  expect splits_word(document, 1)
  expect splits_input_word(Tokenized(document, [name_token(0, text.size)]), 1)
  expect not splits_input_word(Tokenized(document, simple_tokens(text)), 1)
}
