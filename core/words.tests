import ../tests/helpers { name_token }
import ./lexer { simple_tokens }
import ./positions { Numbering }

test "a word takes in a byte order mark, though the simple lexer's names don't" {
  text = "a\u{feff}"
  document = Document(text, Numbering {})
  expect splits_word(document, 1)
  expect splits_input_word(Tokenized(document, [name_token(0, text.size)]), 1)
  expect not splits_input_word(Tokenized(document, simple_tokens(text)), 1)
}
