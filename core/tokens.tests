import ../tests/helpers { name_token, span }
import ./positions { Numbering }

fn tokenized(tokens: [Token]) -> Tokenized { Tokenized(Document("ab cé", Numbering {}), tokens) }

test "tokens are found whatever order they came in" {
  text = tokenized([name_token(3, 6), name_token(1, 1), name_token(0, 2)])
  expect text.token_at(each(0, 1)) == name_token(0, 2)
  expect text.token_at(each(3, 5)) == name_token(3, 6)
  expect text.token_at(each(-1, 2, 6)) is none
}

test "the edges are the starts and ends of the tokens that aren't empty" {
  text = tokenized([name_token(0, 2), name_token(1, 1), name_token(3, 4), name_token(4, 6)])
  offset = each(-1..8)
  expect text.has_edge_at(offset) == [0, 2, 3, 4, 6].has(offset)
}

test "a token that doesn't fit the text is refused" {
  bad = each(span(-1, 2), span(3, 7), span(3, 5), span(2, 1))
  expect tokenized([name_token(bad.start, bad.end)]) fails BadToken { .. }
}

test "tokens may touch but not overlap" {
  expect tokenized([name_token(0, 1), name_token(1, 2)]).tokens.size == 2
  expect tokenized([name_token(0, 2), name_token(1, 3)]) fails BadToken { .. }
}
