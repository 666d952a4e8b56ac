import ./positions { Document, Numbering }
import ./tokens { Tokenized }

fn described(text: Str) -> Text {
  tokens = simple_tokens(text, ["let"])
  tokens.map(token => "{token.kind.name}:{text[token.span.start..token.span.end]}").join(" ")
}

expect described("let café = f(42)")
  == "other:let name:café other:= name:f other:( literal:42 other:)"

expect described(`"a \" b" 'c'`) == `literal:"a \" b" literal:'c'`
expect described("it's\nok'") == "name:it other:' name:s name:ok other:'"
expect described(`' "a" \'` + "\n'b'") == `other:' literal:"a" other:\ other:' literal:'b'`

test "the tokens of any text are valid" (text: Text) {
  tokens = simple_tokens(text)
  expect Tokenized(Document(text, Numbering {}), tokens).tokens == tokens
}
