import ./positions { Document, Numbering }
import ./tokens { Tokenized }

fn lexed(text: Str) -> Text {
  tokens = simple_tokens(text, ["let"])
  tokens.map(token => "{token.kind.name}:{text[token.span.start..token.span.end]}").join(" ")
}

expect lexed("let café = f(42)") == "other:let name:café other:= name:f other:( literal:42 other:)"

expect lexed(`"a \" b" 'c'`) == `literal:"a \" b" literal:'c'`
expect lexed("it's\nok'") == "name:it other:' name:s name:ok other:'"
expect lexed(`' "a" \'` + "\n'b'") == `other:' literal:"a" other:\ other:' literal:'b'`

expect lexed("0..5 a.0 1.b e-1")
  == "literal:0 other:. other:. literal:5 name:a other:. literal:0 literal:1 other:. name:b name:e"
    + " other:- literal:1"

test "the tokens of any text are valid" (text: Text) {
  tokens = simple_tokens(text)
  expect Tokenized(Document(text, Numbering {}), tokens).tokens == tokens
}

table Fraction | text: Str {
  whole        | ""
  tenths       | ".5"
  long         | ".0625"
}

table Exponent | text: Str {
  absent       | ""
  plain        | "e3"
  negative     | "e-3"
  positive     | "E+10"
}

table Piece    | text: Str {
  letter       | "a"
  space        | " "
  escaped_mark | `\'\"`
  backslash    | `\\`
  continued    | "\\\n"
  continued_cr | "\\\r\n"
}

type Literal =
  | decimal(u8, Fraction, Exponent)
  | below_one(Exponent)
  | hex(u8)
  | quoted(Bool, List<Piece>)

fn spelling_of(literal: Literal) -> Text {
  match literal {
    :decimal(whole, fraction, exponent) => "{whole}{fraction.text}{exponent.text}"
    :below_one(exponent) => ".25{exponent.text}"
    :hex(number) => "0x{number.hex(1)}e"
    :quoted(is_single, pieces) => {
      quote = if is_single { "'" } else { `"` }
      "{quote}{pieces.map(piece => piece.text).join("")}{quote}"
    }
  }
}

test "each literal is one token, whatever is beside it" (literals: List<Literal>) {
  spellings = literals.map(literal => spelling_of(literal))
  text = spellings.join(each(" ", "+", "-", ",", "\r\n"))
  tokens = simple_tokens(text).filter(token => token.kind != :other)
  expect tokens.all(token => token.kind == :literal)
  expect tokens.map(token => "{text[token.span.start..token.span.end]}") == spellings
}

// What may stand next to a mark. U+FEFC differs from a byte order mark only in its last byte.
table Neighbor | text: Str {
  mark         | "€"
  letter       | "e"
  near_miss    | "\u{fefc}"
  digit        | "1"
  point        | "."
  sign         | "-"
  quote        | "'"
  backslash    | `\`
  space        | " "
  line_end     | "\n"
}

test "a byte order mark divides a text just as any other mark does" (parts: List<Neighbor>) {
  text = parts.map(part => part.text).join("")
  expect lexed(text.replace("€", "\u{feff}"))
    == lexed(text.replace("€", "#")).replace("#", "\u{feff}")
}
