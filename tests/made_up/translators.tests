// A made-up translator whose entries are right, and the texts that it's given.

import ../../core/model { plain_head, plain_is_blank, plain_offset, plain_position }
import ../../mapcheck { Entry, Input, Kind, Numbering, Rename, Stage, Token }
import ../helpers { span, stage_of }

// With so few words, wrong positions often land on the right spelling by chance.
pub table Word | text: Str              | kind: Kind {
  a            | "a"                    | :name
  ab           | "ab"                   | :name
  b            | "b"                    | :name
  number       | "7"                    | :literal
  mark         | "+"                    | :other
  accent       | "é€"                   | :name
  emoji        | "😀"                   | :other
  lines        | "`a\n é`"              | :literal
  comment      | "#\r#\r\n#"            | :other
  verse        | "`b\u{2028}é\u{2029}`" | :literal
}

pub table Gap | text: Str {
  space       | " "
  line        | "\n"
  indent      | "\n  "
  cr_lf       | "\r\n"
  lone_cr     | "\r"
  separator   | "\u{2028}"
  nothing     | ""
}

pub type RunSize = Int where 1 <= it <= 3

// The tests keep their own tokens, since the simple lexer has none of several lines.
pub data Lexed { text: Text = "", tokens: List<Token> = [] }

pub fn Lexed.add_token(edit self, spelling: Str, kind: Kind) {
  @tokens.push(Token { span: span(@text.size, @text.size + spelling.size), kind })
  @text.add(spelling)
}

pub fn text_of(words: [(Word, Gap)]) -> Lexed {
  var lexed = Lexed {}
  for (word, gap) in words.first_items(16) {
    lexed.add_token(word.text, word.kind)
    lexed.text.add(gap.text)
  }

  lexed
}

pub type Treatment = point | range | copied | renamed | named | after_generated | prefixed | dropped

pub data Step { gap: Gap, treatment: Treatment }

pub data Translator { steps: List<Step>, numbering: Numbering }

// Lays the tokens out anew, and records right entries for them. The steps repeat as needed.
pub fn translate(input: Lexed, translator: Translator) -> Stage {
  Translator { steps, numbering } = translator
  var stage = Stage { ..stage_of(input.text, "", []), input_tokens: input.tokens, numbering }
  var output = Lexed {}
  for index, token in input.tokens {
    step = steps.get(index % max(steps.size, 1)) else Step { gap: :space, treatment: :point }
    if step.treatment is :dropped { continue }
    if not plain_is_blank(step.gap.text, numbering) {
      stage.generated.push(span(output.text.size, output.text.size + step.gap.text.size))
    }

    output.text.add(step.gap.text)
    if step.treatment is :after_generated | :prefixed {
      stage.generated.push(span(output.text.size, output.text.size + 2))
    }

    original = input.text[token.span.start..token.span.end]
    spelling = if step.treatment is :renamed | :named { "b" } else { original }
    if step.treatment is :renamed { stage.renames.push(Rename { original, renamed: spelling }) }
    if step.treatment is :after_generated {
      output.add_token("ab", :name)
      output.text.add(" ")
    }

    output.add_token(
      if step.treatment is :prefixed { "t_{spelling}" } else { "{spelling}" },
      token.kind,
    )

    offset = output.text.size - spelling.size
    start = plain_position(output.text, numbering, offset)
    end = plain_position(output.text, numbering, output.text.size)
    source = plain_position(input.text, numbering, token.span.start)
    match step.treatment {
      :range => stage.entries.push(Entry.range(start, end, source))
      :copied => stage.entries.push(Entry.copied(start, end, source))
      :named => {
        stage.entries.push(Entry { start, source, name: stage.names.size })
        stage.names.push(original)
      }
      // Each line of the token needs a point of its own.
      else => for inside in 0..spelling.size {
        if not spelling.is_boundary(inside) { continue }
        if inside > 0 and not plain_head(spelling, numbering, inside).ends_with("\n") { continue }
        stage.entries.push(
          Entry.point(
            plain_position(output.text, numbering, offset + inside),
            plain_position(input.text, numbering, token.span.start + inside),
          )
        )
      }
    }
  }

  Stage { ..stage, output: output.text, output_tokens: output.tokens }
}

// Cuts a right stage's input before some of its tokens, and makes each part an input of its own.
pub fn bundled(take stage: Stage, sizes: [RunSize]) -> Stage {
  if sizes.is_empty() { return stage }
  Stage { input: text, input_tokens: tokens, numbering, .. } = stage
  var starts: List<Int> = [0], count = 0
  for size in sizes {
    count += size
    starts.push((tokens.get(count) else break).span.start)
  }

  inputs = List.filled_by(starts.size, index => {
    start = starts[index]
    end = starts.get(index + 1) else text.size
    own = tokens.filter(token => start <= token.span.start < end)
    Input {
      name: "part {index}",
      text: text[start..end],
      tokens: own.map(token => Token {
        ..token,
        span: span(token.span.start - start, token.span.end - start),
      }),
    }
  })

  var entries = stage.entries
  for edit entry in entries {
    offset = plain_offset(text, numbering, entry.source) else panic("the entries are right")
    index = starts.count(start => start <= offset) - 1
    entry.input = index
    entry.source = plain_position(inputs[index].text, numbering, offset - starts[index])
  }

  Stage { ..stage, input: "", input_tokens: [], inputs, entries }
}

// Has a stage for each translator, which reads the output of the one before.
pub fn right_chain(words: [(Word, Gap)], translators: [Translator]) -> List<Stage> {
  var chain = List<Stage>(), input = text_of(words)
  for translator in translators {
    stage = translate(input, translator)
    input = Lexed { text: stage.output, tokens: stage.output_tokens }
    chain.push(stage)
  }

  chain
}

pub type CopySize = Int where 2 <= it <= 16

// Has one copy for each `size` tokens, which is right only where their layout was kept.
pub fn in_long_copies(take stage: Stage, size: CopySize) -> Stage {
  inputs = stage.input_tokens.chunks(size).list()
  stage.entries = []
  for index, outputs in stage.output_tokens.chunks(size).list() {
    stage.entries.push(
      Entry.copied(
        plain_position(stage.output, stage.numbering, outputs[0].span.start),
        plain_position(stage.output, stage.numbering, outputs[outputs.size - 1].span.end),
        plain_position(stage.input, stage.numbering, inputs[index][0].span.start),
      )
    )
  }

  stage
}

// Joins tokens into runs, each of which takes as many of them as the next of the sizes says.
pub fn runs_of(tokens: [Token], sizes: [RunSize]) -> List<Token> {
  var runs = List<Token>(), first = 0
  for size in sizes {
    last = tokens.get(first + size - 1) else break
    runs.push(Token { span: span(tokens[first].span.start, last.span.end), kind: :other })
    first += size
  }

  runs
}
