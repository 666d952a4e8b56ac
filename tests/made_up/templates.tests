// Made-up templates whose entries are right.

import ../../core/model { plain_position }
import ../../mapcheck { Entry, Numbering, Rename, Span, Stage }
import ../helpers { span, stage_of }
import ./translators { Lexed, RunSize }

// How a template makes the next run of its output. A value that it fills in is one character, so
// that no trail comes to just part of one.
pub type Run = copied(RunSize) | after_comment(RunSize) | filled_in | made_up

pub data Template { runs: List<Run>, tags: Tags, numbering: Numbering }

// Some tags begin or end with a character that a word may have.
pub table Tags | comment: Str | value: Str {
  marks        | "#c#"        | "<v a>"
  braces       | `${c}`       | `${v}`
  dollars      | "$c$"        | "$v a$"
  guillemets   | "«c»"        | "«v a»"
  letters      | "\u{feff}"   | "VALUE"
}

// Makes up a right template with this output, cut anywhere but in a CR LF. The runs repeat as
// needed.
fn template_for(text: Str, template: Template) -> Stage {
  Template { runs, tags, numbering } = template
  var input = Lexed {}, output = Lexed {}, renames = List<Rename>(), sources = List<(Int, Bool)>()
  var generated = List<Span>()
  while output.text.size < text.size {
    run = runs.get(sources.size % max(runs.size, 1)) else Run.after_comment(1)
    rest = text[output.text.size..]
    var size =
      rest.first_chars(if run is :copied(chars) | :after_comment(chars) { chars } else { 1 }).size
    if rest.bytes[size - 1..].starts_with("\r\n") { size += 1 }
    is_copy = run is :copied(_) | :after_comment(_) or size > rest.first_chars(1).size
    if run is :after_comment(_) { input.add_token(tags.comment, :other) }
    if run is :made_up {
      generated.push(span(output.text.size, output.text.size + size))
    } else if not is_copy {
      renames.push(Rename { original: tags.value, renamed: rest[..size] })
    }

    sources.push((input.text.size, is_copy))
    input.add_token(if is_copy { rest[..size] } else { tags.value }, :other)
    output.add_token(rest[..size], :other)
  }

  var stage = Stage {
    ..stage_of(input.text, text, []),
    input_tokens: input.tokens,
    generated,
    renames,
    numbering,
  }

  for index, (source, is_copy) in sources {
    stage.entries.push(Entry {
      start: plain_position(text, numbering, output.tokens[index].span.start),
      end: plain_position(text, numbering, output.tokens[index].span.end),
      source: plain_position(input.text, numbering, source),
      is_copy,
    })
  }

  Stage { ..stage, output_tokens: output.tokens }
}

// Puts each template in turn at the front of the chain.
pub fn after_templates(take chain: List<Stage>, templates: [Template]) -> List<Stage> {
  for template in templates { chain.insert(0, template_for(chain[0].input, template)) }
  chain
}
