// The ways to spoil what the made-up translators and templates record.

import ../../core/model { plain_offset }
import ../../mapcheck { Entry, Kind, Stage, Token }
import ../helpers { at, span }
import ./templates { Template, after_templates }
import ./translators { Gap, RunSize, Translator, Word, bundled, right_chain, text_of, translate }

pub type Shift = Int where -2 <= it <= 2

// Each applies to a run of entries.
pub type Harm =
  | shift_source(Shift, Shift)
  | shift_output(Shift, Shift)
  | empty
  | stretch(Shift)
  | share_start
  | generate
  | add_twin(Shift)
  | no_source
  | other_input(Shift)
  | other_name(Shift)

pub data Damage { first: u8, count: u8, harm: Harm }

pub fn spoil(edit stage: Stage, damage: Damage) {
  if stage.entries.is_empty() { return }
  first = damage.first % stage.entries.size
  first_start = stage.entries[first].start
  var twins = List<Entry>()
  for edit entry in stage.entries[first..min(first + damage.count + 1, stage.entries.size)] {
    match damage.harm {
      :shift_source(lines, columns) =>
        entry.source = at(entry.source.line + lines, entry.source.column + columns)
      :shift_output(lines, columns) => {
        entry.start = at(entry.start.line + lines, entry.start.column + columns)
        entry.end = entry.end.map(end => at(end.line + lines, end.column + columns))
      }
      :empty => entry.end = entry.start
      :stretch(lines) => entry.end = at(entry.start.line + lines, 9)
      :share_start => entry.start = first_start
      :generate => if plain_offset(stage.output, stage.numbering, entry.start) is some(start) {
        stage.generated.push(span(start, start + stage.output[start..].first_chars(1).size))
      }
      :no_source => entry.input = none
      :other_input(distance) => entry.input = (entry.input else 0) + distance
      :other_name(distance) => entry.name = (entry.name else 0) + distance
      :add_twin(columns) => {
        source = at(entry.source.line, entry.source.column + columns)
        twins.push(Entry { ..entry, source, is_copy: not entry.is_copy })
      }
    }
  }

  stage.entries.append(twins)
}

// Translates the words, and does the first few damages to the entries.
pub fn spoiled(
  words: [(Word, Gap)],
  translator: Translator,
  damages: [Damage],
  input_sizes: [RunSize] = [],
) -> Stage {
  var stage = bundled(translate(text_of(words), translator), input_sizes)
  for damage in damages.first_items(3) { spoil(edit stage, damage) }
  stage
}

// A stage may know less of the tokens than its neighbors, as a template engine does.
pub type Sight = both_sides | input_only | neither

pub data Link { translator: Translator, damage: Damage?, sight: Sight }

// Has a stage for each link.
pub fn spoiled_chain(
  words: [(Word, Gap)],
  links: [Link],
  input_sizes: [RunSize] = [],
) -> List<Stage> {
  var chain = right_chain(words, links.map(link => link.translator))
  chain[0] = bundled(chain[0], input_sizes)
  for index, link in links {
    edit stage = chain[index]
    if link.damage is some(damage) { spoil(edit stage, damage) }
    if link.sight is not :both_sides and index < links.size - 1 { stage.output_tokens = [] }
    if link.sight is :neither { stage.input_tokens = [] }
  }

  chain
}

// Besides wrong entries, a template may have text between its tokens, names, and empty tokens.
pub type Flaw = wrong(Damage) | no_token(u8) | name(u8) | empty_token(u8) | no_renames

// Puts templates with these flaws before the stage of one link.
pub fn flawed_templates(
  words: [(Word, Gap)],
  link: Link,
  templates: [(Template, List<Flaw>)],
) -> List<Stage> {
  var chain =
    after_templates(spoiled_chain(words.first_items(6), [link]), templates.map(each => each.0))
  for index, (_, flaws) in templates {
    edit stage = chain[templates.size - 1 - index]
    for flaw in flaws.first_items(6) {
      count = stage.output_tokens.size
      if count == 0 { break }
      match flaw {
        :wrong(damage) => spoil(edit stage, damage)
        :no_token(place) => _ = stage.output_tokens.swap_remove(place % count)
        :name(place) => stage.output_tokens[place % count].kind = :name
        :empty_token(chars) => {
          offset = stage.output.first_chars(chars % 16).size
          stage.output_tokens.push(Token { span: span(offset, offset), kind: :other })
        }
        :no_renames => stage.renames = []
      }
    }
  }

  chain
}

// A stage's setting, and the kinds of token whose entries it leaves out.
pub data Laxness { allows_unmapped_others: Bool, left_out: LeftOut }

pub type LeftOut = nothing | others | all_but(Kind)

pub fn lax_chain(words: [(Word, Gap)], links: [(Link, Laxness)]) -> List<Stage> {
  var chain = spoiled_chain(words, links.map(each => each.0))
  for index, (_, laxness) in links {
    edit stage = chain[index]
    stage.allows_unmapped_others = laxness.allows_unmapped_others
    stage.entries = stage.entries.filter(entry => {
      start = plain_offset(stage.output, stage.numbering, entry.start) else return true
      token = stage.output_tokens.first_where(each => each.span.start <= start < each.span.end)
      match laxness.left_out {
        :nothing => true
        :others => token?.kind != :other
        :all_but(kind) => token?.kind == kind
      }
    })
  }

  chain
}
