// Says where a word ends. Text that's followed back mustn't lead to just part of a longer word, so
// this decides verdicts, whichever lexer made the tokens.

import ./positions { Document }
import ./rules
import ./tokens { Tokenized }

// Whether an offset is in the middle of a word, going by the text alone.
pub fn splits_word(document: Document, offset: Int) -> Bool {
  claim result == rules.is_mid_word(document.text, document.numbering, offset)

  text = document.text
  0 < offset < text.size
    and [offset - 1, offset].all(
      each => is_in_word(text[each]) and not document.is_white_space(each)
    )
}

// In an input, the tester's tokens end a word too, as they do before a tag such as `${path}`.
pub fn splits_input_word(input: Tokenized, offset: Int) -> Bool {
  claim result
    == (rules.is_mid_word(input.document.text, input.document.numbering, offset)
      and not rules.is_token_edge(input.tokens, offset))

  splits_word(input.document, offset) and not input.has_edge_at(offset)
}

// Every character that isn't ASCII counts as a letter, even a byte order mark.
pub fn is_in_word(byte: u8) -> Bool {
  byte.is_letter() or byte.is_digit() or byte is '_' | '$' or byte >= 0x80
}
