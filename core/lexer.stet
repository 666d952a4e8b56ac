// A rough lexer, for trying the package out on languages that look like C.

import ./positions { Span }
import ./rules
import ./tokens { Kind, Token }
import ./words { is_in_word }

// The lexer makes this a mark of its own, though words.stet takes it for a letter, as it does every
// other character that isn't ASCII.
const byte_order_mark = "\u{feff}"

// Splits a text into names, numbers, quoted strings and single marks. The keywords are given the
// kind `:other`, so that they aren't anchors. It doesn't know about comments.
pub fn simple_tokens(text: Str, keywords: [Str] = []) -> List<Token> {
  claim terminates
  claim rules.are_tokens_of(result, text)

  var tokens = List<Token>(), start = 0, unclosed_to = Map<u8, Int>()
  while start < text.size {
    decreases text.size - start

    (end, kind) = scan_token(text.bytes, start, edit unclosed_to)
    if not text[start].is_space() {
      is_keyword = keywords.has(text[start..end])
      tokens.push(Token { span: Span { start, end }, kind: if is_keyword { :other } else { kind } })
    }

    start = end
  }

  tokens
}

// Returns the end and the kind of the token that begins at `start`.
fn scan_token(bytes: [u8], start: Int, edit unclosed_to: Map<u8, Int>) -> (Int, Kind) {
  proved require 0 <= start < bytes.size and is_utf8(bytes) and bytes.is_boundary(start)
  claim result.0 > start and bytes.is_boundary(result.0)

  first = bytes[start]
  if first is '"' | '\'' and string_end(bytes, start, edit unclosed_to) is some(end) {
    return (end, :literal)
  }

  if starts_number(bytes, start) { return (number_end(bytes, start), :literal) }
  if is_byte_order_mark_at(bytes, start) { return (start + byte_order_mark.size, :other) }
  if not is_in_word(first) { return (start + 1, :other) }

  var end = start + 1
  while end < bytes.size and continues_word(bytes, end) { end += 1 }
  (end, :name)
}

// A number may start with its point, as in `.5`, but not in `0..5` or `pair.0`.
fn starts_number(bytes: [u8], start: Size) -> Bool {
  if bytes.get(start) != '.' { return is_digit_at(bytes, start) }
  is_joined = bytes.get(start - 1) is some(before) and (before == '.' or is_in_word(before))
  is_digit_at(bytes, start + 1)
    and (not is_joined or is_byte_order_mark_at(bytes, start - byte_order_mark.size))
}

// A number takes in letters, and also a point or an exponent's sign that has a digit after it.
fn number_end(bytes: [u8], start: Int) -> Int {
  proved require 0 <= start < bytes.size and is_utf8(bytes)
  claim result > start and bytes.is_boundary(result)

  is_hex = bytes.get(start + 1) is some('x' | 'X')
  var end = start + 1
  while end < bytes.size {
    is_sign = bytes[end] is '+' | '-' and bytes[end - 1] is 'e' | 'E' and not is_hex
    joins_digits = (is_sign or bytes[end] == '.') and is_digit_at(bytes, end + 1)
    if not (continues_word(bytes, end) or joins_digits) { break }
    end += 1
  }

  end
}

fn continues_word(bytes: [u8], offset: Int) -> Bool {
  proved require 0 <= offset < bytes.size

  is_in_word(bytes[offset]) and not is_byte_order_mark_at(bytes, offset)
}

// Testing the first byte by itself makes the lexer faster.
fn is_byte_order_mark_at(bytes: [u8], offset: Int) -> Bool {
  bytes.get(offset) == byte_order_mark[0] and bytes[offset..].starts_with(byte_order_mark)
}

fn is_digit_at(bytes: [u8], offset: Int) -> Bool { bytes.get(offset) is some('0'..='9') }

// Returns the offset after the closing quote, or none if the line doesn't have one. Then no later
// quote of that kind on the line is closed either, so `unclosed_to` saves searching again for each.
fn string_end(bytes: [u8], start: Int, edit unclosed_to: Map<u8, Int>) -> Int? {
  proved require 0 <= start < bytes.size
  claim if result is some(end) { start < end <= bytes.size and bytes[end - 1] == bytes[start] }

  if unclosed_to.get(bytes[start]) is some(limit) and start < limit { return none }

  var offset = start + 1
  while offset < bytes.size and bytes[offset] != '\n' {
    if bytes[offset] == bytes[start] { return offset + 1 }
    offset += if bytes[offset] != '\\' {
      1
    } else if bytes[offset + 1..].starts_with("\r\n") {
      3
    } else {
      2
    }
  }

  unclosed_to[bytes[start]] = offset
  none
}
