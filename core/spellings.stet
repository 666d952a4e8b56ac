// Looks each input token's spelling up once, since many anchors may lead to one huge token.

import ./tokens { Token, Tokenized }

// For each input, the number of each token whose spelling has one, by the token's start.
pub type TokenNumbers { by_input: List<Map<Int, Int>> }

pub fn TokenNumbers.new(inputs: [Tokenized], numbers: Map<Text, Int>) -> TokenNumbers {
  claim every index, input in inputs {
    every token in input.tokens {
      result.get(index, token) == numbers.get(input.spelling(token.span))
    }
  }

  TokenNumbers { by_input: inputs.map(input => numbers_in(input, numbers)) }
}

fn numbers_in(input: Tokenized, numbers: Map<Text, Int>) -> Map<Int, Int> {
  claim every token in input.tokens {
    result.get(token.span.start) == numbers.get(input.spelling(token.span))
  }

  var by_start = Map<Int, Int>()
  if numbers.is_empty() { return by_start }
  for done, token in input.tokens {
    invariant every place, each in input.tokens {
      by_start.get(each.span.start)
        == if place < done { numbers.get(input.spelling(each.span)) } else { none }
    }

    number = numbers.get(input.spelling(token.span)) else continue
    by_start[token.span.start] = number
  }

  by_start
}

// Returns the number of a token of the input with this index.
pub fn TokenNumbers.get(self, input: Int, token: Token) -> Int? {
  (try @by_input.get(input)).get(token.span.start)
}
