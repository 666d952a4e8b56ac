// The changes of spelling that the tester declared for a stage.

import ./spellings { TokenNumbers }
import ./tokens { Token, Tokenized }

// One name may be given several new ones, and several may get the same one. A literal can be
// renamed too, as when its quotes change.
pub data Rename { original: Text, renamed: Text }

// Many anchors may lead to one huge token, which would be slow to hash for each. So an original
// spelling is known by a number, which is the index of the first rename that has it.
pub type Renames {
  declared: List<Rename>,
  // For each new spelling, the numbers of those that were renamed to it.
  originals: Map<Text, Set<Int>>,
  token_numbers: TokenNumbers,
}
  claim every _, numbers in @originals {
    every number in numbers { 0 <= number < @declared.size }
  }

pub fn Renames.new(declared: [Rename], inputs: [Tokenized]) -> Renames {
  claim result.has_just(declared, inputs)

  var numbers = Map<Text, Int>(), originals = Map<Text, Set<Int>>()
  for index, rename in declared {
    invariant every spelling, number in numbers {
      0 <= number < index and declared[number].original == spelling
    }

    invariant every earlier in declared[..index] {
      numbers.get(earlier.original) is some(number)
        and originals.get(earlier.renamed) is some(known)
        and known.has(number)
    }

    invariant every renamed, known in originals {
      every number in known {
        0 <= number < index and any earlier in declared[..index] {
          earlier.renamed == renamed and earlier.original == declared[number].original
        }
      }
    }

    number = numbers.get_or_insert(rename.original, index)
    originals.get_or_insert(rename.renamed, Set()).add(number)
  }

  Renames { declared, originals, token_numbers: TokenNumbers(inputs, numbers) }
}

// Whether a token of the input with this index was declared as renamed to some output text.
pub fn Renames.allows(self, input: Int, token: Token, output: Str) -> Bool {
  @token_numbers.get(input, token) is some(number)
    and @originals.get(output) is some(numbers)
    and numbers.has(number)
}

// Returns some output text's own spelling, and the first `limit` that were renamed to it.
pub fn Renames.input_spellings(self, output: Str, limit: Size) -> List<Str> {
  var spellings: List<Str> = [output]
  numbers = @originals.get(output) else return spellings
  for number in numbers {
    if spellings.size > limit { break }
    spellings.push(@declared[number].original)
  }

  spellings
}

// Whether the only changes of spelling that are allowed are those that were declared.
pub spec fn Renames.has_just(self, declared: [Rename], inputs: [Tokenized]) -> Bool {
  every index, input in inputs {
    every token in input.tokens {
      every output: Text {
        @allows(index, token, output) == any rename in declared {
          rename.original == input.spelling(token.span) and rename.renamed == output
        }
      }
    }
  }
}
