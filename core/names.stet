// The names that a stage's entries give to the tokens that they lead to.

import ./rules
import ./spellings { TokenNumbers }
import ./tokens { Token, Tokenized }

// Many entries may have one huge name, which would be slow to compare for each. So each spelling
// that a name fits is known by a number.
pub type Names {
  pub readonly declared: List<Text>,
  // For each name, the numbers of the spellings that it fits.
  spellings: List<[Int; 3]>,
  token_numbers: TokenNumbers,
}

pub fn Names.new(declared: [Text], inputs: [Tokenized]) -> Names {
  claim result.declared == declared and result.is_right_for(inputs)

  var numbers = Map<Text, Int>(), spellings = List<[Int; 3]>()
  for done, name in declared {
    invariant spellings.size == done and is_numbering(numbers)
    invariant every index, each in spellings { are_numbers_of(each, declared[index], numbers) }

    bare = number_for(edit numbers, name)
    in_double_quotes = number_for(edit numbers, "\"{name}\"")
    spellings.push([bare, in_double_quotes, number_for(edit numbers, "'{name}'")])
  }

  Names { declared, spellings, token_numbers: TokenNumbers(inputs, numbers) }
}

fn number_for(edit numbers: Map<Text, Int>, spelling: Str) -> Int {
  proved require is_numbering(numbers)
  claim is_numbering(numbers) and numbers.get(spelling) == result
  claim every known, number in old numbers { numbers.get(known) == number }

  numbers.get_or_insert(spelling, numbers.size)
}

// Whether each spelling has a number of its own.
spec fn is_numbering(numbers: Map<Text, Int>) -> Bool {
  every spelling, number in numbers {
    number < numbers.size and every other, same in numbers { same != number or other == spelling }
  }
}

spec fn are_numbers_of(each: [Int; 3], name: Text, numbers: Map<Text, Int>) -> Bool {
  (any spelling, number in numbers { number == each[0] and spelling.bytes == name.bytes })
    and (any spelling, number in numbers {
      number == each[1] and spelling.bytes == ['"'] + name.bytes + ['"']
    })
    and (any spelling, number in numbers {
      number == each[2] and spelling.bytes == ['\''] + name.bytes + ['\'']
    })
}

// Whether the name with this index fits a token of an input. One that isn't listed fits none.
pub fn Names.fits(self, name: Int, input: Int, token: Token) -> Bool {
  @number_of(input, token) is some(number) and @spellings_of(name).has(number)
}

// Returns the numbers of the spellings that the name with this index fits.
pub fn Names.spellings_of(self, name: Int) -> [Int] {
  if 0 <= name < @spellings.size { @spellings[name] } else { [] }
}

// Returns the number of an input token's spelling, if some name fits it.
pub fn Names.number_of(self, input: Int, token: Token) -> Int? { @token_numbers.get(input, token) }

pub spec fn Names.is_right_for(self, inputs: [Tokenized]) -> Bool {
  every index, input in inputs {
    every token in input.tokens {
      every name: Int {
        @fits(name, index, token) == rules.name_fits(@declared, name, input.spelling(token.span))
      }
    }
  }
}
