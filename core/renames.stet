// The changes of spelling that the tester declared for a stage.

// One name may be given several new ones, and several may get the same one. A literal can be
// renamed too, as when its quotes change.
pub data Rename { original: Text, renamed: Text }

// For each new spelling, the ones that were renamed to it.
pub type Renames { originals: Map<Text, Set<Text>>, longest_original: Size }

pub fn Renames.new(declared: [Rename]) -> Renames {
  claim result.has_just(declared)

  var originals = Map<Text, Set<Text>>(), longest_original = 0
  for done, rename in declared {
    invariant 0 <= longest_original <= 1 << 48
    invariant every earlier in declared[..done] { earlier.original.size <= longest_original }
    invariant every input: Text, output: Text {
      (originals.get(output) is some(spellings) and spellings.has(input))
        == any earlier in declared[..done] {
          earlier.original == input and earlier.renamed == output
        }
    }

    originals.get_or_insert(rename.renamed, Set()).add(rename.original)
    longest_original = max(longest_original, rename.original.size)
  }

  Renames { originals, longest_original }
}

// Whether text that's spelled one way in the input may be spelled the other way in the output.
pub fn Renames.allows(self, input: Str, output: Str) -> Bool {
  if input == output { return true }

  // Many anchors may lead to one huge token, which would be slow to hash for each.
  if input.size > @longest_original { return false }
  @originals.get(output) is some(spellings) and spellings.has(input)
}

// Returns some output text's own spelling, and the first `limit` that were renamed to it.
pub fn Renames.input_spellings(self, output: Str, limit: Size) -> List<Str> {
  var spellings: List<Str> = [output]
  originals = @originals.get(output) else return spellings
  for original in originals {
    if spellings.size > limit { break }
    spellings.push(original)
  }

  spellings
}

// Whether the only changes of spelling that are allowed are those that were declared.
pub spec fn Renames.has_just(self, declared: [Rename]) -> Bool {
  every input: Text, output: Text {
    @allows(input, output)
      == (input == output
        or any rename in declared { rename.original == input and rename.renamed == output })
  }
}
