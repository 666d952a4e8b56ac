// The changes of spelling that the tester declared for a stage.

// One name may be given several new ones, and several may get the same one. A literal can be
// renamed too, as when its quotes change.
pub data Rename { original: Text, renamed: Text }

pub type Renames { new_spellings: Map<Text, Set<Text>> }

pub fn Renames.new(declared: [Rename]) -> Renames {
  var new_spellings = Map<Text, Set<Text>>()
  for rename in declared {
    new_spellings.get_or_insert(rename.original, Set()).add(rename.renamed)
  }

  Renames { new_spellings }
}

// Whether text that's spelled one way in the input may be spelled the other way in the output.
pub fn Renames.allows(self, input: Str, output: Str) -> Bool {
  input == output or (@new_spellings.get(input) is some(spellings) and spellings.has(output))
}
