import random
import ../tests/helpers { at }
import ./model { plain_source_of }

test "a point runs to the next entry, or to the end of its line" {
  mapping = Mapping([Entry.point(at(1, 9), at(7, 7)), Entry.point(at(1, 3), at(5, 5))])
  expect mapping.source_of(at(1, 2)) is none
  expect mapping.source_of(at(1, each(3, 8)))?.position == at(5, 5)
  expect mapping.source_of(at(1, each(9, 500)))?.position == at(7, 7)
  expect mapping.source_of(at(2, 1)) is none
}

test "a copy moves the columns of its first line only" {
  mapping = Mapping([Entry.copied(at(1, 3), at(2, 6), at(10, 20))])
  expect mapping.source_of(at(1, 5))?.position == at(10, 22)
  expect mapping.source_of(at(2, 5))?.position == at(11, 5)
  expect mapping.source_of(at(2, 6)) is none
}

test "an outer entry resumes after an inner one" {
  inner = Entry.range(at(1, 4), at(1, 6), at(9, 9))
  mapping = Mapping([inner, Entry.copied(at(1, 1), at(1, 10), at(2, 1))])
  expect [3, 4, 5, 6].map(column => mapping.source_of(at(1, column))?.position else at(0, 0))
    == [at(2, 3), at(9, 9), at(9, 9), at(2, 6)]
}

test "a source that would overflow is none" {
  mapping = Mapping([Entry.copied(at(1, 1), at(3, 1), at(Int.max_value(), Int.max_value()))])
  expect mapping.source_of(each(at(1, 2), at(2, 1))) is none
}

// With so few positions, entries often overlap or tie.
type Small = Int where 0 <= it <= 3
type SmallEntry { start: (Small, Small), end: (Small, Small)?, is_copy: Bool }

test "a lookup agrees with trying every entry" (small: List<SmallEntry>) {
  var entries = List<Entry>()
  for index, entry in small {
    entries.push(Entry {
      start: at(entry.start.0, entry.start.1),
      end: entry.end.map(end => at(end.0, end.1)),
      source: at(10 * index, 5),
      is_copy: entry.is_copy,
    })
  }

  mapping = Mapping(entries)
  for line in -1..5 {
    for column in -1..5 {
      expect mapping.source_of(at(line, column))?.position
        == plain_source_of(entries, at(line, column))
    }
  }
}

test "the order of entries that don't conflict makes no difference" (
  small: List<SmallEntry>,
  seed: u32,
) {
  var entries = List<Entry>()
  for entry in small {
    start = at(entry.start.0, entry.start.1)
    end = entry.end.map(end => at(end.0, end.1))
    source = at(10 * start.line + start.column, 5)
    entries.push(Entry { start, end, source, is_copy: entry.is_copy })
  }

  listed = Mapping(entries)
  var rng = random.new(seed)
  rng.shuffle(edit entries)
  shuffled = Mapping(entries)
  for line in -1..5 {
    for column in -1..5 {
      expect shuffled.source_of(at(line, column)) == listed.source_of(at(line, column))
    }
  }
}
