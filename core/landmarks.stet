// Guesses which corrections are worth trying for an anchor that fails. A landmark is an input token
// that the anchor could match, and each guess would lead the anchor to one that's nearby.

import ./anchors { Anchor }
import ./corrections { Correction, Side }
import ./mapping { Extent, ExtentPart, Lead, Mapping, carried }
import ./positions { Position }
import ./stages { IndexedStage }

// Where the inputs have each spelling that some anchor would match. Many anchors and entries may
// lead to one huge token, which would be slow to hash for each, so those spellings are numbered.
pub type Landmarks {
  by_number: List<Places>,
  // For the spelling of each anchor, the numbers of those that are tried for it.
  tried: Map<Text, List<Int>>,
  // Where the inputs have each spelling that a name fits, by its number among the stage's Names.
  named_tokens: Map<Int, List<Place>>,
  // The starts of the entries whose names fit, in order. An anchor of any spelling passes there.
  named_starts: List<Position>,
  // The same, by the step from each to the next. No spelling says which of them an anchor belongs
  // to, but a drift keeps the steps, so they can.
  named_by_step: Map<Step, List<Position>>,
  reach: Size,
}
  claim every _, numbers in @tried { are_below(numbers, @by_number.size) }

spec fn are_below(numbers: [Int], limit: Int) -> Bool {
  every number in numbers { 0 <= number < limit }
}

pub spec fn Landmarks.knows(self, stage: IndexedStage, anchor: Anchor) -> Bool {
  anchor.is_in(stage.declared) and @tried.has(stage.output.spelling(anchor.span))
}

// Both lists are sorted. The second has output positions, which the mapping leads to the first.
type Places { in_input: List<Place> = [], in_output: List<Position> = [] }

// A position in the input with this index.
type Place { input: Int, position: Position }

Place is Ordered

// How far one position is from another.
type Step { lines: i128, columns: i128 }

fn Step.between(from: Position, to: Position) -> Step {
  Step { lines: i128(to.line) - from.line, columns: i128(to.column) - from.column }
}

type Landmark { place: Place, number: Int }

// The reach limits the guesses for one anchor, so that a common name doesn't take quadratic time.
pub fn Landmarks.new(stage: IndexedStage, anchors: [Anchor], reach: Size) -> Landmarks {
  proved require every anchor in anchors { anchor.is_in(stage.declared) }
  claim every anchor in anchors { result.knows(stage, anchor) }

  var numbers = Map<Text, Int>(), tried = Map<Text, List<Int>>()
  for done, anchor in anchors {
    invariant every _, number in numbers { 0 <= number < numbers.size }
    invariant every _, each in tried { are_below(each, numbers.size) }
    invariant every earlier in anchors[..done] { tried.has(stage.output.spelling(earlier.span)) }

    output = stage.output.spelling(anchor.span)
    if tried.has(output) { continue }
    var own = List<Int>()
    for spelling in stage.renames.input_spellings(output, reach) {
      invariant every _, number in numbers { 0 <= number < numbers.size }
      invariant every _, each in tried { are_below(each, numbers.size) }
      invariant are_below(own, numbers.size)

      own.push(numbers.get_or_insert(spelling, numbers.size))
    }

    tried[output] = own
  }

  var by_number = List.filled(numbers.size, Places {}), landmarks = List<Landmark>()
  for index, input in stage.inputs {
    invariant every landmark in landmarks { 0 <= landmark.number < by_number.size }

    for token in input.tokens {
      invariant every landmark in landmarks { 0 <= landmark.number < by_number.size }

      number = numbers.get(input.spelling(token.span)) else continue
      place = Place { input: index, position: input.document.position_of(token.span.start) }
      by_number[number].in_input.push(place)
      landmarks.push(Landmark { place, number })
    }
  }

  for extent in stage.mapping.extents {
    // The first and the last reveal a drift that takes in either end of the extent. Adding all of
    // them would take quadratic time where copies overlap.
    (first, end) =
      reached_by(ExtentPart { extent, start: extent.start, end: extent.end }, landmarks)
    for index in first..end by max(end - first - 1, 1) {
      landmark = landmarks[index]
      position = carried(landmark.place.position, extent.source, extent.start) else continue
      by_number[landmark.number].in_output.push(position)
    }
  }

  // A spelling that the inputs have just once reveals a drift in the middle of a copy too.
  unique_ones = landmarks.filter(landmark => by_number[landmark.number].in_input.size == 1)
  for index, only in only_ways_to(unique_ones, stage.mapping) {
    if only is some(position) { by_number[unique_ones[index].number].in_output = [position] }
  }

  for edit places in by_number { places.in_output.sort() }
  starts = named_starts(stage)
  Landmarks {
    by_number,
    tried,
    named_tokens: named_tokens(stage),
    named_by_step: by_step(starts),
    named_starts: starts,
    reach,
  }
}

fn named_tokens(stage: IndexedStage) -> Map<Int, List<Place>> {
  var places = Map<Int, List<Place>>()
  for index, input in stage.inputs {
    for token in input.tokens {
      number = stage.names.number_of(index, token) else continue
      position = input.document.position_of(token.span.start)
      places.get_or_insert(number, []).push(Place { input: index, position })
    }
  }

  places
}

fn named_starts(stage: IndexedStage) -> List<Position> {
  stage.mapping.extents.filter_map(extent => {
    if stage.has_fitting_name(try extent.source_of(extent.start)) { extent.start } else { none }
  })
}

fn by_step(positions: [Position]) -> Map<Step, List<Position>> {
  var groups = Map<Step, List<Position>>()
  for index in 1..positions.size {
    from = positions[index - 1]
    groups.get_or_insert(Step.between(from, positions[index]), []).push(from)
  }

  groups
}

// Returns the start and the end of the landmarks that a part of an extent leads to.
fn reached_by(part: ExtentPart, landmarks: [Landmark]) -> (Size, Size) {
  claim result.0 <= result.1 <= landmarks.size

  extent = part.extent
  input = extent.input else return (0, 0)
  source = Place { input, position: extent.source }
  first = landmarks.partition_point(each => {
    each.place < source or (extent.is_copy and is_copied_before(each, extent, part.start))
  })

  count = landmarks[first..].partition_point(each => {
    if extent.is_copy { is_copied_before(each, extent, part.end) } else { each.place == source }
  })

  (first, first + count)
}

// Whether a copy puts a landmark that's at or after its source before an output position.
fn is_copied_before(landmark: Landmark, extent: Extent, limit: Position) -> Bool {
  landmark.place.input == extent.input
    and carried(landmark.place.position, extent.source, extent.start) is some(output)
    and output < limit
}

// For each landmark that just one winning part leads to, returns where its extent puts it. None is
// visited more than twice, however many copies lead to it.
fn only_ways_to(landmarks: [Landmark], mapping: Mapping) -> List<Position?> {
  claim result.size == landmarks.size

  var ways = List<Position?>.filled(landmarks.size, none), reached_to = 0, shared_to = 0
  var ranges = List<(Size, Size, Extent)>()
  for part in mapping.winning_parts() {
    invariant every (_, end, _) in ranges { end <= landmarks.size }

    (first, end) = reached_by(part, landmarks)
    if first < end { ranges.push((first, end, part.extent)) }
  }

  ranges.sort_by(range => range.0)
  for (first, end, extent) in ranges {
    for index in max(first, shared_to)..min(end, reached_to) { ways[index] = none }
    for index in max(first, reached_to)..end {
      ways[index] = carried(landmarks[index].place.position, extent.source, extent.start)
    }

    shared_to = max(shared_to, min(end, reached_to))
    reached_to = max(reached_to, end)
  }

  ways
}

// Returns corrections that may fix one of the anchors, by leading it to a landmark nearby. `next`
// is the anchor after it.
pub fn Landmarks.guesses(
  self,
  stage: IndexedStage,
  anchor: Anchor,
  next: Anchor? = none,
) -> List<Correction> {
  proved require @knows(stage, anchor)

  var guesses = List<Correction>()
  lead = stage.mapping.source_of(anchor.position)
  for number in @tried[stage.output.spelling(anchor.span)] {
    places = @by_number[number]
    @guess_output(edit guesses, stage, anchor, places.in_output)
    if lead is some(recorded) {
      @guess_source(edit guesses, stage, anchor, recorded, places.in_input)
    }
  }

  @guess_output(edit guesses, stage, anchor, @named_starts)
  if next is some(after)
      and @named_by_step.get(Step.between(anchor.position, after.position)) is some(starts) {
    @guess_output(edit guesses, stage, anchor, starts)
  }

  if lead is some(recorded) and recorded.name is some(name) {
    for number in stage.names.spellings_of(name) {
      @guess_source(edit guesses, stage, anchor, recorded, @named_tokens.get(number) else continue)
    }
  }

  guesses
}

// Adds the corrections that would move the nearest of some output positions to an anchor.
fn Landmarks.guess_output(
  self,
  edit guesses: List<Correction>,
  stage: IndexedStage,
  anchor: Anchor,
  positions: [Position],
) {
  for recorded in @nearest(positions, anchor.position) {
    if correction_between(:output, recorded, anchor.position) is some(guess) {
      guesses.push(as_seen_at(guess, stage, recorded))
    }
  }
}

// Adds the corrections that would move an anchor's lead to the nearest places in its own input.
fn Landmarks.guess_source(
  self,
  edit guesses: List<Correction>,
  stage: IndexedStage,
  anchor: Anchor,
  lead: Lead,
  places: [Place],
) {
  for right in @nearest(places, Place { input: lead.input, position: lead.position }) {
    if right.input == lead.input
        and correction_between(:source, lead.position, right.position) is some(guess) {
      guesses.push(as_seen_at(guess, stage, anchor.position))
    }
  }
}

fn correction_between(side: Side, recorded: Position, right: Position) -> Correction? {
  lines = try Int.of(i128(right.line) - recorded.line)
  Correction { side, lines, columns: try Int.of(i128(right.column) - recorded.column) }
}

// Any columns would do on a copy's later lines, so a guess that's made there has none.
fn as_seen_at(guess: Correction, stage: IndexedStage, position: Position) -> Correction {
  extent = stage.mapping.extent_at(position) else return guess
  if extent.is_copy and extent.start.line != position.line { guess.lines_alone() } else { guess }
}

fn Landmarks.nearest<T: Ordered>(self, places: [T], target: T) -> [T] {
  middle = places.partition_point(place => place < target)
  places[max(middle - @reach, 0)..min(middle + @reach, places.size)]
}
