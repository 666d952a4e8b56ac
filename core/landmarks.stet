// Guesses which corrections are worth trying for an anchor that fails. A landmark is an input token
// that the anchor could match, and each guess would lead the anchor to one that's nearby.

import ./anchors { Anchor }
import ./columns
import ./corrections { Correction, Side }
import ./mapping { Extent, ExtentPart, Lead, Mapping, carried }
import ./positions { Position }
import ./stages { IndexedStage }
import ./tokens { Tokenized }

// Where the inputs have each spelling that some anchor would match. Many anchors and entries may
// lead to one huge token, which would be slow to hash for each, so those spellings are numbered.
pub type Landmarks {
  // For the spelling of each anchor, the numbers of those that are tried for it.
  tried: Map<Text, List<Int>>,
  // By number, the places of a spelling's landmarks, in order.
  in_input: List<List<Place>>,
  // By number, some of the output positions that the mapping leads to those places, in order.
  in_output: List<List<Position>>,
  // Where the inputs have each spelling that a name fits, by its number among the stage's Names.
  named_tokens: Map<Int, List<Place>>,
  // The starts of the entries whose names fit, in order. An anchor of any spelling passes there.
  named_starts: List<Position>,
  // The same, by the step from each to the next. No spelling says which of them an anchor belongs
  // to, but a drift keeps the steps, so they can.
  named_by_step: Map<Step, List<Position>>,
  reach: Size,
}
  claim @in_output.size == @in_input.size
  claim every _, numbers in @tried { are_below(numbers, @in_input.size) }

spec fn are_below(numbers: [Int], limit: Int) -> Bool {
  every number in numbers { 0 <= number < limit }
}

pub spec fn Landmarks.knows(self, stage: IndexedStage, anchor: Anchor) -> Bool {
  anchor.is_in(stage.declared) and @tried.has(stage.output.spelling(anchor.span))
}

// A position in the input with this index.
type Place { input: Int, position: Position }

Place is Ordered

// How far one position is from another.
type Step { lines: i128, columns: i128 }

fn Step.between(from: Position, to: Position) -> Step {
  Step { lines: i128(to.line) - from.line, columns: i128(to.column) - from.column }
}

// The start of an input token, and the number of its spelling.
type Landmark { place: Place, number: Int }

spec fn are_numbered_below(landmarks: [Landmark], limit: Int) -> Bool {
  every landmark in landmarks { 0 <= landmark.number < limit }
}

// Returns the output position at which an extent that leads to the landmark puts it.
fn Landmark.position_in(self, extent: Extent) -> Position? {
  carried(@place.position, extent.source, extent.start)
}

// The reach limits the guesses for one anchor, so that a common name doesn't take quadratic time.
pub fn Landmarks.new(stage: IndexedStage, anchors: [Anchor], reach: Size) -> Landmarks {
  proved require every anchor in anchors { anchor.is_in(stage.declared) }
  claim every anchor in anchors { result.knows(stage, anchor) }

  (numbers, tried) = number_spellings(stage, anchors, reach)
  landmarks = landmarks_in(stage.inputs, numbers)
  in_input = input_places(landmarks, numbers.size)
  in_output = output_positions(landmarks, in_input, stage.mapping)
  starts = named_starts(stage)
  Landmarks {
    tried,
    in_input,
    in_output,
    named_tokens: named_tokens(stage),
    named_by_step: by_step(starts),
    named_starts: starts,
    reach,
  }
}

// Returns a number for each input spelling that's tried for some anchor, and for the spelling of
// each anchor, the numbers that are tried for it.
fn number_spellings(
  stage: IndexedStage,
  anchors: [Anchor],
  reach: Size,
) -> (Map<Text, Int>, Map<Text, List<Int>>) {
  proved require every anchor in anchors { anchor.is_in(stage.declared) }
  claim every _, number in result.0 { 0 <= number < result.0.size }
  claim every _, each in result.1 { are_below(each, result.0.size) }
  claim every anchor in anchors { result.1.has(stage.output.spelling(anchor.span)) }

  var numbers = Map<Text, Int>(), tried = Map<Text, List<Int>>()
  for anchor in anchors {
    invariant every _, number in numbers { 0 <= number < numbers.size }
    invariant every _, each in tried { are_below(each, numbers.size) }

    output = stage.output.spelling(anchor.span)
    if tried.has(output) { continue }
    var own = List<Int>()
    for spelling in stage.renames.input_spellings(output, reach) {
      invariant every _, number in numbers { 0 <= number < numbers.size }
      invariant every _, each in tried { are_below(each, numbers.size) }
      invariant are_below(own, numbers.size)

      own.push(numbers.get_or_insert(spelling, numbers.size))
    }

    tried[output] = own
  }

  (numbers, tried)
}

// Returns the tokens whose spellings have numbers, in the order of their places.
fn landmarks_in(inputs: [Tokenized], numbers: Map<Text, Int>) -> List<Landmark> {
  proved require every _, number in numbers { 0 <= number < numbers.size }
  claim are_numbered_below(result, numbers.size)

  var landmarks = List<Landmark>()
  for index, input in inputs {
    for token in input.tokens {
      number = numbers.get(input.spelling(token.span)) else continue
      place = Place { input: index, position: input.document.position_of(token.span.start) }
      landmarks.push(Landmark { place, number })
    }
  }

  landmarks
}

fn input_places(landmarks: [Landmark], spelling_count: Size) -> List<List<Place>> {
  proved require are_numbered_below(landmarks, spelling_count)
  claim result.size == spelling_count

  var places = List.filled(spelling_count, List<Place>())
  for landmark in landmarks { places[landmark.number].push(landmark.place) }
  places
}

// Finding every output position that leads to a landmark would take quadratic time where copies
// overlap, so each spelling gets just some. If the inputs have it once, and there's only one way to
// it, it gets that position, which reveals a drift anywhere in a copy. Otherwise it gets one from
// each extent whose first or last landmark it is, which reveals a drift at either end of that.
fn output_positions(
  landmarks: [Landmark],
  in_input: [List<Place>],
  mapping: Mapping,
) -> List<List<Position>> {
  proved require are_numbered_below(landmarks, in_input.size)
  claim result.size == in_input.size

  unique_ones = landmarks.filter(landmark => in_input[landmark.number].size == 1)
  var positions = List.filled(in_input.size, List<Position>())
  var has_only_way = List.filled(in_input.size, false)
  for index, only_way in only_ways_to(unique_ones, mapping) {
    number = unique_ones[index].number
    positions[number].push(only_way else continue)
    has_only_way[number] = true
  }

  for extent in mapping.extents {
    for outermost in first_and_last_reached_by(extent, landmarks) {
      landmark = outermost else continue
      if has_only_way[landmark.number] { continue }
      positions[landmark.number].push(landmark.position_in(extent) else continue)
    }
  }

  for edit each in positions { each.sort() }
  positions
}

// An extent that leads to just one landmark has a first and no last.
fn first_and_last_reached_by(extent: Extent, landmarks: [Landmark]) -> [Landmark?; 2] {
  (first, end) = reached_by(ExtentPart { extent, start: extent.start, end: extent.end }, landmarks)
  reached = landmarks[first..end]
  [reached.first(), if reached.size > 1 { reached.last() } else { none }]
}

// Returns the start and the end of the landmarks that a part of an extent leads to.
fn reached_by(part: ExtentPart, landmarks: [Landmark]) -> (Size, Size) {
  claim result.0 <= result.1 <= landmarks.size

  extent = part.extent
  input = extent.input else return (0, 0)
  source = Place { input, position: extent.source }
  first = landmarks.partition_point(each => {
    each.place < source or (extent.is_copy and is_copied_before(each, extent, part.start))
  })

  count = landmarks[first..].partition_point(each => {
    if extent.is_copy { is_copied_before(each, extent, part.end) } else { each.place == source }
  })

  (first, first + count)
}

// Whether a copy puts a landmark that's at or after its source before an output position.
fn is_copied_before(landmark: Landmark, extent: Extent, limit: Position) -> Bool {
  landmark.place.input == extent.input
    and landmark.position_in(extent) is some(output)
    and output < limit
}

// Returns the only way to each landmark, which is the output position that leads to it. It's none
// unless the landmark is reached by just one part of an extent, among the parts that win.
fn only_ways_to(landmarks: [Landmark], mapping: Mapping) -> List<Position?> {
  claim result.size == landmarks.size

  var ranges = List<(Size, Size, Extent)>()
  for part in mapping.winning_parts() {
    invariant every (_, end, _) in ranges { end <= landmarks.size }

    (first, end) = reached_by(part, landmarks)
    if first < end { ranges.push((first, end, part.extent)) }
  }

  // The ranges are taken by their starts. So from the start of each, the earlier ones have reached
  // every landmark up to `reached_once_to`, and two or more of them have reached every landmark up
  // to `reached_twice_to`. A landmark gets its way when it's first reached, loses it the second
  // time, and is never visited again, however many copies lead to it.
  ranges.sort_by(range => range.0)
  var ways = List<Position?>.filled(landmarks.size, none)
  var reached_once_to = 0, reached_twice_to = 0
  for (first, end, extent) in ranges {
    overlap_end = min(end, reached_once_to)
    for index in max(first, reached_twice_to)..overlap_end { ways[index] = none }
    for index in max(first, reached_once_to)..end {
      ways[index] = landmarks[index].position_in(extent)
    }

    reached_twice_to = max(reached_twice_to, overlap_end)
    reached_once_to = max(reached_once_to, end)
  }

  ways
}

fn named_tokens(stage: IndexedStage) -> Map<Int, List<Place>> {
  var places = Map<Int, List<Place>>()
  for index, input in stage.inputs {
    for token in input.tokens {
      number = stage.names.number_of(index, token) else continue
      position = input.document.position_of(token.span.start)
      places.get_or_insert(number, []).push(Place { input: index, position })
    }
  }

  places
}

fn named_starts(stage: IndexedStage) -> List<Position> {
  stage.mapping.extents.filter_map(extent => {
    if stage.has_fitting_name(try extent.source_of(extent.start)) { extent.start } else { none }
  })
}

fn by_step(positions: [Position]) -> Map<Step, List<Position>> {
  var groups = Map<Step, List<Position>>()
  for index in 1..positions.size {
    from = positions[index - 1]
    groups.get_or_insert(Step.between(from, positions[index]), []).push(from)
  }

  groups
}

// Returns corrections that may fix one of the anchors, by leading it to a landmark nearby. `next`
// is the anchor after it.
pub fn Landmarks.guesses(
  self,
  stage: IndexedStage,
  anchor: Anchor,
  next: Anchor? = none,
) -> List<Correction> {
  proved require @knows(stage, anchor)

  var guesses = List<Correction>()
  lead = stage.mapping.source_of(anchor.position)
  for number in @tried[stage.output.spelling(anchor.span)] {
    @guess_output(edit guesses, stage, anchor, @in_output[number])
    if lead is some(recorded) {
      @guess_source(edit guesses, stage, anchor, recorded, @in_input[number])
    }
  }

  @guess_output(edit guesses, stage, anchor, @named_starts)
  if next is some(after)
      and @named_by_step.get(Step.between(anchor.position, after.position)) is some(starts) {
    @guess_output(edit guesses, stage, anchor, starts)
  }

  if lead is some(recorded) and recorded.name is some(name) {
    for number in stage.names.spellings_of(name) {
      @guess_source(edit guesses, stage, anchor, recorded, @named_tokens.get(number) else continue)
    }
  }

  guesses
}

// Adds the corrections that would move the nearest of some output positions to an anchor.
fn Landmarks.guess_output(
  self,
  edit guesses: List<Correction>,
  stage: IndexedStage,
  anchor: Anchor,
  positions: [Position],
) {
  for recorded in @nearest(positions, anchor.position) {
    if correction_between(:output, recorded, anchor.position) is some(guess) {
      guesses.push(columns.keep_if_meaningful(guess, stage, recorded))
    }
  }
}

// Adds the corrections that would move an anchor's lead to the nearest places in its own input.
fn Landmarks.guess_source(
  self,
  edit guesses: List<Correction>,
  stage: IndexedStage,
  anchor: Anchor,
  lead: Lead,
  places: [Place],
) {
  for right in @nearest(places, Place { input: lead.input, position: lead.position }) {
    if right.input == lead.input
        and correction_between(:source, lead.position, right.position) is some(guess) {
      guesses.push(columns.keep_if_meaningful(guess, stage, anchor.position))
    }
  }
}

fn correction_between(side: Side, recorded: Position, right: Position) -> Correction? {
  lines = try Int.of(i128(right.line) - recorded.line)
  Correction { side, lines, columns: try Int.of(i128(right.column) - recorded.column) }
}

fn Landmarks.nearest<T: Ordered>(self, places: [T], target: T) -> [T] {
  middle = places.partition_point(place => place < target)
  places[max(middle - @reach, 0)..min(middle + @reach, places.size)]
}
