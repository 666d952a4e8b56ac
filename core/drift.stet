// Finds runs of anchors that are all off by the same amount.

import ./anchors { Anchor, are_anchors_of, marks_the_failing }
import ./columns
import ./corrections { Correction, fixes }
import ./landmarks { Landmarks }
import ./positions { Excerpt, Span }
import ./rules
import ./stages { IndexedStage }

// A range of output in which every anchor passes once the correction is made.
pub data Drift {
  range: Excerpt,
  correction: Correction,
  // How many of the range's anchors fail without it.
  failures: Int,
}

pub Drift is Shown {
  fn text(self) -> Text {
    "{@failures} anchors fail from {@range.start} to {@range.end}. To fix them, {@correction}"
  }
}

pub spec fn are_in_order(drifts: [Drift]) -> Bool {
  every i, drift in drifts {
    drift.range.span.start < drift.range.span.end
      and every j in 0..i { drifts[j].range.span.end <= drift.range.span.start }
  }
}

// Nearly any one anchor can be fixed by some correction, so that shows nothing systematic.
const min_failures = 2

// The correction fixes the anchors from `first` to `last`. Those two fail without it, as do
// `failures` in all.
type Run { first: Int, last: Int, correction: Correction, failures: Size }

spec fn is_sound(run: Run, stage: IndexedStage, anchors: [Anchor]) -> Bool {
  0 <= run.first <= run.last < anchors.size and every index in run.first..run.last + 1 {
    rules.passes_with(stage.declared, anchors[index].span, run.correction)
  }
}

spec fn is_part_of(part: Run, whole: Run) -> Bool {
  whole.first <= part.first <= part.last <= whole.last and part.correction == whole.correction
}

spec fn is_between_failures(run: Run, is_failing: [Bool]) -> Bool {
  0 <= run.first < run.last < is_failing.size and is_failing[run.first] and is_failing[run.last]
}

spec fn are_apart(runs: [Run]) -> Bool {
  every i in 0..runs.size {
    every j in 0..i { runs[j].last < runs[i].first or runs[i].last < runs[j].first }
  }
}

// Returns drifts that don't overlap, in order.
pub fn drifts(
  stage: IndexedStage,
  anchors: [Anchor],
  is_failing: [Bool],
  reach: Size,
) -> List<Drift> {
  proved require are_anchors_of(anchors, stage.declared)
  proved require marks_the_failing(is_failing, anchors, stage.declared)
  claim are_in_order(result)
  claim every drift in result { rules.is_placed(stage.declared, drift.range) }
  claim every drift in result {
    any anchor in anchors {
      anchor.span.start == drift.range.span.start and not rules.passes(stage.declared, anchor.span)
    }
  }

  claim every drift in result {
    every anchor in anchors {
      if anchor.span.overlaps(drift.range.span) {
        rules.passes_with(stage.declared, anchor.span, drift.correction)
      }
    }
  }

  claim every drift in result {
    drift.correction.columns == 0 or any anchor in anchors {
      anchor.span.overlaps(drift.range.span)
        and not rules.passes_with(stage.declared, anchor.span, Correction {
          ..drift.correction,
          columns: 0,
        })
    }
  }

  if is_failing.count(each => each) < min_failures { return [] }

  runs = best_runs(candidate_runs(stage, anchors, is_failing, reach), is_failing)
  runs.map(run => {
    span = Span { start: anchors[run.first].span.start, end: anchors[run.last].span.end }
    Drift {
      range: stage.output.document.excerpt(span),
      correction: columns.keep_if_needed(run.correction, stage, anchors[run.first..run.last + 1]),
      failures: run.failures,
    }
  })
}

// Follows each guess for each failing anchor as far as it goes, in both directions.
fn candidate_runs(
  stage: IndexedStage,
  anchors: [Anchor],
  is_failing: [Bool],
  reach: Size,
) -> List<Run> {
  proved require every anchor in anchors { anchor.is_in(stage.declared) }
  proved require is_failing.size == anchors.size
  claim every run in result { is_sound(run, stage, anchors) }

  landmarks = Landmarks(stage, anchors, reach)
  last_seed = is_failing.find_last(true)
  var search = Search {}
  for seed, anchor in anchors {
    if not is_failing[seed] { continue }

    // The last is never skipped, since it may be the only one to reveal a long header.
    if search.steps > step_allowance(anchors.size, seed, reach) and seed != last_seed { continue }
    for guess in landmarks.guesses(stage, anchor, anchors.get(seed + 1)) {
      // Each anchor of a drift makes the same guess again. Its second guess was tried when it was
      // new, and trying that at every anchor would only slow the search down.
      if search.has_followed(guess, seed) { continue }
      search.follow(guess, stage, anchors, is_failing, seed)
      if columns.second_guess(guess) is some(lines) and not search.has_followed(lines, seed) {
        search.follow(lines, stage, anchors, is_failing, seed)
      }
    }
  }

  search.runs
}

type Search {
  runs: List<Run> = [],
  // The last anchor of each correction's latest run.
  followed_to: Map<Correction, Int> = Map(),
  // How many anchors the corrections have been followed across, apart from their seeds.
  steps: Int = 0,
}

spec fn Search.has_sound_runs(self, stage: IndexedStage, anchors: [Anchor]) -> Bool {
  every run in @runs { is_sound(run, stage, anchors) }
}

// Seeds are taken in order, so a run that doesn't end before the seed has it.
fn Search.has_followed(self, correction: Correction, seed: Int) -> Bool {
  @followed_to.get(correction) is some(last) and seed <= last
}

// Adds the correction's run around the seed, if it has one.
fn Search.follow(
  edit self,
  correction: Correction,
  stage: IndexedStage,
  anchors: [Anchor],
  is_failing: [Bool],
  seed: Int,
) {
  proved require every anchor in anchors { anchor.is_in(stage.declared) }
  proved require 0 <= seed < anchors.size and is_failing.size == anchors.size
  proved require @has_sound_runs(stage, anchors)
  claim @has_sound_runs(stage, anchors)

  (start, end) = fixed_around(stage, anchors, seed, correction) else return
  @steps = @steps.saturating_add(end - start - 1)
  run = run_within(is_failing, start, end, correction) else return
  @followed_to[correction] = run.last
  @runs.push(run)
}

// In text that repeats, such as a table of zeros, each seed has new guesses that work for long. So
// seeds are skipped while the search is over an allowance, which grows as it goes. Small stages and
// ordinary text never reach it.
fn step_allowance(anchor_count: Size, seed: Size, reach: Size) -> i128 {
  1_000_000 + 4 * i128(reach) * (anchor_count + seed)
}

// Returns the start and the end of the anchors around the seed that a correction fixes.
fn fixed_around(
  stage: IndexedStage,
  anchors: [Anchor],
  seed: Int,
  correction: Correction,
) -> (Int, Int)? {
  proved require every anchor in anchors { anchor.is_in(stage.declared) }
  proved require 0 <= seed < anchors.size
  claim if result is some((start, end)) {
    0 <= start < end <= anchors.size and every index in start..end {
      rules.passes_with(stage.declared, anchors[index].span, correction)
    }
  }

  if not fixes(correction, stage, anchors[seed]) { return none }

  var start = seed, end = seed + 1
  while start > 0 and fixes(correction, stage, anchors[start - 1]) { start -= 1 }

  while end < anchors.size and fixes(correction, stage, anchors[end]) { end += 1 }

  (start, end)
}

// Narrows some anchors to the first and the last that fail, or returns none if too few do.
fn run_within(is_failing: [Bool], start: Int, end: Int, correction: Correction) -> Run? {
  proved require 0 <= start <= end <= is_failing.size
  claim if result is some(run) {
    start <= run.first
      and run.last < end
      and run.correction == correction
      and is_between_failures(run, is_failing)
  }

  part = is_failing[start..end]
  failures = part.count(each => each)
  if failures < min_failures { return none }
  Run {
    first: start + try part.find(true),
    last: start + try part.find_last(true),
    correction,
    failures,
  }
}

// Gives each anchor to the run that explains the most, or else has the smallest correction. A run
// that loses some anchors keeps the others, since neighboring drifts may overlap by chance.
fn best_runs(take candidates: List<Run>, is_failing: [Bool]) -> List<Run> {
  proved require every run in candidates { 0 <= run.first <= run.last < is_failing.size }
  claim every part in result {
    any whole in old candidates { is_part_of(part, whole) }
  }

  claim every i, run in result {
    is_between_failures(run, is_failing) and every j in 0..i { result[j].last < run.first }
  }

  candidates.sort_by(run => rank(run))
  var chosen = List<Run>(), is_taken = List.filled(is_failing.size, false)
  for run in candidates {
    // Each chosen run's anchors are taken, which is what keeps later ones apart from it.
    invariant are_apart(chosen) and every part in chosen {
      is_between_failures(part, is_failing)
        and every index in part.first..part.last + 1 { is_taken[index] }
    }

    invariant every part in chosen {
      any whole in candidates { is_part_of(part, whole) }
    }

    var start = run.first
    for end in run.first..run.last + 2 {
      invariant is_taken.size == is_failing.size and are_apart(chosen)
      invariant every part in chosen {
        is_between_failures(part, is_failing)
          and every index in part.first..part.last + 1 { is_taken[index] }
      }

      invariant run.first <= start <= end and every index in start..end { not is_taken[index] }

      if end <= run.last and not is_taken[end] { continue }
      if run_within(is_failing, start, end, run.correction) is some(part) {
        is_taken[part.first..part.last + 1].fill(true)
        chosen.push(part)
      }

      start = end + 1
    }
  }

  chosen.sorted_by(run => run.first)
}

fn rank(run: Run) -> (Int, i128, i128, Bool) {
  Correction { side, lines, columns } = run.correction
  (-run.failures, i128(columns).abs(), i128(lines).abs(), side is :output)
}
