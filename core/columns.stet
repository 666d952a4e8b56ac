// Drops the columns of corrections that don't need them, since a user who moved columns that were
// right would spoil them. The search for drift does that at three points, in this order:
//
// 1. `keep_if_meaningful` drops a new guess's columns if they mean nothing where it was made.
// 2. `second_guess` has a guess tried without its columns too, so that its lines alone are ranked
//    as a correction of their own.
// 3. `keep_if_needed` drops a winner's columns if its final range can do without them.
//
// The first two decide which correction wins. The last keeps the promise that none has needless
// columns.

import ./anchors { Anchor }
import ./corrections { Correction, fixes }
import ./positions { Position }
import ./stages { IndexedStage }

// The guess was measured from the entry that wins at this output position. Moving a copy doesn't
// change the columns of its later lines, so any columns would do there.
pub fn keep_if_meaningful(
  guess: Correction,
  stage: IndexedStage,
  position: Position,
) -> Correction {
  extent = stage.mapping.extent_at(position) else return guess
  if extent.is_copy and extent.start.line != position.line { guess.lines_alone() } else { guess }
}

// A guess moves an entry's start right onto an anchor. But an entry may rightly start before its
// anchor, as at `echo(a)`, and then only the lines are off.
pub fn second_guess(guess: Correction) -> Correction? {
  if guess.lines != 0 and guess.columns != 0 { guess.lines_alone() } else { none }
}

// These are the anchors that a correction is left with. It may have lost the ones that needed its
// columns to a correction that fixes more.
pub fn keep_if_needed(
  correction: Correction,
  stage: IndexedStage,
  anchors: [Anchor],
) -> Correction {
  proved require every anchor in anchors { anchor.is_in(stage.declared) }

  if correction.columns == 0 { return correction }
  lines = correction.lines_alone()
  if anchors.all(anchor => fixes(lines, stage, anchor)) { lines } else { correction }
}
