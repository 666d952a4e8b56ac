// Checks that a translator's position mappings lead back to the right original text, and finds the
// stage at which a chain of mappings first goes wrong.
//
// Describe each run of a translator as a Stage, and pass them to `verify`. To follow single
// positions back as well, make a Chain of them. For a stage that a JavaScript source map describes,
// start with `read_source_map`.

pub module

// However wrong the entries are, the tester gets a report.
must not panic
must terminate

import ./core/anchors
import ./core/chains
import ./core/corrections
import ./core/drift
import ./core/encoding
import ./core/entry_checks
import ./core/inputs
import ./core/lexer
import ./core/mapping
import ./core/positions
import ./core/promises
import ./core/renames
import ./core/reports
import ./core/rules
import ./core/segments
import ./core/source_maps
import ./core/stages
import ./core/tokens
import ./core/traces
import ./core/trails

// Checks a chain of one or more stages, of which the first reads the author's text. Whatever is
// wrong with the entries is in the report. It fails only if the rest of a stage makes no sense.
pub fn verify(chain: [Stage]) -> Report fails InvalidStage | NoStages {
  // It's never the entries that get a chain refused.
  claim succeeds == rules.is_chain(chain)

  claim if succeeds { promises.is_right_report(result, chain) }

  // The stage that's named has a fault, and no earlier one has. If none is named, none has a fault.
  claim if succeeds {
    named = result.first_wrong_stage()
    (if named is some(index) { rules.has_fault(chain, index) } else { true })
      and every earlier in 0..(named else chain.size) { not rules.has_fault(chain, earlier) }
  } by {
    promises.is_clean_unless_at_fault(result, chain)
  }

  // Text that's declared as generated is never said to lack an origin, or to have a wrong one.
  claim if succeeds {
    every index, report in result.stages {
      every span in chain[index].generated {
        every offset in span.start..span.end { not promises.blames(report, offset) }
      }
    }
  }

  Chain.new(chain).verify()
}

// Reads the text of a version 3 source map, whose `stage` method then makes a Stage. A source's
// text is the one that's supplied under its name, or else the map's own. Entries that are wrong but
// can be decoded are left for `verify` to find.
pub fn read_source_map(text: Str, supplied: Map<Text, Text> = Map()) -> SourceMap
    fails UnreadableMap {
  spec encoded = source_maps.mappings_in(text)

  // The entries are just those that the map encodes, and only a segment that's bad is refused.
  claim if succeeds {
    encoded is some(mappings) and encoding.encodes(mappings, result.entries)
  }

  claim if fails :bad_segment(bad) {
    encoded is some(mappings) and encoding.is_first_unreadable(mappings, bad.line, bad.place)
  }

  source_maps.read(text, supplied)
}

// Splits a text into names, numbers, quoted strings and single marks, for a quick test of a
// language that looks like C. The keywords get the kind `:other`. It doesn't know about comments.
pub fn simple_tokens(text: Str, keywords: [Str] = []) -> List<Token> {
  claim rules.are_tokens_of(result, text)

  lexer.simple_tokens(text, keywords)
}

// Places in a text.
pub type Position = positions.Position
pub type Span = positions.Span
pub type Excerpt = positions.Excerpt
pub type Numbering = positions.Numbering
pub type Unit = positions.Unit
pub type Base = positions.Base

// What the tester supplies.
pub type Stage = stages.Stage
pub type Input = inputs.Input
pub type Token = tokens.Token
pub type Kind = tokens.Kind
pub type Entry = mapping.Entry
pub type Rename = renames.Rename
pub type Chain = chains.Chain

// A source map that has been read.
pub type SourceMap = source_maps.SourceMap
pub type Source = source_maps.Source

// Why those may be refused.
pub type InvalidStage = stages.InvalidStage
pub type Mistake = stages.Mistake
pub type NoStages = chains.NoStages
pub type UnreadableMap = source_maps.UnreadableMap
pub type BadSegment = segments.BadSegment
pub type SegmentProblem = segments.SegmentProblem

// What the checks find.
pub type Report = reports.Report
pub type StageReport = reports.StageReport
pub type BadEntry = entry_checks.BadEntry
pub type EntryFault = entry_checks.EntryFault
pub type Edge = entry_checks.Edge
pub type WrongOrigin = anchors.WrongOrigin
pub type Found = anchors.Found
pub type Drift = drift.Drift
pub type Correction = corrections.Correction
pub type Side = corrections.Side
pub type BrokenTrail = trails.BrokenTrail
pub type InputLabel = inputs.InputLabel
pub type Origin = traces.Origin
