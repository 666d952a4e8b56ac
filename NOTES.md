# Notes

## Open questions
None.

## Rules that must always hold
1. Text that I declared as generated is never reported for lacking an origin, or for having a wrong one.
2. An anchor passes only if, in the input that its entry names, it leads to a token that's spelled the same, that I declared as renamed to it, or that the entry's own name fits. Every other anchor is reported.
3. A piece of a later stage's anchor that doesn't touch generated text passes only if it leads to the same text, or through a rename that I declared or an entry's fitting name. Every other such piece that's followed back is reported.
4. An offset correction is suggested only if adding it to my entries fixes every anchor in the range that it states, whatever ends the lines. It never changes an entry's input or its name.
5. The stage that's named as the first to go wrong has a fault, and no earlier stage has one. Adding a stage never clears an earlier one.
6. No text that needs an origin goes without one unreported, in one stage or through the whole chain.
7. However wrong the mapping entries are, I get a report and not a crash.
8. Whatever a source map's text is, I get either just the entries that it encodes or a failure that says why, and never a crash.
9. `allows_unmapped_others` never hides a name or a literal that's unmapped or leads to the wrong text.
10. The search for drift costs a right map nothing, and stays bounded however many copies overlap.

## Other rules
- Every output token of kind `:name` or `:literal` is an anchor, unless some of it is generated. So a name that the input doesn't have fails.
- Every stage must preserve a later stage's anchors, whole or piece by piece. So a stage is named if it maps such a name only by its statement, even with the kind `:other`.
- A fault counts even if a later stage drops that text.
- If text that needs an origin leads to white space that an earlier stage doesn't map, it's the later stage that's wrong. So it is with a mark or a keyword that the earlier stage was allowed to leave unmapped, since that text can't be traced. If a minifier keeps the compiler's `else`, both need `allows_unmapped_others`.
- With `allows_unmapped_others`, a stage's output tokens of kind `:other` need no origin, in that stage or further back. One that has an origin still divides two unmapped stretches.
- That setting changes no broken trail. So if a later stage's anchor leads to such a token with no origin, the trail breaks in the earlier stage, and the anchor is unmapped in the later one.
- An anchor that leads to the wrong one of two tokens with the same spelling passes.
- A stage that copies a U+2028 as text is wrong if the stage before took it for a line end and didn't map it. Giving both `has_javascript_line_ends` avoids that.
- The first stage may have any number of inputs, even none, and a later one has exactly one. Inputs are told apart by their place in the list, so two may have the same name.
- A stage that has `inputs` is refused if it also has an `input` or `input_tokens`. A stage's renames hold in all of its inputs.
- Stages and entries are numbered from 0, as in their lists. Findings give positions in their own stage's numbering.
- A line ends at LF or CR LF. In a numbering with `has_javascript_line_ends`, a lone CR, U+2028 and U+2029 count as an LF does in every rule, and CR LF is still one line end. The end of a line is in bounds, and so is the end of the text. So is the place between a CR and its LF, where some lexers end a comment.
- White space means ASCII white space, and the line ends of the numbering of the stage whose text it is. Text that leads to the very end of an earlier stage's output is treated as if it led to white space.
- Tokens may come in any order, and empty ones are ignored, though they still have to be in bounds. The kinds of input tokens don't matter.
- A rename goes one way, and two renames in one stage don't combine. A name that has a rename may also keep its spelling.
- An entry may begin or end inside a token at the edge of a line, or next to generated text.
- An entry that starts in generated text may have any source, such as line 0 or an input that isn't listed, and any name, even one that isn't listed. It conflicts with no other. Its output positions still have to be in bounds, and any other text that it covers is checked as usual.
- The end of a copy's source isn't checked if the copy ends in generated text.
- Two entries conflict only if they cover just the same output and have different sources. The same position in two inputs is two sources, and having no source differs from having one. Names don't matter, and nor does whether each is a copy. The bad entry is the one that differs from the first that's listed, even if it's a copy and wins.
- An entry with no source isn't bad for that. The spans where such entries win take in any line end that they cover, and neighboring ones are joined.
- A name that fits renames just the whole output token that starts at its entry's start, of any kind. The name of an entry that leads nowhere never fits.
- An anchor that keeps its spelling passes even if its entry's name doesn't fit. The entry is still bad.
- An empty entry covers nothing, but it does end the point entry before it.
- A position that would overflow an Int leads nowhere.
- Drifts don't overlap. Where several corrections fit, the one that fixes the most failing anchors wins, then the one with the fewest columns, then the fewest lines, and then one of the source. That's among those that the search tries, so where columns are needed and several amounts would do, any may be given.
- If an anchor isn't a name or a literal of an earlier stage's output, as in a template's run of text, it may also lead to the same text there, though not to part of a longer word. A word of the input ends wherever an input token that isn't empty begins or ends. Elsewhere it takes in letters, digits, `_`, `$` and all that isn't ASCII or a line end, even a byte order mark.
- When text is cut, what lies between two tokens is a piece too. A piece keeps any white space at its ends, and a rename has to give just the piece's text.
- If several pieces of one anchor come to the same failing text, that's one broken trail. A piece that's just an anchor of its stage is listed under the later anchor alone, as a whole one is.
- Text that's followed back and touches generated text is always cut if it lies across two or more output tokens, even if it would pass whole. To touch it is to share a byte with it, and not just to be next to it.
- `trace` ignores any entry that covers generated text.
- A report's text lists at most 10 findings of each kind for a stage, and counts the rest.
- `simple_tokens` takes any character that isn't ASCII for a letter, even U+2028 or U+2029. Only an LF ends its lines. But outside a quoted string, a byte order mark (U+FEFF) is a token of the kind `:other`, wherever it stands. It counts in columns, and needs an origin as any mark does.
- A finding quotes at most 40 characters of a text or of an entry's name, but all of an input's name. It shows a byte order mark as `\u{feff}`.
- In a map's `mappings`, an empty segment fails, even after a line's last comma. A number may have any count of leading zeros, and minus zero is 0. Only the numbers as they're written have to be under 2^31 in size, and not their sums.
- A map's `sourceRoot` is ignored, so a text is supplied under just the name in `sources`. A text that's supplied for no source is ignored too.
- A null in a map's `sources`, or for its `names` or `sourcesContent`, fails as a wrong type. Only an item of `sourcesContent` may be null.
- A record may gain fields that have defaults, so a pattern that lists every field needs a `..`.
- If a map repeats a field, the last one counts, as in JavaScript. Its `sourcesContent` may be shorter or longer than its `sources`.
