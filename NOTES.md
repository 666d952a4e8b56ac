# Notes

## Rules that must always hold
1. Text that I declared as generated is never reported for lacking an origin, or for having a wrong one.
2. An anchor passes only if, in the input that its entry names, it leads to a token that's spelled the same, that I declared as renamed to it, or that the entry's own name fits. A piece of a later stage's anchor that's followed back, and doesn't touch generated text, passes only in those ways or by leading to the same text. Every other anchor and every other such piece is reported, even with `allows_unmapped_others`.
3. An offset correction is suggested only if adding it to my entries fixes every anchor in the range that it states, whatever ends the lines. It never changes an entry's input or its name.
4. The stage that's named as the first to go wrong has a fault, and no earlier stage has one. Adding a stage never clears an earlier one, even if it drops the text that's wrong.
5. No text that needs an origin goes without one unreported, in one stage or through the whole chain. `allows_unmapped_others` never excuses a name or a literal.
6. Nothing crashes. However wrong the entries are, I get a report. Whatever a source map's text is, I get either just the entries that it encodes or a failure that says why.
7. The search for drift costs a right map nothing, and stays bounded however many copies overlap.

## Other rules
These add to [SPEC.md](SPEC.md) and [README.md](README.md).

### Stages and their texts
- Inputs are told apart by their place in the list, so two may have the same name.
- A rename holds in all of its stage's inputs, and goes one way. Two renames in one stage don't combine.
- Tokens may come in any order, and empty ones are ignored, though they still have to be in bounds. The kinds of input tokens don't matter.
- A line ends at LF or CR LF, and CR LF is one line end even with `has_javascript_line_ends`. The end of a line is in bounds, and so is the end of the text. So is the place between a CR and its LF, where some lexers end a comment.
- White space means ASCII white space, and the line ends of the numbering of the stage whose text it is. So a stage that copies a U+2028 as text is wrong if the stage before took it for a line end and didn't map it. Giving both `has_javascript_line_ends` avoids that.

### Entries
- An entry may begin or end inside a token at the edge of a line, or next to generated text.
- An entry that starts in generated text may have any source and any name, such as line 0, or an input or a name that isn't listed. It conflicts with no other. Its output positions still have to be in bounds, and any other text that it covers is checked as usual. The end of a copy's source isn't checked if the copy ends in generated text.
- Two entries conflict only if they cover just the same output and have different sources. The same position in two inputs is two sources, and having no source differs from having one. Names don't matter, and nor does whether each is a copy. The bad entry is the one that differs from the first that's listed, even if it's a copy and wins.
- An entry with no source isn't bad for that, but its name never fits. The spans where such entries win take in any line end that they cover, and neighboring ones are joined.
- A name that fits renames a whole output token, of any kind. An anchor that keeps its spelling passes even if its entry's name doesn't fit, though the entry is still bad.
- An empty entry covers nothing, but it does end the point entry before it.
- A position that would overflow an Int leads nowhere.

### Following text back
- An excused token needs no origin further back either. One that has an origin still divides two unmapped stretches.
- Text that leads to the very end of an earlier stage's output is treated as if it led to white space.
- Text that's followed back may pass by leading to the same text only if it isn't a name or a literal of that stage's output. A word, which it mustn't cut, takes in letters, digits, `_`, `$` and all that isn't ASCII or a line end, even a byte order mark.
- When text is cut, what lies between two tokens is a piece too. A piece keeps any white space at its ends, and a rename has to give just the piece's text.
- To touch generated text is to share a byte with it, and not just to be next to it.
- If several pieces of one anchor come to the same failing text, that's one broken trail. A piece that's just an anchor of its stage is listed under the later anchor alone, as a whole one is.
- `trace` ignores any entry that covers generated text.

### Reports
- Stages and entries are numbered from 0, as in their lists.
- Of the corrections that the search tries for some anchors, the one that fixes the most failing anchors wins, then the one with the fewest columns, then the fewest lines, and then one of the source.
- A report's text lists at most 10 findings of each kind for a stage, and counts the rest.
- A finding quotes at most 40 characters of a text or of an entry's name, but all of an input's name. It shows a byte order mark as `\u{feff}`.

### Source maps
- In a map's `mappings`, an empty segment fails, even after a line's last comma. A number may have any count of leading zeros, and minus zero is 0. Only the numbers as they're written have to be under 2^31 in size, and not their sums.
- A map's `sourceRoot` is ignored, so a text is supplied under just the name in `sources`, and every source with that name gets it. A text that's supplied for no source is ignored too.
- A null in a map's `sources`, or for its `names` or `sourcesContent`, fails as a wrong type. Only an item of `sourcesContent` may be null, and that list may be shorter or longer than `sources`.
- If a map repeats a field, the last one counts, as in JavaScript.

### The rest
- `simple_tokens` takes any character that isn't ASCII for a letter, and only an LF ends its lines. But outside a quoted string, a byte order mark (U+FEFF) is a token of the kind `:other`, wherever it stands.
- A record may gain fields that have defaults, so a pattern that lists every field needs a `..`.
