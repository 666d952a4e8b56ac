# Reviews

## 2027-01-09, at 5c4670a

I read all of the library's code and claims, and tried it from a caller that adds it as a package. I found one bug, which is a missed drift. I saw no panic, and no verdict that breaks the rules.

### What I tried
- Odd map texts: a byte order mark, half a surrogate pair, escaped and repeated fields, huge numbers, two million levels of nesting, and a map that's cut short, given twice or inside another.
- About 900 minified bundles of real source text, with names, with declared renames and with neither. The right ones were clean. The others had a known shift of lines or columns, on either side, or four different shifts in one output, and every drift was found.
- A map of 800,000 segments. It took 1 second when right, 2 with a second stage, and 3 to 20 when shifted, stale or missing its renames. Tables of up to 500,000 numbers took 3 seconds or less.
- `allows_unmapped_others` alone and in chains, entries that tie, emoji, empty texts, and the gaps that README.md and NOTES.md name.

### Bug: a drift in the middle of one copy is missed, at any reach
**Input.** A translator records its whole file as one copy, and forgets two insertions. The numbering is the default, the tokens are from `simple_tokens`, and `⏎` stands for an LF.
- The input is `a b⏎c d⏎e f⏎`.
- The output is `a b⏎⏎⏎⏎c d⏎⏎⏎⏎e f⏎`.
- The one entry is `Entry.copied(at(1, 1), at(4, 1), at(1, 1))`.

**The right answer** has two drifts: `c d` needs the output positions 3 lines down, and `e f` needs them 6 lines down. SPEC.md asks for systematic drift to be reported. README.md says that each failing anchor is tried against the 4 nearest tokens of its spelling, and here each name occurs once and nothing repeats. With the entry moved 3 lines down, `c` and `d` do pass. With one copy for each line, both drifts are reported.

**The program** reports only the second, even with `drift_reach: 50`:
```
  drift: 2 anchors fail from 9:1 to 9:4. To fix them, move the output positions 6 lines down
  wrong origin: `c` at 5:1 has no entry
  wrong origin: `d` at 5:3 has no entry
  unmapped: `c d\n\n\n\ne f` at 5:1
```

It can also suggest a worse correction. Take the 30 lines `v0 = w0 + 100` to `v29 = w29 + 129` as one copy, with 2 generated lines at the top, 15 after the tenth line and 5 after the twentieth. Moving the output 17 lines down fixes all 30 anchors of the middle part, so by NOTES.md it should win. The program says to move the *source* 17 lines up, for 9 of them, and leaves 21 unexplained.

In both, the stage is still called wrong, and every failing anchor is listed.

### For the owner to decide
Each of these follows the rules as they're written, but could hurt a user. Positions count from 0.

**A wrong mapping is clean:**
1. An entry's name allows any spelling, each time afresh. The source `x y x` and the output `a b b`, with the names `x` and `y` and `AAAAA,EAAEC,EAAED`, are clean, though the last `b` is the wrong variable. So is `'yes'` turned into `'no'`, with the name `yes`.
2. README.md's bundle example declares all of `sourceless_spans()` as generated. With that line, a map whose `mappings` are just `A` is clean for any output of one line, with 0 anchors checked. A test on `is_clean()` alone wouldn't notice that the bundler had lost its sources.
3. Only the start of a literal is looked up, even on one line. A template turns `"Hi there" zzz` into `"Hi there"` in two pieces, and leads the second to `zzz`. With a right compiler after it, the chain is clean, and `there"` is traced to `zzz`.
4. A name that's partly generated isn't checked at all. `price` to `_total` is clean if just the `_` is generated.

**A right mapping is blamed:**

5. Turning on `allows_unmapped_others` can move the blame to a right stage. After case 1 of the ticket comes a minifier that maps every token of `a else b}`. With the setting off, stage 0 is wrong and the minifier is clean. With it on for stage 0 alone, the minifier is named. This is the open question in NOTES.md.
6. The order of two segments at one place decides the verdict, if only one has a name. For `total` to `t`, with the name `total`, `AAAAA,AAAA` is clean, and `AAAA,AAAAA` has a wrong origin. README.md said that such an order makes no difference, which I've corrected.
7. A name doesn't fit a string that has an escape. For `o['a\'b']` to `o["a'b"]`, the name `a'b` makes a bad entry and a wrong origin.
8. `simple_tokens` takes a byte order mark for a letter. So a right map of a source that starts with one is wrong, and the finding seems to say that `a` leads to `a`, since the mark is quoted as it is and can't be seen.

**Drifts mislead:**

9. Two failing anchors are enough for a drift, so chance makes many. A right map of 400,000 anchors, checked without its renames, got 17,813 drifts, such as "move the output positions 34 lines up and 59 columns left". They come first in the report.
10. After a drifting table of 20,000 zeros, a separate drift of the next 500 names was missed, as README.md warns.
