# Reviews

## 2027-01-09, at 5c4670a

I read all of the library's code and claims, and tried it from a caller that adds it as a package. I found one bug, which is a missed drift. I saw no panic, and no verdict that breaks the rules.

### What I tried
- Odd map texts: a byte order mark, half a surrogate pair, escaped and repeated fields, huge numbers, two million levels of nesting, and a map that's cut short, given twice or inside another.
- About 900 minified bundles of real source text, with names, with declared renames and with neither. The right ones were clean. The others had a known shift of lines or columns, on either side, or four different shifts in one output, and every drift was found.
- A map of 800,000 segments. It took 1 second when right, 2 with a second stage, and 3 to 20 when shifted, stale or missing its renames. Tables of up to 500,000 numbers took 3 seconds or less.
- `allows_unmapped_others` alone and in chains, entries that tie, emoji, empty texts, and the gaps that README.md and NOTES.md name.

### Bug: a drift in the middle of one copy is missed, at any reach
**Input.** A translator records its whole file as one copy, and forgets two insertions. The numbering is the default, the tokens are from `simple_tokens`, and `⏎` stands for an LF.
- The input is `a b⏎c d⏎e f⏎`.
- The output is `a b⏎⏎⏎⏎c d⏎⏎⏎⏎e f⏎`.
- The one entry is `Entry.copied(at(1, 1), at(4, 1), at(1, 1))`.

**The right answer** has two drifts: `c d` needs the output positions 3 lines down, and `e f` needs them 6 lines down. SPEC.md asks for systematic drift to be reported. README.md says that each failing anchor is tried against the 4 nearest tokens of its spelling, and here each name occurs once and nothing repeats. With the entry moved 3 lines down, `c` and `d` do pass. With one copy for each line, both drifts are reported.

**The program** reports only the second, even with `drift_reach: 50`:
```
  drift: 2 anchors fail from 9:1 to 9:4. To fix them, move the output positions 6 lines down
  wrong origin: `c` at 5:1 has no entry
  wrong origin: `d` at 5:3 has no entry
  unmapped: `c d\n\n\n\ne f` at 5:1
```

It can also suggest a worse correction. Take the 30 lines `v0 = w0 + 100` to `v29 = w29 + 129` as one copy, with 2 generated lines at the top, 15 after the tenth line and 5 after the twentieth. Moving the output 17 lines down fixes all 30 anchors of the middle part, so by NOTES.md it should win. The program says to move the *source* 17 lines up, for 9 of them, and leaves 21 unexplained.

In both, the stage is still called wrong, and every failing anchor is listed.

### For the owner to decide
Each of these follows the rules as they're written, but could hurt a user. Positions count from 0.

**A wrong mapping is clean:**
1. An entry's name allows any spelling, each time afresh. The source `x y x` and the output `a b b`, with the names `x` and `y` and `AAAAA,EAAEC,EAAED`, are clean, though the last `b` is the wrong variable. So is `'yes'` turned into `'no'`, with the name `yes`.
2. README.md's bundle example declares all of `sourceless_spans()` as generated. With that line, a map whose `mappings` are just `A` is clean for any output of one line, with 0 anchors checked. A test on `is_clean()` alone wouldn't notice that the bundler had lost its sources.
3. Only the start of a literal is looked up, even on one line. A template turns `"Hi there" zzz` into `"Hi there"` in two pieces, and leads the second to `zzz`. With a right compiler after it, the chain is clean, and `there"` is traced to `zzz`.
4. A name that's partly generated isn't checked at all. `price` to `_total` is clean if just the `_` is generated.

**A right mapping is blamed:**

5. Turning on `allows_unmapped_others` can move the blame to a right stage. After case 1 of the ticket comes a minifier that maps every token of `a else b}`. With the setting off, stage 0 is wrong and the minifier is clean. With it on for stage 0 alone, the minifier is named. This is the open question in NOTES.md.
6. The order of two segments at one place decides the verdict, if only one has a name. For `total` to `t`, with the name `total`, `AAAAA,AAAA` is clean, and `AAAA,AAAAA` has a wrong origin. README.md said that such an order makes no difference, which I've corrected.
7. A name doesn't fit a string that has an escape. For `o['a\'b']` to `o["a'b"]`, the name `a'b` makes a bad entry and a wrong origin.
8. `simple_tokens` takes a byte order mark for a letter. So a right map of a source that starts with one is wrong, and the finding seems to say that `a` leads to `a`, since the mark is quoted as it is and can't be seen.

**Drifts mislead:**

9. Two failing anchors are enough for a drift, so chance makes many. A right map of 400,000 anchors, checked without its renames, got 17,813 drifts, such as "move the output positions 34 lines up and 59 columns left". They come first in the report.
10. After a drifting table of 20,000 zeros, a separate drift of the next 500 names was missed, as README.md warns.

## 2027-01-09, at 503e9b8

A second review of the same code. The first tried source maps and minifiers, so I tried templates, chains and the other kinds of entry, from a caller that adds the package. I found two more bugs, and the first review's is still open. I saw no panic.

### What I tried
- About 6,000 right chains of one or two templates and a compiler, in six numberings, with six styles of tag, names and literals in pieces, emoji and CR LF. That found bug 1.
- 2,500 stages of up to five real source files, each with a forgotten header on either side, as points, ranges, a copy for each line and a copy for each file. Every drift was found.
- About 6,000 small stages with every entry shifted, to see which correction wins. They mixed nested, repeated, named and sourceless entries, and copies of several lines. Only bug 2 turned up.
- Times: three stages of 400,000 anchors that aren't ASCII took 2 seconds, and 40 MB of equal literals took 3. A chain of 200 stages of 22 KB took 1 second, or 21 with `allows_unmapped_others` in each. One drift of 100,000 anchors took 1 second, 10 with `drift_reach: 50`, and 49 with no limit on the reach.
- Maps with nulls, unused or repeated sources, and other spellings of the version.

Below, the numbering is the default, and `⏎` stands for an LF.

### Bug 1: a right template is blamed if its text touches a `${…}` tag
**Input.** A template is followed by a compiler that copies its whole input, with `simple_tokens`. The template has these three tokens on each side, all of the kind `:other`, and the rename `${path}` to `/users`:

| Input token | Output token | Entry |
|-|-|-|
| `get("api` | `get("api` | `Entry.copied(at(1, 1), at(1, 9), at(1, 1))` |
| `${path}` | `/users` | `Entry.range(at(1, 9), at(1, 15), at(1, 9))` |
| `")` | `")` | `Entry.copied(at(1, 15), at(1, 17), at(1, 16))` |

**The right answer** is a clean report. Every entry is right, and the piece `"api` leads to `"api`, as rule 3 of NOTES.md asks. That isn't "part of a longer word": the tag comes next, and the tester's tokens say so. The same chain is clean with `#{path}` or `{{path}}` as the tag, or with `users` as the value.

**The program** names the template, with a finding that points at the right place:
```
The mappings first go wrong at stage 0, template.
Stage 0, template: wrong, 0 anchors checked
  broken trail: `"api/users"` at 1:5 in the output of stage 1, since `"api` at 1:5 leads to 1:5, which is inside `get("api` at 1:1
```

These right templates are blamed too, with a token for each tag, mark or run of text:
- `x = total${end}` to `x = total;`, even with the `;` declared as generated.
- `$if(a)$x = y$endif$` and `«IF a»x = y«ENDIF»`, each to `x = y`. One finding is that `` `x` at 1:1 leads to `x = y` at 1:8 ``.
- `using a;` after a byte order mark, which the template drops. Unlike the first review's case 8, this doesn't come from `simple_tokens`.

Of my right chains, 961 of 3,012 were blamed where the tags were `${…}`, `$…$` or `«…»`, and none of 2,976 where they were `{{…}}`, `<%=…%>` or `#{…}`.

### Bug 2: a forgotten header gets a correction with columns that it doesn't need
**Input.** A translator wraps each line in a call, and forgets a header of two lines. The tokens are from `simple_tokens`, with `echo` as a keyword.
- The input is `a⏎b⏎c⏎`.
- The output is `⏎⏎echo(a);⏎echo(b);⏎echo(c);⏎`.
- The entries are `Entry.point(at(n, 1), at(n, 1))`, for n from 1 to 3. A source map with `AAAA;AACA;AACA` does the same.

**The right answer** is "move the output positions 2 lines down", which is SPEC.md's own example of a drift. It fixes all three anchors, and the stage is then clean. By NOTES.md, of the corrections that fix the most anchors, the one with the fewest columns wins.

**The program** says this, even with `drift_reach: 50`:
```
  drift: 3 anchors fail from 3:6 to 5:7. To fix them, move the output positions 2 lines down and 5 columns right
```
That does fix the anchors. But a user who follows it spoils columns that were right, and the stage is still wrong, since each `echo(` is then unmapped.

### The first review's bug also happens with a copy for each line
Take 60 lines, where line n, from 0, is `self.v`, n, n mod 5 `x`s and ` = None`. The output indents it by n mod 3 spaces, and has a copy for each line's text. The entries forget 10 blank lines that come before each 20. That's three drifts, of 10, 20 and 30 lines down, and each line has a name that occurs once. The program reports 35 drifts, such as "move the source positions 10 lines up and 2 columns left". Here `drift_reach: 50` does find the three.

### For the owner to decide
Each of these follows the rules as they're written, but could hurt a user.

**A wrong mapping is clean:**
1. One generated value turns off the check of a whole literal. `{#c#}"Hi {{n}}!"` becomes `"Hi Ann!"`, with `Ann` declared as generated. The chain is clean even if every entry leads to the comment.
2. A number may lead to part of another. A template whose runs `x = ` and `1.5` become `x = ` and `1`, with a range for the number and no rename, is clean before a right compiler.

**A right mapping is blamed or refused:**

3. A rename doesn't cover a value that has several names. With `{{v}}` renamed to `a + b`, the trails of `a` and `b` both break in the template. Declaring the value as generated avoids that, but then it can't be traced.
4. A whole map is refused for one source that's null or has no text, even if no segment uses it. So is one with `"sourcesContent": null` or `"names": null`.

**A drift isn't named:**

5. A template whose tokens are runs of text never gets a drift, since it has no anchors of its own. If it forgets a header of two lines, the right stage is named, but with a broken trail for each later name and no correction. SPEC.md names both templates and that header, and README.md's limits don't mention this.
