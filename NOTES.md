# Notes

## Open questions
- **Which names and literals count as "preserved"?** The spec doesn't say who decides. Here the tester does: every output token of kind `:name` or `:literal` is an anchor, unless some of it is declared as generated. So a name that the input doesn't have at all fails, since it may be a rename that nobody declared.
- **Does a fault count if a later stage throws that text away?** Here it does. The first wrong stage is the earliest one with any finding.
- **Can a stage have several inputs, as a bundler does?** The spec speaks of one, so a stage has one.

## Rules that must always hold
1. Text that I declared as generated is never reported for lacking an origin, or for having a wrong one.
2. An anchor passes only if it leads to an input token that's spelled the same, or that I declared as renamed to it. Every other anchor is reported.
3. An offset correction is suggested only if it fixes every anchor in the range that it states.
4. The stage that's named as the first to go wrong has a fault, and no earlier stage has one.
5. No text that needs an origin goes without one unreported.
6. However wrong the mapping entries are, I get a report and not a crash.
