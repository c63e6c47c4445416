# Notes

## Open questions
- **Is a combination a gap if the forbidden pairs only rule it out indirectly?** Say that each value
  of `drive` is forbidden with either `mode=night` or `flash=on`. No complete test can have those
  two, though they aren't a forbidden pair. The spec excuses only a combination that *contains* a
  forbidden pair, so these count as gaps. `fill` names them, so that the owner can forbid them. But
  only a pair can be forbidden. If the cause is one value, or three together, the coverage never
  reaches 100%, and `fill` always exits with 3. The alternative is to count these as forbidden,
  which would make `count` depend on `fill`'s search.
- **Does a logged test count if it has a forbidden pair?** Either the log or the pair is wrong, and
  guessing could overstate the coverage. So the log is refused, with the line's number. So
  forbidding a pair means editing any old test that has it. The alternative is to warn, and skip it.
- **Should `fill` give up on a gap that takes too long to decide?** It never does, so a dense knot
  of forbidden pairs can keep it busy for hours, with no message (see the README). The alternative
  is a limit on the search, and naming such gaps as undecided, which would weaken rule 6.
- **Does anyone need strengths far above a handful?** The spec says "small". 38 switches are refused
  at strength 38, though they make only 2^38 combinations, because a lower strength would make too
  many. The alternative is to number with only the part of the table that the strength can reach.

## Rules that must always hold
1. Each combination has exactly one number, and that number decodes back to it.
2. A combination that contains a forbidden pair never counts as a gap.
3. Repeating a completed test never raises the coverage.
4. No gap is hidden or made up: an allowed combination is a gap until one test has all of it. The
   counts say how many there are, and the pages show each of them once.
5. A proposed test closes exactly as many gaps as I was told that it would.
6. I'm never told to run a test that has a forbidden pair, and the tests that I'm given close every
   gap that a complete test can close.

## Other rules
- A name or a value is one word of UTF-8, with no `=`, `,`, `#` or control character, and a
  setting's name has no `:`. They're compared exactly, so `ISO` isn't `iso`.
- Lines end with LF or CR LF. A file with a carriage return in the middle of a line is refused, even
  if that's in a comment, since it may be meant as two lines.
- A forbidden pair may be repeated, or come before its settings. A setting or a value may not be
  repeated, and a test may not give a setting twice.
- A log that names an unknown setting or value is refused, and so is a missing log. `try` refuses
  any test that the log would.
- The strength is from 1 to the number of settings. It's refused if it, or a lower strength, would
  make more than 2^56 combinations.
- Numbers start at 0, and forbidden combinations have them too. They depend on the strength and on
  the order of the settings and values. Adding a setting at the end keeps the existing numbers.
- Gaps are listed in the order of their numbers. Pages start at 1 and have 20 gaps by default. A
  page past the last is refused, but page 1 always exists.
- Coverage is the share of the allowed combinations that were tried. It's rounded down, so 100.0%
  means that there are no gaps.
- `fill` gives the same plan for the same files. Each test's count assumes that the earlier ones
  were run. With `--tests`, it names only the unclosable gaps that it met before it stopped.
