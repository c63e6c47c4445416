# Notes

## Open questions
- **Is a combination a gap if the forbidden pairs only rule it out indirectly?** Say that each value
  of `drive` is forbidden with either `mode=night` or `flash=on`. No complete test can have those
  two, though they aren't a forbidden pair. The spec excuses only a combination that *contains* a
  forbidden pair, so these count as gaps. `fill` names them, so that the owner can forbid them.
- **Does a logged test count if it has a forbidden pair?** Either the log or the pair is wrong, and
  guessing could overstate the coverage. So the log is refused, with the line's number.

## Rules that must always hold
1. Each combination has exactly one number, and that number decodes back to it.
2. A combination that contains a forbidden pair never counts as a gap.
3. Repeating a completed test never raises the coverage.
4. No gap is hidden or made up: an allowed combination is a gap until one test has all of it. The
   counts say how many there are, and the pages show each of them once.
5. A proposed test closes exactly as many gaps as I was told that it would.
6. I'm never told to run a test that has a forbidden pair, and the tests that I'm given close every
   gap that a complete test can close.
