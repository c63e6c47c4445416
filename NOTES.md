# Notes

## Open questions
None.

## Rules that must always hold
1. Each combination has exactly one number, and that number decodes back to it.
2. A combination that contains a forbidden pair never counts as a gap.
3. No gap is hidden or made up: an allowed combination is a gap until one test has all of it. The
   counts say how many there are, and the pages show each of them once.
4. Repeating a completed test never raises the coverage, and logging the same result again changes
   no suspect, count or lead.
5. The counts that come with a proposed test are true: how many gaps it closes, or how much of a
   lead's group it has.
6. Neither `fill` nor `narrow` ever proposes a test that has a forbidden pair.
7. `fill`'s tests close every gap that a complete test can close, and `fill` and `narrow` call
   something impossible only if it is.
8. A combination is a suspect exactly if a failed test has it and no passed test does. A hint says
   that no passed test has a combination only if that's true.
9. A test in the log means the same whether it gives a default or leaves it out.
10. No part of a word in either file is silently dropped.

## Other rules
- A name or a value is one word of UTF-8, with no `=`, `,`, `#` or control character, and a
  setting's name has no `:`. They're compared exactly, so `ISO` isn't `iso`.
- Lines end with LF or CR LF. A file with a carriage return in the middle of a line is refused, even
  if that's in a comment, since it may be meant as two lines.
- A forbidden pair may be repeated, or come before its settings. A setting or a value may not be
  repeated, and a test may not give a setting twice.
- A `default` line has one or more `SETTING=VALUE`, and may come before its settings. A second
  default for a setting is refused at its own line, even with the same value. A line with a colon
  next after the word, as in `default : a b`, is a setting named `default`.
- Two defaults may be a forbidden pair, and the settings file is still accepted.
- A log that has an unknown setting or value, or a forbidden pair, is refused with the line's
  number. So forbidding a pair means editing any old test that has it. A missing log is refused too.
- The word `failed` marks a test only as the first word of a line of the log, with some settings
  after it. Anywhere else in the log it's a mistake, and `try` doesn't take it. The mark changes no
  answer of `count`, `list`, `try` or `fill`.
- Lines with the same settings and values, in any order, are one test. A line that leaves out a
  setting with no default is a different test from one that gives it.
- The strength is from 1 to the number of settings. It's refused if it, or a lower strength, would
  make more than 2^56 combinations. So 38 switches are refused at strength 38.
- Numbers start at 0, and forbidden combinations have them too. They depend on the strength and on
  the order of the settings and values. Adding a setting at the end keeps the existing numbers.
- Gaps are listed in the order of their numbers, and so are suspects with the same count. Pages
  start at 1, with 20 lines by default. A page past the last is refused, but page 1 always exists.
- Coverage is the share of the allowed combinations that were tried. It's rounded down, so 100.0%
  means that there are no gaps.
- The same files give the same tests, in `fill` and in `narrow`.
- The count beside each of `fill`'s tests assumes that the earlier ones were run. With `--tests`, it
  names only the unclosable gaps that it met before it stopped.
- A failed test with fewer settings than the strength, counting its defaults, has no suspect. Failed
  tests with no suspect are named in the order of the log.
- A hint for a lower strength names the combination with the lowest number, if several qualify. It
  doesn't change the exit code, and strength 1 has no hints.
- `narrow`'s tests are complete and aren't in the log, and it names a lead only if there's no such
  test. One that halves a group has some of it but not all, as near half as is easily found. It
  avoids the earlier leads, unless it would then have under a quarter or over three quarters.
- To halve a group, `narrow` changes one setting at a time. If a forbidden pair then forces another
  to change, it picks the value that disturbs the fewest others, such as `scene=manual`.
- Where `narrow` is free to choose a value, it prefers the one that's in the fewest of the failed
  tests that have the lead, whether or not an earlier lead explained them.
- In the check of a lead with no look-alikes, avoiding the other leads outranks that preference. It
  makes any single change that drops one of them, and looks at about a thousand more tests.
