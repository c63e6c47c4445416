# Notes

## Open questions
None.

## Rules that must always hold
1. Each combination has exactly one number, and that number decodes back to it.
2. A combination that contains a forbidden pair never counts as a gap.
3. Repeating a completed test never raises the coverage.
4. No gap is hidden or made up: an allowed combination is a gap until one test has all of it. The
   counts say how many there are, and the pages show each of them once.
5. A proposed test closes exactly as many gaps as I was told that it would.
6. I'm never told to run a test that has a forbidden pair, and the tests that I'm given close every
   gap that a complete test can close.
7. A combination is a suspect exactly if a failed test has it and no passed test does.
8. Logging the same result again changes no suspect, count or lead.
9. `narrow` never proposes a forbidden pair, and its counts are true.
10. A test in the log means the same whether it gives a default or leaves it out.
11. With no default in the settings file, every answer is as it was before there were defaults.
12. No part of a word in my files is silently dropped.
13. I'm told that no passed test has a combination only if that's true.
14. `fill` and `narrow` call something impossible only if it is.

## Other rules
- A name or a value is one word of UTF-8, with no `=`, `,`, `#` or control character, and a
  setting's name has no `:`. They're compared exactly, so `ISO` isn't `iso`.
- Lines end with LF or CR LF. A file with a carriage return in the middle of a line is refused, even
  if that's in a comment, since it may be meant as two lines.
- A forbidden pair may be repeated, or come before its settings. A setting or a value may not be
  repeated, and a test may not give a setting twice.
- A `default` line has one or more `SETTING=VALUE`, and may come before its settings. A second
  default for a setting is refused at its own line, even with the same value. A line with a colon
  next after the word, as in `default : a b`, is a setting named `default`.
- Two defaults may be a forbidden pair. The file is accepted, and a test that leaves out both is
  refused.
- A test, passed or failed, has the default of each setting that it leaves out. A blank line or a
  comment is no test. `number`, `decode` and `--with` take no defaults.
- A log that names an unknown setting or value is refused, and so is a missing log. `try` refuses
  any test that the log would.
- A log that has a forbidden pair is refused, with the line's number. So forbidding a pair means
  editing any old test that has it. That goes for a pair that a test has by a default, too.
- The log doesn't record the defaults, so adding or changing one changes every old test that leaves
  out its setting.
- The strength is from 1 to the number of settings. It's refused if it, or a lower strength, would
  make more than 2^56 combinations. So 38 switches are refused at strength 38.
- A combination that the forbidden pairs only rule out indirectly is still a gap. If its cause isn't
  a pair that can be forbidden, the coverage never reaches 100%, and `fill` always exits with 3.
- If an unclosable gap has two causes, `fill` counts it once, under either of them.
- `fill` and `narrow` never give up on a search, however long it takes.
- Numbers start at 0, and forbidden combinations have them too. They depend on the strength and on
  the order of the settings and values. Adding a setting at the end keeps the existing numbers.
- Gaps are listed in the order of their numbers. Pages start at 1 and have 20 gaps by default. A
  page past the last is refused, but page 1 always exists.
- Coverage is the share of the allowed combinations that were tried. It's rounded down, so 100.0%
  means that there are no gaps.
- `fill` gives the same plan for the same files. Each test's count assumes that the earlier ones
  were run. With `--tests`, it names only the unclosable gaps that it met before it stopped.
- The word `failed` marks a test only as the first word of a line of the log, with some settings
  after it. Anywhere else in the log it's a mistake, and `try` doesn't take it. The mark changes no
  answer of `count`, `list`, `try` or `fill`.
- Lines with the same settings and values, in any order, are one test. A line that leaves out a
  setting with no default is a different test from one that gives it.
- A failed test has no suspect if it also passed, or has fewer settings than the strength, counting
  its defaults. `leads` and `narrow` name such tests in the order of the log, and `suspects` doesn't
  mention them.
- Suspects are listed by how many different failed tests have them, most first, and then by number.
  They're paged as gaps are.
- Each lead is the suspect that's in the most unexplained failed tests, with ties to the lowest
  number. Its look-alikes are the other suspects that are in just the same unexplained tests.
- `narrow` proposes a complete test that isn't in the log for each lead, and names a lead only if
  there's no such test. The test has some but not all of the lead's group, as near half as is easily
  found, or the lead itself if that has no look-alikes. The same files give the same tests.
- Where `narrow` is free to choose a value, it prefers the one that's in the fewest of the failed
  tests that have the lead, whether or not an earlier lead explained them. A test for a lead with
  look-alikes also avoids the earlier leads, unless it would then have under a quarter or over three
  quarters of the group.
- In the check of a lead with no look-alikes, avoiding the other leads outranks that preference. It
  makes any single change that drops one of them, and looks at about a thousand more tests.
