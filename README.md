# met: which settings met in testing

Camera firmware often fails only when three or four particular settings meet, such as raw files in
video mode at the lowest ISO. There are far too many ways to set a camera to test them all, but one
test tries many small combinations at once, so a modest number of tests can cover every one.

`met` is a command that keeps track of this for a camera tester. You give it the camera's settings
and a log of the tests that you've run. It tells you which combinations have never been tried, and
plans tests that try them. When a test fails, it helps you to find the settings that are to blame.
It never writes to your files.

## From counting gaps to planning tests
Build `met`, and go to a copy of the example.

    $ stet build -o tmp/met
    $ export PATH="$PWD/tmp:$PATH"
    $ cp -r example tmp/ && cd tmp/example

camera.txt has lines like these, for each setting and each pair of values that the camera forbids.

    mode: photo burst video
    flash: off on
    forbid mode=video flash=on

log.txt has a line like these for each test that you've run.

    mode=photo format=jpeg flash=off shutter=mechanical iso=100
    mode=burst format=jpeg flash=on shutter=mechanical  # Nobody wrote down the ISO.

**Count the gaps.** A *combination* is a value for each of three settings. It's a *gap* if it has no
forbidden pair, and no test has tried it. The example's five tests leave 70 gaps.

    $ met count camera.txt log.txt
    combinations of 3    134
    forbidden             20
    tried                 44
    gaps                  70
    coverage           38.5%

    setting  gaps
    mode       48
    format     41
    flash      32
    shutter    32
    iso        57

**Look at some of them.** `list` shows a page of gaps, each with its number. In `list` or `count`,
`--with` keeps the gaps that involve a setting, or one of its values, and you can repeat it. In any
command, `--strength` (`-k`) changes how many settings make a combination.

    $ met list camera.txt log.txt --with mode=video --page-size 2 --page 2
    46 mode=video format=jpeg iso=100
    49 mode=video format=raw iso=100
    page 2 of 6, 11 gaps in all

**Weigh a test that you have in mind.** `try` prints how many gaps it would close.

    $ met try camera.txt log.txt mode=video format=raw flash=off shutter=electronic iso=100
    8

**Plan the rest.** `fill` proposes complete tests until no gap is left, or until it has `--tests` of
them. The plan is greedy, so it's seldom the shortest possible.

    $ met fill camera.txt log.txt --tests 2
    mode=burst format=jpeg flash=off shutter=mechanical iso=800  # closes 7
    mode=photo format=raw flash=off shutter=electronic iso=100  # closes 8
    2 tests would close 15 gaps

Add each line to the log once you've run that test. After the whole plan, no gap is left.

    $ met fill camera.txt log.txt > plan.txt
    18 tests would close 70 gaps
    $ cat log.txt plan.txt | met count camera.txt - | grep coverage
    coverage           100.0%

**The coverage may never reach 100%.** With `forbid mode=video flash=on` and
`forbid format=raw flash=off`, no complete test can have `mode=video format=raw`. `count` and `list`
still treat that as an ordinary gap, and only `fill` says that no test can close it. If such a gap
has two causes, `fill` counts it once, under either of them.

## From a failure to its cause
Say that the firmware fails whenever `format=raw` meets `iso=100`, and nobody knows that yet. A test
fails, and goes in the log with the word `failed` before it.

    $ cp log.txt hunt.txt
    $ echo 'failed mode=video format=raw flash=off shutter=electronic iso=100' >> hunt.txt

A *suspect* is a combination that some failed test has, and no passed test has. `suspects` lists
them, with how many different failed tests have each, the most first. It takes `--with`, `--page`
and `--page-size`, as `list` does.

    $ met suspects camera.txt hunt.txt -k 2
    5 mode=video format=raw  # failed 1
    32 mode=video iso=100  # failed 1
    34 format=raw iso=100  # failed 1
    38 shutter=electronic iso=100  # failed 1
    page 1 of 1, 4 suspects in all

`leads` gives a short list. Each *lead* is the suspect that's in the most failed tests that no
earlier lead explains, with ties to the lowest number. Its *look-alikes* are the other suspects that
are in just the same unexplained tests.

    $ met leads camera.txt hunt.txt -k 2
    5 mode=video format=raw  # explains 1, 3 alike

**A lead is only a guess,** and this one is wrong. It merely has the lowest number of four that fit
equally well. Even one with no look-alikes may just be what two different faults have in common.

A lead and its look-alikes make a *group*. `narrow` proposes a new test for each lead, which has
about half of its group. Run it, log the result and ask again. A thousand look-alikes take about ten
rounds. Here the first test fails, and the second passes.

    $ met narrow camera.txt hunt.txt -k 2
    mode=photo format=raw flash=off shutter=electronic iso=100  # lead 5, has 2 of 4
    $ echo 'failed mode=photo format=raw flash=off shutter=electronic iso=100' >> hunt.txt
    $ met narrow camera.txt hunt.txt -k 2
    mode=burst format=jpeg flash=off shutter=electronic iso=100  # lead 34, has 1 of 2
    $ echo 'mode=burst format=jpeg flash=off shutter=electronic iso=100' >> hunt.txt
    $ met leads camera.txt hunt.txt -k 2
    34 format=raw iso=100  # explains 2, 0 alike

Once a lead has no look-alikes, `narrow` checks it among other values. This test fails too, which
is good evidence of the cause.

    $ met narrow camera.txt hunt.txt -k 2
    mode=burst format=raw flash=on shutter=mechanical iso=100  # lead 34, has 1 of 1

### When a hunt can mislead you
**A fault may have fewer settings than the strength.** Without `-k 2`, the same hunt ends on a lead
with a third setting that plays no part, and its checks fail all the same. So if a lead has no
look-alikes, and no passed test has what's left of it without one of its settings, `leads` and
`narrow` say so on standard error. Hunt at that strength before you blame the third setting.

    lead 54: no passed test has format=raw iso=100, so try --strength 2

**One pass clears a fault that only shows now and then.** If a test both passed and failed, none of
its combinations is a suspect, and `suspects` gives no warning. Only `leads` and `narrow` name a
failed test that has no suspect, by its first failed line, as in `hunt.txt:7`. That test may be
flaky, or need a higher strength.

**A hunt can stall when several faults overlap,** since a test for one lead may fail for another's
sake. Where it easily can, `narrow` keeps the earlier leads out of a test that halves a group, and
all the other leads out of a check. Where it can't, it still proposes the test, and a failure then
confirms neither lead.

**Halving may fall short,** as the counts beside the test will show, and then a hunt takes longer.
That happens when forbidden pairs tie the group's settings together, as scene presets do with no
manual mode, or when the group has a preset along with settings that it fixes. It also happens when
the value that would free them disturbs more settings than a preset does, or when the tests near
half are in the log already or have an earlier lead.

## The files in detail
The log may be `-`, for standard input. A test passed unless its line begins with the word `failed`,
and either way it counts toward the coverage. A test may leave out a setting that has no default,
and then it covers nothing that involves that setting.

In both files, `#` starts a comment at the start of a line, or after a space or a tab. A line whose
first `#` is anywhere else, as in `lens: kit#1`, is a mistake. **A word that begins with `#` starts
a comment,** so `lens: kit #2 wide` has the one value `kit`.

To log only what you changed after a reset, add lines such as `default format=jpeg flash=off` to the
settings file. A test that leaves out one of those settings ran at its default, and is refused if
that gives it a forbidden pair. A blank line is no test, so to log one where you changed nothing,
give any one of its settings. `try` reads its test as the log would. `number`, `decode` and `--with`
mean just the settings that they name, and `fill` and `narrow` print every setting.

**A setting with a default can't be logged as unknown, so gaps can vanish with no warning.** The
defaults apply to the whole log. Add `default iso=100` to the example, and the gaps fall from 70 to
65, because of the test where nobody wrote down the ISO. A line that's cut short gets the defaults
in the same way. Before you add or change a default, write that setting into any old test that left
it out and ran at another value.

## Numbers, output and exit codes
`met number camera.txt mode=video format=raw iso=100` prints that combination's number, which is 49,
and `met decode camera.txt 49` prints the combination again.

Warnings go to standard error, and so does the last line of `list`, `fill` and `suspects`. The exit
code is 1 for a mistake in a file, and 2 for a wrong command line or a file that can't be read. It's
3 if `fill` found gaps that no complete test can close, if `leads` or `narrow` found a failed test
with no suspect, or if `narrow` has no test for a lead. It's 101 if output was lost or one of
`met`'s own checks failed, 102 if memory ran out, and 141 if the pipe that it prints to was closed.

## Speed and limits
bench/ has a camera of 80 settings with 448 million combinations of four, and a log of 20,000 tests.
On four cores with AVX-512, `count`, `list` and `try` each take under 0.15 s there, and `fill` plans
100 tests in under half a second. With only AVX2, or on one core, they take about twice as long.
With 200 of the tests failed, each hunting command takes under half a second and 60 MB.

`count`, `list` and `fill` need 1 to 1.25 bits of memory for each combination, and 66 MB in all for
that campaign. `try` and `count --with` need far less, and work even where that wouldn't fit.

**No command has a time limit,** and some unusual cameras are slower than their size suggests:
- Reading a log takes time for each test times each choice. With a setting of 100,000 values and as
  many tests, `count` takes about 3 s, and with twice as many of both, over 15 s.
- `count` takes about 1 s for 26 switches at strength 26, and twice that for each one more.
- `fill`'s search for an allowed test is exact. Chains and trees of forbidden pairs are quick: a
  tone curve of 16 points with 64 levels takes 2 to 3 s at strength 2, in any order. A dense knot is
  slower. 850 random pairs among 50 settings of four values took 5 s. A mode that leaves 12 buttons
  only 11 functions, no two the same, took a minute or two, and each further button multiplies that
  by about ten. `narrow` uses the same search, to complete a lead that has no look-alikes, and when
  simple changes don't split a group.
- A hunt takes time for each failed test times each of its suspects. With 80 settings at strength 4,
  it took up to 8 s if each had 300 values, or if 2,000 tests had failed. With 20,000 failed and
  none passed, `suspects` took two minutes at strength 3, and `leads` took longer.

## What's proved, and what's only tested
The numbering and the main counts of gaps are proved. Plans and hunts start from a proved record of
what was tried, but their answers are mostly just checked as `met` runs, or tested.

Except for the one on comments, the proofs start from the settings, pairs, defaults and tests as
they've been read, and end at the numbers and settings that are to be printed. They say that an
answer is right, and don't rule out a crash, a refusal or a long wait in its place.

**Proved,** for every camera, log and strength:
- Each combination has exactly one number, and that number decodes back to it. Every number below
  the total belongs to a combination.
- These counts are exact: the combinations, forbidden ones and gaps at the top of `count`, the
  answers of `count --with` and `try`, and the total in `list`'s last line. So none of them counts a
  combination with a forbidden pair as a gap, or leaves a real gap out.
- Repeating completed tests never raises the coverage: the gaps don't fall, and just as many
  combinations are allowed.
- Logging a proposed test lowers `count`'s gaps by just what `try` said.
- `list` picks its page from real gaps alone. The picking is only tested.
- Filling in a test's defaults keeps every value that it gave, and adds just the default of each
  setting that it left out. So writing out a default changes nothing. That the log's reader and
  `try` do this for every test, and for no blank line, is only tested.
- When a lead comes with "no passed test has" some settings, none has them all, however few settings
  that test gives. Which leads get that line, and which of their settings it names, is only tested.
- Dropping a line's comment keeps all that comes before its first `#`, and never cuts a word in
  two. That no good comment is refused is only tested, with the rest of the reading.

**Checked on every run.** If one of these fails, `met` stops with exit code 101.
- `count`'s gaps for each setting add up to the proved total times the strength.
- Where `list` takes a shortcut to its page, the shortcut's counts agree with the proved ones, both
  in all and for the stretch that has the page.
- Each test that `fill` or `narrow` proposes has a value for every setting, and no forbidden pair.
- `fill`'s counts add up to the gaps that it crossed off, as closed or as unclosable, and a whole
  plan crosses off every gap. That's checked at the end, after the tests are printed.
- Each suspect and lead that's printed is in a failed test and in no passed one, and each count that
  `suspects` prints beside one is right. The check itself is proved, and logging the same results
  again doesn't change what it says.
- A test that `narrow` proposes isn't a failed test of the log. Of a lead and the look-alikes that
  were found, it has some but not all. If none were found, it has the lead.

**Only tested:**
- Reading the files and the command line, which includes telling failed tests from passed ones, and
  refusing a camera that has too many combinations.
- Printing, which includes working out `count`'s "tried" and its percentage.
- `count`'s gaps for each setting, and that `list`'s pages show each gap once, in order.
- Each of `fill`'s tests closes as many gaps as it said, and `fill` closes every gap that a complete
  test can close. The gaps that it names as unclosable really are.
- `suspects` leaves none out, and has the right order, pages and total.
- Which suspects are the leads, what they explain and what their look-alikes are, and that repeating
  a result changes none of that. So are which failed tests have no suspect.
- `narrow`'s tests haven't passed already, their counts are true, and they come near half of a lead
  and its look-alikes. It says that a lead has no test only if none exists. On small cameras, a
  check has no other lead that it could do without.

## How it works
No combination is stored. Its number is its rank in the combinatorial number system, and picks its
bit in a vector. The combinations that involve a setting are runs of consecutive numbers, and
running counts give the gaps in a run in constant time. Each command reads the log anew, and makes
only the bits that it needs. A hunt makes a small vector for each different failed test.

| Place | Its job |
|-|-|
| src/main.stet | Reads the command line, and runs the command. |
| src/report.stet | Words the answers. |
| src/basics/ | Numbers the combinations, and has the bit vectors and sets that the rest uses. |
| src/reading/ | Reads the settings file and the log. |
| src/recording/ | Records the log in the vector, with a bit for each combination. |
| src/counting/ | Counts and pages the gaps, for `count`, `list` and `try`. |
| src/searching/ | Completes a test around the forbidden pairs, for `fill` and `narrow`. |
| src/planning/ | Plans the tests of `fill`. |
| src/hunting/ | Finds the suspects, the leads and the tests of `narrow`. |
| src/end_to_end/ | Tests the commands on a simulated machine, with a file for each subject. |
| src/testing/ | Has the slow models, the plain versions and the helpers that the tests share. |
| test/ | Has the scripts that try the built program. |

`stet prove --thorough` proves the claims, and `stet prove --list-claims` says where each one is.
`stet test --thorough --scripts` runs the tests, and needs Python 3.10 or later. Small random
campaigns and hunts are compared with models that store every combination. Larger campaigns are
compared with a plain version, which shares `fill`'s search for an allowed test, so that search has
tests of its own. The scripts work out the answers from the files, for up to 133 million
combinations, and run long chains of pairs and the largest hunts. bench/round.sh times the commands.
