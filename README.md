# met: which settings met in testing

`met` reads a camera's settings, its forbidden pairs and a log of completed tests. A *combination*
is a value for each of three settings, or of as many as `--strength` (`-k`) says. A *gap* is a
combination that has no forbidden pair, and that no test has tried. `met` counts the gaps, lists
them and proposes tests that close them. When tests fail, it helps to find which settings are to
blame. It never writes to your files.

Build it with `stet build -o tmp/met`, and put `tmp/met` on your PATH.

## The files
The settings file has a line for each setting and for each forbidden pair:

    mode: photo burst video
    flash: off on
    forbid mode=video flash=on

The log has a line for each completed test, and may be `-` for standard input. A test passed unless
its line begins with the word `failed`. Either way, it counts toward the coverage.

    mode=photo flash=on
    failed mode=video flash=off

A test may leave out a setting with no default, and then covers nothing that involves it.

In both files, `#` starts a comment at the start of a line, or after a space or a tab. A line whose
first `#` is anywhere else, as in `lens: kit#1`, is a mistake. **A word that begins with `#` starts
a comment,** so `lens: kit #2 wide` has the one value `kit`.

### Defaults
To log only what you changed after a reset, give the defaults in the settings file, on one line or
several. A setting can have only one.

    default format=jpeg flash=off

A test that leaves out one of those settings ran at its default, so these lines of a log mean the
same:

    mode=photo flash=on
    mode=photo format=jpeg flash=on

- A test is refused if its defaults give it a forbidden pair, just as if it had written them out.
- A blank line is no test, so to log one where you changed nothing, give any one of its settings.
- The defaults apply to the whole log. Before you add or change one, write that setting into any old
  test that left it out and ran at another value.
- `try` reads its test as the log would. `number`, `decode` and `--with` mean just the settings that
  they name, and `fill` and `narrow` print every setting.

## The commands
These run in the folder example/.

    $ met count camera.txt log.txt
    combinations of 3    134
    forbidden             20
    tried                 44
    gaps                  70
    coverage           38.5%

    setting  gaps
    mode       48
    format     41
    flash      32
    shutter    32
    iso        57

`--with` keeps the gaps that involve a setting, or one of its values. Repeat it to ask for several.

    $ met count camera.txt log.txt --strength 4 --with iso --with mode=video
    12
    $ met list camera.txt log.txt --with mode=video --page-size 2 --page 2
    46 mode=video format=jpeg iso=100
    49 mode=video format=raw iso=100
    page 2 of 6, 11 gaps in all

`try` prints how many gaps a proposed test would close.

    $ met try camera.txt log.txt mode=video format=raw flash=off shutter=electronic iso=100
    8

`fill` proposes complete tests until no gap is left, or until it has `--tests` of them. Add each
line to the log once you've run that test. The plan is greedy, so it's seldom the shortest possible.

    $ met fill camera.txt log.txt --tests 2
    mode=burst format=jpeg flash=off shutter=mechanical iso=800  # closes 7
    mode=photo format=raw flash=off shutter=electronic iso=100  # closes 8
    2 tests would close 15 gaps

`number` and `decode` convert between a combination and its number.

    $ met number camera.txt mode=video format=raw iso=100
    49
    $ met decode camera.txt 49
    mode=video format=raw iso=100

The last line of `list`, `fill` and `suspects` goes to standard error. The exit code is 1 for a
mistake in a file, and 2 for a wrong command line or a file that can't be read. It's 3 if `fill`
found gaps that no complete test can close, if `leads` or `narrow` found a failed test with no
suspect, or if `narrow` has no test for a lead. Each of those is named on standard error. It's 101
if output was lost or one of `met`'s own checks failed, 102 if memory ran out, and 141 if the pipe
that it prints to was closed.

## From a failure to its cause
Say that the firmware fails whenever `format=raw` meets `iso=100`, and nobody knows that yet. A test
fails, and goes in the log.

    $ cp log.txt hunt.txt
    $ echo 'failed mode=video format=raw flash=off shutter=electronic iso=100' >> hunt.txt

A *suspect* is a combination that some failed test has, and no passed test has. `suspects` lists
them, with how many different failed tests have each, the most first. It takes `--with`, `--page`
and `--page-size`, as `list` does.

    $ met suspects camera.txt hunt.txt -k 2
    5 mode=video format=raw  # failed 1
    32 mode=video iso=100  # failed 1
    34 format=raw iso=100  # failed 1
    38 shutter=electronic iso=100  # failed 1
    page 1 of 1, 4 suspects in all

`leads` gives a short list. Each *lead* is the suspect that's in the most failed tests that no
earlier lead explains. Its *look-alikes* are the other suspects that are in just the same ones.

    $ met leads camera.txt hunt.txt -k 2
    5 mode=video format=raw  # explains 1, 3 alike

**A lead is only a guess,** and this one is wrong. It merely has the lowest number of four that fit
equally well. Even one with no look-alikes may just be what two different faults have in common.

`narrow` proposes a new test for each lead, which has about half of the lead and its look-alikes.
Run it, log the result and ask again. A thousand look-alikes take about ten rounds. Here the first
test fails, and the second passes.

    $ met narrow camera.txt hunt.txt -k 2
    mode=photo format=raw flash=off shutter=electronic iso=100  # lead 5, has 2 of 4
    $ echo 'failed mode=photo format=raw flash=off shutter=electronic iso=100' >> hunt.txt
    $ met narrow camera.txt hunt.txt -k 2
    mode=burst format=jpeg flash=off shutter=electronic iso=100  # lead 34, has 1 of 2
    $ echo 'mode=burst format=jpeg flash=off shutter=electronic iso=100' >> hunt.txt
    $ met leads camera.txt hunt.txt -k 2
    34 format=raw iso=100  # explains 2, 0 alike

Once a lead has no look-alikes, `narrow` checks it among other values. This test fails too, which
is good evidence of the cause.

    $ met narrow camera.txt hunt.txt -k 2
    mode=burst format=raw flash=on shutter=mechanical iso=100  # lead 34, has 1 of 1

A fault may have fewer settings than the strength. Without `-k 2`, the same hunt ends on a lead with
a third setting that plays no part, and its checks fail all the same. So if a lead has no
look-alikes, and no passed test has what's left of it without one of its settings, `leads` and
`narrow` say so on standard error:

    lead 54: no passed test has format=raw iso=100, so try --strength 2

Hunt at that strength before you blame the third setting. If several combinations qualify, the line
names the one with the lowest number. It doesn't change the exit code, and strength 1 has no such
line.

To halve a group, `narrow` changes one setting at a time. If a forbidden pair then forces another to
change, it picks the value that disturbs the fewest others, such as `scene=manual` among presets.
Halving may still fall short, as the counts beside the test will show, and then a hunt takes longer:
- The pairs tie the group's settings together, as presets do when there's no manual.
- The look-alikes have a preset along with settings that it fixes.
- The value that would free those settings disturbs more others than a preset does.
- The tests near half are in the log already, or have an earlier lead.

A failed test that has no suspect may be flaky, or need a higher strength. `leads` and `narrow` name
it by its first failed line, as in `hunt.txt:7`. A hunt can also stall when several faults overlap,
since a test for one lead may fail for another's sake. Where it easily can, `narrow` keeps the
earlier leads out of a test that halves a group, and all the other leads out of a check. Where it
can't, it still proposes the test, and a failure then confirms neither lead.

## How it works, and how fast
No combination is stored. Its number is its rank in the combinatorial number system
(src/basics/numbering.stet), and picks its bit in a vector (src/basics/bits.stet). The combinations that involve a
setting are runs of consecutive numbers (src/basics/runs.stet), and running counts give the gaps in a run
in constant time.

Each command reads the log anew, and makes only the bits that it needs (src/counting/questions.stet):
- `try` numbers just the combinations of its own test, and `count --with` just makes the stretch of
  the vector that involves the setting. So they work even where the whole vector wouldn't fit.
- `count`, `list` and `fill` make the whole vector, on every core (src/recording/recording.stet). For a large
  one they mostly sort the settings by their number of values, which is several times faster, and
  count a block of bits at a time (src/counting/tally.stet). The numbers that you see don't change.
- `suspects`, `leads` and `narrow` make a vector for each different failed test, of just its own
  combinations (src/hunting/hunt.stet). That's 200 KB for 80 settings at strength 4.

bench/ has a camera of 80 settings with 448 million combinations of four, a log of 20,000 tests, and
a script that times this round. On four cores with AVX-512 it takes about 0.8 s. With only AVX2 it
takes 1.4 s, and on one core 1.8 s.

| Command | Time | Memory |
|-|-|-|
| `count -k 4` | 0.12 s | 66 MB |
| `count -k 4 --with`, run twice | 0.03 s | 13 MB |
| `list -k 4`, deep in the gaps | 0.13 s | 66 MB |
| `try -k 4` | 0.02 s | 8 MB |
| `fill -k 4 --tests 100` | 0.43 s | 66 MB |
| `fill`, of 792 tests at strength 3 | 0.09 s | 17 MB |

The vector takes 1 to 1.25 bits for each combination. The log is kept in memory too, as bits, which
for that campaign is about a tenth of its size.

With 200 of that log's tests marked as failed, `suspects`, `leads` and `narrow` each take under half
a second and 60 MB at strength 4. Among other logs of that size, with up to 316 million suspects,
the slowest had 300 values for each setting, and took `narrow` 4 to 7 s.

Some unusual cameras are slower than their size suggests:
- Reading a log takes time for each test times each choice. With a setting of 100,000 values and as
  many tests, `count` takes about 3 s, and with twice as many of both, over 15 s.
- `count` takes about 1 s for 26 switches at strength 26, and twice that for each one more.
- `fill`'s search for an allowed test is exact, and has no time limit. It follows the forbidden
  pairs from setting to setting (src/searching/open_values.stet), so chains and trees of them are quick: a
  tone curve of 16 points with 64 levels takes 2 to 3 s at strength 2, in any order. A dense knot is
  slower. 850 random pairs among 50 settings of four values took 5 s. A mode that leaves 12 buttons
  only 11 functions, no two the same, took a minute, and each further button multiplies that by
  about ten. `narrow` uses the same search, to complete a lead that has no look-alikes, and when
  simple changes don't split a group.
- A hunt takes time for each failed test times each of its suspects, and more again once thousands
  have failed. With 2,000 failed tests of 80 settings, it took up to 8 s at strength 4. With 20,000
  and none passed, `suspects` took two minutes at strength 3, and `leads` took longer.

## What's proved, and what's only tested
Except for the one on comments, the proofs start from the settings, pairs, defaults and tests as
they've been read, and end at the numbers and settings that are to be printed. They say that an
answer is right, and don't rule out a crash, a refusal or a long wait in its place.

**Proved,** for every camera, log and strength:
- Each combination has exactly one number, and that number decodes back to it. Every number below
  the total belongs to a combination (src/basics/numbering.stet).
- These counts are exact (src/counting/questions.stet): the combinations, forbidden ones and gaps at the top
  of `count`, the answers of `count --with` and `try`, and the total in `list`'s last line. So none
  of them counts a combination with a forbidden pair as a gap, or leaves a real gap out.
- Repeating completed tests never raises the coverage: the gaps don't fall, and just as many
  combinations are allowed (src/counting/rules.stet).
- Logging a proposed test lowers `count`'s gaps by just what `try` said.
- `list` picks its page from real gaps alone. The picking is only tested.
- Filling in a test's defaults keeps every value that it gave, and adds just the default of each
  setting that it left out. So writing out a default changes nothing (src/reading/log.stet and
  src/reading/camera.stet). That the log's reader and `try` do this for every test, and for no blank line,
  is only tested.
- When a lead comes with "no passed test has" some settings, none has them all, however few settings
  that test gives (src/hunting/leads.stet). Which leads get that line, and which of their settings it names,
  is only tested.
- Dropping a line's comment keeps all that comes before its first `#`, and never cuts a word in two
  (src/reading/camera.stet). That no good comment is refused is only tested, with the rest of the reading.

`fill`, `suspects`, `leads` and `narrow` start from a proved record of what was tried, but their
other answers aren't proved. They rest on the checks and tests below.

**Checked on every run.** If one of these fails, `met` stops with exit code 101.
- `count`'s gaps for each setting add up to the proved total times the strength.
- Where `list` takes a shortcut to its page, the shortcut's counts agree with the proved ones, both
  in all and for the stretch that has the page.
- Each test that `fill` or `narrow` proposes has a value for every setting, and no forbidden pair.
- `fill`'s counts add up to the gaps that it crossed off, as closed or as unclosable, and a whole
  plan crosses off every gap. That's checked at the end, after the tests are printed.
- Each suspect and lead that's printed is in a failed test and in no passed one, and each count that
  `suspects` prints beside one is right. The check itself is proved, and logging the same results
  again doesn't change what it says (src/hunting/hunt_rules.stet).
- A test that `narrow` proposes isn't a failed test of the log. Of a lead and the look-alikes that
  were found, it has some but not all. If none were found, it has the lead.

**Only tested:**
- Reading the files and the command line, which includes telling failed tests from passed ones, and
  refusing a camera that has too many combinations.
- Printing, which includes working out `count`'s "tried" and its percentage.
- `count`'s gaps for each setting, and that `list`'s pages show each gap once, in order.
- Each of `fill`'s tests closes as many gaps as it said, and `fill` closes every gap that a complete
  test can close. The gaps that it names as unclosable really are.
- `suspects` leaves none out, and has the right order, pages and total.
- Which suspects are the leads, what they explain and what their look-alikes are, and that repeating
  a result changes none of that. So are which failed tests have no suspect.
- `narrow`'s tests haven't passed already, their counts are true, and they come near half of a lead
  and its look-alikes. It says that a lead has no test only if none exists. On small cameras, a
  check has no other lead that it could do without.

Small random campaigns are compared with a model that stores every combination (src/testing/model.tests).
Larger ones, with up to 54 settings, 2,200 tests or 513 choices, are compared with a plain version
(src/testing/plain.tests and src/testing/plain_planner.tests). That shares `fill`'s search for an allowed test,
which src/searching/completion.tests checks by itself. The scripts in test/ need Python 3.10 or later. They
compare the built program's counts, pages and plans with test/oracle.py, which works them out from
the files, on a campaign of 133 million combinations and on others where `met` changes its methods.
test/chains.py checks whole plans for tone curves, and for random chains and trees of wide settings.

Random short logs with defaults are compared, in each command that reads a log, with the same logs
in full and no defaults (src/main.tests).

Hunts are compared with a model too (src/testing/hunt_model.tests). test/hunt.py follows one with three
faults through the built program, checks every round against the rules, and runs the largest logs.

## Where the code is
| Place | Its job |
|-|-|
| src/main.stet | Reads the command line, and runs the command. |
| src/report.stet | Words the answers. |
| src/basics/ | Numbers the combinations, and has the bit vectors and sets that the rest uses. |
| src/reading/ | Reads the settings file and the log. |
| src/recording/ | Records the log in the vector, with a bit for each combination. |
| src/counting/ | Counts and pages the gaps, for `count`, `list` and `try`. |
| src/searching/ | Completes a test around the forbidden pairs, for `fill` and `narrow`. |
| src/planning/ | Plans the tests of `fill`. |
| src/hunting/ | Finds the suspects, the leads and the tests of `narrow`. |
| src/testing/ | Has the slow models, the plain versions and the helpers that the tests share. |
| test/ | Has the scripts that try the built program. |
