# met: which settings met in testing

`met` reads a camera's settings, its forbidden pairs and a log of completed tests. A *combination*
is a value for each of three settings, or of as many as `--strength` (`-k`) says. A *gap* is a
combination that has no forbidden pair, and that no test has tried. `met` counts the gaps, lists
them and proposes tests that close them. It never writes to your files.

Build it with `stet build -o tmp/met`, and put `tmp/met` on your PATH.

## The files
The settings file has a line for each setting and for each forbidden pair:

    mode: photo burst video
    flash: off on
    forbid mode=video flash=on

The log has a line for each completed test, and may be `-` for standard input:

    mode=photo flash=on

`#` starts a comment. A test may leave settings out, and then covers nothing that involves them.

## The commands
These run in the folder example/.

    $ met count camera.txt log.txt
    combinations of 3    134
    forbidden             20
    tried                 44
    gaps                  70
    coverage           38.5%

    setting  gaps
    mode       48
    format     41
    flash      32
    shutter    32
    iso        57

`--with` keeps the gaps that involve a setting, or one of its values. Repeat it to ask for several.

    $ met count camera.txt log.txt --strength 4 --with iso --with mode=video
    12
    $ met list camera.txt log.txt --with mode=video --page-size 2 --page 2
    46 mode=video format=jpeg iso=100
    49 mode=video format=raw iso=100
    page 2 of 6, 11 gaps in all

`try` prints how many gaps a proposed test would close.

    $ met try camera.txt log.txt mode=video format=raw flash=off shutter=electronic iso=100
    8

`fill` proposes complete tests until no gap is left, or until it has `--tests` of them. Add each
line to the log once you've run that test. The plan is greedy, so it's seldom the shortest possible.

    $ met fill camera.txt log.txt --tests 2
    mode=burst format=jpeg flash=off shutter=mechanical iso=800  # closes 7
    mode=photo format=raw flash=off shutter=electronic iso=100  # closes 8
    2 tests would close 15 gaps

`number` and `decode` convert between a combination and its number.

    $ met number camera.txt mode=video format=raw iso=100
    49
    $ met decode camera.txt 49
    mode=video format=raw iso=100

The last line of `list` and of `fill` goes to standard error. The exit code is 1 for a mistake in a
file, and 2 for a wrong command line or a file that can't be read. It's 3 if `fill` found gaps that
no complete test can close, which it names. It's 101 if output was lost or one of `met`'s own
checks failed, 102 if memory ran out, and 141 if the pipe that it prints to was closed.

## How it works, and how fast
No combination is stored. Its number is its rank in the combinatorial number system
(src/numbering.stet), and picks its bit in a vector (src/bits.stet). The combinations that involve a
setting are runs of consecutive numbers (src/runs.stet), and running counts give the gaps in a run
in constant time.

Each command reads the log anew, and makes only the bits that it needs (src/questions.stet):
- `try` numbers just the combinations of its own test, and `count --with` just makes the stretch of
  the vector that involves the setting. So they work even where the whole vector wouldn't fit.
- `count`, `list` and `fill` make the whole vector, on every core (src/recording.stet). For a large
  one they mostly sort the settings by their number of values, which is several times faster, and
  count a block of bits at a time (src/tally.stet). The numbers that you see don't change.

bench/ has a camera of 80 settings with 448 million combinations of four, a log of 20,000 tests, and
a script that times this round. On four cores with AVX-512 it takes about 0.8 s. With only AVX2 it
takes 1.4 s, and on one core 1.8 s.

| Command | Time | Memory |
|-|-|-|
| `count -k 4` | 0.12 s | 66 MB |
| `count -k 4 --with`, run twice | 0.03 s | 13 MB |
| `list -k 4`, deep in the gaps | 0.13 s | 66 MB |
| `try -k 4` | 0.02 s | 8 MB |
| `fill -k 4 --tests 100` | 0.43 s | 66 MB |
| `fill`, of 792 tests at strength 3 | 0.09 s | 17 MB |

The vector takes 1 to 1.25 bits for each combination. The log is kept in memory too, as bits, which
for that campaign is about a tenth of its size.

Some unusual cameras are slower than their size suggests:
- Reading a log takes time for each test times each choice. With a setting of 100,000 values and as
  many tests, `count` takes about 3 s, and with twice as many of both, over 15 s.
- `count` takes about 1 s for 26 switches at strength 26, and twice that for each one more.
- `fill`'s search for an allowed test is exact, and has no time limit. Chains of forbidden
  pairs are quick, but a dense knot of them isn't. 850 random pairs among 50 settings of four values
  took a minute. A mode that leaves 12 buttons only 11 functions, no two the same, took nearly three
  minutes, and each further button multiplies that by about ten.

## What's proved, and what's only tested
The proofs start from the settings, pairs and tests as they've been read, and end at the numbers
that are to be printed. They say that an answer is right, and don't rule out a crash or a refusal in
its place.

**Proved,** for every camera, log and strength:
- Each combination has exactly one number, and that number decodes back to it. Every number below
  the total belongs to a combination.
- Once the log is recorded, a combination's bit is clear exactly if it has no forbidden pair and no
  one test has all of it (src/coverage.stet). That's proved of the tuned code itself.
- Putting the settings in another order keeps the same combinations, each once (src/selection.stet).
- These answers equal a count of the camera's combinations, one by one (src/questions.stet): the
  combinations, forbidden ones and gaps at the top of `count`, `count --with`, `try`, and the total
  in `list`'s last line. So a combination with a forbidden pair never counts as a gap in them.
- Repeating completed tests never lowers `count`'s gaps, and never changes how many combinations are
  allowed, so it can't raise the coverage (src/rules.stet).
- Logging a proposed test lowers `count`'s gaps by just what `try` said.
- `list` takes its page from bits where every clear one is a real gap, with no forbidden pair. That
  it prints only clear ones, and the right ones, each once, is only tested.
- The three routines that `fill` sets bits with clear none, and count just those that they set. That
  it gives them the right bits, and writes in no other way, is only tested.

**Checked on every run.** If one of these fails, `met` stops with exit code 101.
- `count`'s gaps for each setting add up to the proved total times the strength.
- Where `list` finds its page by counting blocks, those counts agree with the proved ones for the
  whole vector, and for the stretch that has the page.
- Each test that `fill` proposes has a value for every setting, and no forbidden pair.
- The counts that `fill` printed add up to the bits that it set, and a whole plan leaves none clear.
  That's checked at the end, after the tests are printed.

**Only tested:**
- Reading the files and the command line, and printing, which includes working out the percentage.
  So is when a camera is refused for having too many combinations.
- `count`'s gaps for each setting, and which gaps are on which page of `list`.
- Each of `fill`'s tests closes as many gaps as it said, and `fill` closes every gap that a complete
  test can close. The gaps that it names as unclosable really are.

Small random campaigns are compared with a model that stores every combination (src/model.tests).
Larger ones, with up to 54 settings, 2,200 tests or 513 choices, are compared with a plain version
(src/plain.tests and src/plain_planner.tests). That shares `fill`'s search for an allowed test,
which src/completion.tests checks by itself. The scripts in test/ need Python 3.10 or later. They
compare the built program's counts, pages and plans with test/oracle.py, which works them out from
the files, on a campaign of 133 million combinations and on others where `met` changes its methods.
