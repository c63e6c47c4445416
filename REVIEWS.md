# Reviews
Both bugs below have since been mended, and so have the second review's three points for the owner.
The first review's four points are still open.

## 2027-01-08, second review, of 8dca282
One new bug, which costs testers runs. No wrong count, panic or lost data was found. The code hasn't
changed since the first review, so its bug and its questions are still open.

### Bug: `narrow` takes 151 rounds where 12 would do, on a camera with scene presets
Each of 16 scenes fixes all 30 settings, and `manual` leaves them free. The one fault is `s6=0`,
`s14=0` and `s22=0` together, and it first shows in scene 0. The loop runs what `narrow` proposes.

    python3 -c "
    print('scene:', *range(16), 'manual')
    for i in range(1, 31):
      print(f's{i}: 0 1 2')
      for p in range(16):
        for v in range(3):
          if v != p * i % 31 % 3: print(f'forbid scene={p} s{i}={v}')
    " > scenes
    echo failed scene=0 $(seq -f s%g=0 30) > hunt
    while met narrow scenes hunt > next && ! grep -q 'of 1$' next; do
      sed '/ s6=0 .* s14=0 .* s22=0 /s/^/failed /' next >> hunt
    done
    grep -o 'has.*' hunt

- **Right:** about 12 rounds for the 4,495 suspects. README.md says that each test "has about half
  of the lead and its look-alikes", and "A thousand look-alikes take about ten rounds". NOTES.md
  asks only for as near half "as is easily found", but any test with `scene=manual` is allowed. With
  `manual` listed first, so that the camera is the same, this hunt takes 12 rounds.
- **Seen:** 151 rounds, with no warning. The first test has 2,300 of 4,495, and the second has 84 of
  2,300. Later ones have 4 of 1,247 and 1 of 249. The hunt does end on the right fault.
- **One step:** keep the first two lines of `hunt`, and `narrow`'s test has 84 of 2,300. With
  `manual` first, it has 1,140.
- **How often:** of 200 random faults of three settings, 96 took 25 rounds or more. If the scenes
  fix only 25 of the settings, 36 did, and the worst took 68. With `manual` first, none took over 13.

### For the owner to decide
These follow README.md or NOTES.md, but could hurt a user.
1. **A fault of two settings blames an innocent third, at the default strength.** Follow README.md's
   hunt without `-k 2`. It ends on `format=raw flash=off iso=100  # explains 5, 0 alike`, and each
   check fails, which README.md calls "good evidence of the cause". The flash plays no part. Nothing
   suggests trying a lower strength.
2. **The check of a lead with no look-alikes may have another lead in it,** and so fail for that
   one's sake. Take four switches `a` to `d`, where each has passed when it alone was on, and `a`
   with `b` failed, as did `c` with `d`. `narrow -k 2` gives `a=on b=on c=on d=on` for both leads.
   That's NOTES.md's rule, but README.md says that it "avoids the earlier leads where it easily can".
3. **A `#` inside a word silently drops the rest of the line.** `lens: kit#1 tele#2 wide` is a
   setting with the one value `kit`, so the coverage can reach 100% with two lenses never tried.

### What was tried
- Cameras with nested menus, where a setting only applies in some of its parent's values: 6,500
  hunts, and whole plans for up to 120 settings. In 400 of the hunts, a separate solver agreed each
  time that `narrow` said that a lead had no test. Some of its tests were far from half there too.
- Strengths from 10 to 36, 2,000 switches, a setting of 65,536 values, half a million forbidden
  pairs, and a page of 100,000 suspects. A whole plan for 120 settings in menus took 47 s, for
  26,213 tests. Those at strength 4 for 80 or more were still printing when stopped at 40 s.
- 1 to 33 workers, by `STET_CORES`, and a processor without AVX-512, by valgrind. The answers were
  the same.
- Values of 1 to 89 bytes that differ in one byte, Unicode spaces, names such as `failed`, `forbid`
  and `-x`, folders and a closed standard input as files, and odd uses of `--with`.

## 2027-01-08, of 1baf3d2
One bug, of speed. No wrong answer, panic or lost data was found.

### Bug: `fill` takes many minutes on a plain chain of forbidden pairs
The camera is a tone curve of 16 points with 64 levels, where no point may be below the one before.

    python3 -c "
    for i in range(16): print(f'p{i}:', *range(64))
    for i in range(15):
      for x in range(64):
        for y in range(x): print(f'forbid p{i}={x} p{i+1}={y}')
    " > curve
    met fill curve /dev/null -k 2

- **Right:** a plan that closes 249,600 gaps, with the rest named as unclosable, in seconds.
  README.md says "Chains of forbidden pairs are quick", and here each setting has pairs only with
  its neighbors. With the implied pairs written out too, so that the same tests are allowed, `fill`
  closes those gaps with 20,029 tests in 3.7 s.
- **Seen:** it was stopped after 9 min 20 s, when it had printed about 1,100 tests. `--tests 100`
  took 11 s.
- **Smaller:** with 32 levels it took 22 s, or 65 s with the settings listed from `p15` down. With
  that plan as the log, it took another 23 s to propose no test.

### For the owner to decide
These follow README.md or NOTES.md, but could hurt a user.
1. **A setting with a default can't be logged as unknown, so gaps can vanish with no warning.** Add
   `default iso=100` to example/camera.txt, and the gaps fall from 70 to 65, on the strength of the
   line where "Nobody wrote down the ISO". A line that's cut short does the same: with
   `default flash=off`, `mode=photo format=raw flash=on` cut after `raw` counts for `flash=off`.
2. **One pass clears a fault that only shows now and then.** If a test both passed and failed,
   `suspects` prints "0 suspects in all" and exits with 0. Only `leads` and `narrow` warn.
3. **Coverage may never reach 100%.** With `forbid mode=video flash=on` and
   `forbid format=raw flash=off`, `count` and `list` keep `mode=video format=raw` as an ordinary
   gap. Only `fill` says that no test can close it.
4. **The slow cases that README.md names are real, and have no time limit.** `fill -k 2` took 140 s
   for 12 buttons with 11 functions. `suspects` took 72 s with all of bench/'s 20,000 tests failed.

### What was tried
- 18,000 small random campaigns, with defaults, forbidden pairs and odd names. All nine commands
  agreed with a separate model that was written from the rules.
- 2,600 large ones, with up to 130 settings, 150 million combinations and strength 9. `count`,
  `list`, `try` and `fill` agreed with each other, and the three hunting commands ran cleanly.
- 240 hunts from short logs, with one fault or three. 239 ended on just the faults. In the other,
  `narrow` had no test to tell the right lead from its one look-alike.
- Every byte as a separator, byte order marks, UTF-16, a name of 3 MB, swapped and empty files, and
  the largest page numbers.
- A log of 200,000 lines through a pipe, through a link and twice over. A log that was replaced or
  emptied while it was read, `fill` added to its own log, and a full disk. `fill` gave the same plan
  on one, three and four cores.
- Pairs in the shape of chains, a tree, a grid and switches that exclude each other.
