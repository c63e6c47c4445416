# Reviews

## 2027-01-08, of 1baf3d2
One bug, of speed. No wrong answer, panic or lost data was found.

### Bug: `fill` takes many minutes on a plain chain of forbidden pairs
The camera is a tone curve of 16 points with 64 levels, where no point may be below the one before.

    python3 -c "
    for i in range(16): print(f'p{i}:', *range(64))
    for i in range(15):
      for x in range(64):
        for y in range(x): print(f'forbid p{i}={x} p{i+1}={y}')
    " > curve
    met fill curve /dev/null -k 2

- **Right:** a plan that closes 249,600 gaps, with the rest named as unclosable, in seconds.
  README.md says "Chains of forbidden pairs are quick", and here each setting has pairs only with
  its neighbors. With the implied pairs written out too, so that the same tests are allowed, `fill`
  closes those gaps with 20,029 tests in 3.7 s.
- **Seen:** it was stopped after 9 min 20 s, when it had printed about 1,100 tests. `--tests 100`
  took 11 s.
- **Smaller:** with 32 levels it took 22 s, or 65 s with the settings listed from `p15` down. With
  that plan as the log, it took another 23 s to propose no test.

### For the owner to decide
These follow README.md or NOTES.md, but could hurt a user.
1. **A setting with a default can't be logged as unknown, so gaps can vanish with no warning.** Add
   `default iso=100` to example/camera.txt, and the gaps fall from 70 to 65, on the strength of the
   line where "Nobody wrote down the ISO". A line that's cut short does the same: with
   `default flash=off`, `mode=photo format=raw flash=on` cut after `raw` counts for `flash=off`.
2. **One pass clears a fault that only shows now and then.** If a test both passed and failed,
   `suspects` prints "0 suspects in all" and exits with 0. Only `leads` and `narrow` warn.
3. **Coverage may never reach 100%.** With `forbid mode=video flash=on` and
   `forbid format=raw flash=off`, `count` and `list` keep `mode=video format=raw` as an ordinary
   gap. Only `fill` says that no test can close it.
4. **The slow cases that README.md names are real, and have no time limit.** `fill -k 2` took 140 s
   for 12 buttons with 11 functions. `suspects` took 72 s with all of bench/'s 20,000 tests failed.

### What was tried
- 18,000 small random campaigns, with defaults, forbidden pairs and odd names. All nine commands
  agreed with a separate model that was written from the rules.
- 2,600 large ones, with up to 130 settings, 150 million combinations and strength 9. `count`,
  `list`, `try` and `fill` agreed with each other, and the three hunting commands ran cleanly.
- 240 hunts from short logs, with one fault or three. 239 ended on just the faults. In the other,
  `narrow` had no test to tell the right lead from its one look-alike.
- Every byte as a separator, byte order marks, UTF-16, a name of 3 MB, swapped and empty files, and
  the largest page numbers.
- A log of 200,000 lines through a pipe, through a link and twice over. A log that was replaced or
  emptied while it was read, `fill` added to its own log, and a full disk. `fill` gave the same plan
  on one, three and four cores.
- Pairs in the shape of chains, a tree, a grid and switches that exclude each other.
