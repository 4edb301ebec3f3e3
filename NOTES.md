# Notes

## Open questions
None.

## Rules that must always hold
With `--confirm`, a build that gave both results *counts as* the trusted one, and "passed" and
"failed" in rules 1 to 4 mean what a build counts as.

1. The build that I'm told to blame failed its test, and the build just before it passed.
2. If no build is blamed, I get the narrowest range that the results support, and no build in it
   was left untested that could have narrowed it.
3. A trial that falls outside that range is canceled once all due answers are in, and none is
   canceled inside the range as it then stands. The doubted build counts as inside.
4. If a build passed after an earlier one failed, I'm told.
5. No build is tested twice at once.
6. I don't wait much longer than I have to.
7. With `--confirm N`, the final doubted build gave its result N times, and never the other.
8. If the builds are really good up to some point and bad from there, a trusted result is never
   wrong, and no build gives N wrong answers in a row, the report never rules out that point.
9. I'm told of every build that gave both results.
10. If every build is steady and none passes after one that fails, confirming adds at most N - 1
    trials of the final doubted build to my wait on the virtual clock.
11. No trial starts outside my window while a build inside it could still narrow the range, as one
    that's being tested still could. After that, the builds beyond it are started nearest first,
    until a result disagrees with my `--good` or `--bad`.

## Other rules
- The ends of the series aren't taken on trust. They're tested like any other build when needed.
- When results contradict each other, the earliest failure is trusted, and the hunt goes on below it.
- Answers that are due at the same moment count together, so nothing is canceled until all are in.
  On threads, so do any that fall due while those are being reported. Since pointless trials are
  canceled, that's the only way a contradiction shows, and a flaky series may well show none.
- Idle workers get no new trials while another is due to report or is being stopped.
- A canceled trial has no answer, however slow its thread is to stop, and uses up no word of a list.
  Its build may be tried afresh with `--confirm`. Without that, no build is started twice.
- In the window, builds are chosen as if the good build had passed and the bad one had failed.
  Outside it, nothing beyond an edge starts until the edge has answered. Beyond two unusable edges,
  the build that's nearer to the window goes first, or in a tie the earlier. A result *disagrees* if
  it's a failure at or before my good build, or a pass at or after my bad one with no failure before
  it, and it no longer does once it's overturned. The report doesn't remark on one that disagrees.
- A repeat that goes ahead of other work gets the next free worker, and trials that are already
  running go on. To keep rule 10, any other repeat waits if it could outlast the trial of an edge
  with more builds to try beyond it, since those may need every worker.
- A build's answers add up over the whole hunt, even if it's not the doubted one for a while.
