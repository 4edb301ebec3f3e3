# Notes

## Open questions
None.

## Rules that must always hold
With `--confirm`, a build that gave both results *counts as* the trusted one, and "passed" and
"failed" in rules 1 to 4 mean what a build counts as.

1. The build that I'm told to blame failed its test, and the build just before it passed.
2. If no build is blamed, I get the narrowest range that the results support, and no build in it
   was left untested that could have narrowed it.
3. A trial that falls outside that range is canceled once all due answers are in, and none is
   canceled inside the range as it then stands. The doubted build counts as inside.
4. If a build passed after an earlier one failed, I'm told.
5. No build is tested twice at once.
6. I don't wait much longer than I have to.
7. With `--confirm N`, the final doubted build gave its result N times, and never the other.
8. If the builds are really good up to some point and bad from there, a trusted result is never
   wrong, and no build gives N wrong answers in a row, the report never rules out that point.
9. I'm told of every build that gave both results.
10. If every build is steady and none passes after one that fails, confirming adds at most N - 1
    trials of the final doubted build to my wait on the virtual clock.
11. No trial starts outside my window while a build inside it could still narrow the range. A build
    that's being tested still could.
12. Until a result disagrees with my `--good` or `--bad`, the builds beyond it are started nearest
    first.

## Other rules
- Build numbers may have gaps. A build's predecessor is the one before it in the series.
- A build of weight 0 is suspected last, but can still be named.
- The ends of the series aren't taken on trust. They're tested like any other build when needed.
- Nor are `--good` and `--bad`. They aren't results, so they never make a contradiction, and the
  report doesn't remark on a wrong one.
- In the window, builds are chosen as if the good build had passed and the bad one had failed.
- If the range still reaches past the window once nothing in it is left to try, the window's *edge*
  on that side is tested, and nothing beyond it until it has answered. The edge is the build that I
  named, or the nearest beyond it if that's one to skip.
- Beyond two unusable edges, the build that's nearer to the window goes first, or in a tie the earlier.
- A result *disagrees* if it's a failure at or before my good build, or a pass at or after my bad one
  with no failure before it. One that's overturned no longer does.
- When results contradict each other, the earliest failure is trusted, and the hunt goes on below it.
- A hunt never gives up by itself, however many builds are unusable or flaky. Ctrl-C ends it with no
  report.
- Answers that are due at the same moment count together, so nothing is canceled until all are in.
  On threads, so do any that fall due while those are being reported. Since pointless trials are
  canceled, that's the only way a contradiction shows, and a flaky series may well show none.
- A canceled trial has no answer, however slow its thread is to stop, and uses up no word of a list.
- Without `--confirm`, no build is started twice. With it, the doubted build is the only one that's
  tested again after it has answered, and a build whose trial was canceled may be tried afresh.
- A repeat waits for a worker with nothing else to try, unless a later build's pass contradicts the
  doubted failure, or the doubted build is shaky, as README.md says. It then gets the next free
  worker, and trials that are already running go on.
- To keep rule 10, a spare worker doesn't start a repeat that could outlast the trial of an edge with
  more builds to try beyond it, since those may need every worker.
- A build's answers add up over the whole hunt, even if it's not the doubted one for a while.
- Idle workers get no new trials while another is due to report or is being stopped.
- Build numbers and weights are below 2^56, and there are at most 256 workers. A hunt whose effort
  adds up to over 36,000 years is refused, since its times can't be counted.
- A series is refused at its first bad line, without waiting for the input to end.
