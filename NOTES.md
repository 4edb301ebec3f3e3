# Notes

## Open questions
- **Does the hunter know which builds are unusable?** The spec doesn't say, so a series can have
  both kinds. A `skip` build is known in advance and never tested. An `unusable` one is only found
  out by paying for its trial.
- **What is the range when results contradict each other?** No build then fits them all. The job is
  to find the *first* bad build, so the earliest failure is trusted, passes after it are reported as
  contradictions, and the hunt goes on below it.
- **Are the ends of the series taken on trust?** No. A culprit has to be seen to fail, and its
  predecessor to pass, so the first and last builds are tested like any other when that's needed.
- **Should a hunt give up in a long run of unusable builds?** It doesn't, since any one of them might
  narrow the range. So a breakage behind `1-1000000000 unusable 1s` is hunted until time or memory
  runs out, and Ctrl-C then gives no report. It could instead stop at a limit, or at Ctrl-C, and
  report the range so far.

## Rules that must always hold
1. The build that I'm told to blame failed its test, and the build just before it passed.
2. If no build is blamed, I get the narrowest range that the results support, and no build in it
   was left untested that could have narrowed it.
3. A trial is canceled as soon as it falls outside that range, and never while it's inside.
4. If a build passed after an earlier one failed, I'm told.
5. No build is tested twice at once.
6. I don't wait much longer than I have to.

## Other rules
- Build numbers may have gaps. A build's predecessor is the one before it in the series.
- A build of weight 0 is suspected last, but can still be named.
- Answers that are due at the same moment count together, so nothing is canceled until all are in.
  On threads, so do any that fall due while those are being reported. Since pointless trials are
  canceled, that's the only way a contradiction shows, and a flaky series may well show none.
- A canceled trial has no answer, however slow its thread is to stop. No build is started twice.
- Idle workers get no new trials while another is due to report or is being stopped.
- Build numbers and weights are below 2^56, and there are at most 256 workers. A hunt whose effort
  adds up to over 36,000 years is refused, since its times can't be counted.
- A series is refused at its first bad line, without waiting for the input to end.
- Ctrl-C ends the hunt with no report.
