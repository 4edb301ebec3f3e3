# Notes

## Open questions
- **Does the hunter know which builds are unusable?** The spec doesn't say, so a series can have
  both kinds. A `skip` build is known in advance and never tested. An `unusable` one is only found
  out by paying for its trial.
- **What is the range when results contradict each other?** No build then fits them all. The job is
  to find the *first* bad build, so the earliest failure is trusted, passes after it are reported as
  contradictions, and the hunt goes on below it.
- **Are the ends of the series taken on trust?** No. A culprit has to be seen to fail, and its
  predecessor to pass, so the first and last builds are tested like any other when that's needed.

## Rules that must always hold
1. The build that I'm told to blame failed its test, and the build just before it passed.
2. If no build is blamed, I get the narrowest range that the results support, and no build in it
   was left untested that could have narrowed it.
3. A trial is canceled as soon as it falls outside that range, and never while it's inside.
4. If a build passed after an earlier one failed, I'm told.
5. No build is tested twice at once.
6. I don't wait much longer than I have to.
