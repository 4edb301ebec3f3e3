# Speculative Breakage Hunter
`hunter` finds the first bad build in a simulated series. Its worker threads test the builds that
best divide the remaining doubt, and each answer cancels the trials that it makes pointless.

    stet build -o tmp/hunter
    tmp/hunter --speed 1000 examples/nightly.txt    # on threads, in under two seconds
    tmp/hunter --instant examples/nightly.txt       # on a virtual clock, with exact times

```text
Culprit: build 3141 failed, and build 3140 passed.
Waited: 26m0s, with 4 workers.
Wasted: 47m40s of 1h39m0s of effort (48%).

           trials  effort
useful         10  51m20s
redundant       2   12m0s
canceled        7  25m40s
unusable       10   10m0s
```
A trial is *redundant* if it gave an answer, but one that was due no later said more. A pass that's
reported as a contradiction is useful, and makes no other redundant. `--workers N` changes the four
workers, and `--timeline` lists every trial. Threads report the time that really passed, times the
speed, so any delay in waking a thread is multiplied too.

| Exit code | Meaning |
|-|-|
| 0 | A culprit is named |
| 1 | There's only a range, or nothing failed |
| 2 | Bad input or options |
| 3 | The report couldn't be written |
| 4 | Results contradict each other. The report still gives the culprit or the range |

## The series
It comes from a file or standard input, with a line for each build or range of builds, in rising
order. `#` starts a comment. A UTF-8 byte-order mark is ignored at the very start.

    BUILDS pass|fail|unusable COST [WEIGHT]     3100-3140 pass 7m 20
    BUILDS skip [WEIGHT]                        1900-1949 skip 0

The cost is how long the test takes. The weight, 1 by default, is how strongly each of those builds
is suspected. The hunter sees the costs, the weights and which builds to `skip`. It only learns that
a build passes, fails or is `unusable` by testing it.

A flaky build's result is a list of `pass` and `fail`, as in `7-9 fail,pass 5m`. Each build's answers
follow the list in order, and its last word repeats. The hunter can't see the list.

## When you know a good or a bad build
`--good B` and `--bad B` start the hunt on your *window*: the builds after the good one and before
the bad one. With only one of them, the window runs to that end of the series. Each has to be a build
of the series, and the good one has to come first. They work on both clocks, and with `--confirm`.

    tmp/hunter --instant --good 3000 --bad 3200 examples/nightly.txt

```text
Culprit: build 3141 failed, and build 3140 passed.
Waited: 21m0s, with 4 workers.
Wasted: 38m0s of 1h18m0s of effort (49%).

           trials  effort
useful          6   40m0s
redundant       4   24m0s
canceled        4   14m0s
unusable        0      0s
```
No trial starts outside the window while a build in it could still narrow the range, even if workers
are idle. But the report rests on results alone. So if the range still reaches past the window after
that, the window's *edge* on that side is tested too. That's the build that you named, or the nearest
beyond it if yours is one to `skip`. If you were right, that one trial settles it. If the edge is
unusable, every free worker gets the nearest untried builds beyond it. The hunt only takes the whole
range once a result disagrees with you. So another breakage is left alone, unless it's so near that
one of those workers lands on it.

A wrong `--good` or `--bad` costs time, and isn't a contradiction. That's usually one trial more than
the window and a plain hunt take. But if the build that you name is in an unusable run, the rest of
the run on that side is tried build by build, before any result can disagree. With 2,000 such builds
of 5m and four workers, that's 42 hours, where a hunt without the option may take under one.

## When the test is flaky
One false result sends a hunt astray. In examples/flaky.txt, builds 1598 to 1601 fail the first time
that they're tested, so a plain hunt blames 1598. `--confirm N`, from 2 to 100, finds the real culprit:

    tmp/hunter --instant --confirm 3 examples/flaky.txt

```text
Culprit: build 1700 failed, and build 1699 passed.
Flaky: 1599 both passed and failed.
Confirmed: build 1700 failed 3 times.
Waited: 38m0s, with 4 workers.
Wasted: 1h18m0s of 1h52m0s of effort (70%).

           trials   effort
useful          7    34m0s
redundant      17  1h18m0s
canceled        0       0s
unusable        0       0s
```

| `--trust` | Is for | A build that gave both counts as | The *doubted build* is |
|-|-|-|-|
| `pass`, the default | a test that sometimes fails wrongly | passed | the earliest failure |
| `fail` | a bug that only sometimes shows | failed | the last pass before any failure |

The doubted build is tested again until it has given its result N times in all, or is *overturned* by
giving the other. The range then reopens, and the hunt goes on. A repeat takes a worker that has
nothing else to try, but goes ahead of other work if a later build's pass contradicts it. An
overturned answer is redundant, and makes no other redundant. In a window, a slow repeat also waits
if it could keep a worker from the builds outside.

Once 16 builds have been overturned, the test is taken to be often wrong. From then on, the doubted
build is *shaky* until it has given as many answers as any flaky build did. Meanwhile it's repeated
and nothing else starts, even if workers are idle. So the wait grows with the logarithm of the series.
With `--confirm 100 --trust fail`, a bug that shows a tenth of the time takes about two days to find
among 5,000 builds of 5m. Wrong answers are overturned one at a time, so dozens of workers can be
slower than four.

The verdict, contradictions and exit code go by what each build counts as. No other build is tested
again, so under `--trust fail`, a wrong pass after the earliest failure stays a contradiction.

## How it chooses
Free workers get builds at even shares of the suspects' weight, around the running trials. Each
choice is then moved to where it should give the most information per second, which favors cheap
builds and keeps away from ones near an unusable build. A branch-and-bound search finds that place.

Between two unusable builds, nearness goes by weight if the builds there weigh over twice the range's
average. So a few heavy builds are searched much as if they were the whole range. In an unusable run
of 5,000 builds of 5m, four usable ones among 84 of weight 1000 are found within three hours.

The hunter can't know where an unusable run ends, so that rule has a limit. It's for heavy builds that
lie together and hold nearly all of the range's weight. Even then it may try them all, and a few
hundred light ones. With weights of 10 in that example, the wait can be ten hours.

**Builds of weight 0 are suspected last, which can take days beside an unusable run.** If the run has
any weight and the builds around it have none, nearly all of it is tried first. With 2,000 unusable
builds of 5m, that's 42 hours, where a weight of 1 in place of the 0 gives 25 minutes. So only give 0
to builds that you're sure of.

## Speed
A hunt over 20,000 lines takes 1 to 2 ms on the virtual clock, about half of it to start the process,
and 2.3 MB. Five million lines take under 0.1 s and 32 MB. On threads, nearly all the time goes to the
trials themselves. `bench/load.py tmp/hunter` times a typical load, or compares several builds on it.

- Lines for one build each, with single spaces and no comment, are read over ten times as fast
  as others. Their build numbers may have 7 digits, and their weights 3.
- A breakage inside a run of unusable builds is the slow case, since they all have to be tried.
  Planning for 5,000 of those takes 0.02 s, and for 100,000 it takes 0.9 s, or 5 s with 256 workers.
  Beyond that the time grows with the square of their number, so a million take a minute.
  Walking out from an unusable `--good` or `--bad` build through a million takes under a second.

## What's proved, and what isn't
`stet prove --list-claims` lists the claims themselves.

**Proved of a hunt,** for any results in any order. Here a build that gave both results counts as
having given only the trusted one. N is the number given to `--confirm`, or 1 without it.
- A named culprit failed, its predecessor passed, and no earlier build failed.
- Otherwise the range runs from the last pass before the earliest failure up to that failure. If the
  builds really pass up to some point and fail from there, that point is never ruled out.
- The verdict rests on just the results of the trials that weren't canceled, unusable ones included.
- No trial is canceled while an answer is due. Once those answers are in, a trial is canceled exactly
  when it's outside the range and not on the doubted build. That its thread then stops is only tested.
- Unless an answer is overturned, no canceled trial's build comes back into the range.
- When a hunt ends, the doubted build has given its result just N times, and never the other.
- The flaky builds are exactly those that gave both results.
- The contradictions are exactly the passes that an earlier build's failure conflicts with.
- The report begins with the numbers of the culprit and its predecessor, or else with "No culprit".
  It has a line for any contradiction and one for any flaky builds.
- The choice among exit codes 0, 1 and 4 follows the table of exit codes.
- The trials of the earliest failure, the last pass before it and any contradictions are classed as
  useful, unless their answers were overturned.

**Proved on the virtual clock alone:**
- Each trial gets the next outcome on its own build's line, and a canceled one uses up none.
- If the builds are really good up to some point and bad from there, a trusted result is never wrong,
  and no build gives N wrong answers in a row, that point is never ruled out.

**Proved of the series:**
- Once a line has been read, its builds keep their own numbers, outcomes and cost. The hunter is right
  about the lowest cost in any span of builds, and about whether they're all ones to `skip`.
- If `--good` and `--bad` are accepted, the window's ends are the builds with just those numbers.
- Given a piece of a pipe's text, the parser leaves no whole line of it for later.
- The *fast reader*, which takes the simple lines described under Speed, splits its text at just the
  newlines. A line that it reads gets the number and the outcome that the line begins with.

**Checked as it runs,** so a mistake by the planner stops the hunter instead of misleading you:
- Whenever a trial starts, its build is either inside the range and has never passed or failed, or is
  the doubted build and isn't yet confirmed. So no build is tested again once it has given the trusted
  result or N answers.
- No build is tested twice at once. Whenever a trial starts, no other worker has its build, even for
  a canceled trial that has yet to stop.
- Whenever a trial starts outside the window, every build that's in both the window and the range has
  been found unusable, or is one to `skip`. It's proved that no trial starts without that check.
- When a hunt ends, every build that could have narrowed the range has been tried and found unusable,
  or is one to `skip`. It's proved that this check is exact, and that no report is made without it.

**Only tested:**
- The rest of reading: the fast reader's costs and weights, all of every other line, that each line
  is read once and in order, and the sums of the weights.
- That a file which shrinks is refused, and so is a bad line as soon as its newline comes.
- That the reader and the planner, which are tuned for speed, give exactly the answers of the plain
  ones in src/plain_series.tests and src/plain_planner.tests.
- That a hunt ends, and that none of the checks above ever stops it.
- That `--good` and `--bad` accept every build of the series, and have to be in order.
- Which builds are chosen in the window, and that those beyond it start nearest first.
- When a repeat starts or holds back other trials, and that without `--confirm` no build is started
  twice.
- That if every build is steady and none passes after one that fails, confirming adds at most N − 1
  trials of the final doubted build to the wait on the virtual clock.
- That threads obey their jobs, report their own builds' outcomes and stop promptly.
- The rest of the report, including the numbers of a range, a contradiction and the flaky builds, the
  line that confirms, the sums of effort, and which other trials are redundant.
- That the command passes on its options, prints the report and exits with the code that was chosen.

Generated hunts, with gaps, ranges and flaky builds, are audited with and without `--confirm` and a
window, right or wrong: on the virtual clock, on threads in many orders, and with workers that report
late. Another test runs the whole command on them, and works out its report and exit code from its
timeline.

Short waits are only tested too, and the planner is a heuristic. On the series tried, it takes the
fewest rounds that can be promised when costs and weights are equal. With costs that differ by up to
20 times, one worker is within 10% of the best possible strategy. Where they differ by thousands of
times, it has been seen to wait 38% longer than the best.
