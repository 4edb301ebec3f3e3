# Speculative Breakage Hunter
Suppose that a slow test broke somewhere among thousands of numbered builds. `hunter` finds the first
bad build, the *culprit*, while keeping your wait short. It tests several builds at once, and cancels
a test as soon as another's answer makes it pointless.

The builds are simulated, so it runs no real tests. You give it a *series*, which is a text file that
says how long each build takes to test, and what the result will be.

## Running a hunt
examples/nightly.txt is a series of 4,000 builds, which breaks at build 3141. From the top of this
project, build the program and hunt through that series:

    stet build -o tmp/hunter
    tmp/hunter --instant examples/nightly.txt

```text
Culprit: build 3141 failed, and build 3140 passed.
Waited: 26m0s, with 4 workers.
Wasted: 47m40s of 1h39m0s of effort (48%).

           trials  effort
useful         10  51m20s
redundant       2   12m0s
canceled        7  25m40s
unusable       10   10m0s
```

A *trial* is one run of the test on one build, and each *worker* runs one trial at a time. The
*suspects* are the builds that could still be the culprit. They lie together in the *range*, which
runs from just after the last pass up to the earliest failure. Each answer narrows the range, and the
trials that fall outside it are canceled. A culprit is only named if it failed and the build before
it passed. Otherwise, the report gives the narrowest range that the results support.

*Effort* is the time of all the trials added up, and all but the useful trials count as wasted. A
trial is *redundant* if it gave an answer, but one that was due no later said more. It's *unusable*
if its build turned out to be one that can't be tested.

If a build passed although an earlier one failed, the report tells you of that *contradiction*. Such
a pass is counted as useful, and makes no other trial redundant.

| Option | What it does |
|-|-|
| `--instant` | It runs the hunt on a virtual clock, which takes no time and gives exact times. Without it, the workers are threads, and each trial takes its full time. |
| `--speed N` | It makes the threads' trials N times as fast. With `--speed 1000` in place of `--instant`, the hunt above takes under two seconds. |
| `--workers N` | It sets the number of workers, from 1 to 256. There are four by default. |
| `--timeline` | It lists every trial after the report. |
| `--good B`, `--bad B` | They start the hunt from [builds that you know](#when-you-know-a-good-or-a-bad-build). |
| `--confirm N`, `--trust RESULT` | They guard against [a flaky test](#when-the-test-is-flaky). |

| Exit code | What it means |
|-|-|
| 0 | A culprit is named. |
| 1 | There's only a range, or nothing failed. |
| 2 | The series or the options were refused. |
| 3 | The report couldn't be written. |
| 4 | Results contradict each other. The report still gives the culprit or the range. |
| 102 | Memory or file descriptors ran out, as they do with 64 workers under `ulimit -n 64`. |

## Writing a series
The series comes from a file, or else from standard input. Each line describes one build, or a
*stretch* of builds that are alike:

```text
# builds   result     cost  weight
1000-1899  pass       4m
1900-1949  skip             0       # the artifacts were deleted
1950       unusable   1m            # the test won't start
2000-2040  pass       7m    20      # a suspicious rewrite
2041-2999  fail       5m
```

- The build numbers have to rise, and may have gaps. The build before 2000 here is 1950.
- The result is `pass`, `fail`, `unusable` or `skip`. The hunter knows from the start which builds
  to `skip`, but only learns the other results by testing.
- The cost is how long a trial takes, such as `250ms`, `90s` or `1h30m`. A build to `skip` has none.
- The weight says how strongly you suspect each of the line's builds, and is 1 if you leave it out.
  A build of weight 0 is suspected last, but can still be named.

A flaky build's result is a list of `pass` and `fail`, as in `7-9 fail,pass 5m`. Each build's answers
follow the list in order, and then keep to its last word. The hunter can't see the list.

`#` starts a comment, and a UTF-8 byte-order mark is ignored at the very start. A series is refused
at its first bad line, without waiting for the input to end.

## When you know a good or a bad build
`--good B` and `--bad B` start the hunt on your *window*, which is the builds after the good one and
before the bad one. With only one of them, the window runs to that end of the series. Each has to be
a build of the series, and the good one has to come first. They work with all the other options.

    tmp/hunter --instant --good 3000 --bad 3200 examples/nightly.txt

```text
Culprit: build 3141 failed, and build 3140 passed.
Waited: 21m0s, with 4 workers.
Wasted: 38m0s of 1h18m0s of effort (49%).

           trials  effort
useful          6   40m0s
redundant       4   24m0s
canceled        4   14m0s
unusable        0      0s
```

No trial starts outside the window while a build in it could still narrow the range, even if workers
are idle. But the report rests on results alone. So if the range still reaches past the window after
that, the window's *edge* on that side is tested too. That's the build that you named, or the nearest
beyond it if yours is one to `skip`. If you were right, that one trial settles it. If the edge is
unusable, every free worker gets the nearest untried builds beyond it. The hunt only takes the whole
range once a result disagrees with you.

A wrong `--good` or `--bad` isn't a contradiction, but it costs time. That's usually one trial more
than the window and a plain hunt take.

## When the test is flaky
One false result sends a hunt astray. In examples/flaky.txt, builds 1598 to 1601 fail the first time
that they're tested, so a plain hunt blames 1598. `--confirm N`, from 2 to 100, finds the real culprit:

    tmp/hunter --instant --confirm 3 examples/flaky.txt

```text
Culprit: build 1700 failed, and build 1699 passed.
Flaky: 1599 both passed and failed.
Confirmed: build 1700 failed 3 times.
Waited: 38m0s, with 4 workers.
Wasted: 1h18m0s of 1h52m0s of effort (70%).

           trials   effort
useful          7    34m0s
redundant      17  1h18m0s
canceled        0       0s
unusable        0       0s
```

`--trust` says which result is never wrong. The end of the range that rests on the other result is
the *doubted build*.

| `--trust` | Is for | A build that gave both counts as | The doubted build is |
|-|-|-|-|
| `pass`, the default | a test that sometimes fails wrongly | passed | the earliest failure |
| `fail` | a bug that only sometimes shows | failed | the last pass before any failure |

The doubted build, and no other, is tested again until it has given its result N times in all. Each
of those trials is a *repeat*. If one gives the trusted result, the earlier answers are *overturned*,
the range reopens, and the hunt goes on. The verdict, contradictions and exit code go by what each
build counts as. An overturned answer is redundant, and makes no other redundant.

A repeat usually takes a worker that has nothing else to try, though in a window a slow one waits if
it could keep a worker from the builds outside. It goes ahead of other work if a later build's pass
contradicts the doubted build.

Once 16 builds have been overturned, the test is taken to be often wrong. From then on, the doubted
build is *shaky* until it has given as many answers as any flaky build did. Meanwhile it's repeated
and nothing else starts, even if workers are idle. So the wait grows with the logarithm of the series.

## Limits and warnings
- **Only give a weight of 0 to builds that you're sure of.** If a run of unusable builds has any
  weight and the builds around it have none, nearly all of the run is tried first. With 2,000
  unusable builds of 5m, that's 42 hours, where a weight of 1 in place of the 0 gives 25 minutes.
- **A wrong `--good` or `--bad` in an unusable run can cost days.** The rest of the run on that side
  is tried build by build, before any result can disagree. With 2,000 such builds of 5m and four
  workers, that's 42 hours, where a hunt without the option may take under one.
- **Another breakage can be blamed if it's just beyond an unusable edge.** That happens if it's so
  near that one of the workers which go beyond the edge lands on it.
- **A rare bug is slow to confirm.** With `--confirm 100 --trust fail`, one that shows a tenth of the
  time takes about two days to find among 5,000 builds of 5m. Wrong answers are overturned one at a
  time, so dozens of workers can be slower than four.
- **Under `--trust fail`, a wrong pass after the earliest failure stays a contradiction,** since only
  the doubted build is tested again.
- **Usable builds inside an unusable run can take long to find.** Weights help if the heavy builds
  lie together and hold nearly all of the range's weight. Even then the hunter may try them all, and
  a few hundred light ones. In an unusable run of 5,000 builds of 5m, four usable ones among 84 of
  weight 1000 are found within three hours. With weights of 10, the wait can be ten hours.
- **The choice of builds is a heuristic.** Where costs differ by thousands of times, the hunter has
  been seen to wait 38% longer than the best strategy.
- **Times on threads aren't exact.** They're the time that really passed, times the speed, so any
  delay in waking a thread is multiplied too.
- **A hunt never gives up by itself,** however many builds are unusable or flaky. Ctrl-C ends it with
  no report.
- **Build numbers and weights have to be below 2^56.** A hunt whose effort adds up to over 36,000
  years is refused, since its times can't be counted.

## How it chooses builds
Free workers get builds at even shares of the suspects' weight, around the running trials. Each
choice is then moved to where it should give the most information per second, which favors cheap
builds and keeps away from ones near an unusable build. A branch-and-bound search finds that place.

Between two unusable builds, nearness goes by weight if the builds there are *heavy*, which means
that they weigh over twice the range's average. So a few heavy builds are searched much as if they
were the whole range.

## Speed
A hunt over 20,000 lines takes 1 to 2 ms on the virtual clock, about half of it to start the process,
and 2.3 MB. Five million lines take under 0.1 s and 32 MB. On threads, nearly all the time goes to the
trials themselves. `bench/load.py tmp/hunter` times a typical load, or compares several builds of the
program on it.

- Lines for one build each, with single spaces and no comment, are read over ten times as fast
  as others. Their build numbers may have 7 digits, and their weights 3.
- A breakage inside a run of unusable builds is the slow case, since they all have to be tried.
  Planning for 5,000 of those takes 0.02 s, and for 100,000 it takes 0.9 s, or 5 s with 256 workers.
  Beyond that the time grows with the square of their number, so a million take a minute.
  Walking out from an unusable `--good` or `--bad` build through a million takes under a second.

## What's proved, and what's only tested
In short, it's proved that the verdict follows from the results, and that no trial is canceled while
it's inside the range. That a hunt ends, and ends soon, is only tested. `stet prove --list-claims`
lists the claims themselves, and `stet test --scripts` runs the tests.

**These are proved of a hunt,** for any results in any order. Here a build that gave both results
counts as having given only the trusted one. N is the number given to `--confirm`, or 1 without it.
- A named culprit failed, its predecessor passed, and no earlier build failed.
- Otherwise the range runs from the last pass before the earliest failure up to that failure. If the
  builds really pass up to some point and fail from there, that point is never ruled out.
- The verdict rests on just the results of the trials that weren't canceled, unusable ones included.
- No trial is canceled while an answer is due. Once those answers are in, a trial is canceled exactly
  when it's outside the range and not on the doubted build. That its thread then stops is only tested.
- Unless an answer is overturned, no canceled trial's build comes back into the range.
- When a hunt ends, the doubted build has given its result just N times, and never the other.
- The flaky builds are exactly those that gave both results.
- The contradictions are exactly the passes that an earlier build's failure conflicts with.
- The report begins with the numbers of the culprit and its predecessor, or else with "No culprit".
  It has a line for any contradiction and one for any flaky builds.
- The choice among exit codes 0, 1 and 4 follows the table of exit codes.
- The trials of the earliest failure, the last pass before it and any contradictions are classed as
  useful, unless their answers were overturned.

**These are proved on the virtual clock alone.**
- Each trial gets the next outcome on its own build's line, and a canceled one uses up none.
- If the builds are really good up to some point and bad from there, a trusted result is never wrong,
  and no build gives N wrong answers in a row, that point is never ruled out.

**These are proved of the series.**
- Once a line has been read, its builds keep their own numbers, outcomes and cost. The hunter is right
  about the lowest cost in any span of builds, and about whether they're all ones to `skip`.
- If `--good` and `--bad` are accepted, the window's ends are the builds with just those numbers.
- Given a piece of a pipe's text, the parser leaves no whole line of it for later.
- The *fast reader*, which takes the simple lines described under Speed, splits its text at just the
  newlines. A line that it reads gets the number and the outcome that the line begins with.

**These are checked as it runs,** so that a mistake in choosing builds stops the hunter instead of
misleading you.
- Whenever a trial starts, its build is either inside the range and has never passed or failed, or is
  the doubted build and isn't yet confirmed. So no build is tested again once it has given the trusted
  result or N answers.
- No build is tested twice at once. Whenever a trial starts, no other worker has its build, even for
  a canceled trial that has yet to stop.
- Whenever a trial starts outside the window, every build that's in both the window and the range has
  been found unusable, or is one to `skip`. It's proved that no trial starts without that check.
- When a hunt ends, every build that could have narrowed the range has been tried and found unusable,
  or is one to `skip`. It's proved that this check is exact, and that no report is made without it.

**These are only tested.**
- The rest of reading is right. That covers the fast reader's costs and weights, all of every other
  line, the sums of the weights, and that each line is read once and in order.
- A file that shrinks is refused, and so is a bad line as soon as its newline comes.
- The code that reads a series and the code that chooses builds, which are tuned for speed, give
  exactly the answers of the plain versions in src/plain_series.tests and src/plain_planner.tests.
- A hunt ends, and none of the checks above ever stops it.
- `--good` and `--bad` accept every build of the series, and have to be in order.
- The right builds are chosen in the window, and those beyond it start nearest first.
- A repeat starts, or holds back other trials, when it should. Without `--confirm`, no build is
  started twice.
- If every build is steady and none passes after one that fails, confirming adds at most N − 1
  trials of the final doubted build to the wait on the virtual clock.
- Threads run the trials that they're given, report their own builds' outcomes and stop promptly.
- The rest of the report is right. That covers the numbers of a range, a contradiction and the flaky
  builds, the line that confirms, the sums of effort, and which other trials are redundant.
- The command passes on its options, prints the report and exits with the code that was chosen.
- The waits are short, within the limits given above. With equal costs and weights, the series that
  were tried took the fewest rounds of trials that can be promised. With costs that differ by up to
  20 times, one worker came within 10% of the best possible strategy.

The tests make up hunts with gaps, stretches and flaky builds, and audit them against NOTES.md, with
and without `--confirm` and a window, right or wrong. They do so on the virtual clock, on threads in
many orders, and with workers that report late. Another test runs the whole command on them, and
works out its report and exit code from its timeline.

## Finding your way in the code
NOTES.md has the rules that a change must keep. In src/, a module's tests are in the .tests file of
the same name.

| Subject | Modules |
|-|-|
| The options and exit codes | main |
| Reading and storing a series | input, scenario, batch, series, costs, minima, weights |
| The results, and what follows from them | evidence, ascending |
| Starting, ending and canceling trials | hunt, dealer, roster |
| Choosing builds | planner, search, suspicion |
| Runs of unusable builds, and heavy builds | openings |
| `--good` and `--bad` | window |
| `--confirm` | repeats |
| The virtual clock and threads | instant, threads |
| The report | report |

The other .tests files hold helpers. samples makes up series, and setup makes up options. audit,
printout, plain_series and plain_planner work out the right answers in their own way. Keep them apart
from the code that they check, even where they look like copies of it, or one slip would change both.
