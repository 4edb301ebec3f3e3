# Reviews

## 2027-01-07, at 8b3847f
One small bug, and no wrong verdict or panic.

**Tried,** on the built program:
- 170,000 random hunts on the virtual clock, with gaps, weights, unusable and flaky builds, right
  and wrong windows, and `--confirm` under both kinds of trust. A separate script checked their
  timelines, culprits and exit codes against rules 1 to 5, 7, 10 and 11 of NOTES.md.
- 22,000 such hunts on threads, comparing the verdict with the virtual clock's wherever there's just
  one right answer, and 42,000 races between an answer and the cancellation of hour-long trials.
- 24,000 series, over half with a damaged line, through both the fast and the ordinary reader.
- Odd values of `--good`, `--bad` and `--speed`, and the largest numbers, weights and costs.
- A file that's linked, doubled, cut short or shrinking, the hunter's own report as input, and
  closed or full streams.
- Five million lines, and 100,000 unusable or flaky builds with and without a window.
- One worker's average wait against the best strategy, on 1,400 small series: 6% longer at worst.

### Bug: a bad line isn't refused while the input stays open
    (printf '1 pass 5m\n2 oops 5m\n'; sleep 60) | tmp/main --instant

**Right answer:** exit 2 at once, with `line 2: expected pass, fail, unusable or skip`. NOTES.md says
"A series is refused at its first bad line, without waiting for the input to end", and README.md says
that a bad line is refused promptly.

**What it did:** it was still waiting after 60 s, with no message. The refusal only comes once the
input ends or enough further text arrives: here seven more lines weren't enough, and eight were. The
same happens when the lines are typed at a terminal, or with 500 good lines before the bad one.

### For the owner to decide
These follow README.md and NOTES.md, but could hurt.

1. **If the build that you name proves unusable, an old breakage can be blamed.** With
   `--instant --good 300 --bad 400`, this gives "Culprit: build 101 failed, and build 100 passed",
   exit 0 and no warning, though that breakage was mended before the good build:

       1-100 pass 5m
       101-280 fail 5m
       281-299 pass 5m
       300 unusable 5m
       301-400 fail 5m

   With `300 skip`, it gives "one of 300 to 301", in half the time. `--bad` has the same trouble.
   With `--instant --good 100 --bad 200`, the lines `1-199 pass 5m`, `200 unusable 5m`,
   `201-220 fail 5m` and `221-1000 pass 5m` give "no trial failed, and the last build, 1000, passed".
   Should the hunt try the builds next to an unusable edge first?
2. **The report doesn't say when a trial disagreed with `--good` or `--bad`,** which is an open
   question in NOTES.md. It can hide a wrong answer. With `--instant --bad 50 --confirm 3`, the lines
   `1-49 pass 5m`, `50 pass,fail 5m` and `51-100 fail 5m` blame and confirm 51, with exit 0. You saw
   50 fail and the hunter saw it pass, so you needed `--trust fail`, but nothing tells you that.
3. **Weight 0 around an unusable run can make the wait a hundred times as long.** With `--instant`,
   this takes 42h5m, since 1,999 of the 2,000 unusable builds are tried. With 1 in place of each 0 it
   takes 25m, and with the unusable builds then weighted a million, 1h10m. README.md's worst wait is
   38% over the best. Should a long streak of unusable trials outweigh a weight of 0?

       1-1000 pass 5m 0
       1001-3000 unusable 5m
       3001-4000 pass 5m 0
       4001-5000 fail 5m 0

## 2027-01-07, at 9b7909d
One bug, a wait of 32 hours where under two would do, and no wrong verdict or panic. The last review's
bug is still there.

**Tried,** on the built program:
- The waits of 1, 2, 4 and 8 workers on 11,600 series that mix stretches of different costs and
  weights with unusable and skipped runs, and 4,000 more with heavy builds inside an unusable run.
- The most rounds that equal costs take, against the fewest that can be promised, for 1 to 256 workers.
- 280 hunts over 5,000 builds that are flaky at random, 5% to 90% of the time, under both kinds of trust.
- The table of effort, the waste, and the lists of flaky builds and contradictions of 30,000 hunts,
  each worked out afresh from its timeline by a separate script.
- Standard input that's partly read, closed or a folder, named pipes, `/dev/stdin`, a byte-order mark,
  CR and CR LF, and 28 ways to write a cost.
- Up to 256 threads on one core, with few file descriptors, stopped and resumed, and canceling trials
  that would take centuries.

### Bug: heavily suspected builds are left for a day once their neighbors prove unusable
With `tmp/main --instant`, and likewise on threads:

    1-10 pass 5m
    11-4000 unusable 5m
    4001-4040 unusable 5m 1000000
    4041-4042 pass 5m 1000000
    4043-4044 fail 5m 1000000
    4045-4084 unusable 5m 1000000
    4085-5000 unusable 5m
    5001-5010 fail 5m

**Right answer:** build 4043, within about 1h45m. Builds 4001 to 4084 hold 99.99% of the weight, and
four workers can try every one of them in that time. SPEC.md has the workers test "the points that
best divide the remaining doubt", and says that the wait must be short, as does rule 6 of NOTES.md.
With `--good 4000 --bad 4085`, the hunter itself takes 35m.

**What it did:** it named 4043 after 32h30m and 1,560 trials, of which 1,522 were on builds of
weight 1. From 20m to 9h40m it tested no heavy build at all, though 70 of the 84 were untried.

It isn't one unlucky series. With 1000 in place of each million, the wait is the same. With the four
usable builds moved to each of their 81 places among the heavy ones, it averages 7h52m, where the
window averages 29m. With them at 4051 to 4054 and weights of a billion, it's 32h35m.

### For the owner to decide
1. **`--confirm` can take weeks when the test is often wrong.** With
   `--instant --confirm 2 --trust fail`, the lines `1-1000 pass 5m` and `1001-5000 pass,fail 5m` take
   260h25m, since the hunt walks down from the last build, overturning one pass at a time. Confirming
   each step of a plain bisection would take about two hours, with one worker. Under `--trust pass`,
   `1-4000 fail,pass 5m` and `4001-5000 fail 5m` take 385h50m. A bug that shows at random does it too.
   On 5,000 builds of 5m, one that shows 30% of the time averaged 50 hours with `--confirm 30`, and one
   that shows 10% of the time averaged 33 days with `--confirm 100`. This follows the rules for
   repeats in NOTES.md, but README.md gives only the planning time, of seconds. Should a repeat go
   ahead of other work once a build has proved flaky?
2. **Under `--trust fail`, exit 4 is the usual result for the very bug that it's meant for.** You've
   settled that a wrong pass stays a contradiction, but may not know how often that happens. It ended
   21 of 40 hunts for a bug that shows 90% of the time, and 39 of 40 for one that shows half the time,
   though all 80 named the right build. The first series above lists 1,501 builds on its
   "Contradiction" line.
3. **A series that begins with a byte-order mark is refused, for a reason that can't be seen.** Some
   Windows editors write one. `printf '\357\273\2771-10 pass 5m\n' | tmp/main --instant` says "line 1:
   expected a build such as 7, or a range such as 7-20". Should the mark be skipped, as CR is?
