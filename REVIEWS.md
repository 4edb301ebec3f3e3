# Reviews

## 2027-01-07, at 8b3847f
One small bug, and no wrong verdict or panic.

**Tried,** on the built program:
- 170,000 random hunts on the virtual clock, with gaps, weights, unusable and flaky builds, right
  and wrong windows, and `--confirm` under both kinds of trust. A separate script checked their
  timelines, culprits and exit codes against rules 1 to 5, 7, 10 and 11 of NOTES.md.
- 22,000 such hunts on threads, comparing the verdict with the virtual clock's wherever there's just
  one right answer, and 42,000 races between an answer and the cancellation of hour-long trials.
- 24,000 series, over half with a damaged line, through both the fast and the ordinary reader.
- Odd values of `--good`, `--bad` and `--speed`, and the largest numbers, weights and costs.
- A file that's linked, doubled, cut short or shrinking, the hunter's own report as input, and
  closed or full streams.
- Five million lines, and 100,000 unusable or flaky builds with and without a window.
- One worker's average wait against the best strategy, on 1,400 small series: 6% longer at worst.

### Bug: a bad line isn't refused while the input stays open
    (printf '1 pass 5m\n2 oops 5m\n'; sleep 60) | tmp/main --instant

**Right answer:** exit 2 at once, with `line 2: expected pass, fail, unusable or skip`. NOTES.md says
"A series is refused at its first bad line, without waiting for the input to end", and README.md says
that a bad line is refused promptly.

**What it did:** it was still waiting after 60 s, with no message. The refusal only comes once the
input ends or enough further text arrives: here seven more lines weren't enough, and eight were. The
same happens when the lines are typed at a terminal, or with 500 good lines before the bad one.

### For the owner to decide
These follow README.md and NOTES.md, but could hurt.

1. **If the build that you name proves unusable, an old breakage can be blamed.** With
   `--instant --good 300 --bad 400`, this gives "Culprit: build 101 failed, and build 100 passed",
   exit 0 and no warning, though that breakage was mended before the good build:

       1-100 pass 5m
       101-280 fail 5m
       281-299 pass 5m
       300 unusable 5m
       301-400 fail 5m

   With `300 skip`, it gives "one of 300 to 301", in half the time. `--bad` has the same trouble.
   With `--instant --good 100 --bad 200`, the lines `1-199 pass 5m`, `200 unusable 5m`,
   `201-220 fail 5m` and `221-1000 pass 5m` give "no trial failed, and the last build, 1000, passed".
   Should the hunt try the builds next to an unusable edge first?
2. **The report doesn't say when a trial disagreed with `--good` or `--bad`,** which is an open
   question in NOTES.md. It can hide a wrong answer. With `--instant --bad 50 --confirm 3`, the lines
   `1-49 pass 5m`, `50 pass,fail 5m` and `51-100 fail 5m` blame and confirm 51, with exit 0. You saw
   50 fail and the hunter saw it pass, so you needed `--trust fail`, but nothing tells you that.
3. **Weight 0 around an unusable run can make the wait a hundred times as long.** With `--instant`,
   this takes 42h5m, since 1,999 of the 2,000 unusable builds are tried. With 1 in place of each 0 it
   takes 25m, and with the unusable builds then weighted a million, 1h10m. README.md's worst wait is
   38% over the best. Should a long streak of unusable trials outweigh a weight of 0?

       1-1000 pass 5m 0
       1001-3000 unusable 5m
       3001-4000 pass 5m 0
       4001-5000 fail 5m 0
