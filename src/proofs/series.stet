// Why a series' lists of exceptions give the same answers as a list of all its builds.
part of series

// Each build's number counts on from the last jump that's no later.
spec fn jumps_fit(jumps: [Jump], builds: [Build]) -> Bool {
  (if jumps.is_empty() { builds.is_empty() } else { jumps[0].build == 0 })
    and every at, jump in jumps {
      jump.build < builds.size and every build in 0..builds.size {
        if jump.build <= build and (at == jumps.size - 1 or build < jumps[at + 1].build) {
          builds[build].number == jump.number + (build - jump.build)
        }
      }
    }
}

// Each build's stretch counts on from the last long stretch that starts no later, or else from 0.
spec fn long_stretches_fit(long_stretches: [LongStretch], builds: [Build]) -> Bool {
  (every build in 0..builds.size {
    if long_stretches.is_empty() or build < long_stretches[0].first {
      builds[build].stretch == build
    }
  })
    and every at, long in long_stretches {
      long.first < builds.size and every build in 0..builds.size {
        if long.first <= build
            and (at == long_stretches.size - 1 or build < long_stretches[at + 1].first) {
          builds[build].stretch == long.stretch + max(build - long.last, 0)
        }
      }
    }
}

proof fn singles_follow_on(before: [Stretch], added: [Stretch], first_number: Int) {
  require every at, stretch in added {
    stretch.first_number == stretch.last_number == first_number + at
  }

  decreases added.size
  claim builds_of(before + added)
    == builds_of(before) + range_list(0, added.size)
      .map(at => Build { number: first_number + at, stretch: before.size + at })

  if not added.is_empty() {
    singles_follow_on(before, added[..added.size - 1], first_number)
  }
}

// Each build is in the same stretch as the one before it, or in the next.
proof fn no_stretch_is_skipped(stretches: [Stretch]) {
  spec builds = builds_of(stretches)
  claim (builds.last()?.stretch else -1) == stretches.size - 1
  claim every at in 1..builds.size { 0 <= builds[at].stretch - builds[at - 1].stretch <= 1 }

  if not stretches.is_empty() { no_stretch_is_skipped(stretches[..stretches.size - 1]) }
}

// The builds in `first..=last` are in just the stretches from the first one's to the last one's.
proof fn spans_match(stretches: [Stretch], first: Int, last: Int) {
  decreases last - first

  spec builds = builds_of(stretches)
  claim if 0 <= first <= last < builds.size {
    (every at in first..=last {
      builds[first].stretch <= builds[at].stretch <= builds[last].stretch
    })
      and every stretch in builds[first].stretch..=builds[last].stretch {
        any at in first..=last { builds[at].stretch == stretch }
      }
  }

  no_stretch_is_skipped(stretches)
  if first < last { spans_match(stretches, first, last - 1) }
}
