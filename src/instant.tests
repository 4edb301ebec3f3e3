import ./scenario as scenarios
import ./setup { hunt_in }

test "each trial takes just its cost, and its worker starts the next at once" {
  hunt = hunt_in("1 pass 90s\n2 fail 1us", 1)
  expect hunt.history.map(record => (record.trial.started, record.ended))
    == [(0s, 1us), (1us, 90s + 1us)]
}

test "a canceled trial ends at once" {
  hunt = hunt_in("1 pass 1m\n2 fail 2m\n3 fail 10h", 3)
  expect hunt.history.map(record => (record.outcome, record.ended))
    == [(:passed, 1m), (:failed, 2m), (none, 2m)]
}

test "trials that are due together end in the order of their workers" {
  expect hunt_in("1-4 pass 1s", 4).history.map(record => record.worker) == [0, 1, 2, 3]
}

test "no real time passes" {
  start = Clock.monotonic()
  expect run(scenarios.parse("1 pass 10h"), 1).waited() == 10h and Clock.monotonic() == start
}

test "a trial goes on if the answers of one moment together leave it inside the range" {
  hunt = hunt_in("1 pass 2s\n2 fail 1s\n3 pass 1s\n4 pass 2s", 3)
  expect hunt.history.map(record => record.outcome) == [:passed, :failed, :passed]
  expect hunt.waited() == 2s
}

test "answers that come together can contradict each other" {
  hunt = hunt_in("0-9 pass 1s\n10-49 fail 1s\n50-98 pass 1s", 4)
  expect hunt.roster.evidence.contradictions() == [59, 79]
  expect hunt.roster.evidence.verdict() == :culprit(10)
}
