// Makes up the options of a hunt, and runs one.
import ./evidence { Bounds, Policy, Trust }
import ./hunt { Hunt }
import ./instant
import ./scenario

// Runs a hunt on the virtual clock.
pub fn hunt_in(text: Str, workers: Size, policy: Policy = Policy {}) -> Hunt {
  instant.run(scenario.parse(text), workers, policy)
}

pub type Workers = Int where 1 <= it <= 6
type Times = Int where 2 <= it <= 4

pub data Confirming { times: Times, trust: Trust }

pub fn policy_of(confirming: Confirming?, window: Bounds = Bounds {}) -> Policy {
  asked = confirming else return Policy { window }
  Policy { times: asked.times, trust: asked.trust, window }
}

// A value for every option. `good` and `bad` pick the builds that the user names, rightly or not.
pub data Setup { workers: Workers, confirming: Confirming, good: u16?, bad: u16? }

// Runs the test with and without --confirm, each with and without a window.
pub fn Setup.each_policy(self, builds: Int) -> Policy {
  policy_of(each(none, some(@confirming)), @each_window(builds))
}

// Runs the test with --confirm, both with and without a window.
pub fn Setup.each_confirming_policy(self, builds: Int) -> Policy {
  policy_of(@confirming, @each_window(builds))
}

fn Setup.each_window(self, builds: Int) -> Bounds { each(Bounds {}, @window(builds)) }

pub fn Setup.window(self, builds: Int) -> Bounds {
  low = @good.map(pick => Int(pick) % builds) else -1
  if low == builds - 1 { return Bounds { low } }
  pick = @bad else return Bounds { low }
  Bounds { low, high: low + 1 + Int(pick) % (builds - low - 1) }
}
