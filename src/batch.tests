import ./samples { Style }

const margin = "#".repeat(lookahead) + "\n"

fn batch_of(lines: Str) -> Batch {
  var batch = Batch()
  batch.read(margin + lines + margin + margin, margin.size)
  batch
}

// Returns the line's number, milliseconds and weight, if it's read.
fn values_of(line: Str) -> (u32, u32, u32)? {
  batch = batch_of("{line}\n")
  if batch.run_end(0) == 0 { return none }
  (batch.numbers[0], batch.millis[0], batch.weights[0])
}

test values_of {
  "7 pass 5s"                  => (7, 5000, 1)
  "1234567 unusable 1200s 999" => (1_234_567, 1_200_000, 999)
  "1234 fail 19m59s 0\r"       => (1234, 1_199_000, 0)
  "20 fail 1200000ms 100"      => (20, 1_200_000, 100)
  "0 fail 2h"                  => (0, 7_200_000, 1)
  "9 skip"                     => (9, no_millis, 1)
  "9 skip 42"                  => (9, no_millis, 42)
  "12345678 pass 5s"           => none
  "7-9 pass 5s"                => none
  "7 pass 5s 1000"             => none
  "7 pass 5s # why?"           => none
  "7 pass 1194h"               => none
  "7 pass 0s"                  => none
  "7 pass 5s5m"                => none
}

test "a typical series leaves nothing to the parser" (seed: u32) {
  style = Style { ..samples.typical, costs: each(:seconds, :millis) }
  batch = batch_of(samples.series_text(style, 200, seed))
  expect batch.size == capacity and batch.run_end(0) == capacity
}
