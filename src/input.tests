// How the command reads a series. The tests of single lines are in scenario.tests.
import sim
import tasks
import server/scenarios { CommandResult, run_command, start_command, write_file }
import ./main { expect_report, nightly, refusal, with_tool }
import ./samples { Style }

// Files and standard input

test "a series is read from a file or from standard input" with scenarios {
  with_tool(() => {
    from_file = run_command("--instant nightly")
    expect from_file.exit_code == 0 and from_file.stderr == ""
    expect from_file.stdout.starts_with("Culprit: build 6 failed, and build 5 passed.\n")
    expect run_command("--instant", input: nightly) == from_file
    expect run_command("--instant -", input: nightly) == from_file
  })
}

test "a line may be longer than the buffer that it's read into" with scenarios {
  with_tool(() => {
    long = "1 pass 1s\n2{" ".repeat(40_000)}pass 1s # {"x".repeat(70_000)}\n3 fail 1s"
    write_file("long", long)
    from_file = run_command("--instant long")
    expect from_file.stdout.starts_with("Culprit: build 3 failed, and build 2 passed.\n")
    expect run_command("--instant", input: long) == from_file
  })
}

// A series whose last build is the culprit, so that any shorter part of it gives another report.
fn ending_in_failure(builds: Int) -> Text {
  List.filled_by(builds - 1, build => "{build + 1} pass 1s\n").join("") + "{builds} fail 1s\n"
}

test "a file that shrinks while it's read is refused" with scenarios {
  with_tool(() => {
    is_small = each(true, false)  // It fills less than one buffer, or else several.
    whole = ending_in_failure(if is_small { 100 } else { 4000 })
    cut = whole.first_bytes(each(0, 30, whole.size - 1))
    write_file("series", cut)
    if_cut_first = run_command("--instant series")
    write_file("series", whole)
    if_whole = run_command("--instant series")
    expect if_whole.exit_code == 0

    // Cuts the file just before each file operation in turn, until there are no more.
    var results = List<CommandResult>()
    loop {
      write_file("series", whole)
      (result, cutting) = sim.pause_at_file_operation(
        results.size + 1,
        1m,
        () => run_command("--instant series"),
        _ => write_file("series", cut),
      )

      if cutting is none { break }
      results.push(result)
    }

    // The cut comes before the file's size is taken, and then during the reads. Only a small file
    // is looked at again once it has all been read.
    results.dedup()
    if is_small { expect results.pop() == if_whole }
    expect results == [if_cut_first, refusal(`"series": it's busy`)]
  })
}

// Bad series

test "a series that's missing, empty or wrong is refused" with scenarios {
  with_tool(() => {
    expect run_command("x") == refusal(`"x": no such file or folder`)
    expect run_command("", input: "") == refusal("the series has no builds")
    expect run_command("", input: "1 pass 1s\n2 ok 1s")
      == refusal("line 2: expected pass, fail, unusable or skip")
    expect run_command("--instant --confirm 2", input: "1 pass 1m\n2 fail,unusable 1m\n")
      == refusal("line 2: expected only pass and fail in a list, such as fail,fail,pass")
  })
}

test "a line that overlaps an earlier one is refused by its number in the text" with scenarios {
  with_tool(() => {
    expect run_command(
      "--instant",
      input: "1-5 pass 1m\n\n# overlaps the first line\n5-9 fail 1m\n",
    ) == refusal("line 4: build numbers must be higher than those on earlier lines")
  })
}

test "input that's wrong from its first line is refused although it never ends" with scenarios {
  with_tool(() => {
    process = start_command("--instant")
    process.type_text("y\n".repeat(1000))
    expect process.wait_for_exit(1m) == 2
    expect process.stderr().starts_with("hunter: line 1: ")
  })
}

test "a short series' bad line is refused although the input stays open" with scenarios {
  with_tool(() => {
    process = start_command("--instant", has_terminal: each(false, true))
    process.type_text("1 pass 5m\n2 oops 5m\n")
    expect process.wait_for_exit(1s) == 2
  })
}

test "any bad line is refused once its newline comes, however the input was cut up" (
  style: Style,
  lines: u8,
  seed: u32,
  cuts: List<u8>,
) with scenarios {
  with_tool(() => {
    good = samples.series_text(style, 1 + Int(lines), seed)
    bad = each("oops", "0 pass 1s", "99999999999999999 fail 1s", "9999999 fail 0s")
    more = each("", "# There's more to come.\n".repeat(10))
    input = "{good}{bad}\n{more}"
    if_closed = run_command("--instant", input: input)
    expect if_closed.stderr.starts_with("hunter: line {Int(lines) + 2}: ")

    // The cuts count back from the end, so that some fall in the bad line.
    ends = cuts.map(cut => max(input.size - cut, 0)).sorted() + [input.size]
    process = start_command("--instant")
    var sent = 0
    for end in ends {
      process.type_text(input[sent..end])
      sent = end
      _ = tasks.sleep(10ms)
    }

    expect process.wait_for_exit(1s) == 2 and process.stderr() == if_closed.stderr
  })
}

// Byte-order marks

const mark = "\u{feff}"

test "a byte-order mark at the start is ignored" with scenarios {
  with_tool(() => {
    expect_report("", "{mark}1-2 pass 5m\n3 fail 5m\n", exit_code: 0, report: """
      Culprit: build 3 failed, and build 2 passed.
      Waited: 5m0s, with 4 workers.
      Wasted: 5m0s of 15m0s of effort (33%).

                 trials  effort
      useful          2   10m0s
      redundant       1    5m0s
      canceled        0      0s
      unusable        0      0s

      """)
  })
}

test "a byte-order mark before a comment is ignored, in a series from Windows" with scenarios {
  with_tool(() => {
    expect_report("", "{mark}# nightly\r\n10 pass 2m\r\n20 fail 3m\r\n", exit_code: 0, report: """
      Culprit: build 20 failed, and build 10 passed.
      Waited: 3m0s, with 4 workers.
      Wasted: 0s of 5m0s of effort (0%).

                 trials  effort
      useful          2    5m0s
      redundant       0      0s
      canceled        0      0s
      unusable        0      0s

      """)
  })
}

test "a byte-order mark anywhere else is refused" with scenarios {
  with_tool(() => {
    (series, line) = each(
      ("{mark}1 pass 5m\n{mark}2 fail 5m\n", 2),
      ("{mark}{mark}1 pass 5m\n", 1),
      ("\n{mark}1 pass 5m\n", 2),
      (" {mark}1 pass 5m\n", 1),
    )

    problem = "expected a build such as 7, or a range such as 7-20, with numbers below 2^56"
    expect run_command("--instant", input: series) == refusal("line {line}: {problem}")
  })
}
