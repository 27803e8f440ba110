#!/usr/bin/env python3
# Runs the program under "Restarting" in README.md on a simulated machine, where runs overlap, are
# killed, lose power and meet a failing disk at each of their file operations.
from outside import Example, Program

tests = r"""
import tasks
import server/scenarios { check_concurrent, read_file, read_file_bytes, remove_file, run_command }

with scenarios

// Runs a scene in a folder that's empty, and in one that has a campaign.
fn with_folder(scene: fn()) {
  scenarios.run(main, autostart: false, () => {
    if each(false, true) { expect run_command("").exit_code == 0 }
    scene()
  })
}

fn files() -> List<List<u8>?> {
  [read_file_bytes("campaign.save"), read_file_bytes("candidates.csv")]
}

// A line that was cut short before its comma hasn't given a number to anyone.
fn listed() -> List<Int> {
  list = read_file("candidates.csv") else ""
  list.lines().filter(line => line.contains(",")).filter_map(line => line.cut(',').0.to_int())
}

test "two runs at once act as if one ran after the other" {
  with_folder(() => check_concurrent("", "", busy: ["another run is using this campaign"]))
}

test "whatever fails, the next run gets in, and no number is given twice" {
  with_folder(() => {
    runs = simulate(() => tasks.map_index(2, _ => run_command("")))
    last = run_command("")
    expect last.exit_code == 0

    // Each run's first line is the number of its newcomer.
    given = (runs + [last]).filter_map(run => run.stdout.cut('\n').0.to_int())
    expect Set.of(given).size == given.size and given.all(number => listed().has(number))
    expect Set.of(listed()).size == listed().size
  })
}

test "a campaign that has lost one of its files isn't started afresh" {
  scenarios.run(main, autostart: false, () => {
    expect run_command("").exit_code == 0
    remove_file(each("campaign.save", "candidates.csv"))
    before = files()
    expect run_command("").exit_code == 1 and files() == before
  })
}
"""

example = Example("Restarting")
program = Program(example.source, example.limits)
program.write("main.tests", tests.lstrip())
print(program.stet("test", "--thorough", "src/main.stet"))
