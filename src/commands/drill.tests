// Tests `drill`.
import /src/files { journal_name }
import /src/main { Outcome, hut }
import /src/scratch { bytes_of, is_missing }
import ./helpers { first_line }

with main

const drill_output: [u8] = embed "drill.txt"

test "the drill shows each fault, and what a restart makes of it" {
  expect hut("drill") == Outcome { out: drill_output.utf8_lossy() }
}

test "the drill passes, clears up, and leaves the real journal alone" {
  _ = hut("init --slots 4")
  _ = hut("record", first_line)
  before = bytes_of(journal_name)
  outcome = hut("drill")
  expect outcome.code == 0 and outcome.out.ends_with("10 of 10 drills ended as they should\n")
  expect bytes_of(journal_name) == before
  for ending in ["", ".new", ".1", ".2"] { expect is_missing("drill.journal{ending}") }
}
