// Tests `init`.
import /src/files
import /src/main { Outcome, hut }
import /src/posix { Posix, SystemError }
import /src/scratch { hut_folder, is_missing }

with main

test "init makes an empty journal, and only once" {
  expect hut("init --slots 4 --every 90s")
    == Outcome { out: "created weather.journal: 4 slots, 20480 bytes, a reading every 90s\n" }
  expect hut("check") == Outcome { out: "recovered 0 whole readings\nwriting resumes at #1\n" }
  expect hut("init") == Outcome { code: 2, errors: ["hut: hut: there's already a journal here"] }
}

test "init clears away what an interrupted init left" {
  _ = hut_folder().open_file("weather.journal.new", :create)
  expect hut("init --slots 2").code == 0
}

test "each journal has an id of its own, so that an older one's blocks can't pass as its readings" {
  folder = hut_folder()
  expect files.create(folder, "one", 2, 600).ring.id != files.create(folder, "two", 2, 600).ring.id
}

test "an init that can't sync leaves no journal" {
  Posix.fdatasync.answer_next(SystemError { call: "fdatasync", cause: :other, message: "no" })

  expect hut("init --slots 2") == Outcome { code: 3, errors: ["hut: hut: fdatasync: no"] }
  expect is_missing("weather.journal.new")
  expect hut("check")
    == Outcome { code: 2, errors: ["hut: hut: there's no journal here yet, so run init first"] }
}

test "a size or an interval that makes no sense is refused" {
  expect hut("init {each("--slots 1", "--slots 4294967296", "--every 0s", "--every 1.5s")}").code
    == 2
  expect hut("check").code == 2
}
