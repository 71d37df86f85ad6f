// These tests run the real main and the real C code, each in an empty folder.
import system { FakeEnv, FakeLog, FakeStdout }

with Env = FakeEnv.new(), Log = FakeLog.new(), Stdout, Console = FakeStdout.new()

data Outcome { code: u8 = 0, out: Text = "", errors: List<Text> = [] }

fn hut(command: Str) -> Outcome {
  Env.arguments = "hut {command}".words().map(word => Text(word))
  Stdout.out = []
  Log.lines = []
  code = main()
  Outcome { code, out: Stdout.out.utf8_lossy(), errors: Log.lines }
}

test "init makes an empty journal, and only once" {
  expect hut("init --slots 4 --every 90s")
    == Outcome { out: "created weather.journal: 4 slots, 20480 bytes, a reading every 90s\n" }
  expect hut("check") == Outcome { out: "recovered 0 whole readings\nwriting resumes at #1\n" }
  expect hut("init") == Outcome { code: 2, errors: ["hut: hut: there's already a journal here"] }
}

test "init clears away what an interrupted init left" {
  _ = Folder.open(grants.writable("hut")).open_file("weather.journal.new", :create)
  expect hut("init --slots 2").code == 0
}

test "an init that can't sync leaves no journal" {
  posix.Posix.fdatasync.answer_next(posix.SystemError {
    call: "fdatasync",
    cause: :other,
    message: "no",
  })

  expect hut("init --slots 2") == Outcome { code: 3, errors: ["hut: hut: fdatasync: no"] }
  expect hut("check")
    == Outcome { code: 2, errors: ["hut: hut: there's no journal here yet, so run init first"] }
}

test "a size or an interval that makes no sense is refused" {
  expect hut("init {each("--slots 1", "--slots 4294967296", "--every 0s", "--every 1.5s")}").code
    == 2
  expect hut("check").code == 2
}
