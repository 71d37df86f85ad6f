// Lets the tests in commands/ run the real main and the real C code, each in an empty folder.
import system { FakeDisk, FakeEnv, FakeLog, FakeStdin, FakeStdout }
import unix { FakeStderr }

// The runtime makes the folder before main starts.
fn disk_with_folder() -> FakeDisk {
  var disk = FakeDisk.new()
  disk.folders["hut"] = true
  disk
}

with Env = FakeEnv.new(),
  Fs, Disk, FileInfo, FileControl = disk_with_folder(),
  Log = FakeLog.new(),
  Stdin = FakeStdin.new(""),
  Stderr = FakeStderr {},
  Stdout, Console = FakeStdout.new()

pub data Outcome { code: u8 = 0, out: Text = "", errors: List<Text> = [] }

pub fn hut(command: Str, input: Str = "") -> Outcome {
  Stdin.input = copy input.bytes
  Stderr.bytes = []
  Env.arguments = "hut {command}".words().map(word => Text(word))
  Stdout.out = []
  Log.lines = []
  code = main()
  Outcome {
    code,
    out: Stdout.out.utf8_lossy(),
    errors: Stderr.bytes.utf8_lossy().lines().map(line => Text(line)) + Log.lines,
  }
}
