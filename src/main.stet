// hut FOLDER COMMAND
import cli
import grants
import io
import system
import ./drill
import ./export { Request, Stretch }
import ./files { journal_name }
import ./intake
import ./journal
import ./layout { Capacity, Header }
import ./messages { program_name, stop, warn, warn_of }
import ./posix { Folder }
import ./rebuild
import ./recorder { Recorder }
import ./storage { Storage }
import ./writing { CannotWrite }

// Keeps a weather hut's readings in a journal that survives power cuts.
data Options {
  folder: cli.File,  // the folder that the journal is in
  command: Command,
}

type Command =
  | init(Init)        // create the journal
  | record            // save lines of TIME TEMPERATURE HUMIDITY PRESSURE WIND from standard input
  | check             // say what's whole and what's lost, and change nothing
  | export(Export)    // print a stretch of time as CSV, with its gaps
  | rebuild(Rebuild)  // put a fresh file in the journal's place, with the same history
  | drill             // cut writes short on a scratch journal, and show recovery at work

data Init {
  slots: Capacity = 10_000,  // how many readings to keep, at 4 KiB each
  every: Interval = 10m,     // how often a reading is expected
}

data Export {
  from: Moment?,        // start at this time, such as 2027-01-06T00:00:00Z
  to: Moment?,          // stop just before this time
  fetched: Fetched?,    // the highest number that you've had so far, to print only what's new
  interval: Interval?,  // how often a reading was expected, only if the header is damaged
}
  where from is none or to is none or (from is some(start) and to is some(end) and start < end),
    "--from has to be before --to"

data Rebuild {
  slots: Capacity?,     // how many readings to keep, if not the present number
  interval: Interval?,  // how often a reading is expected, only if the header is damaged
  accept_loss: Bool,    // give up what can't be read, and the oldest numbers if they don't fit
}

type Interval = Duration
  where it >= 1s and it.micros() % 1_000_000 == 0, "has to be a whole number of seconds, from 1s"

type Fetched = Int where it >= 0, "has to be a whole number from 0 up"

Options is cli.Cli { folder as "FOLDER", command as "COMMAND" }
Init is cli.Cli { slots as "--slots N", every as "--every TIME" }

Rebuild is cli.Cli { slots as "--slots N", interval as "--every TIME" }

Export is cli.Cli {
  from as "--from TIME", to as "--to TIME", fetched as "--after N", interval as "--every TIME"
}

// The C code only writes, renames or removes for these functions, whose own claims say what and
// when.
claim never uses posix.Posix.pwrite except [
  files.create,
  Recorder.start,
  Recorder.save,
  rebuild.run,
]

claim never uses posix.Posix.rename except [files.create]
claim never uses posix.Posix.unlink except [files.create, drill.run, rebuild.run]
claim never uses posix.Posix.link except [rebuild.run]
claim never uses posix.Posix.rename_over except [rebuild.run]

const bad_lines: u8 = 1
const drill_went_wrong: u8 = 1
const refused: u8 = 2
const failed: u8 = 3

table IntervalProblem | exit_code: u8 | message: Str {
  needless            | refused       | "the header is whole and gives the interval, so leave out --every"
  unknown             | failed        | "the interval was in the header, so give it with --every TIME, as for init"
}

// `--after` names a number that this journal hasn't given out.
type WrongJournal { resumes_at: Int }

fn init(folder: Folder, options: Init) {
  claim before io.write_stdout(_) { files.create(name: journal_name) returned _ }

  header = files.create(folder, journal_name, options.slots, options.every.seconds())
  io.write_stdout("created {described(header)}\n")
}

fn described(header: Header) -> Text {
  ring = header.ring
  interval = Duration.from_seconds(header.interval)
  "{journal_name}: {ring.capacity} slots, {ring.file_size()} bytes, a reading every {interval}"
}

fn rebuild_journal(folder: Folder, options: Rebuild) {
  // It prints only once the rebuild has succeeded, and accepts a loss only if the operator did.
  claim before io.write_stdout(_) { rebuild.run returned _ }
  claim before rebuild.run(source, _, _, accepts_loss) {
    accepts_loss == options.accept_loss and any rebuild.open(_, name) returned opened {
      name == journal_name and opened.contents == source.contents
    }
  }

  // The new file has no trace of the slots that no lost number accounts for, so it warns of them.
  claim if succeeds {
    any rebuild.open(_, _) returned opened {
      warn_of(opened.contents.recovery.other_slot_lines()) returned _
    }
  }

  source = rebuild.open(folder, journal_name)
  warn_if_headless(source.contents.header)
  interval = interval_of(source.contents.header, options.interval).seconds()
  capacity = options.slots else source.contents.ring.capacity
  rebuilt = rebuild.run(source, capacity, interval, options.accept_loss)
  warn_of(source.contents.recovery.other_slot_lines())
  warn("the old file is kept as {rebuilt.kept_name}")
  io.write_stdout("rebuilt {described(rebuilt.header)}\n{rebuilt.recovery.report().join("\n")}\n")
}

fn record(folder: Folder) -> u8 {
  // "Saved" is only said once the journal's name, and all that was written to it, have been synced.
  // It's one rule, but the prover takes far longer over it if these three claims are joined.
  claim before intake.say_saved(_, _) { posix.Posix.fsync returned _ }
  claim before intake.say_saved(_, _) { posix.Posix.fdatasync never failed }
  claim before intake.say_saved(_, _) { storage.is_all_synced() }

  claim never uses Stdout except [intake.save_all]

  // The report is shown before anything is recorded.
  claim before intake.save_all(_) {
    any Recorder.start() returned started { warn_of(started.1.report()) returned _ }
  }

  with Storage = files.open(folder, journal_name, :update) {
    var (writer, found) = Recorder.start()

    // If init or a rebuild stopped just before its last sync, the journal's name isn't on the disk
    // yet. This comes after the start, since until then a rebuild could still change the name.
    folder.fsync()
    warn_of(found.report())
    if intake.save_all(edit writer) == 0 { 0 } else { bad_lines }
  }
}

// Loads the journal for a command that only reads it, and so can do without its header.
fn load(folder: Folder) -> journal.Contents {
  claim before files.open(_, name, access) { name == journal_name and access == :read }
  claim if succeeds {
    any journal.load(needs_header) returned found { result == found and not needs_header }
  }

  claim if succeeds and result.header is none { io.print_error called }

  contents = with Storage = files.open(folder, journal_name, :read) {
    journal.load(needs_header: false)
  }

  warn_if_headless(contents.header)
  contents
}

// A command that does without the header warns of that, and takes the interval from the operator.
// If it only reads the journal, it then exits with 3, since the header is still to be mended.
fn warn_if_headless(header: Header?) {
  if header is none {
    warn(
      "the header of {journal_name} is damaged or can't be read, so this goes by its slots alone"
    )
  }
}

fn interval_of(header: Header?, given: Interval?) -> Duration {
  match (header, given) {
    (some(whole), none) => Duration.from_seconds(whole.interval)
    (none, some(stated)) => stated
    (some(_), some(_)) => fail IntervalProblem.needless
    (none, none) => fail IntervalProblem.unknown
  }
}

fn exit_code_after_reading(header: Header?) -> u8 {
  if header is none { failed } else { 0 }
}

fn check(folder: Folder) -> u8 {
  claim posix.Posix.pwrite never called
  claim if succeeds {
    any load(_) returned found {
      io.printed() == "{found.recovery.report().join("\n")}\n".bytes
    }
  }

  contents = load(folder)
  io.write_stdout("{contents.recovery.report().join("\n")}\n")
  exit_code_after_reading(contents.header)
}

fn print_stretch(folder: Folder, stretch: Stretch, fetched: Fetched?, given: Interval?) -> u8 {
  claim posix.Posix.pwrite never called

  // It prints the heading and then every row, for this stretch of what's in the journal. The
  // interval is the header's, or the operator's if there's no header.
  claim before export.rows(found, request) {
    request.stretch == stretch
      and request.fetched == fetched
      and Clock.now returned request.now
      and any load(_) returned contents {
        found == contents.recovery and match contents.header {
          some(header) =>
            given is none and request.interval == Duration.from_seconds(header.interval)
          none => given is some(stated) and request.interval == stated
        }
      }
  }

  // With no `--after`, every number is new. One that the journal hasn't reached is refused, before
  // anything is printed, and no other is.
  claim before export.rows(found, _) { found.first >= 1 and (fetched else 0) < found.next() }
  claim if fails WrongJournal(_) {
    io.printed() == "".bytes
      and any load(_) returned contents { (fetched else 0) >= contents.recovery.next() }
  }

  claim if succeeds {
    any export.rows(_, _) returned rows { io.printed() == csv_of(rows) }
  }

  // The damaged and unreadable slots that no row can show get a warning.
  claim before export.rows(found, _) { warn_of(found.other_slot_lines()) returned _ }

  // Letting go of the slots leaves their memory for the rows.
  journal.Contents { header, recovery: found, .. } = take load(folder)
  warn_of(found.other_slot_lines())
  interval = interval_of(header, given)
  resumes_at = found.next()
  if fetched is some(number) and number >= resumes_at { fail WrongJournal { resumes_at } }
  print_rows(export.rows(found, Request { stretch, interval, now: Clock.now(), fetched }))
  exit_code_after_reading(header)
}

spec fn csv_of(rows: [export.Row]) -> [u8] {
  export.heading.bytes + rows.flat_map(row => row.csv().bytes)
}

fn print_rows(rows: [export.Row]) {
  claim if succeeds { io.printed() == csv_of(rows) }

  io.with_stdout(add => {
    add(export.heading)
    for row in rows { add(row.csv()) }
  })
}

fn run(options: Options) -> u8 {
  folder = Folder.open(grants.writable(options.folder.path()))
  match options.command {
    :init(settings) => {
      // The folder itself may only just have been made, and may be given as "." or by a link.
      io.sync_parent(system.any_path(io.real_path(options.folder.path())))
      init(folder, settings)
    }
    :record => return record(folder)
    :rebuild(settings) => rebuild_journal(folder, settings)
    :drill => if not drill.run(folder) { return drill_went_wrong }
    :check => return check(folder)
    :export(Export { from, to, fetched, interval }) =>
      return print_stretch(folder, Stretch { from, to }, fetched, interval)
  }

  0
}

fn main() -> u8 {
  options = cli.read<Options>(program_name) catch e { return cli.report(e) }
  place = options.folder.text()
  run(options) catch e {
    match e {
      files.Refusal(refusal) => stop(refused, "{place}: {refusal.message}")
      CannotWrite(problem) =>
        stop(if problem is :in_use { refused } else { failed }, "{place}: {problem}")
      recorder.CannotRecord(problem) => stop(failed, "{place}: {problem}")
      rebuild.CannotRebuild(problem) =>
        stop(if problem is :too_small(_, _) { refused } else { failed }, "{place}: {problem}")
      intake.NotSaved(line) =>
        stop(failed, "line {line.line_number} was NOT saved, and recording has stopped: {line.why}")
      IntervalProblem(problem) => stop(problem.exit_code, "{place}: {problem.message}")
      WrongJournal(wrong) => stop(
        refused,
        "{place}: --after is too high, since writing resumes at #{wrong.resumes_at}, so this may be the wrong journal",
      )
      journal.BadJournal(problem) => stop(failed, "{place}/{journal_name}: {problem}")
      posix.SystemError(problem) => stop(failed, "{place}: {problem}")
      io.Error(problem) => stop(failed, "{problem}")
    }
  }
}
