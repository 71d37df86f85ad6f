# Weather Hut Journal

This program keeps a remote hut's weather readings in a file of fixed size that survives power cuts.
Once it says that a reading is saved, the reading is on the disk. It shows each gap plainly, and
never passes off a damaged record as weather.

It's written in Stet, for Linux, and a small C file makes its calls on the disk. Build it with
`stet build`, which needs a C compiler, and keep tmp/main.foreign beside tmp/main. The examples below
assume `hut=tmp/main`. Each command names a folder first, and `$hut --help` lists them all.

## Recording
The journal is a ring of *slots*, each of which holds one reading and takes 4 KiB. Each reading gets a
*number*, counting from #1, and goes in the next slot. After one *lap* the ring is full, and each new
reading replaces the oldest.

`init` creates the journal, and is told how often to expect a reading. The defaults, 10,000 slots and 10
minutes, hold 69 days. `record` reports what it found in the journal, and then saves each line of its input.

```sh
$hut data init --slots 1000 --every 10m
$hut data record <<END
2025-01-06T05:30:00Z -12.5 81 742.3 14.2
2025-01-06T05:40:00Z -12.75 83 742.1 -
2025-01-06T09:00:00Z -9 70 744 2
END
```
```text
created weather.journal: 1000 slots, 4100096 bytes, a reading every 600s
hut: recovered 0 whole readings
hut: writing resumes at #1
saved #1 2025-01-06T05:30:00Z
saved #2 2025-01-06T05:40:00Z
saved #3 2025-01-06T09:00:00Z
```

A line has the time (RFC 3339), the temperature (-100 to 70 °C), the humidity (0 to 100%), the pressure
(250 to 1100 hPa) and the wind speed (0 to 150 m/s). Values have up to two decimal places, and `-` means
that a sensor gave nothing. If just one value is out of range, the rest are saved without it. Any other
bad line is skipped with a warning.

A slot is *damaged* if its contents are torn, as by a power cut, or are a misplaced block that belongs
elsewhere. It's *unreadable* if the disk reports an error. `record` passes over both kinds, and their
numbers are *lost*. `check` prints the same report as `record`, which says what's whole, what's lost and
where writing resumes. To watch recovery at work, run `drill`, which plays ten faults on a scratch journal.

## Exporting
`export` prints CSV in time order, from `--from` until just before `--to`. Both are optional. A `GAP` row
shows lost numbers, or a wait of more than one and a half intervals.

```sh
$hut data export --from 2025-01-06T05:30:00Z --to 2025-01-06T09:10:00Z
```
```text
kind,number,time,temperature_c,humidity_percent,pressure_hpa,wind_m_s,note
reading,1,2025-01-06T05:30:00Z,-12.50,81.00,742.30,14.20,
reading,2,2025-01-06T05:40:00Z,-12.75,83.00,742.10,,
GAP,,,,,,,no readings between 2025-01-06T05:40:00Z and 2025-01-06T09:00:00Z
reading,3,2025-01-06T09:00:00Z,-9.00,70.00,744.00,2.00,
```

To *fetch* only what's new, give the highest number that you've had as `--after N`, or 0 the first time.
Here the last row says that the hut has gone quiet.

```sh
$hut data export --after 2
```
```text
kind,number,time,temperature_c,humidity_percent,pressure_hpa,wind_m_s,note
GAP,,,,,,,no readings between 2025-01-06T05:40:00Z and 2025-01-06T09:00:00Z
reading,3,2025-01-06T09:00:00Z,-9.00,70.00,744.00,2.00,
GAP,,,,,,,no readings after 2025-01-06T09:00:00Z
```

A fetch brings late readings too, so **the highest number may not be in the last row.** Keep your old N
if the link dropped partway, if `--from` or `--to` may have left out a number that you want, or if the
disk couldn't read one, since it may come back. If N is refused as too high, you may have the wrong
journal, or a new one, which you should fetch from 0.

Every command exits with 2 if it can't be used as given, and with 3 if the disk, the journal or the output
failed. The code is 1 if a line was refused, a value was left out or a drill went wrong. Gaps don't change it.

## Rebuilding
`rebuild` puts a fresh file in the journal's place, with the same history and numbers. Use it to get away
from bad sectors, to mend the file's *header*, which holds its size and interval, or to resize the ring
with `--slots N`. Run it as the user who records. The disk needs room for both files, and has to support
hard links, which FAT and exFAT don't.

| It refuses if | What to do |
|-|-|
| A recorder or another rebuild is running | Stop it, or wait. |
| The header is damaged | Give the interval, as `--every TIME`. Leave that out if the header is whole. |
| A slot can't be read | Try again later, or give up what may be there with `--accept-loss`. |
| The history needs more slots | Ask for as many as it says, or keep just the newest numbers with `--accept-loss`. |
| `check` refuses the journal too | Look up the message in the next section. |

`--accept-loss` accepts both kinds of loss at once. After a failure or a power cut, run `rebuild` again.
If it then refuses `--every`, the header was mended the first time.

The old file is kept as weather.journal.1, or the lowest such number that's free. Don't delete it, so
that its bad sectors aren't used again. To read it, copy it to another folder as weather.journal.

## When `record` refuses
A refusal harms no saved reading. Afterwards, send again any line that wasn't called saved.

| It says | To keep the readings | To record again |
|-|-|-|
| `it isn't a journal, or its header is damaged`, or `pread: Input/output error` | Export with the interval that you gave `init`, as in `$hut data export --every 10m`. It exits with 3, but every row is there. If it's refused too, see below. | Rebuild, with that `--every`. |
| `most slots hold blocks that belong elsewhere` | Don't rebuild yet. See "Another journal's header" below. | Rebuild, as it says there. |
| `it has N bytes, but should have M` | Put a copy of the right size in its place, with `mkdir old && mv data/weather.journal old/ && cp old/weather.journal data/ && truncate -s M data/weather.journal`. What was cut off is a gap. | Rebuild, which gives the file all of its space again. |
| `too many slots after the last whole reading can't be read` | Export now, and again if the disk recovers. Unreadable slots are left as they are. | Try again, since the fault may pass. If it lasts, rebuild with `--accept-loss`. |
| `pwrite:` or `fdatasync:`, and an error | Export as usual. | Mend the cause, such as a full disk, and try again. If it stops at the same slot each time, rebuild. If the whole disk is failing, copy the journal to another. |
| `the journal was removed, replaced or damaged while in use` | If it was moved, put it back, or export it from a folder of its own. If it was deleted or overwritten, only a backup has them. | Run `record` again, and look up what it says then. |
| `open: Too many levels of symbolic links` | Put the file itself in the link's place, with `mv "$(realpath data/weather.journal)" data/weather.journal`. | Run `record` again. |
| `open:` and another error | Make weather.journal an ordinary file that you can read and write, on a disk that isn't read-only. | Run `record` again. |
| `the journal has used all of its numbers` | Export as usual. | Start afresh. |
| `another recorder is running, or a rebuild` | They're safe. | Use that recorder, or stop it first. Wait for a rebuild to end. |
| `there's no journal here yet` | Check FOLDER, and that its disk is mounted. | If there really is none, run `init`. |

If `export --every` is refused too, and the file doesn't have 4,096 × (slots + 1) bytes, give a copy that
size as above. Otherwise at least half of its slots are damaged or unreadable. Try again when the disk
answers, or on a copy made by a tool such as ddrescue. If they're really damaged, start afresh.

**To start afresh,** stop any recorder, set the journal aside on the same disk, and run `init` with the
options that you used before. The numbers start again from #1, and `$hut old export` reads the old
journal. Don't delete that, so that its bad sectors aren't used again.

    mkdir old && mv data/weather.journal old/
    $hut data init --slots 1000 --every 10m

### Another journal's header
If most slots hold blocks that belong elsewhere, the header is probably another journal's, and a rebuild
would carry over losses in place of your readings. Wipe the header of a copy, so that the slots alone say
which journal it is, and export that with the interval that you gave `init`.

    mkdir copy && cp data/weather.journal copy/
    dd if=/dev/zero of=copy/weather.journal bs=4096 count=1 conv=notrunc
    $hut copy export --every 10m

If those are your readings, keep what `$hut data export` prints too, since any that were saved under the
wrong header won't carry over. Then mend the journal itself.

    dd if=/dev/zero of=data/weather.journal bs=4096 count=1 conv=notrunc
    $hut data rebuild --every 10m

If they aren't yours, or the copy is refused, it's the slots that were overwritten. Leave the header
alone. `$hut data export` has what's left, and after a plain `rebuild` you can record again.

## Limits
A fetch misses a reading whose number is given out again, or out of order. That can happen in these ways.
- **A fetch can print a reading that was never synced,** if `record` was killed just after writing it.
  If the power then fails before it reaches the disk, another reading gets its number.
- **An older copy of the journal that's put back gives out numbers again,** with no warning. A restart
  does so too if every slot is damaged, since nothing then says which lap it was. Fetch from 0 after either.
- **A read fault can hide the newest reading.** Say that #3 was passed over, and #4 was saved but is
  now unreadable. An export only warns of it, `--after 4` is refused, and if `record` starts now, the
  next reading gets #3. So after read faults, fetch again from below the lost numbers.
- **Unreadable slots can hide a whole lap,** if the next slot is one that the lap passed over. A new
  reading then gets a number that's already a lap old. It's called saved, but becomes a stale gap once
  the others can be read. One bad slot can do that in a ring of 2 or 3, and about a hundred in 10,000.

The report has to guess which number a damaged or unreadable slot held.
- **A passing read fault on the oldest reading makes it look replaced.** With 12 readings in 10 slots,
  an unreadable #3 is shown as `lost #13`. It comes back, but only to a fetch from below 3.
- **A damaged reading just beyond a slot that was passed over gets no `lost` row of its own.** It's only
  counted under `other slots`, or in a full ring it may be blamed on the number from a lap earlier.
- **Damage to the unused slots after the newest reading counts as lost numbers.** If 990 of 1,000 are
  wiped, the next reading replaces #1. A rebuild into a smaller ring with `--accept-loss` keeps the
  newest numbers, so it can keep only those losses and drop every reading.
- **Without the header, the file's size is believed.** If whole slots were cut off, their readings are
  gone with no gap. If any were added, the newest readings may be called lost, and a rebuild drops them
  without `--accept-loss`. So compare the size with the one that `init` printed before you rebuild.

There are a few other limits.
- **Readers hold up a save.** `record` waits, with no warning, while any `check` or `export` reads the
  ring. If they keep overlapping, or one is suspended, it goes on waiting, and a power cut loses that line.
- **One failed read of the header stops `record`.** If that's the read after a sync, the line is called
  `NOT saved` though it's in the journal, and sending it again keeps it twice.
- **A rebuilt file gets its owner and permissions as in `init`,** so mode 600 may come back as 644.
- **A build from before `rebuild` may misreport a rebuilt journal or refuse it,** so update every copy.
- **A folder whose name has a newline, or isn't UTF-8, can't be used,** and is called missing.

## What's proved
Each proof is about one run of one command that doesn't crash. **That a number is never given out again,
or out of order, isn't proved,** and Limits says when it isn't so. The proofs stop at the C code, and rely
on Stet's library to read and write times and numbers. They assume that the file doesn't change while
it's read, and that a power cut leaves a synced slot as it is, and all of a rename or none.

- **"Saved" comes after the sync.** By then the whole reading is in its slot, the file and the folder
  have been synced, and the file still has its name, header and size. It's never said once a write or
  a sync has failed.
- **What's saved is what the line says,** to the microsecond. At most one value is left out, only if it
  isn't a number in range, and the `saved` line names it. A line of more than 1,000 bytes is never parsed.
- **Whichever reads fail, a save only replaces a reading whose number is at least a lap older.** It
  doesn't take a damaged slot's number, unless it has just passed over a whole lap of them. The only
  other slots that `record` writes to are damaged ones, to mark them as lost.
- **A reading that's whole and readable in its slot is recovered,** unless the ring holds a number that's
  at least a lap newer. Writing resumes above every reading that could be read.
- **Torn and stale records aren't readings.** A reading has to have the right checksum and journal id, be
  in its own slot, and have a number in the last lap.
- **The report names each lost number of the last lap,** and counts the other slots that are damaged or
  unreadable. An export or a rebuild that succeeds warns with those counts. The lap is worked out from what
  can be read, so a lost reading's own number may go unnamed, as Limits says.
- **Without a header, the journal is the one that more than half of the slots belong to.** The rules for
  recovering and exporting still hold, and `record` never starts.
- **An export has every recovered reading in the stretch, once, and no other.** They're in time order,
  and each row reads back as the reading that was saved. A fetch has just those above N.
- **Each long wait in the stretch has a `GAP` row,** and so does a `--from` before the earliest reading.
  A fetch leaves out only the waits between readings that you've had, and not one that's keeping a
  reading overdue now. So if the hut has gone quiet and the stretch includes now, a row says since when.
  No `GAP` row denies a recovered reading.
- **A lost number has a row if the readings on either side of it put it in the stretch.** A fetch names
  only those above N. If the reading came out of time order, its real stretch may have no row.
- **A fetch says if the ring has replaced #N or a higher number,** provided that there's no `--from` and
  the journal has a reading. N is refused as too high only if it's where writing resumes, or above.
- **`init` says "created" only once the file and its name are synced,** and never writes if there's a
  journal already.
- **A rebuild carries over the newest numbers that fit,** each with its reading or the cause of its loss.
  Without `--accept-loss` that's all of them, and it touches no file if they don't fit or a slot is
  unreadable. That the new file holds this history is checked on every rebuild, by reading it back.
- **A rebuild syncs the new file and the old one's second name before it swaps them,** and syncs the swap
  before it succeeds. It never writes to the old file.
- **`check` and `export` never write,** the drill only touches files whose names begin with `drill.`, and
  `record` never writes past the size that the file had when it started.

## What's only tested
- Good input isn't refused, whether that's a line, a journal with only its header damaged, or a rebuild
  on a sound disk.
- Saved readings outlast power cuts, kills and failed syncs, and a rebuild that's cut short can be run
  again. Tests cut the power on a simulated disk and kill the real program. No real power cut has been tried.
- The C code makes each call and reports each failure. The locks, which are proved to be asked for, keep
  other runs out, and `record` stops if its journal is removed or replaced.
- The steps between the proved parts are right. For example, each command opens the right file, the
  losses that were worked out reach the report, and a rebuilt file has the right size and a new id.
- A running recorder and a restarted one lose the same numbers, unless every slot is damaged. A ring heals
  within two laps, and a read outage either costs only a few readings or stops `record`.
- No `GAP` row is repeated, out of place or about another stretch, and each loss is given the right cause.
- The splitting of input into lines, the options, the exit codes, the other messages and the drill's
  verdicts are tested. So are the examples above, and the steps for a bad header, a wrong size and a link.

The program relies on the disk keeping what `fdatasync` says it kept, on the kernel dropping its cache when
asked, and on a power cut harming only the 4 KiB page that's being written. Random damage passes the
checksum about once in four billion times. NOTES.md has the finer rules, and src/layout.stet describes the file.
