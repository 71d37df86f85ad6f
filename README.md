# Weather Hut Journal

Keeps a remote hut's weather readings in a fixed-size ring file that survives power cuts, and says
exactly what was recovered. It's written in Stet, for Linux. A small C file makes the calls to
`pread`, `pwrite` and `fdatasync`, in a sandbox that can write only in the folder that you give.

Build it with `stet build`, which needs a C compiler. Keep tmp/main.foreign beside tmp/main.

    hut=tmp/main
    $hut data init --slots 1000 --every 10m
    $hut data record <<END
    2027-01-06T05:30:00Z -12.5 81 742.3 14.2
    2027-01-06T05:40:00Z -12.75 83 742.1 -
    2027-01-06T09:00:00Z -9 70 744 2
    END
    $hut data check
    $hut data export --from 2027-01-06T05:30:00Z --to 2027-01-06T09:10:00Z
    $hut data rebuild --slots 30000
    $hut data drill

The export prints:

    kind,number,time,temperature_c,humidity_percent,pressure_hpa,wind_m_s,note
    reading,1,2027-01-06T05:30:00Z,-12.50,81.00,742.30,14.20,
    reading,2,2027-01-06T05:40:00Z,-12.75,83.00,742.10,,
    GAP,,,,,,,no readings between 2027-01-06T05:40:00Z and 2027-01-06T09:00:00Z
    reading,3,2027-01-06T09:00:00Z,-9.00,70.00,744.00,2.00,

| Command | What it does |
|-|-|
| `init` | Creates weather.journal at its full size. The defaults are 10,000 slots and a reading every 10 minutes. Each slot takes 4 KiB, so that a torn write can't reach another reading. |
| `record` | Reports what was recovered on standard error, and then saves each line of standard input. It prints `saved #N TIME` once that reading is synced. It skips a bad line, passes over a slot that's damaged or can't be read, and stops if the disk fails or the journal is removed or replaced. |
| `check` | Prints the same report: what's whole, what's lost and why, and where writing resumes. It also counts any other slots that are damaged or can't be read, and `export` and `rebuild` warn of those on standard error. |
| `export` | Prints CSV in time order, from `--from` until just before `--to`. Both are optional. A `GAP` row shows lost records, or a time with no readings. With `--after N`, it prints only what's new since #N. See below. If the header is damaged, it needs the interval, as `--every TIME`. |
| `rebuild` | Puts a fresh file in the journal's place, with the same history, and keeps the old one. It gives the ring another size, mends a header and gets away from bad sectors. See below. |
| `drill` | Plays ten faults on a scratch journal, such as cut writes, a failed sync and a rebuild that's cut short, and checks each recovery. |

A line has the time (RFC 3339), the temperature (-100 to 70 °C), the humidity (0 to 100%), the
pressure (250 to 1100 hPa) and the wind speed (0 to 150 m/s). Numbers have up to two decimal places,
and `-` means that a sensor gave nothing. If just one number is out of range, the rest are saved, as
in `saved #2 2027-01-06T05:40:00Z without humidity`. A line with two or more is refused, and so is one
of more than 1,000 bytes. src/layout.stet describes the file.

It exits with 1 if a line was refused, a value was left out or a drill went wrong, with 2 if the
command can't be used as given, and with 3 if the disk, the journal or the output failed. Gaps don't
change the exit code. If the header is damaged, `check` and `export` do without it, warn, and exit
with 3.

## Fetching what's new
`export --after N` prints the readings numbered above N, however late they reached the journal. Give 0
for a first fetch. With the journal above, at 09:05:

    $ $hut data export --after 0
    kind,number,time,temperature_c,humidity_percent,pressure_hpa,wind_m_s,note
    reading,1,2027-01-06T05:30:00Z,-12.50,81.00,742.30,14.20,
    reading,2,2027-01-06T05:40:00Z,-12.75,83.00,742.10,,
    GAP,,,,,,,no readings between 2027-01-06T05:40:00Z and 2027-01-06T09:00:00Z
    reading,3,2027-01-06T09:00:00Z,-9.00,70.00,744.00,2.00,

The highest number was 3. Then the reading of 09:10 is recorded, and after it a late one of 05:35:

    $ $hut data export --after 3
    kind,number,time,temperature_c,humidity_percent,pressure_hpa,wind_m_s,note
    reading,5,2027-01-06T05:35:00Z,-12.60,82.00,742.20,13.00,
    reading,4,2027-01-06T09:10:00Z,-8.50,69.00,744.10,3.00,

The next fetch is `--after 5`. Rows are in time order, so **the highest number may not be the last.**
For the same reason, keep your old N if the link dropped partway, or if `--from` or `--to` may have
left out a lower number that you still want.

- A `lost` row names only numbers above N, and a wait between two readings that you've had gets no row,
  unless it's still going on. A number that's lost because `the disk can't read it` may come back, so
  ask again later from below it.
- Having nothing new isn't an error. If the hut has gone quiet, each fetch says `no readings after TIME`.
  If a reading is dated in the future, it says `no readings between` that time and the future one.
- If the ring has replaced #N or a higher number, a row says `no readings before TIME (the ring has
  replaced older records)`, even for `--after 0`. A `--from` at or after that time leaves it out.
- If N is the number at which writing resumes, or higher, you may have the wrong journal. It's refused
  with exit 2, and the message gives that number. A rebuild keeps the numbers, but after starting
  afresh, fetch from 0.

## Rebuilding
Stop the recorder, and run `rebuild [--slots N] [--every TIME] [--accept-loss]` as the user who
records, since the new file gets its owner and permissions as in `init`. The disk needs room for the
new file beside the old one, and has to support hard links, which FAT and exFAT don't.

Afterwards `check` and `export` print what they did before, but for the `other slots` lines, and the
numbers carry on. A bigger ring fills up before any more is replaced. At a reading every 10 minutes,
the default ring holds 69 days, and `--slots 30000` holds 208.

| It refuses if | Exit code | What to do |
|-|-|-|
| A recorder or another rebuild is running | 2 | Stop it, or wait. |
| The header is damaged | 3 | Give the interval, as `--every TIME`. With a whole header, that's refused with 2. |
| A slot can't be read | 3 | Try again later, since it may come back. With `--accept-loss`, a number that's lost that way stays lost. |
| The report's first line spans more than N numbers | 2 | Ask for as many slots as it says. With `--accept-loss`, the newest N numbers carry over, and the rest count as replaced. |

`--accept-loss` accepts both kinds of loss at once. A journal that `check` refuses is refused too.

The old file is kept as weather.journal.1, or the lowest such number that's free. Don't delete it, so
that its bad sectors aren't used again. To read it, copy it to another folder as weather.journal.

After a failure or a power cut, the journal is the old one or the whole new one, and you can run
`rebuild` again. If it then refuses `--every`, the header was mended the first time. A power cut may
leave weather.journal.new, which the next rebuild removes. It may also leave weather.journal.N as a
second name for the journal in use, and the next rebuild keeps the old file under that name.

## When `record` refuses
A refusal harms no saved reading. Where the table says to **rebuild**, the history stays in one
journal. Only if it says to **start afresh**, or `rebuild` can't be used, stop any recorder, set the
journal aside and make a new one, with the `init` options that you used before:

    mkdir old && mv data/weather.journal old/
    $hut data init --slots 1000 --every 10m

`$hut old export` then exports the old journal. Keep old/ on the same disk, and don't delete it, so
that its bad sectors aren't used again. The new journal's numbers start from #1. Send again any line
that wasn't called saved.

| It says | To keep the readings | To record again |
|-|-|-|
| `it isn't a journal, or its header is damaged`, or `pread: Input/output error` | Export with the interval that you gave `init`, as in `$hut data export --every 10m`. It exits with 3, but every row is there. If it's refused too, see below. | Rebuild, with that `--every`. |
| `most slots hold blocks that belong elsewhere` | Don't rebuild yet. See "Another journal's header" below. | Rebuild, as it says there. |
| `it has N bytes, but should have M` | Put a copy of the right size in its place, with `mkdir old && mv data/weather.journal old/ && cp old/weather.journal data/ && truncate -s M data/weather.journal`. What was cut off is a gap. | Rebuild, which gives the file all of its space again. |
| `too many slots after the last whole reading can't be read` | Export now, and again if the disk recovers. Unreadable slots are left as they are. | Try again, since the fault may pass. If it lasts, rebuild with `--accept-loss`. |
| `pwrite:` or `fdatasync:`, and an error | Export as usual. | Mend the cause, such as a full disk, and try again. If it stops at the same slot each time, rebuild. If the whole disk is failing, copy the journal to another. |
| `the journal was removed, replaced or damaged while in use` | If it was moved, put it back, or export it from a folder of its own. If it was deleted or overwritten, only a backup has them. | Run `record` again, and look up what it says then. |
| `open: Too many levels of symbolic links` | Put the file itself in the link's place, with `mv "$(realpath data/weather.journal)" data/weather.journal`. | Run `record` again. |
| `open:` and another error | Make weather.journal an ordinary file that you can read and write, on a disk that isn't read-only. | Run `record` again. |
| `the journal has used all of its numbers` | Export as usual. | Start afresh. |
| `another recorder is running, or a rebuild` | They're safe. | Use that recorder, or stop it first. Wait for a rebuild to end. |
| `there's no journal here yet` | Check FOLDER, and that its disk is mounted. | If there really is none, run `init`. |

If `export --every` is refused too, more than the header is damaged. If the file's size isn't the one
that `init` printed, 4,096 × (slots + 1) bytes, give a copy that size as above. Otherwise at least half
of its slots are damaged or can't be read. Keep the file, and try again when the disk answers, or on a
copy made by a tool such as ddrescue. If they're really damaged, this program can't export the rest,
and you have to start afresh.

### Another journal's header
If more than half of the slots hold blocks that belong elsewhere, the header has probably been replaced
by another journal's. That counts as whole, so a rebuild would carry over losses and not the readings.
To get the readings back, wipe the header of a copy, so that the slots alone say
which journal it is, and export that with the interval that you gave `init`. The export exits with 3.

    mkdir copy && cp data/weather.journal copy/
    dd if=/dev/zero of=copy/weather.journal bs=4096 count=1 conv=notrunc
    $hut copy export --every 10m

If those are your readings, keep what `$hut data export` prints too, since any that were saved under the
wrong header won't carry over. Then mend the journal itself, and run `record` again:

    dd if=/dev/zero of=data/weather.journal bs=4096 count=1 conv=notrunc
    $hut data rebuild --every 10m

If they aren't yours, or the copy is refused, leave the header alone, since it's the slots that were
overwritten. `$hut data export` has what's left, and after a plain `rebuild` you can record again.

## Limits
A fetch misses a reading whose number is given out again, or out of order. That can happen in these ways.
- **A fetch can print a reading that was never synced,** if `record` was killed just after writing it.
  If the power then fails before it reaches the disk, another reading gets its number.
- **An older copy of the journal that's put back gives out numbers again,** with no warning. A restart
  does so too if every slot is damaged, since nothing then says which lap it was. Fetch from 0 after either.
- **A read fault can hide the newest reading.** Say that #3 was passed over, and #4 was saved but is
  now unreadable. An export only warns of it, `--after 4` is refused, and if `record` starts now, the
  next reading gets #3. So after read faults, fetch again from below the lost numbers.
- **Unreadable slots can hide a whole lap,** if the next slot is one that the lap passed over. A new
  reading then gets a number that's already a lap old. It's called saved, but becomes a stale gap once
  the others can be read. One bad slot can do that in a ring of 2 or 3, and about a hundred in 10,000.

The report has to guess which number a damaged or unreadable slot held.
- **A passing read fault on the oldest reading makes it look replaced.** With 12 readings in 10 slots,
  an unreadable #3 is shown as `lost #13`. It comes back, but only to a fetch from below 3.
- **A damaged reading just beyond a slot that was passed over gets no `lost` row of its own.** It's only
  counted under `other slots`, or in a full ring it may be blamed on the number from a lap earlier.
- **Damage to the unused slots after the newest reading counts as lost numbers.** If 990 of 1,000 are
  wiped, the next reading replaces #1. A rebuild into a smaller ring with `--accept-loss` keeps the
  newest numbers, so it can keep only those losses and drop every reading.
- **Without the header, the file's size is believed.** If whole slots were cut off, their readings are
  gone with no gap. If any were added, the newest readings may be called lost, and a rebuild drops them
  without `--accept-loss`. So compare the size with the one that `init` printed before you rebuild.

There are a few other limits.
- **Readers hold up a save.** `record` waits, with no warning, while any `check` or `export` reads the
  ring. If they keep overlapping, or one is suspended, it goes on waiting, and a power cut loses that line.
- **One failed read of the header stops `record`.** If that's the read after a sync, the line is called
  `NOT saved` though it's in the journal, and sending it again keeps it twice.
- **A rebuilt file gets its owner and permissions as in `init`,** so mode 600 may come back as 644.
- **A build from before `rebuild` may misreport a rebuilt journal or refuse it,** so update every copy.
- **A folder whose name has a newline, or isn't UTF-8, can't be used,** and is called missing.

## What's proved
The proofs cover the Stet code, in runs that don't crash or run out of memory. They stop where it calls
the C code, and they rely on Stet's library to read and write times and numbers. They assume that a
power cut leaves a synced slot as it is, and all of a rename or none, and that the file doesn't change
while it's read.

Each proof is about one run of one command. **That a number is never given out again, or out of order,
isn't proved, and isn't always so.** One fetch after another can therefore miss a reading. Limits has
the cases.

Below, a *lap* is as many numbers as the ring has slots.

### Recording
- **"Saved" comes after the sync.** By then all of the reading has been written to its own slot, the
  file and the folder have been synced, and the file still has its name, its header and its size.
  Once a write or a sync has failed, `record` never says "saved".
- **What's saved is what the line says,** with the time kept to the microsecond. At most one value is
  left out, and only if it isn't a number in range. The `saved` line gives the reading's number and
  time, and names any value that was left out.
- **Whichever reads fail, a save only replaces a reading whose number is at least a lap older.** It
  writes to just that one slot. The only other slots that `record` writes to are torn or misplaced
  ones, to mark them.
- **A save doesn't take the number of a torn or misplaced block,** unless it has just passed over a
  whole lap of them.
- **A line of more than 1,000 bytes is never parsed,** and no more than 1,002 are gathered to find its end.

### Recovering
- **A reading that's still whole in its slot is recovered,** unless the slot can't be read, or the ring
  holds a number that's at least a lap newer. Writing resumes above every reading that could be read.
- **Torn and stale records aren't readings.** A reading has to have the right CRC-32 and journal id, be
  in its own slot, and have a number in the last lap. The kernel is asked to drop its cache first.
- **The report accounts for every damaged slot.** Every number of the last lap is recovered or counted
  as lost, and so is damage just after the newest reading. The report names each of those losses, and
  counts any other slots that are damaged or can't be read. An export or a rebuild that succeeds warns
  with those counts. The lap is worked out from what can be read, so a lost reading's own number may go
  unnamed. Limits and NOTES.md say when.
- **If the header is damaged or can't be read, the journal is the one that more than half of the slots
  belong to.** The rules for recovering and exporting still hold, and an export takes its interval from
  `--every`. `record` never starts or writes without the header.

### Exporting
- **An export has every recovered reading in the stretch, once, and no other.** They're in time order,
  and each row reads back as the reading that was saved.
- **Each long wait in the stretch has a `GAP` row.** That's more than one and a half intervals between
  readings, or from the latest time in the journal to `--to` or now. A `--from` before the earliest
  reading gets one too. No `GAP` row denies a reading that was recovered.
- **A lost number has a row if the readings on either side of it put it in the stretch.** If it came
  out of time order, its real stretch may have none.
- **A fetch has every recovered reading above N in the stretch, once, and no other.** It has the gaps
  above too, except for lost numbers up to N, and waits between two readings numbered N or less.
  Those never get a row, but for a wait that's still going on, and has already been long.
- **If the hut has gone quiet, a row says since when,** provided that the stretch includes now. That's so
  whatever has been fetched, and even if some readings are dated in the future.
- **A fetch says if the ring has replaced #N or a higher number,** provided that there's no `--from`,
  and the journal has a reading.
- **N is too high just if it's the number at which writing resumes, or above.** Then no row is printed.

### Files
- **`init` says "created" only after** it has synced the file, renamed it and synced the folder. It
  never writes if there's a journal already.
- **A rebuild carries over the newest numbers that fit,** each with its reading or the cause of its
  loss, and writing resumes at the same number. Without `--accept-loss` that's all of them, and it
  touches no file if they don't fit or a slot can't be read. That the new file holds this history is
  checked on every rebuild, by reading it back before the swap.
- **A rebuild swaps the files in a safe order.** It syncs the new file, gives the old one a second name,
  syncs the folder, renames the new file and syncs the folder again. It never writes to the old file.
- **Nothing else changes the journal.** `check` and `export` never write, and the drill only touches
  files whose names begin with `drill.`. `record` writes only inside the size that the file had when
  it started.
- **The locks are asked for** before each save, before the ring is read, and before a recorder or a
  rebuild starts work.

## What's only tested
- That good input isn't refused: a good line, a journal with only its header damaged, or a rebuild on a
  sound disk. Also that a garbled number costs the whole line.
- A few steps between the proved parts: that each command opens the right file, that the last lap and
  its losses reach the report and the export as they were worked out, that a rebuild uses the right
  size and interval, and that it says "rebuilt" only if the swap succeeded.
- That the locks keep other runs out.
- That all the rest of a long line is skipped. The memory that takes was measured by hand.
- The C code. A script watches the built program's reads, writes, syncs, link, renames and cache drop as
  they reach the kernel, checks their files and order, and makes each of them fail.
- That saved readings outlast power cuts, kills and failed syncs, over many runs. Random runs try
  those on a simulated disk, and scripts kill the real program and have the kernel cut a write short.
  No real power cut has been tried.
- That the ring doesn't come around early. The proofs count a lap in record numbers, which damaged
  slots use up too. Random runs check that a read outage at startup costs only a few readings.
- That a torn or misplaced block costs the same numbers, whether `record` keeps running or restarts.
- How many unreadable slots in a row stop `record`, at startup and at a save.
- That a rebuild that fails or is killed at any of those calls can be run again, that a failure gives
  back its space, which number the old file gets, and that earlier ones are left alone.
- That a rebuilt journal's history outlasts a damaged header, and that losses which were carried over
  don't stop `record` or a later rebuild.
- The steps above for a damaged header, another journal's header, a wrong size and a link.
- That `record` refuses to start just if most blocks belong elsewhere, and that a ring otherwise heals
  from torn and misplaced blocks within two laps.
- That `record` stops when its journal is removed, replaced or cut short, and not when it's copied.
- That `init` syncs the folder's own name.
- What a new journal holds, that every torn or misplaced block at the end is marked, and which
  cause a loss is given.
- That no `GAP` row is repeated or is about another stretch, where `GAP` rows fall among the readings,
  and that a stretch which starts after the last reading says so.
- Splitting the input into lines, the options, the exit codes, the other warnings, the CSV heading,
  the report's other lines, and the drill's verdicts.

It relies on the disk keeping what `fdatasync` says it kept, on the kernel dropping its cache when
asked, and on a power cut harming only the 4 KiB page that's being written. Random damage passes a
CRC-32 about once in four billion times.
