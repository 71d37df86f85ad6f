# Reviews
These describe the program as it was. Bugs 1, 3 and 4 have since been fixed, and so have "A fetch can
hide an outage" and the export's missing warning. Bug 5's slot is now reported. README.md gives what's
left of it, and bug 2, under Limits.

## 2027-01-06, of 2450167
All of this was run on the built program. Times are on 2027-01-06 unless a year is given, and slots
count from 1. Read faults were made by failing `pread` with EIO, as test/watcher.py does.

### Bugs, worst first
**1. A running recorder gives out numbers that were reported as lost, so fetches skip saved readings.**
- Input: `init --slots 10`, and damage slot 3, with
  `printf snow | dd of=data/weather.journal bs=4096 seek=3 conv=notrunc`. Start `record`, leave it
  running, and send readings of 05:00 and 05:10. Run `export --after 0` and `check`. Send 05:20 and
  05:30 to the same recorder, and run `export --after 3`.
- It did: the first fetch and `check` say `lost #3: torn by a cut write or damaged since`, and `check`
  says `writing resumes at #4`. The recorder then says `saved #3` of 05:20. The second fetch has only
  #4, with no `GAP` row and exit 0. So the valley never gets 05:20, and has a loss that never happened.
- Right: either #3 isn't called lost, or 05:20 gets #4, as it does if the recorder is restarted first.
  NOTES.md says that "a lost record keeps its number and its slot for a lap". A lost number is a fair
  N: a test allows it, and README.md warns only of those that the disk can't read.
- A full ring does it too. With 12 readings in 10 slots, and slots 3 to 5 zeroed, a fetch says
  `lost #13 to #15`, the next three readings get those numbers, and `--after 15` has none of them.

**2. After two passing read faults, a reading is saved below one that was already fetched.**
- Input: `init`, and record 05:00 and 05:10. While slot 3 can't be read, record 05:20, which is saved
  as #4. With all slots readable, run `export --after 0`, which ends with reading #4. While only slot 4
  can't be read, start `record` and send 05:30 and 05:40. With all slots readable, run `export --after 4`.
- It did: `saved #3` of 05:30, though the fetch had said `lost #3: never reached the disk`, and then
  `saved #5`. The second fetch has only #5, with no `GAP` row and exit 0. A plain export has 05:30.
- Right: 05:30 gets a number above 4, or isn't called saved. The same rule in NOTES.md applies, and
  fetching by number is there so that no reading is missed. Here N is a reading's number, and no row
  told the operator to ask again. It isn't the hidden lap under Limits: this is one bad slot at a time,
  in the first lap of a ring of 10,000.

**3. One reading dated in the future stops fetches from saying that the hut has gone quiet.**
- Input: record 05:00, then `2072-01-06T05:10:00Z`, then 05:20. Fetch with `--after 0`. Hours later,
  with nothing new, run `export --after 3`.
- It did: printed just the heading, as it would for a hut whose next reading isn't due yet.
- Right: a `GAP` row for the time since 05:20. README.md says "If the hut has gone quiet, each fetch says
  `no readings after TIME`". Only the first fetch has a row, `no readings between` 05:20 and 2072.

### For the owner to decide
Each of these is named in README.md, NOTES.md or the last closing note, or follows from them. Each was
seen, and could hurt.
- **A fetch can print a reading that was never synced.** Kill `record` between writing #3 and syncing
  it, and fetch. If the power fails before #3 reaches the disk, another reading gets #3, and
  `--after 3` skips it. The window is short. The power cut was faked by putting the old page back.
- **A fetch can hide an outage.** With 05:00, 08:20, 08:30 and 08:40 in a ring of 3, `--after 1` has no
  `GAP` row, since #1 was replaced. And if the first fetch found the journal empty, N is still 0, so the
  next has no row for readings that the ring replaced meanwhile.
- **A lost reading that came late has no row in its own stretch.** Record 05:00, 05:10, 05:20, 05:05 and
  05:30, and damage #4. An export from 05:00 to 05:15 shows no gap.
- **Numbers can go back.** If all three slots of a ring are wiped after #8, the report says
  `lost #1 to #3`, and the next reading is #4. An older copy of the journal that's put back reuses
  numbers too. Once they've passed N again, a fetch skips those readings with no warning.
- **Damage to unused slots costs good readings.** Cut a ring of 1,000 with 10 readings down to those 10,
  and follow README.md's steps. It reports 990 losses, and the very next reading replaces #1.
- **A damaged header hides a file that was cut short.** With 80 readings in 100 slots, cut to 50, the
  report names no loss, and after `rebuild --every 10m` writing resumes at #51.
- **Both cases under Limits happen as described.** In a ring of 2, a reading that was called saved is
  never exported. With another journal's header, whole readings are called lost and written over.
- **A rebuild widens permissions.** A journal with mode 600 comes back as 644.

### What else was tried, with no bug found
- Every case in examples.jsonl and ticket.jsonl. Odd times, numbers and values of `--after`, the years
  0 and 9999, CR LF, NUL bytes, and lines of 999 to 70,000 bytes.
- Closed and full standard streams, piping an export or the journal into `record`, a linked folder, a
  new nested folder, and a journal that's replaced in use. A folder whose name has a newline or isn't
  UTF-8 can't be used, and is called missing.
- 785 random runs of saves, kills, damage, rebuilds and fetches, against a model. They took N from
  readings only, and stopped if every slot was damaged. Recorders, rebuilds and fetches all at once.
- 250,000 readings through one recorder into 200,000 slots. An export took under 1 s, and a rebuild 2 s.

## 2027-01-06, a second look, of 79dd07e
The code is the same as above, and so are the conventions. This looked where that review didn't, and
doesn't repeat its findings.

### Bugs, worst first
**4. A recorder that's run once per reading never reuses a slot with a stray block, so each saved
reading can replace the one before.**
- Input: `init` both data and other, record three readings in data, and give it the other's header, with
  `dd if=other/weather.journal of=data/weather.journal bs=4096 count=1 conv=notrunc`. Run `record` four
  times, as cron would, with one reading each, from 05:30 to 06:00. Run `export`.
- It did: `saved #10001`, `#20001`, `#30001` and `#40001`, each with exit 0. The export has only 06:00, and
  `lost #40002 to #50000`. A ring of 10,000 keeps one reading, with no further fault.
- Right: all four are kept, as they are if the slots are zeroed, or if one run saves them all. Limits
  gives up the old readings, but it and NOTES.md both say of those slots that "`record` reuses them".
  SPEC.md says that a saved reading lasts until the ring comes around.
- One misplaced block is enough for a false loss in every lap. Record two readings in a ring of 5, copy
  slot 1 over slot 4, and go on with one run for each reading. It skips #4, #9 and #14, and reports
  `lost #14: overwritten by a block that belongs elsewhere`. NOTES.md says that a lost record keeps its
  slot "for a lap", and a torn slot 4 costs only #4.

**5. A saved reading can be destroyed with no loss reported, if the slot before it was passed over.**
- Input: `init`, and record 05:00 and 05:10. While slot 3 can't be read, record 05:20, which is saved
  as #4. With all slots readable, run `printf snow | dd of=data/weather.journal bs=4096 seek=4 conv=notrunc`.
  Run `check`, `export --to 2027-01-06T05:25:00Z` and `rebuild`.
- It did: `check` says `recovered 2 whole readings out of #1 to #2` and `writing resumes at #3`, with no
  `lost` or `other slots` line, just as for a sound journal. The export has no `GAP` row, and one to a
  later time says only `no readings after` 05:10. The rebuild reports no loss either, and the next two
  readings get #3 and #4.
- Right: the report and the export say that #4 is lost, or at least that a slot is damaged. SPEC.md says
  that it "tells the operator exactly what was recovered", and that "any gap is shown plainly". It starts
  as bug 2 does, but here the reading is gone for good, and nothing hints at it.
- A full ring blames the wrong reading. Do the same after 12 readings in 10 slots, so that #14 is saved
  and damaged. The report says `lost #4`, and doesn't mention #14.

### For the owner to decide
Each of these is named in README.md or NOTES.md, or follows from them. Each was seen, and could hurt.
- **Readers that overlap hold up the recorder for as long as they keep coming.** With eight loops of
  `check` on a default ring, one reading waited for the whole 60 s that they ran, with no warning. A power
  cut would lose what's waiting. Four loops cost up to 2 s, and two next to nothing.
- **Without the header, one extra page costs the newest readings.** Record 120 readings in 100 slots,
  damage the header, and append 4,096 zeros. #101 to #120 are whole but are called lost, and
  `rebuild --every 10m` drops them without `--accept-loss`. The old file still has them.
- **A smaller ring can keep the losses and drop every reading.** Record 10 readings in 100 slots, and zero
  slots 11 to 40. `rebuild --slots 20` suggests `--accept-loss`, which then keeps `lost #21 to #40` alone.
- **A passing read fault on the oldest reading makes a fetch call it replaced.** With 12 readings in 10
  slots and slot 3 unreadable, `--after 2` says that older records were replaced, and `lost #13`. Asking
  again from just below that, with `--after 12`, doesn't bring #3, though it's back.
- **An export has no row or warning for `other slots that can't be read`,** which may hold a saved reading.
  Make slot 4 unreadable in bug 5, in place of the damage. The export leaves out #4 with exit 0, and
  `--after 4` says that this may be the wrong journal.
- **One failed read of the header stops an unattended recorder.** If it's the read after the sync, the
  line is called `NOT saved` though it's in the journal, so sending it again would keep it twice.

### What else was tried, with no bug found
- Waits of 11 minutes: an idle sender, a fetch whose link has stalled while `record` goes on, and a save
  that's waiting for the lock. Non-blocking pipes, input a byte at a time, a terminal that hangs up in
  mid-line, and SIGTERM, SIGINT and SIGHUP in `record` and `export`.
- 3,000 random exports of 250 journals with ties, late readings and losses, against a model of `--from`,
  `--to` and `--after`. It checked the readings, the `lost` and `between` rows, order and repeats.
- The drill, killed and given a full disk at 92 of its steps, and run again. It cleared up each time,
  and left the real journal as it was.
- An older copy written over the journal in use, a clock reset to 1970, offsets and leap seconds at the
  ends of the calendar, intervals from 1 s to 10,000 years, odd folder names, and running by a link on PATH.
- 60,000 slots with every other one damaged, where each command took under 1 s. `record` took 15 s to
  start on 99,999 wiped slots.
