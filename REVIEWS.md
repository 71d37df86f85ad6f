# Reviews

## 2027-01-06, of 2450167
All of this was run on the built program. Times are on 2027-01-06 unless a year is given, and slots
count from 1. Read faults were made by failing `pread` with EIO, as test/watcher.py does.

### Bugs, worst first
**1. A running recorder gives out numbers that were reported as lost, so fetches skip saved readings.**
- Input: `init --slots 10`, and damage slot 3, with
  `printf snow | dd of=data/weather.journal bs=4096 seek=3 conv=notrunc`. Start `record`, leave it
  running, and send readings of 05:00 and 05:10. Run `export --after 0` and `check`. Send 05:20 and
  05:30 to the same recorder, and run `export --after 3`.
- It did: the first fetch and `check` say `lost #3: torn by a cut write or damaged since`, and `check`
  says `writing resumes at #4`. The recorder then says `saved #3` of 05:20. The second fetch has only
  #4, with no `GAP` row and exit 0. So the valley never gets 05:20, and has a loss that never happened.
- Right: either #3 isn't called lost, or 05:20 gets #4, as it does if the recorder is restarted first.
  NOTES.md says that "a lost record keeps its number and its slot for a lap". A lost number is a fair
  N: a test allows it, and README.md warns only of those that the disk can't read.
- A full ring does it too. With 12 readings in 10 slots, and slots 3 to 5 zeroed, a fetch says
  `lost #13 to #15`, the next three readings get those numbers, and `--after 15` has none of them.

**2. After two passing read faults, a reading is saved below one that was already fetched.**
- Input: `init`, and record 05:00 and 05:10. While slot 3 can't be read, record 05:20, which is saved
  as #4. With all slots readable, run `export --after 0`, which ends with reading #4. While only slot 4
  can't be read, start `record` and send 05:30 and 05:40. With all slots readable, run `export --after 4`.
- It did: `saved #3` of 05:30, though the fetch had said `lost #3: never reached the disk`, and then
  `saved #5`. The second fetch has only #5, with no `GAP` row and exit 0. A plain export has 05:30.
- Right: 05:30 gets a number above 4, or isn't called saved. The same rule in NOTES.md applies, and
  fetching by number is there so that no reading is missed. Here N is a reading's number, and no row
  told the operator to ask again. It isn't the hidden lap under Limits: this is one bad slot at a time,
  in the first lap of a ring of 10,000.

**3. One reading dated in the future stops fetches from saying that the hut has gone quiet.**
- Input: record 05:00, then `2072-01-06T05:10:00Z`, then 05:20. Fetch with `--after 0`. Hours later,
  with nothing new, run `export --after 3`.
- It did: printed just the heading, as it would for a hut whose next reading isn't due yet.
- Right: a `GAP` row for the time since 05:20. README.md says "If the hut has gone quiet, each fetch says
  `no readings after TIME`". Only the first fetch has a row, `no readings between` 05:20 and 2072.

### For the owner to decide
Each of these is named in README.md, NOTES.md or the last closing note, or follows from them. Each was
seen, and could hurt.
- **A fetch can print a reading that was never synced.** Kill `record` between writing #3 and syncing
  it, and fetch. If the power fails before #3 reaches the disk, another reading gets #3, and
  `--after 3` skips it. The window is short. The power cut was faked by putting the old page back.
- **A fetch can hide an outage.** With 05:00, 08:20, 08:30 and 08:40 in a ring of 3, `--after 1` has no
  `GAP` row, since #1 was replaced. And if the first fetch found the journal empty, N is still 0, so the
  next has no row for readings that the ring replaced meanwhile.
- **A lost reading that came late has no row in its own stretch.** Record 05:00, 05:10, 05:20, 05:05 and
  05:30, and damage #4. An export from 05:00 to 05:15 shows no gap.
- **Numbers can go back.** If all three slots of a ring are wiped after #8, the report says
  `lost #1 to #3`, and the next reading is #4. An older copy of the journal that's put back reuses
  numbers too. Once they've passed N again, a fetch skips those readings with no warning.
- **Damage to unused slots costs good readings.** Cut a ring of 1,000 with 10 readings down to those 10,
  and follow README.md's steps. It reports 990 losses, and the very next reading replaces #1.
- **A damaged header hides a file that was cut short.** With 80 readings in 100 slots, cut to 50, the
  report names no loss, and after `rebuild --every 10m` writing resumes at #51.
- **Both cases under Limits happen as described.** In a ring of 2, a reading that was called saved is
  never exported. With another journal's header, whole readings are called lost and written over.
- **A rebuild widens permissions.** A journal with mode 600 comes back as 644.

### What else was tried, with no bug found
- Every case in examples.jsonl and ticket.jsonl. Odd times, numbers and values of `--after`, the years
  0 and 9999, CR LF, NUL bytes, and lines of 999 to 70,000 bytes.
- Closed and full standard streams, piping an export or the journal into `record`, a linked folder, a
  new nested folder, and a journal that's replaced in use. A folder whose name has a newline or isn't
  UTF-8 can't be used, and is called missing.
- 785 random runs of saves, kills, damage, rebuilds and fetches, against a model. They took N from
  readings only, and stopped if every slot was damaged. Recorders, rebuilds and fetches all at once.
- 250,000 readings through one recorder into 200,000 slots. An export took under 1 s, and a rebuild 2 s.
