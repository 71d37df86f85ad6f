# Notes

## Rules that must always hold
1. A reading that I was told is saved survives a power cut, and is never written over before the ring
   comes around to it, whichever reads fail.
2. If a write or a sync fails, I'm never told that the reading was saved.
3. A torn or stale record never turns up as good weather.
4. Every gap is shown plainly, and the report accounts for every slot that's damaged or unreadable, in
   a `lost` line or an `other slots` line.
5. An export has each reading that the journal holds for that stretch, once, and no other. With
   `--after N`, that's each one above N.
6. Each value in an export is the one I gave, and the `saved` line tells me of any that was left out.
7. With only the header damaged, I can export every reading and gap, and rule 3 still holds.
8. Only `rebuild` gives the journal another size, and neither a drill nor a second `init` touches it.
9. Wherever a rebuild is cut short, the journal is the old one or the whole new one, with no repair
   by hand.
10. Without `--accept-loss`, a rebuild loses no reading, changes no number and hides no gap.
11. A damaged block costs the same numbers, whether `record` keeps running or starts for each
    reading, unless it refuses to start or every slot is damaged. If every slot is, a restart's numbers
    may go back, and a running recorder's don't. After #8 in 3 slots, a restart loses #1 to #3 and
    saves #4, while a running recorder loses #9 to #11 and saves #12.

## Other rules
### Input
- A last line with no line ending is refused, since it may have been cut short. Blank lines are skipped.
- A line of more than 1,000 bytes is refused as too long, even if it's blank. Its newline doesn't count,
  but a carriage return does. The warning doesn't wait for the newline, and memory doesn't grow with the
  line's length.
- A value is left out however far out of range it is. The `saved` line then ends `without humidity` or
  the like, and a warning names the line and the range. A garbled value costs the whole line.
- A leap second is kept as the next second. The `saved` line shows the time that was kept.
- Readings with the same time are never merged. One that wasn't called saved may still be recovered, if
  all of it reached the disk, so sending it again keeps it twice.

### Damaged and unreadable slots
- Such a slot just after the newest whole record may have held the oldest reading or a newer one. It's
  reported as the loss of the newer number, and the older one as replaced.
- A lost number keeps its slot for a lap. At startup and before each save, `record` replaces each damaged
  block at the end of the journal with a marker, even the newest reading's own. A marker is reported with
  the block's cause. An unreadable slot is never written, even if that's a gap in every lap.
- A write that left no trace at the end of the journal isn't reported, and its number is used again.
- Each save first reads its slot, and the one before. If its own holds a reading that couldn't be read at
  startup and isn't a lap old, the save moves on past it. It prints nothing when it passes over a slot.
- A running recorder reads through the kernel's cache, so it may miss damage that only the disk has,
  until another command reads the ring.
- `record` refuses to start or to save if too many slots after the last whole reading are unreadable.
  That's more than two and more than a hundredth of the ring, or the whole ring, or any at all if every
  slot is lost. A save counts those that were passed at startup, and a loss that a rebuild carried over
  counts toward no limit. The refusal changes nothing.
- If more than half of the slots hold misplaced blocks, `record` refuses to start, and changes nothing.
  That comes before its refusal for unreadable slots. A marker or a carried loss isn't such a block.
- The report's lines `other slots that are damaged: N` and `other slots that can't be read: N` come in
  that order, just before its last line. An export has no row for those slots, but warns with those lines,
  even if it goes on to refuse `--after` or `--every`. A rebuild warns with the old file's, only if it
  succeeds. Neither exits with another code for them.

### The header and the file
- A header with the right checksum, for a file of this size, is whole, even if it's another journal's.
- If the header is damaged or unreadable, `check`, `export` and `rebuild` do without it, and warn. `check`
  and `export` then exit with 3. `record` and `init` refuse the file, and nothing writes to it.
- Without the header, a slot belongs to a journal if it can be read, has the right checksum and that
  journal's id, and is unused or has a number that goes there.
- The interval is never guessed. Without the header, `export` and `rebuild` print nothing unless they're
  given `--every`, and exit with 3. With a whole header, `--every` is refused with exit 2.
- Every command that reads the journal refuses one that's a symbolic link or has the wrong size, or has
  neither a header nor a journal that most slots belong to.
- Any command creates FOLDER if it's missing.

### Gaps and fetches
- The wait after the last reading runs to `--to`, or to now if there's no `--to`. A stretch that starts
  after the last reading, or ends before the first, has a row that says so.
- A lost record's time isn't known. An export shows it if the stretch overlaps the time between the
  whole records on either side of it, or if the clock went back between those.
- A fetch judges gaps by all of the readings, so leaving one out makes no gap. A wait between two
  readings numbered N or less has no row, even if a newer reading has the same time as either.
- If a reading is dated in the future, a quiet hut's row says `no readings between` the last time and
  that one. A fetch has it from one and a half intervals after its start until its end.
- If the ring has replaced #N or a higher number, a fetch says `no readings before TIME (the ring has
  replaced older records)`, even for `--after 0`, unless `--from` is at or after that time. With no whole
  readings, its row says that instead. A plain export has it only if `--from` or `--to` reaches back there.
- `--after` takes a whole number from 0 up, and having nothing new isn't an error. The refusal of one
  that's too high has exit 2, prints nothing on standard output, says where writing resumes, and comes
  after those for `--every`. A number of 2^63 or more is just called out of range.

### Commands that run together
- Only one `record` or `rebuild` runs at a time, and a second is refused with exit 2. The other commands
  may run beside it. `check` and `export` don't hold up a save while they print, and beside a rebuild they
  see the old journal or the new.
- `record` stops if weather.journal is removed, renamed, replaced or resized while it runs, or its
  header changes. It looks before and after each save. Copying the journal doesn't disturb it.

### Rebuilding
- After a rebuild, `check` and `export` print what they did before, but for the `other slots` lines.
  That's still so after another rebuild, or if the new header is damaged.
- Numbers that were replaced stay replaced in a bigger ring, and no more are until it's full.
- `rebuild` refuses, in this order, a second writer, a journal that `check` refuses, a missing or needless
  `--every`, any unreadable slot (exit 3), and a new ring with fewer slots than the numbers that the
  report's first line spans (exit 2). A refusal prints nothing on standard output and changes no file.
- With `--accept-loss`, a number that can't be read stays lost, and those that don't fit count as
  replaced. A damaged slot, an unreadable header and a carried loss don't call for it.
- A rebuild fails if the new file doesn't read back as it was written, or if the journal has used all of
  its numbers. Any that fails exits with 3, removes its unfinished file and leaves the old journal in
  place, as far as the disk lets it. If only its output is lost, the journal is the new one.
- A rebuild that's cut short may leave weather.journal.new, which the next one removes. It may also
  leave weather.journal.N as a second name for the journal that's still in use. The next one keeps the
  old file under that name, or removes the name if it fails during the swap. No other kept file is changed.
