# Notes

## Rules that must always hold
1. A reading that I was told is saved survives a power cut, and is never written over before the ring
   comes around to it, whichever reads fail.
2. If a write or a sync fails, I'm never told that the reading was saved.
3. A torn or stale record never turns up as good weather.
4. Every gap is shown plainly, and the report accounts for every slot that's damaged or unreadable, in
   a `lost` line or an `other slots` line.
5. An export has each reading that the journal holds for that stretch, once, and no other. With
   `--after N`, that's each one above N.
6. Each value in an export is the one I gave, and the `saved` line tells me of any that was left out.
7. With only the header damaged, I can export every reading and gap, and rule 3 still holds.
8. Only `rebuild` gives the journal another size, and neither a drill nor a second `init` touches it.
9. Wherever a rebuild is cut short, the journal is the old one or the whole new one, with no repair
   by hand.
10. Without `--accept-loss`, a rebuild loses no reading, changes no number and hides no gap.
11. A torn or misplaced block costs the same numbers, whether `record` keeps running or starts for each
    reading, unless it refuses to start or every slot is damaged. If every slot is, a restart's numbers
    may go back, and a running recorder's don't. After #8 in 3 slots, a restart loses #1 to #3 and
    saves #4, while a running recorder loses #9 to #11 and saves #12.

## Other rules
- A damaged slot just after the newest whole record may have held the oldest reading or a newer one.
  Nothing can tell which, so it's reported as the loss of the newer number, and the older one as
  replaced.
- Each torn slot after the newest reading keeps its place, though that shortens the lap. If 990 unused
  slots of 1,000 are wiped, 990 losses are reported, and the next reading replaces #1.
- A lost record keeps its number and its slot for a lap. `record` replaces a torn or misplaced block at
  the end of the journal with a marker, which is still reported with that cause. It does so at startup
  and before each save, and that includes the newest reading's own block.
- A running recorder reads through the kernel's cache, so it may miss damage that only the disk has,
  until another command reads the ring. It prints nothing when it passes over a slot.
- A write that left no trace at the end of the journal isn't reported, and its number is used again.
- A reading that wasn't called saved may still be recovered, if all of it reached the disk. If it's
  sent again, it's kept twice: readings with the same time are never merged.
- A last line with no line ending is refused, since it may have been cut short. Blank lines are skipped.
- A line of more than 1,000 bytes is refused as too long, even if it's blank. Its newline doesn't count,
  but a carriage return does. The warning doesn't wait for the newline, and recording goes on after
  that. No part of the line is a reading, and memory doesn't grow with its length.
- If just one number is out of range, however far, and the line is otherwise good, it's saved with
  that value missing. The `saved` line ends `without humidity` or the like, a warning names the line
  and the range, and the exit code is 1. With two or more out of range, the line is refused.
- Readings may come out of time order.
- A time is kept to the microsecond, and a leap second as the next second. The `saved` line shows
  what was kept.
- A stretch with no readings is a gap, even if no record was lost. That's a wait of more than one and
  a half intervals between readings, or from the last reading to `--to`, or to now if there's no
  `--to`, and any part of the stretch before the first.
- A lost record's time isn't known. An export shows it if the stretch overlaps the time between the
  whole records on either side of it, or if the clock went back between those.
- With `--after N`, a `lost` row names only numbers above N, and a wait between two readings that are
  both numbered N or less has no row. That's so even if a newer reading has the same time as either.
  Gaps are still judged by all of the readings, so leaving one out makes no gap. The rows for the time
  before the first reading and after the last stay, whatever those readings' numbers.
- A wait that's still going on isn't old news. While now is before its end, and more than one and a half
  intervals past its start, a fetch has its row whenever a plain export of that stretch would.
- If the ring has replaced #N or a higher number, a fetch says `no readings before TIME (the ring has
  replaced older records)`, even for `--after 0`, unless `--from` is at or after that time. With no whole
  readings, its row says that instead. A plain export has it only if `--from` or `--to` reaches back there.
- `--after` takes a whole number from 0 up. Anything else is refused with exit 2, and so is the number
  at which writing resumes or a higher one. That refusal prints nothing on standard output, says where
  writing resumes, and comes after those for `--every`. Having nothing new isn't an error.
  A number of 2^63 or more, which no journal reaches, is just called out of range.
- Only one `record` or `rebuild` runs at a time, and a second is refused with exit 2. The other
  commands may run beside it. `record` waits while `check` or `export` reads the ring, though not while
  they print. One that's suspended holds it up. Beside a rebuild, they see the old journal or the new.
- `record` stops if weather.journal is removed, renamed, replaced or resized while it runs, or its
  header changes. It looks before and after each save. Copying the journal doesn't disturb it.
- A slot that the disk can't read is a gap. `record` won't start if too many slots after the last
  whole reading can't be read: more than two and more than a hundredth of the ring, or any at all
  if every slot is lost. It changes nothing then, and can be tried again. A loss that a rebuild carried
  over counts toward neither limit.
- If a read fault hides the newest reading, a lower number may be given out, even one reported as lost.
- Unreadable slots elsewhere don't stop `record`, even if they could hide a whole lap. If they do, a new
  reading can get a number that's already a lap old, and is a stale gap once the others can be read.
- If there are torn or misplaced blocks that no `lost` line covers, the report says `other slots that
  are damaged: N`, and for unreadable slots `other slots that can't be read: N`. Those come in that
  order, just before its last line.
- An export has no row for such slots, but warns with those lines on standard error, even if it goes on
  to refuse `--after` or `--every`. A rebuild warns with the old file's, only if it succeeds. The
  warnings change no exit code, and other damaged slots don't call for `--accept-loss`.
- Each save first reads its slot, and the one before. If its own holds a reading that couldn't be read at
  startup and isn't a lap old, the save moves on past it.
- `record` passes over any slot that it can't read, and its number, even if that's a gap in every lap.
  It stops with exit 3 if it would pass more since the last whole reading than it allows at startup,
  or the whole ring. Those that it passed at startup count too.
- A slot that can't be written stops `record`.
- If the header is damaged or can't be read, `check` and `export` do without it. The file's size gives
  the number of slots, and the journal is the one that more than half of them belong to. A slot
  belongs if it can be read, has the right checksum and that journal's id, and is unused or has a
  number that goes there. They print what they would with a whole header, warn, and exit with 3.
- A header with the right checksum and size is whole, even if most slots belong to another journal.
  Those slots are reported as lost.
- If more than half of the slots hold blocks that belong elsewhere, `record` refuses to start, with
  exit 3, and changes nothing. That comes before its refusal for slots that can't be read. A marker or
  a loss that a rebuild carried over isn't such a block.
- Without the header, a file that lost or gained whole slots at its end may pass as a ring of that size.
- The interval is never guessed. Without the header, `export` and `rebuild` need `--every`, or they
  print nothing, ask for it and exit with 3. With a whole header, `--every` is refused with exit 2.
- `record` and `init` refuse a journal whose header is damaged, and nothing writes to it. `rebuild`
  puts a file with a whole header in its place.
- A file is refused if its size is wrong, or it has neither a header nor such a majority. So is
  a weather.journal that's a symbolic link. Each is left as it is.
- Any command creates FOLDER if it's missing.
- After a rebuild, `check` and `export` print what they did before, but for the `other slots` lines.
  That's still so after another rebuild, or if the new header is damaged.
- Numbers that were replaced stay replaced in a bigger ring, and no more are until it's full.
- `rebuild` refuses with exit 3 if any slot can't be read, and then with exit 2 if the report's first
  line spans more numbers than the new ring has slots. With `--accept-loss`, a number that can't be
  read stays lost, and those older than the newest N count as replaced. Neither the header nor a loss
  that was carried over counts as a slot that can't be read.
- Before those, `rebuild` refuses a second writer, then a journal that `check` refuses, and then a
  missing or needless `--every`. A refusal prints nothing on standard output and changes no file.
- The old file itself is kept as weather.journal.1, or the lowest such number that's free. No earlier
  one is changed or removed.
- A rebuild that fails exits with 3, removes its unfinished file and leaves the old journal in place,
  as far as the disk lets it. If only its output is lost, the journal is the new one.
- A rebuild that's cut short may leave weather.journal.new, which the next one removes. It may also
  leave weather.journal.N as a second name for the journal that's still in use, which changes along
  with the journal. The next one keeps the old file under that name, or removes the name if it fails
  during the swap.
- A rebuild fails with exit 3 if the new file doesn't read back as it was written, or if the journal
  has used all of its numbers.
