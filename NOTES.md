# Notes

## Open questions
- **Is a stretch with no readings a "gap", when no record was lost?** We say yes, since that's what
  a power cut usually leaves. So a journal is told how often to expect a reading.
- **May readings come out of time order?** We say yes. The hut's clock may jump after a power cut,
  and if order were required, one date far in the future would block every later reading.
- **Does "just as I gave it" cover the last digits of a time?** We say no. A time is kept to the
  microsecond, and a leap second as the second after it. The `saved` line shows what was kept. If
  such lines were refused, a sender that prints nanoseconds would lose nearly all of its readings.
- **When slots can't be read, which matters more: old readings, or carrying on?** Passing over such
  a slot gives up an old reading that may still be whole. We do that for up to a hundredth of the
  ring, and beyond that `record` won't start. So a large, lasting bad patch just after the newest
  reading stops recording until someone starts a new journal.
- **May `record` write over a slot that it still can't read?** We say yes, since that may mend the
  sector. But if an earlier start passed over an unreadable slot, and all the readings since then
  can't be read either, they're written over. In the first lap, `check` doesn't mention them.
  Never writing such a slot would keep them, but each bad sector would then be a gap in every lap.
- **May damage after the newest reading shorten the lap?** We say yes: each torn slot there counts as
  a lost newer reading, and keeps its place. So if 990 unused slots of 1,000 are wiped, 990 losses
  are reported, and the next reading replaces #1. Reusing them could hide a real loss.
- **Should one bad page be able to stop everything?** Two can. If the header is damaged, nothing can
  be exported, though every record may be whole. If a slot can be read but never written, each
  `record` stops at it. Getting past those would take a spare header, and a note of skipped slots.
- **Should a reader be able to hold up the recorder?** It can: a `check` or an `export` that's
  suspended while it reads the ring keeps `record` waiting. Without the lock, it could show false gaps.
- **Should one value out of range cost the whole line?** We say yes, so a humidity of 100.3 loses that
  line's temperature too, with a warning. It could be saved as `-`, but that isn't as it was given.

## Rules that must always hold
1. A reading that I was told is saved survives a power cut, until the ring comes around to it.
2. If a write or a sync fails, I'm never told that the reading was saved.
3. A torn or stale record never turns up as good weather.
4. Every gap is shown plainly.
5. An export has every reading that the journal holds for that stretch, just as I gave it.
6. The journal never changes size, and neither a drill nor a second `init` touches it.

## Other rules
- A damaged slot just after the newest whole record may have held the oldest reading or a newer one.
  Nothing can tell which, so it's reported as the loss of the newer number, and the older one as
  replaced.
- A lost record keeps its number and its slot for a lap. `record` replaces a torn one at the end of
  the journal with a marker, which is still reported as torn.
- A write that left no trace at the end of the journal isn't reported, and its number is used again.
- A reading that wasn't called saved may still be recovered, if all of it reached the disk. If it's
  sent again, it's kept twice: readings with the same time are never merged.
- A last line with no line ending is refused, since it may have been cut short. Blank lines are skipped.
- A wait of more than one and a half intervals between readings is a gap. So is one from the last
  reading to `--to`, or to now if there's no `--to`, and any part of the stretch before the first.
- A lost record's time isn't known. An export shows it if the stretch overlaps the time between the
  whole records on either side of it, or if the clock went back between those.
- Only one `record` runs at a time. The other commands may run beside it, and it waits while `check`
  or `export` reads the ring, though not while they print.
- `record` stops if weather.journal is removed, renamed, replaced or resized while it runs, or its
  header changes. It looks before and after each save. Copying the journal doesn't disturb it.
- A slot that the disk can't read is a gap. `record` won't start if too many slots after the last
  whole reading can't be read: more than two and more than a hundredth of the ring, or any at all
  if every slot is lost. It changes nothing then, and can be tried again.
- Each save first reads its slot. If that holds a reading that couldn't be read at startup and isn't
  a lap old, the save moves on past it. A slot that still can't be read is written over.
- A journal whose header is damaged, or whose size is wrong, is refused and left as it is. So is a
  weather.journal that's a symbolic link.
- Any command creates FOLDER if it's missing.
