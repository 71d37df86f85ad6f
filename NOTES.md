# Notes

## Open questions
- **Is a stretch with no readings a "gap", when no record was lost?** We say yes, since that's what
  a power cut usually leaves. So a journal is told how often to expect a reading.
- **May readings come out of time order?** We say yes. The hut's clock may jump after a power cut,
  and if order were required, one date far in the future would block every later reading.

## Rules that must always hold
1. A reading that I was told is saved survives a power cut, until the ring comes around to it.
2. If a write or a sync fails, I'm never told that the reading was saved.
3. A torn or stale record never turns up as good weather.
4. Every gap is shown plainly.
5. An export has every reading that the journal holds for that stretch, just as I gave it.
6. The journal never changes size, and neither a drill nor a second `init` touches it.

## Other rules
- A damaged slot just after the newest whole record may have held the oldest reading or a newer one.
  Nothing can tell which, so it's reported as the loss of the newer number, and the older one as
  replaced.
