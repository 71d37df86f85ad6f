# Weather Hut Journal

Keeps a remote hut's weather readings in a fixed-size ring file that survives power cuts, and says
exactly what was recovered. It's written in Stet, for Linux. A small C file makes the calls to
`pread`, `pwrite` and `fdatasync`, in a sandbox that can write only in the folder that you give.

Build it with `stet build`, which needs a C compiler. Keep tmp/main.foreign beside tmp/main.

    hut=tmp/main
    $hut data init --slots 1000 --every 10m
    $hut data record <<END
    2027-01-06T05:30:00Z -12.5 81 742.3 14.2
    2027-01-06T05:40:00Z -12.75 83 742.1 -
    2027-01-06T09:00:00Z -9 70 744 2
    END
    $hut data check
    $hut data export --from 2027-01-06T05:30:00Z --to 2027-01-06T09:10:00Z
    $hut data drill

The export prints:

    kind,number,time,temperature_c,humidity_percent,pressure_hpa,wind_m_s,note
    reading,1,2027-01-06T05:30:00Z,-12.50,81.00,742.30,14.20,
    reading,2,2027-01-06T05:40:00Z,-12.75,83.00,742.10,,
    GAP,,,,,,,no readings between 2027-01-06T05:40:00Z and 2027-01-06T09:00:00Z
    reading,3,2027-01-06T09:00:00Z,-9.00,70.00,744.00,2.00,

| Command | What it does |
|-|-|
| `init` | Creates weather.journal at its full size. The defaults are 10,000 slots and a reading every 10 minutes. Each slot takes 4 KiB, so that a torn write can't reach another reading. |
| `record` | Reports what was recovered on standard error, and then saves each line of standard input. It prints `saved #N TIME` once that reading is synced. It skips a bad line, and stops if the disk fails. |
| `check` | Prints the same report: what's whole, what's lost and why, and where writing resumes. |
| `export` | Prints CSV in time order, from `--from` until just before `--to`. Both are optional. A `GAP` row shows lost records, or a time with no readings. |
| `drill` | Plays seven faults on a scratch journal, such as cut writes and a failed sync, and checks each recovery. |

A line has the time (RFC 3339), the temperature (-100 to 70 °C), the humidity (0 to 100%), the
pressure (250 to 1100 hPa) and the wind speed (0 to 150 m/s). Numbers have up to two decimal places,
and `-` means that a sensor gave nothing. src/layout.stet describes the file.

It exits with 1 if a line was refused or a drill went wrong, with 2 if the command can't be used as
given, and with 3 if the disk, the journal or the output failed. Gaps don't change the exit code.

## What's proved
- **"Saved" comes after the sync.** `record` only says it of a reading whose block was written, with
  byte counts that add up, and then synced. It never says it once a write or a sync has failed.
- **A save writes only to its own slot.** `check` and `export` never write, and the drill only opens,
  renames or removes files whose names begin with `drill.`.
- **A record reads back as it was written.** A block only counts as a record if its CRC-32, its
  journal id and its slot are right.
- **Stale records aren't readings.** Given what each slot holds, recovery lists every number of the
  last lap, as a reading if its slot has a whole record with that very number, and otherwise as lost.
  It resumes above every whole record's number, and only drops one if the ring has come around to it.
- **An export's rows have all the recovered readings in the stretch, and no others.**

## What's only tested
- That saved readings outlast power cuts, kills and failed syncs, from end to end. Random runs try
  those on a simulated disk, and scripts kill the real program and have the kernel cut a write short.
- The C code, the locks, creating a journal, reading its slots, and picking the torn ones to mark.
- Parsing lines, finding an export's gaps, the order of its rows, and all wording.

It relies on the disk keeping what `fdatasync` says it kept, and on a power cut harming only the
4 KiB page that's being written. Random damage passes a CRC-32 about once in four billion times.
