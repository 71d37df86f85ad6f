import ./samples { reading_at, whole }

const torn: Slot = :damaged(:torn)

fn recovered(slots: [Slot]) -> Recovery { recover(Ring { id: 1, capacity: slots.size }, slots) }

test "a new journal starts at 1" {
  expect recovered([:unused, :unused]).report()
    == ["recovered 0 whole readings", "writing resumes at #1"]
}

test "a ring that has come around is read from its oldest record" {
  expect recovered([whole(4), whole(2), whole(3)]) == Recovery {
    first: 2,
    entries: [:kept(reading_at(20)), :kept(reading_at(30)), :kept(reading_at(40))],
  }
}

test "writing resumes past a torn write, which stays in view" {
  expect recovered([whole(5), torn, whole(3), whole(4)]).report() == [
    "recovered 3 whole readings out of #3 to #6",
    "the ring has replaced #1 to #2",
    "lost #6: torn by a cut write or damaged since",
    "the last whole reading is #5, of 2027-01-06T00:50:00Z",
    "writing resumes at #7",
  ]

  expect recovered([whole(5), torn, whole(7), whole(4)]).lost_runs()
    == [LostRun { first: 6, last: 6, loss: :torn }]
}

test "slots are passed over across the end of the file" {
  recovery = recovered([:unreadable, whole(2), torn])
  expect recovery
    == Recovery { first: 2, entries: [:kept(reading_at(20)), :lost(:torn), :lost(:unreadable)] }
}

test "a record from an older lap is a gap, and not a reading" {
  expect recovered([whole(4), whole(2), whole(6)]).entries
    == [:kept(reading_at(40)), :lost(:stale), :kept(reading_at(60))]
}

test "losses are grouped by their cause" {
  expect recovered([torn, torn, :unused, :damaged(:misplaced), whole(5), :unused]).lost_runs() == [
    LostRun { first: 1, last: 2, loss: :torn },
    LostRun { first: 3, last: 3, loss: :unwritten },
    LostRun { first: 4, last: 4, loss: :misplaced },
  ]
}

test "a marker keeps a gap in view, and isn't a new loss when the ring comes around" {
  loss = each(Loss.torn, Loss.misplaced)
  expect recovered([:marker(1, loss), :unused]) == Recovery { first: 1, entries: [:lost(loss)] }
  expect recovered([:marker(1, loss), whole(2)])
    == Recovery { first: 1, entries: [:lost(loss), :kept(reading_at(20))] }
}

test "a ring with nothing whole loses one lap" {
  expect recovered([torn, torn]) == Recovery { first: 1, entries: [:lost(:torn), :lost(:torn)] }
}

test "slots that can't be read are counted, if no lost line covers them" {
  expect recovered([:unused, :unreadable, :unused]).report()
    == ["recovered 0 whole readings", "other slots that can't be read: 1", "writing resumes at #1"]

  expect recovered([whole(1), :unreadable, :unused, :unreadable, torn, :unreadable]).report() == [
    "recovered 1 whole reading out of #1 to #2",
    "lost #2: the disk can't read it",
    "the last whole reading is #1, of 2027-01-06T00:10:00Z",
    "other slots that are damaged: 1",
    "other slots that can't be read: 2",
    "writing resumes at #3",
  ]

  expect recovered([whole(4), whole(2), :unreadable]).report() == [
    "recovered 2 whole readings out of #2 to #4",
    "the ring has replaced #1",
    "lost #3: the disk can't read it",
    "the last whole reading is #4, of 2027-01-06T00:40:00Z",
    "writing resumes at #5",
  ]
}

fn recovered_after(replaced: Int, slots: [Slot]) -> Recovery {
  recover(Ring { id: 1, capacity: slots.size, replaced }, slots)
}

test "numbers that were replaced before the file was made aren't called lost" {
  expect recovered_after(5, [:unused, whole(6), whole(7), :unused]).report() == [
    "recovered 2 whole readings out of #6 to #7",
    "the ring has replaced #1 to #5",
    "the last whole reading is #7, of 2027-01-06T01:10:00Z",
    "writing resumes at #8",
  ]

  expect recovered_after(5, [whole(9), whole(6), whole(7), whole(8)]).first == 6
  expect recovered_after(5, [whole(9), whole(10), whole(7), whole(8)]).first == 7
}

test "the numbers don't start again if all that a later file held is damaged" {
  expect recovered_after(5, [:unused, torn, :unreadable, :unused])
    == Recovery { first: 6, entries: [:lost(:torn), :lost(:unreadable)] }
}

test "in a later file, the other slots that can't be read may come before the readings" {
  expect recovered_after(5, [:unreadable, :unreadable, whole(7), :unused]) == Recovery {
    first: 6,
    entries: [:lost(:unreadable), :kept(reading_at(70))],
    other_unreadable: 1,
  }
}

test "a carried loss keeps its number and its cause for a lap" {
  loss = each(Loss.all)
  expect recovered([whole(1), :carried(2, loss), :unused])
    == Recovery { first: 1, entries: [:kept(reading_at(10)), :lost(loss)] }
  expect recovered([whole(3), :carried(2, loss)])
    == Recovery { first: 2, entries: [:lost(loss), :kept(reading_at(30))] }
  expect recovered([whole(5), :carried(2, loss)]).entries[0] == :lost(:stale)
}

type Few = Int where 0 <= it <= 2

// A slot is unused, has a record of this lap of the file, is damaged or can't be read.
type Page = unused | record(Few) | damaged(layout.Damage) | unreadable
type Pages = List<Page> where 2 <= it.size <= 8

test "the report accounts for each damaged or unreadable slot once, as a loss or an other slot" (
  pages: Pages,
  replaced: Few,
) {
  slots: List<Slot> = List.filled_by(pages.size, slot => match pages[slot] {
    :unused => Slot.unused
    :record(lap) => whole(replaced + 1 + (slot - replaced).floor_mod(pages.size) + lap * pages.size)
    :damaged(damage) => :damaged(damage)
    :unreadable => :unreadable
  })

  found = recovered_after(replaced, slots)
  lines = found.report()
  var others = copy slots
  for run in found.lost_runs() {
    expect lines.has(run.text())
    for number in run.first..=run.last { others[(number - 1) % slots.size] = :unused }
  }

  counts = [
    ("are damaged", others.count(slot => slot is :damaged(_))),
    ("can't be read", others.count(slot => slot == :unreadable)),
  ]

  expected = counts
    .filter(((_, count)) => count > 0)
    .map(((how, count)) => "other slots that {how}: {count}")
  expect lines.filter(line => line.starts_with("other")) == expected
  expect lines[..lines.size - 1].last_items(expected.size) == expected
}
