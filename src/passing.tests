import ./samples { whole }

const torn: Slot = :damaged(:torn)

fn started(slots: [Slot]) -> Place? { at_start(Ring { id: 1, capacity: slots.size }, slots) }

test "only the damaged blocks after the newest record get markers" {
  expect started([torn, whole(2), torn, :unreadable, torn, :damaged(:misplaced), :unused])
    == Place {
      number: 7,
      to_mark: [
        Marker { number: 3, loss: :torn },
        Marker { number: 5, loss: :torn },
        Marker { number: 6, loss: :misplaced },
      ],
      unreadable: 1,
    }
}

test "unreadable slots count from the last whole reading, even beyond a marker or a stale record" {
  expect started([:unreadable, whole(8), :unreadable, whole(4), :marker(11, :torn), whole(6)])
    == Place { number: 12, unreadable: 1 }
}

test "if every slot is lost, one that's unreadable is too many, unless a loss was carried over" {
  expect started([:marker(1, :torn), :unreadable, torn]) is none
  expect started([:carried(1, :torn), :unreadable, torn])
    == Place { number: 4, to_mark: [Marker { number: 3, loss: :torn }], unreadable: 1 }
}
