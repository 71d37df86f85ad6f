test "the drill notices a recovery that goes wrong" {
  saved = [Record { number: 1, reading: sample(1) }]
  expect is_as_expected(
    Recovery { first: 1, entries: [:kept(sample(1)), :lost(:torn)] },
    saved,
    2,
    :lost(:torn),
  )

  entries = each<List<Entry>>(
    [:kept(sample(1))],                              // The gap is hidden.
    [:kept(sample(1)), :kept(sample(2))],            // The torn record is taken for weather.
    [:lost(:torn), :lost(:torn)],                    // A saved reading is gone.
    [:kept(sample(9)), :lost(:torn)],                // A saved reading has changed.
    [:kept(sample(1)), :lost(:torn), :lost(:torn)],  // A loss is made up.
  )

  expect not is_as_expected(Recovery { first: 1, entries }, saved, 2, :lost(:torn))
}
