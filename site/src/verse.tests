// The sprouts on the low arm and the high, after one spreading under each of these currents.
fn sprouts_after(number: VerseNumber, currents: [Current]) -> (Int, Int) {
  var verse = Verse { ..Verse.first(0), number }
  for current in currents { verse.spread(current, 0) }
  (verse.low.sprout_count(), verse.high.sprout_count())
}

test "the current shares out a spring verse's four sprouts" {
  expect sprouts_after(1, [0, 0, 0, 0]) == (2, 2)
  expect sprouts_after(1, [-2, -2, -2, -2]) == (3, 1)
  expect sprouts_after(1, [2, 2, 2, 2]) == (1, 3)
}

test "summer has room for five sprouts, and winter for three" {
  expect sprouts_after(4, [0, 0, 0, 0]) == (2, 3)
  expect sprouts_after(10, [0, 0, 0, 0]) == (1, 2)
}

test "favoring one arm and then the other makes no extra room" {
  expect sprouts_after(4, [-2, -2, -2, 2, 2, 2]) == (3, 2)
}

test "a verse is ready only when its last sprout is ripe" {
  var verse = Verse.first(0)
  for place in bristles.places {
    verse.feed(Bristle { side: :low, place }, 100)
    verse.feed(Bristle { side: :high, place }, 100)
  }

  expect not verse.is_ready()
  verse.spread(0, 0)
  verse.feed(Bristle { side: :low, place: 1 }, 65)
  verse.feed(Bristle { side: :high, place: 1 }, 64)
  expect not verse.is_ready()
  verse.feed(Bristle { side: :high, place: 1 }, 1)
  expect verse.is_ready()

  child = verse.next()
  expect child.number == 2 and child.note_count() == 5
  expect child.descends_from(verse) and not child.descends_from(Verse.first(0))
}
