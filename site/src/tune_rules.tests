import ./helpers { grown_garden, read_tune, tune_on }

test "every harvest makes a tune on its own bristles, which reads back as it was saved" {
  for harvest in grown_garden(60).harvests {
    kept = Tune.of(harvest)
    expect bristles.all.all(it => kept.has(it) == (harvest.ripeness(it) > 0))
    expect json.try_decode<Tune>(json.encode(kept)) == kept
  }
}

test "tunes are the same just when their bristles are" {
  first = tune_on([0, 6, 1], [2, 6, 10, 3])
  expect first.is_same(tune_on([6, 1, 0], [3, 10, 6, 2], habit: 4))
  expect not first.is_same(tune_on([0, 6, 2], [2, 6, 10, 3]))
  expect not first.is_same(tune_on([0, 6, 1], [2, 6, 10, 3, 4]))
  expect not tune_on([0, 6, 1, 2], [0, 6, 1, 7]).is_same(tune_on([0, 6, 1, 7], [0, 6, 1, 2]))
}

test "a tune that no harvest could have had isn't read" {
  expect read_tune([0, 6, 1], [2, 6, 10, 3, 4, 5, 7]) is not none
  expect read_tune([0, 6, 1, 2], [2, 6, 10, 3, 4, 5, 7]) is none
  expect read_tune([0, 6], [2, 6, 10, 3]) is none and read_tune([0, 6, 1], [2, 6, 10]) is none
  expect read_tune([0, 6, 1, 1], [2, 6, 10, 3]) is none
  expect read_tune([0, 6, 3], [2, 6, 10, 3]) is none
  expect read_tune([0, 6, 1], [2, 6, 12, 13]) is none
  expect read_tune([0, 6, 1], [2, 6, 10, 3], habit: 19) is none
}
