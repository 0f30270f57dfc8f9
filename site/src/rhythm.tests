fn names(touched: [Touch]) -> Text {
  touched
    .sorted_by(it => it.delay)
    .map(it => "{it.bristle.side.name} {it.bristle.place}")
    .join(", ")
}

test "the arms play in opposite directions, rest at the turn, and then play backward" {
  expect names(touches(:swaying(0))) == ""
  expect names(touches(:swaying(1))) == "low 12, high 0"
  expect names(touches(:swaying(13))) == "low 0, high 12"
  expect names(touches(:swaying(14))) == ""
  expect names(touches(:swaying(17))) == "low 0, high 12"
  expect names(touches(:swaying(29))) == "low 12, high 0"
  expect names(touches(:swaying(33))) == "low 12, high 0"
}

test "the comb takes every bristle once, in one even run" {
  var run = List<Touch>()
  for beat in 0..harvest_beats {
    for touch in touches(:combing(beat)) {
      expect 0.0 < touch.delay < 1.0
      run.push(Touch { ..touch, delay: touch.delay + F64(beat) })
    }
  }

  run.sort_by(it => it.delay)
  expect run.size == 26 and Set.of(run.map(it => it.bristle)).size == 26
  expect names(run[..2]) == "high 12, high 11" and names(run[12..14]) == "high 0, low 12"
  for i in 1..26 {
    expect (run[i].delay - run[i - 1].delay).is_near(1.0 / 3.0, 0.001)
  }
}

test "a bristle counts as played from the moment of its touch" {
  third = Bristle { side: :high, place: 2 }
  expect since_played(third, :swaying(3), 0.25) is none
  expect since_played(third, :swaying(3), 0.5) == 0.0
  expect since_played(third, :swaying(27), 0.25) == 23.75
  expect since_played(third, :swaying(28), 0.5) == 1.0
  expect since_played(third, :combing(8), 0.5) is none
  expect since_played(third, :combing(8), 0.75) is not none
}
