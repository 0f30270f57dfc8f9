import ./helpers { grown_tunes, tune_on }

test "the newest tune comes first, and one that's kept twice has its first name and place" {
  (first, second) = (tune_on([0, 6, 1], [2, 6, 10, 3]), tune_on([0, 6, 2], [2, 6, 10, 3]))
  var tin = Tin()
  for wanted in [first, second, tune_on([6, 1, 0], [2, 6, 10, 3], habit: 4)] { tin.keep(wanted) }
  expect tin.tunes == [second, first]
}

test "a full tin takes no more until one is thrown out" {
  tunes = grown_tunes(25)
  var tin = Tin()
  for wanted in tunes[..24] { tin.keep(wanted) }
  expect tin.keep(tunes[24]) fails Full {}
  tin.keep(tunes[3])
  expect tin.tunes == tunes[..24].reversed()
  tin.throw_out(tunes[0])
  tin.keep(tunes[24])
  expect tin.tunes == tunes[1..].reversed()
}
