import random
import ./almanac { Season }
import ./helpers { notes_of }

const beats_in_an_hour = 13_334

expect rhythm.beat_length * beats_in_an_hour >= 1h
expect rhythm.beat_length * (longest_growth + rhythm.harvest_beats) < 1m

// Leaves a garden for an hour, with each of these currents in turn for a few seconds.
fn after_an_hour(seed: Size, currents: [Current]) -> Garden {
  var rng = random.new(seed)
  var garden = Garden(seed)
  for beat in 0..beats_in_an_hour {
    garden.advance(currents[beat / 23 % currents.size], rng.below(1_000_000))
  }

  garden
}

const weathers: List<List<Current>> = [[-2], [-1], [0], [1], [2], [-2, 2, 1, -1, 0]]

test "an hour brings a steady supply of related tunes" {
  harvests = after_an_hour(each(1, 2, 3), weathers[each(0..weathers.size)]).harvests
  expect 60 <= harvests.size < harvests_kept
  tunes = harvests.map(notes_of)
  for i in 1..tunes.size {
    shared = tunes[i].count(note => tunes[i - 1].has(note))
    expect 2 * shared >= tunes[i].size and tunes[i] != tunes[i - 1]
  }

  // It doesn't fall into a rut, or huddle at one end of an arm.
  expect Set.of(tunes).size * 10 >= tunes.size * 9
  expect Set.of(tunes.flat_map(it => it)).size >= 22
}

test "in a still current, the first harvest comes after four sways and leaves five specks" {
  var garden = Garden(0)
  for _ in 1..128 { garden.advance(0, 0) }
  expect garden.harvests.is_empty() and garden.verse.note_count() == 9
  garden.advance(0, 0)
  expect garden.motion == :combing(0) and garden.harvests.size == 1
  expect notes_of(garden.verse).map(it => Int(garden.verse.ripeness(it))) == [5, 5, 5, 5, 5]
}

test "the oldest harvests are forgotten" {
  var garden = Garden(0)
  while garden.verse.number < 124 { garden.advance(0, 7) }
  expect garden.harvests.size == 120 and garden.harvests[0].number == 4
}

test "a stroke ripens each seed on the favored arm more than any on the other" (luck: Size) {
  current: Current = each(-2, -1, 1, 2)
  var rng = random.new(luck), garden = Garden(luck)
  for _ in 0..stroke { garden.advance(current, rng.below(1_000_000)) }
  (favored, other) = if current < 0 { (Side.low, Side.high) } else { (Side.high, Side.low) }
  for ahead in garden.verse.arm(favored).colonies {
    expect garden.verse.arm(other).colonies.all(behind => behind.ripeness < ahead.ripeness)
  }
}

// README.md's table of the notes on the low arm and the high, from a current of -2 to one of 2.
table full_crops(season: Season) -> List<(Int, Int)> {
  :spring or :autumn => [(5, 4), (5, 4), (4, 5), (3, 6), (3, 6)]
  :summer            => [(6, 4), (5, 5), (4, 6), (4, 6), (3, 7)]
  :winter            => [(4, 4), (4, 4), (3, 5), (3, 5), (3, 5)]
}

// How many bristles could have a note: the seeds' own and their neighbors, but for the fallow one.
fn ground(grown: Arm) -> Int {
  seeds = grown.colonies[..grown.seed_count]
  bristles.places.count(
    place => place != grown.fallow and seeds.any(seed => (seed.place - place).abs() <= 2)
  )
}

test "every steady current bears the crop that README.md gives, in every season" {
  current: Current = each(-2..=2)
  var seasons_in_full = Set<Season>()
  for harvest in after_an_hour(each(1, 2, 3), [current]).harvests {
    season = almanac.season(harvest.number)
    (low, high) = full_crops(season)[current + 2]
    expect harvest.low.colonies.size == min(low, ground(harvest.low))
    expect harvest.high.colonies.size == min(high, ground(harvest.high))
    if harvest.note_count() == low + high { seasons_in_full.add(season) }
  }

  expect seasons_in_full.size == 4
}
