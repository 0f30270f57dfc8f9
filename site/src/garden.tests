import random
import ./almanac { Season }
import ./helpers { grown_garden, grown_tunes, notes_of, tune_on }

const beats_in_an_hour = 13_334

expect rhythm.beat_length * beats_in_an_hour >= 1h
expect rhythm.beat_length * (longest_growth + rhythm.harvest_beats) < 1m

// Leaves a garden for an hour, with each of these currents in turn for a few seconds.
fn after_an_hour(seed: Size, currents: [Current]) -> Garden {
  var rng = random.new(seed)
  var garden = Garden(seed)
  for beat in 0..beats_in_an_hour {
    garden.advance(currents[beat / 23 % currents.size], rng.below(1_000_000))
  }

  garden
}

const weathers: List<List<Current>> = [[-2], [-1], [0], [1], [2], [-2, 2, 1, -1, 0]]

test "an hour brings a steady supply of related tunes" {
  harvests = after_an_hour(each(1, 2, 3), weathers[each(0..weathers.size)]).harvests
  expect 60 <= harvests.size < harvests_kept
  tunes = harvests.map(notes_of)
  for i in 1..tunes.size {
    shared = tunes[i].count(note => tunes[i - 1].has(note))
    expect 2 * shared >= tunes[i].size and tunes[i] != tunes[i - 1]
  }

  // It doesn't fall into a rut, or huddle at one end of an arm.
  expect Set.of(tunes).size * 10 >= tunes.size * 9
  expect Set.of(tunes.flat_map(it => it)).size >= 22
}

test "in a still current, the first harvest comes after four sways and leaves five specks" {
  var garden = Garden(0)
  for _ in 1..128 { garden.advance(0, 0) }
  expect garden.harvests.is_empty() and garden.verse.note_count() == 9
  garden.advance(0, 0)
  expect garden.motion == :combing(0) and garden.harvests.size == 1
  expect notes_of(garden.verse).map(it => Int(garden.verse.ripeness(it))) == [5, 5, 5, 5, 5]
}

test "the oldest harvests are forgotten" {
  var garden = Garden(0)
  while garden.verse.number < 124 { garden.advance(0, 7) }
  expect garden.harvests.size == 120 and garden.harvests[0].number == 4
}

test "a stroke ripens each seed on the favored arm more than any on the other" (luck: Size) {
  current: Current = each(-2, -1, 1, 2)
  var rng = random.new(luck), garden = Garden(luck)
  for _ in 0..stroke { garden.advance(current, rng.below(1_000_000)) }
  (favored, other) = if current < 0 { (Side.low, Side.high) } else { (Side.high, Side.low) }
  for ahead in garden.verse.arm(favored).colonies {
    expect garden.verse.arm(other).colonies.all(behind => behind.ripeness < ahead.ripeness)
  }
}

// README.md's table of the notes on the low arm and the high, from a current of -2 to one of 2.
table full_crops(season: Season) -> List<(Int, Int)> {
  :spring or :autumn => [(5, 4), (5, 4), (4, 5), (3, 6), (3, 6)]
  :summer            => [(6, 4), (5, 5), (4, 6), (4, 6), (3, 7)]
  :winter            => [(4, 4), (4, 4), (3, 5), (3, 5), (3, 5)]
}

// How many bristles could have a note: the seeds' own and their neighbors, but for the fallow one.
fn ground(grown: Arm) -> Int {
  seeds = grown.colonies[..grown.seed_count]
  bristles.places.count(
    place => place != grown.fallow and seeds.any(seed => (seed.place - place).abs() <= 2)
  )
}

test "every steady current bears the crop that README.md gives, in every season" {
  current: Current = each(-2..=2)
  var seasons_in_full = Set<Season>()
  for harvest in after_an_hour(each(1, 2, 3), [current]).harvests {
    season = almanac.season(harvest.number)
    (low, high) = full_crops(season)[current + 2]
    expect harvest.low.colonies.size == min(low, ground(harvest.low))
    expect harvest.high.colonies.size == min(high, ground(harvest.high))
    if harvest.note_count() == low + high { seasons_in_full.add(season) }
  }

  expect seasons_in_full.size == 4
}

// Moves on until the next harvest begins, and returns how many beats that took.
fn grow_to_harvest(edit garden: Garden, current: Current, edit rng: random.Rng) -> Int {
  var beats = 0
  loop {
    garden.advance(current, rng.below(1_000_000))
    beats += 1
    if garden.motion == :combing(0) { return beats }
  }
}

fn places_of(verse: Verse) -> (List<Place>, List<Place>) {
  (verse.low.places(), verse.high.places())
}

test "a sown tune grows on its own bristles for four sways, in any season and current" {
  current: Current = each(-2..=2)
  var garden = grown_garden(each(0, 3, 9)), rng = random.new(1)
  kept = tune_on([0, 6, 1], [2, 6, 10, 3, 4, 12, 7], habit: 2)
  garden.sow(kept)
  _ = grow_to_harvest(edit garden, current, edit rng)
  expect notes_of(garden.verse).map(it => Int(garden.verse.ripeness(it))) == List.filled(10, 5)
  expect grow_to_harvest(edit garden, current, edit rng) == 22 + 128
  harvest = garden.heard()
  expect places_of(harvest) == (kept.low, kept.high) and harvest.name().text() == "Dwarf Murmur"
  expect harvest.is_ready() and garden.verse.descends_from(harvest)
}

test "of a sown tune's full notes, the comb misses those that first grew last" {
  var garden = grown_garden(1), rng = random.new(1)
  garden.sow(tune_on([6, 0, 8, 1], [10, 2, 6, 12, 3, 4]))
  for _ in 0..2 { _ = grow_to_harvest(edit garden, 0, edit rng) }
  expect places_of(garden.verse) == ([8, 1], [12, 3, 4])
  expect (garden.verse.low.fallow, garden.verse.high.fallow) == (6, 10)
}

test "a sown tune's name is passed down a word at a time, and comes round the lists' ends" {
  var garden = grown_garden(1), rng = random.new(1)
  garden.sow(tune_on([0, 6, 1], [2, 6, 10, 3], habit: 18))
  for _ in 0..5 { _ = grow_to_harvest(edit garden, 0, edit rng) }
  expect garden.harvests[1..].map(it => it.name().text())
    == ["Pale Murmur", "Wild Murmur", "Early Murmur", "Early Lullaby", "Pale Lullaby"]
}

test "however tunes are sown and canceled, each verse is the one that waited or the last one's child" {
  var rng = random.new(each(1..=3)), garden = Garden(1)
  tunes = grown_tunes(12)
  var waiting: Tune? = none
  for _ in 0..beats_in_an_hour {
    if rng.below(60) == 0 {
      waiting = copy tunes.get(rng.below(20))
      garden.sow(waiting)
    }

    garden.advance(Current(rng.below(5) - 2), rng.below(1_000_000))
    if garden.motion != :combing(0) { continue }
    notes = notes_of(garden.verse)
    if waiting.take() is some(kept) {
      expect notes == bristles.all.filter(it => kept.has(it)) and garden.verse.name() == kept.name
    } else {
      expect notes.size == 5 and notes.all(it => garden.heard().ripeness(it) >= 70)
    }

    resumed = Garden.resume(garden.harvests, sown: garden.verse.sown_tune())
    expect resumed?.verse == garden.verse
  }

  expect garden.harvests.size >= 60 and 20 < garden.harvests.count(it => it.is_sown()) < 70
}
