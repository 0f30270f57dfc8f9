import test_tabs { css, wait }
import ./bristles { Bristle }
import ./helpers {
  FakeSpeaker, bristles_rung, bristles_with, grown_garden, is_harvesting, open_garden, open_saved,
  position, rings, tones_played, tuft, wait_for_harvest,
}
import ./rhythm { beat_length }
import ./speaker { Speaker }

with test_tabs, Speaker = FakeSpeaker {}

// From the start of a beat, lets this many go by, and stops to `look` just as each tone sounds.
// Returns those moments, in seconds.
fn follow_tones(beats: Int, look: fn(Bristle)) -> List<F64> {
  var moments = List<F64>()
  var waited = 0s
  for beat in 1..=beats {
    before = Speaker.play.calls.size
    wait(beat_length * beat - waited)
    waited = beat_length * beat
    for call in Speaker.play.calls[before..].sorted_by(it => it.args.seconds_from_now) {
      delay = Duration.from_float_seconds(call.args.seconds_from_now) else panic("it's never due")
      due = beat_length * beat + delay
      wait(due - waited)
      waited = due
      look(call.args.tone.bristle)
      moments.push(due.float_seconds())
    }
  }

  moments
}

test "the garden is heard only between Listen and Mute, and not while it's paused" {
  tab = open_garden()
  wait(2s)
  expect tones_played().is_empty()
  tab.click("Listen")
  wait(beat_length * 32)
  expect tones_played().size == 2 * 26
  tab.click("Pause")
  wait(5s)
  tab.click("Mute")
  tab.click("Resume")
  wait(5s)
  expect tones_played().size == 2 * 26 and Speaker.switch_off.calls.size == 1
}

test "each tone lights its own bristle, and rings only if that has bacteria" {
  set_time_limit(120s)
  tab = open_garden(frame_rate: 20)
  tab.click("Listen")
  wait(240ms)
  for _ in 0..16 {
    before = tones_played().size
    wait(beat_length)
    (lit, grown) = (bristles_with(tab, "glow"), bristles_with(tab, "cluster"))
    for played in tones_played()[before..] {
      expect lit.has(played.bristle)
      expect rings(played.partials[0]) == grown.has(played.bristle)
    }

    expect lit.size <= 6
  }

  expect tones_played().size == 26
  expect Speaker.play.calls.all(call => call.args.seconds_from_now.is_near(0.135, 0.01))
}

test "the chosen tuning and voice are heard, and are remembered" {
  tab = open_garden()
  tab.type("Tuning", "Trench")
  tab.type("Voice", "Driftwood")
  tab.reload()
  tab.click("Listen")
  wait(300ms)

  // This is the high arm's first bristle, which is an F sharp in the Meadow tuning and an F here.
  partials = tones_played()[1].partials
  expect partials[0].frequency.is_near(352.4, 0.1)
  expect partials[partials.size - 1].frequency.is_near(3524.0, 1.0)
}

test "an old tune is played on the bristles, and then the growing one comes back" {
  saved = grown_garden(3)
  first_tune = bristles.all.filter(it => saved.harvests[0].ripeness(it) > 0)
  tab = open_saved(saved)
  specks = bristles_with(tab, "cluster")
  tab.click("Pause")
  tab.click("Hear No. 1 again")
  wait(beat_length * 32 + 10ms)
  expect tab.is_visible("No. 1 · Early Murmur")
  expect tab.is_visible("Played from memory, while No. 4 waits.")
  expect bristles_with(tab, "cluster") == first_tune
  rung = bristles_rung()
  expect rung.size == 2 * first_tune.size and Set.of(rung) == Set.of(first_tune)
  wait(beat_length)
  expect bristles_with(tab, "cluster") == specks and tab.is_visible("Hear No. 1 again")
}

test "an encore can be changed, stopped or dug up" {
  tab = open_saved(grown_garden(3))
  tab.click("Hear No. 1 again")
  wait(1s)
  tab.click("Hear No. 2 again")
  expect tab.is_visible("No. 2 · Pale Murmur")
  tab.click("Stop No. 2")
  expect tab.is_visible("No. 4 · Dwarf Lullaby")
  tab.click("Hear No. 3 again")
  tab.click("New packet")
  tab.click("Dig it up")
  expect tab.is_visible("Freshly sown. Five seeds are taking hold.")
}

test "a nudge is heard on the very next beat" {
  tab = open_garden()
  tab.click("Listen")
  tab.click("Favor the high arm")
  wait(300ms)

  // A tone's last partial is its tick, which is the same however ripe the bristle is.
  ticks = tones_played().map(it => it.partials[it.partials.size - 1].level)
  expect (ticks[1] / ticks[0]).is_near(1.18 / 0.82, 0.001)
}

test "the first two bristles are drawn in their streams as they sound" {
  tab = open_garden(frame_rate: 100)
  wait(405ms)
  for (tuft, stream_x) in [(".low[data-place='12']", -188.0), (".high[data-place='0']", 188.0)] {
    transform = tab.attribute(css(tuft), "transform") else panic("it isn't placed")
    x = transform.cut(' ').0.replace("translate(", "").to_float() else panic("it has no x")
    expect x.is_near(stream_x, 1.0)
  }

  // The root is 88 above the body, which is at 404.3, and the crab's tilt lowers it by 10.6.
  expect tab.attribute(css(".high[data-place='0']"), "transform")
    == "translate(188.0 326.9) rotate(0.0)"
}

test "through a whole sway, each bristle is drawn in its own stream as it sounds" {
  set_time_limit(120s)
  tab = open_garden(frame_rate: 30)
  tab.click("Listen")
  moments = follow_tones(32, bristle => {
    // Bristles are 12 apart, and move by less than 2 in a frame.
    stream_x = if bristle.side == :low { -188.0 } else { 188.0 }
    expect position(tab, tuft(bristle)).x.is_near(stream_x, 2.0)
  })

  expect moments.size == 2 * 26
}

test "the comb's run is heard a note at a time, each as the comb is drawn on its bristle" {
  set_time_limit(120s)
  tab = open_garden()
  wait_for_harvest(tab)
  crop = bristles_with(tab, "ripe")
  tab.click("Listen")
  tab.set_frame_rate(60)
  var previous: Bristle? = none
  moments = follow_tones(15, bristle => {
    // Roots are 17 apart, and the comb moves by a little over 3 in a frame.
    comb = position(tab, ".comb.{bristle.side.name} > g")
    expect (comb - position(tab, tuft(bristle))).length() < 4.0
    if previous is some(combed) { expect tab.count(css("{tuft(combed)} .glow")) == 1 }
    previous = bristle
  })

  expect moments.size == 26
  for i in 1..26 { expect (moments[i] - moments[i - 1]).is_near(0.09, 0.002) }

  // What's heard is the ripe crop, and not the specks that it leaves.
  humming = tones_played().filter(it => it.partials[0].decay > 2.0).map(it => it.bristle)
  expect crop.size == 9 and Set.of(humming) == Set.of(crop)
}

test "the same specks grow into another tune on each visit" {
  set_time_limit(120s)
  tab = open_saved(grown_garden(3))
  specks = bristles_with(tab, "cluster")
  var tunes = Set<List<Bristle>>()
  for _ in 0..3 {
    expect bristles_with(tab, "cluster") == specks
    wait(beat_length * garden.spreading_ends)
    tunes.add(bristles_with(tab, "cluster"))
    tab.reload()
    tab.set_frame_rate(1)
  }

  expect tunes.size == 3
}

test "a first visit and a new packet don't always bring the same seeds" {
  is_new_packet = each(false, true)
  tab = open_garden()
  var sowings = Set<List<Bristle>>()
  for _ in 0..4 {
    if is_new_packet {
      tab.click("New packet")
      tab.click("Dig it up")
    } else {
      tab.reload()
    }

    sowings.add(bristles_with(tab, "cluster"))
  }

  expect sowings.size >= 3
}

test "every sway of a verse sounds each bristle twice, and then the comb sounds each once" {
  set_time_limit(120s)
  tab = open_garden()
  tab.type("Current", each("-2", "-1", "0", "1", "2"))
  tab.click("Listen")
  var is_harvest = false
  while not is_harvest {
    is_harvest = is_harvesting(tab)
    before = tones_played().size
    wait(beat_length * (if is_harvest { 22 } else { 32 }))
    sounded = tones_played()[before..].map(it => it.bristle)
    for bristle in bristles.all {
      expect sounded.count(it => it == bristle) == (if is_harvest { 1 } else { 2 })
    }
  }

  expect tones_played().size >= 3 * 52 + 26
}
