import ./helpers { grown_garden, tune_on }

type Step = wait(u8) | ask_for_first | ask_for_tune | stop

test "an encore waits for the harvest to end, and is then heard whole" {
  var stage = Stage(grown_garden(2))
  stage.request(:harvest(copy stage.garden.harvests[0]))
  var heard = List<Int>()
  for _ in 0..60 {
    stage.advance(0, 0)
    heard.push(stage.heard().number)
  }

  expect heard == List.filled(21, 2) + List.filled(33, 1) + List.filled(6, 3)
  expect stage.garden.motion == :swaying(6) and stage.requested() is none
}

test "however encores are started and stopped, the crab never skips a beat" (steps: List<Step>) {
  var stage = Stage(grown_garden(1))
  for step in steps {
    before = place_in_sway(stage)
    match step {
      :ask_for_first => stage.request(:harvest(copy stage.garden.harvests[0]))
      :ask_for_tune => stage.request(:kept(tune_on([0, 6, 1], [2, 6, 10, 3])))
      :stop => stage.end_encore()
      :wait(beats) => {
        for _ in 0..beats { advance_smoothly(edit stage) }
        continue
      }
    }

    expect place_in_sway(stage) == before
  }
}

// A harvest comes between the last beat of one sway and the first of the next.
fn place_in_sway(stage: Stage) -> Int {
  if stage.motion() is :swaying(beat) { beat % 32 } else { 31 }
}

fn advance_smoothly(edit stage: Stage) {
  before = place_in_sway(stage)
  stage.advance(0, 0)
  expect place_in_sway(stage)
    == (if stage.motion() is :combing(_) { before } else { (before + 1) % 32 })
}
