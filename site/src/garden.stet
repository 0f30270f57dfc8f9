// The garden's life, a beat at a time: feed, spread, harvest, and begin again.
import ./arm { Arm }
import ./bristles { Bristle, Place, Side }
import ./current { Current, least_ration, ration }
import ./rhythm { Motion, stroke, sway }
import ./tune_rules { Tune }
import ./verse { Verse }

// The seeds are heard alone for a sway. Then specks spread at each of the crab's next four turns.
const first_spread = 2 * stroke - 2
pub const spreading_ends = 5 * stroke

const longest_growth = 6 * sway
const sown_growth = 4 * sway

// Ten of the garden's years, which is more than an hour.
pub const harvests_kept = 120

// The verse is replaced as soon as the crab starts combing, so what it eats is the last harvest.
pub type Garden {
  pub readonly verse: Verse,
  pub readonly harvests: List<Verse>,
  pub readonly motion: Motion,
  // The tune from the tin that the next harvest will make way for.
  pub readonly waiting: Tune? = none,
}
  // Every verse that isn't sown descends from the last harvest, and each was ready when it was
  // harvested itself.
  claim every harvest in @harvests { harvest.is_ready() }
  claim every i in 1..@harvests.size { @harvests[i].follows(@harvests[i - 1]) }
  claim if @harvests.size > 0 { @verse.follows(@harvests[@harvests.size - 1]) }
  claim @harvests.size <= harvests_kept
  // Neither growing nor combing can go on for ever, so the next harvest always comes.
  claim if @motion is :swaying(beat) { beat < longest_growth and is_on_schedule(@verse, beat) }
  claim if @motion is :combing(beat) {
    beat < rhythm.harvest_beats and @harvests.size > 0 and is_on_schedule(@verse, 0)
  }

// Whether each of these verses was ready to eat, and follows the one before it.
fn is_lineage(harvests: [Verse]) -> Bool {
  for i, harvest in harvests {
    if not harvest.is_ready() { return false }
    if i > 0 and not harvest.follows(harvests[i - 1]) { return false }
  }

  true
}

// How far a verse must have come by this beat, however mean the current has been.
spec fn is_on_schedule(verse: Verse, beat: Size) -> Bool {
  all_there_by = if verse.is_sown() { 0 } else { spreading_ends }
  (if verse.is_sown() {
    beat < sown_growth and verse.has_new_notes()
  } else if beat < first_spread {
    verse.sprout_count() == 0
  } else {
    verse.has_new_notes()
  })
    and has_been_fed(verse.low, :low, all_there_by, beat)
    and has_been_fed(verse.high, :high, all_there_by, beat)
}

spec fn has_been_fed(fed: Arm, side: Side, since: Size, beat: Size) -> Bool {
  every colony in fed.colonies {
    colony.ripeness >= min(arm.ripe, least_ration * meals(side, colony.place, since, beat))
  }
}

spec fn meals(side: Side, place: Place, since: Size, beat: Size) -> Int {
  this_stroke = if beat % stroke >= rhythm.turn_in_water(side, place, beat) { 1 } else { 0 }
  beat / stroke - since / stroke + this_stroke
}

pub fn Garden.new(luck: Size) -> Garden {
  Garden { verse: Verse.first(luck), harvests: [], motion: :swaying(0) }
}

// Grows on from the leftovers of saved harvests, or from the tune that was sown after them. It's
// none if no garden could have left them.
pub fn Garden.resume(take harvests: List<Verse>, sown: Tune? = none) -> Garden? {
  claim if result is some(resumed) {
    resumed.harvests == old harvests
      and resumed.verse.sown_tune() == sown
      and resumed.waiting is none
      and (sown is not none or resumed.verse.sprout_count() == 0)
      and every bristle: Bristle { resumed.verse.ripeness(bristle) <= arm.speck }
  }

  if harvests.size > harvests_kept or not is_lineage(harvests) { return none }
  last = try harvests.last()

  // No garden lives this long, and counting on from here could overflow.
  if last.number > Int.max_value() / 2 { return none }
  Garden { verse: last.successor(sown), harvests, motion: :swaying(0) }
}

pub proof fn any_real_record_is_resumed(garden: Garden) {
  require garden.harvests.size > 0 and garden.verse.number < 1_000_000_000_000
  claim if Garden.resume(garden.harvests, sown: garden.verse.sown_tune()) returns resumed {
    resumed is not none
  }
}

// Has this tune wait for the next harvest, in place of any other.
pub fn Garden.sow(edit self, take wanted: Tune?) {
  claim self == Garden { ..old self, waiting: old wanted }

  @waiting = wanted
}

// Moves on by one beat.
pub fn Garden.advance(edit self, current: Current, luck: Size) {
  // Time never stands still, and swaying ends only in a harvest.
  claim match old @motion {
    :swaying(beat) => @motion == :swaying(beat + 1) or @motion == :combing(0)
    :combing(beat) => @motion == :combing(beat + 1) or @motion == :swaying(0)
  }

  // The crab eats at the first end of a sway, from its third on, that finds the verse ready, and
  // a sown verse after exactly four sways. It never leaves a harvest unfinished.
  claim match old @motion {
    :swaying(beat) if old @verse.is_sown() => (@motion == :combing(0)) == (beat + 1 == 4 * sway)
    :swaying(beat) => (@motion == :combing(0))
      == (beat + 1 >= 3 * sway and (beat + 1) % sway == 0 and old @verse.is_ready())
    :combing(beat) =>
      (@motion == :swaying(0)) == (beat + 1 == rhythm.harvest_beats) and @verse == old @verse
  }

  // Only a harvest changes the record, and what it records is the verse that was growing.
  claim if @motion == :combing(0) {
    @harvests.last() == old @verse
      and @verse == (old @verse).successor(old @waiting)
      and @harvests.size == min(old @harvests.size + 1, harvests_kept)
      and @harvests == (old @harvests)[old @harvests.size + 1 - @harvests.size..] + [old @verse]
  } else {
    @harvests == old @harvests
  }

  // A tune waits until a harvest begins. It's then sown, once, and grows on just its own bristles.
  claim if @motion == :combing(0) {
    @verse.sown_tune() == old @waiting and @waiting is none
  } else {
    @verse.sown_tune() == old @verse.sown_tune() and @waiting == old @waiting
  }

  // Each arm is fed by its own stream, which the current strengthens or weakens.
  claim if @motion is :swaying(beat) {
    is_fed(old @verse.low, @verse.low, rhythm.place_in_water(:low, beat), -current)
      and is_fed(old @verse.high, @verse.high, rhythm.place_in_water(:high, beat), current)
  }

  // If the current is held for a whole verse, each arm is harvested with its share of the sprouts.
  claim if (old self).has_kept_pace(current) {
    @has_kept_pace(current)
      and (if @motion == :combing(0) and not old @verse.is_sown() {
        (old @verse).has_its_shares(current)
      })
  }

  match @motion {
    :combing(beat) if beat + 1 < rhythm.harvest_beats => @motion = :combing(beat + 1)
    :combing(_) => @motion = :swaying(0)
    :swaying(beat) if is_at_fullest(@verse, beat + 1) => @harvest()
    :swaying(beat) => {
      grow(edit @verse, beat + 1, current, luck)
      @motion = :swaying(beat + 1)
    }
  }
}

// The garden a beat later, for claims, which can't call a function that edits.
pub fn Garden.advanced(self, current: Current, luck: Size) -> Garden {
  var later = self
  later.advance(current, luck)
  later
}

// Every note keeps its place, and only the one in the water ripens. Until it's full, that gains 16
// to 20 in a still current, and 3 more for each step that the current takes toward its arm.
spec fn is_fed(before: Arm, after: Arm, in_water: Place?, steps_toward: Int) -> Bool {
  sprouts_are_specks = every i in before.colonies.size..after.colonies.size {
    after.colonies[i].ripeness == arm.speck
  }

  sprouts_are_specks
    and after.colonies.size >= before.colonies.size
    and every i, was in before.colonies {
      now = after.colonies[i]
      least = was.ripeness + 16 + 3 * steps_toward
      now.place == was.place
        and if in_water == was.place {
          min(least, arm.full) <= now.ripeness <= least + 4
        } else {
          now.ripeness == was.ripeness
        }
    }
}

// Whether the verse has the sprouts that it would if the current had been this all along. A sown
// verse is due none.
spec fn Garden.has_kept_pace(self, current: Current) -> Bool {
  turns = if @motion is :swaying(beat) { max(beat + stroke - first_spread, 0) / stroke } else { 0 }
  @verse.is_sown() or @verse.has_its_shares_up_to(current, turns)
}

pub proof fn a_verse_begins_on_pace(garden: Garden, current: Current) {
  require garden.motion == :swaying(0)
  claim garden.has_kept_pace(current)
}

// The crab waits until no more can sprout and all is ripe, and then it finishes the phrase.
fn is_at_fullest(verse: Verse, beat: Size) -> Bool {
  if verse.is_sown() { return beat == sown_growth }
  beat > spreading_ends and beat % sway == 0 and verse.is_ready()
}

pub fn is_spreading_beat(beat: Size) -> Bool {
  first_spread <= beat < spreading_ends and beat % stroke == first_spread % stroke
}

fn grow(edit verse: Verse, beat: Size, current: Current, luck: Size) {
  feed(edit verse, :low, beat, ration(current, :low, luck))
  feed(edit verse, :high, beat, ration(current, :high, luck / 5))
  if is_spreading_beat(beat) and not verse.is_sown() { verse.spread(current, luck) }
}

fn feed(edit verse: Verse, side: Side, beat: Size, amount: arm.Ripeness) {
  place = rhythm.place_in_water(side, beat) else return
  verse.feed(Bristle { side, place }, amount)
}

fn Garden.harvest(edit self) {
  require @verse.is_ready()

  if @harvests.size == harvests_kept { _ = @harvests.remove(0) }
  @harvests.push(@verse)
  @verse = @verse.successor(@waiting)
  @waiting = none
  @motion = :combing(0)
}

// The verse that's being heard. During a harvest, that's the one that the crab is eating.
pub fn Garden.heard(self) -> read Verse {
  if @motion is :combing(_) { @harvests[@harvests.size - 1] } else { @verse }
}
