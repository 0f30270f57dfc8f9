// A verse is the tune that grows on both arms, from one harvest to the next.
import json { Json }
import ./almanac { Name, VerseNumber }
import ./arm { Arm, Ripeness }
import ./bristles { Bristle, Side, are_neighbors }
import ./current { Current, share }
import ./tune_rules { Tune }

pub const fewest_notes = 5
pub const most_notes = 10

// A verse is named for its number, unless it was sown from the tin or descends from one that was.
pub type GivenName = sown(Name) | inherited(Name)
pub GivenName is Json

pub type Verse {
  pub readonly number: VerseNumber,
  pub readonly low: Arm,
  pub readonly high: Arm,
  given_name: GivenName? = none,
}
  claim @low.seed_count == 2 and @high.seed_count == 3
  // The garden never starves, and it never clogs.
  claim fewest_notes <= @low.colonies.size + @high.colonies.size <= most_notes

pub Verse is Json

pub fn Verse.first(luck: Size) -> Verse {
  Verse { number: 1, low: Arm(2, luck), high: Arm(3, luck / 9) }
}

// A verse with a colony of this ripeness on each of a tune's bristles.
pub fn Verse.sown(kept: Tune, number: VerseNumber, ripeness: Ripeness) -> Verse {
  require ripeness >= arm.speck
  claim result.number == number and result.name() == kept.name and result.is_sown()
  claim every bristle: Bristle {
    result.ripeness(bristle) == (if kept.has(bristle) { ripeness } else { 0 })
  }

  claim result.sown_tune() == kept

  Verse {
    number,
    low: Arm.sown(kept.low, 2, ripeness),
    high: Arm.sown(kept.high, 3, ripeness),
    given_name: :sown(kept.name),
  }
}

pub fn Verse.is_sown(self) -> Bool { @given_name is some(:sown(_)) }

// The tune that this verse was sown from, if it was.
pub fn Verse.sown_tune(self) -> Tune? {
  if @is_sown() and @has_new_notes() { Tune.of(self) } else { none }
}

pub fn Verse.name(self) -> Name {
  match @given_name {
    some(:sown(name)) | some(:inherited(name)) => name
    none => almanac.variety(@number)
  }
}

pub fn Verse.arm(self, side: Side) -> read Arm {
  if side == :low { @low } else { @high }
}

pub fn Verse.ripeness(self, bristle: Bristle) -> Ripeness {
  @arm(bristle.side).ripeness(bristle.place)
}

pub fn Verse.note_count(self) -> Int { @low.colonies.size + @high.colonies.size }

pub fn Verse.sprout_count(self) -> Int { @low.sprout_count() + @high.sprout_count() }

pub fn Verse.has_new_notes(self) -> Bool { @low.sprout_count() >= 1 and @high.sprout_count() >= 1 }

// Whether there's something new on each arm, and every note has ripened enough to be heard.
pub fn Verse.is_ready(self) -> Bool {
  claim result == every side: Side {
    @arm(side).colonies.size > @arm(side).seed_count
      and every note in @arm(side).colonies { note.ripeness >= arm.ripe }
  }

  @has_new_notes() and @low.is_ripe() and @high.is_ripe()
}

pub fn Verse.feed(edit self, bristle: Bristle, ration: Ripeness) {
  match bristle.side {
    :low => @low.feed(bristle.place, ration)
    :high => @high.feed(bristle.place, ration)
  }
}

fn Verse.has_room(self, side: Side, current: Current) -> Bool {
  room = almanac.season(@number).room
  @sprout_count() < room and @arm(side).sprout_count() < share(current, side, room)
}

// Spreads a speck on each arm that has room for one.
pub fn Verse.spread(edit self, current: Current, luck: Size) {
  if @has_room(:low, current) { @low.spread(luck) }
  if @has_room(:high, current) { @high.spread(luck / 1000) }
}

// Whether each arm has just its share of the season's sprouts, or fewer for want of a free bristle.
pub spec fn Verse.has_its_shares(self, current: Current) -> Bool {
  @has_its_shares_up_to(current, most_notes)
}

pub spec fn Verse.has_its_shares_up_to(self, current: Current, at_most: Int) -> Bool {
  room = almanac.season(@number).room
  has_sprouted(@low, min(share(current, :low, room), at_most))
    and has_sprouted(@high, min(share(current, :high, room), at_most))
}

spec fn has_sprouted(grown: Arm, due: Int) -> Bool {
  grown.sprout_count() == due or (grown.sprout_count() < due and grown.is_crowded())
}

// The high arm has one seed more, so a larger share may only bring the low arm level with it.
pub proof fn what_the_favored_arm_bears(harvest: Verse, current: Current) {
  require harvest.is_ready() and harvest.has_its_shares(current)

  spec lead = harvest.high.colonies.size - harvest.low.colonies.size
  claim if current > 0 { lead > 0 or (lead == 0 and harvest.high.is_crowded()) }
  claim if current < 0 { lead <= 0 or harvest.low.is_crowded() }
}

// The verse that the leftovers of this one begin.
pub fn Verse.next(self) -> Verse {
  require @is_ready()
  claim result.descends_from(self) and result.sprout_count() == 0
  claim result.low == @low.combed() and result.high == @high.combed()

  number = @next_number()
  given_name = @given_name.map(_ => GivenName.inherited(@name().passed_on(number)))
  Verse { number, low: @low.combed(), high: @high.combed(), given_name }
}

// The verse that comes after this one is harvested, which is the tune from the tin if there is one.
pub fn Verse.successor(self, sown: Tune?) -> Verse {
  proved require @is_ready()
  claim result.follows(self)
    and result.sown_tune() == sown
    and result.is_sown() == (sown is not none)
  claim every bristle: Bristle { result.ripeness(bristle) <= arm.speck }
  claim if sown is none { result == @next() }

  if sown is some(kept) { Verse.sown(kept, @next_number(), arm.speck) } else { @next() }
}

fn Verse.next_number(self) -> VerseNumber { @number.checked_add(1) else numbers_run_out() }

// This would take trillions of years. It has a name so that a claim can allow this panic alone.
pub fn numbers_run_out() -> never { panic("the verses can't be numbered any higher") }

pub fn Verse.follows(self, previous: Verse) -> Bool {
  if @is_sown() { @number - 1 == previous.number } else { @descends_from(previous) }
}

pub fn Verse.descends_from(self, parent: Verse) -> Bool {
  @number - 1 == parent.number
    and not @is_sown()
    and @name() == parent.name().passed_on(@number)
    and is_left_over(@low, parent.low)
    and is_left_over(@high, parent.high)
}

fn is_left_over(child: Arm, parent: Arm) -> Bool {
  parent.has(child.fallow) and child.colonies.all(colony => parent.has(colony.source))
}

// What descent means to a listener, for each arm.
pub proof fn descent_is_audible(child: Verse, parent: Verse, side: Side) {
  require child.descends_from(parent)

  // The seeds, of which there are two on the low arm and three on the high, are the parent's notes.
  claim every i in 0..child.arm(side).seed_count {
    parent.arm(side).has(child.arm(side).colonies[i].place)
  }

  // Any other note is next to one of the parent's.
  claim every note in child.arm(side).colonies {
    any theirs in parent.arm(side).colonies {
      note.place == theirs.place or are_neighbors(note.place, theirs.place)
    }
  }

  // The tune isn't just repeated.
  claim any theirs in parent.arm(side).colonies { not child.arm(side).has(theirs.place) }
}
