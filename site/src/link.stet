// How a tune is written after a link's #, as in tune=agb-cgkd-Dwarf-Lullaby.
//
// The name comes last, and none of its words begins another, so a link that's cut short isn't read.
import ./almanac { Name }
import ./bristles { Place }
import ./tune_rules { Tune }

const prefix = "tune="

pub fn encode(shared: Tune) -> Text {
  (habit, kind) = shared.name.words()
  "{prefix}{letters(shared.low)}-{letters(shared.high)}-{habit}-{kind}"
}

// Whether this was meant to hold a tune, however little of it is left.
pub fn is_for_tune(fragment: Str) -> Bool {
  fragment.starts_with(prefix) or (not fragment.is_empty() and prefix.starts_with(fragment))
}

pub fn decode(fragment: Str) -> Tune? {
  (low, some(after_low)) = (try fragment.strip_prefix(prefix)).cut('-') else return none
  (high, some(name)) = after_low.cut('-') else return none
  (habit, some(kind)) = name.cut('-') else return none
  Tune.checked(try Name.from_words(habit, kind), try places(low), try places(high))
}

pub proof fn a_shared_tune_arrives_unchanged(shared: Tune) {
  claim decode(encode(shared)) == shared

  (low, high) = (letters(shared.low), letters(shared.high))
  (habit, kind) = shared.name.words()
  prove places(low) == shared.low and places(high) == shared.high
  prove not low.has('-') and not high.has('-') and not habit.has('-')
  prove Name.from_words(habit, kind) == shared.name
  prove "{low}-{high}-{habit}-{kind}".cut('-') == (low, some("{high}-{habit}-{kind}"))
  prove "{high}-{habit}-{kind}".cut('-') == (high, some("{habit}-{kind}"))
}

fn letters(written: [Place]) -> Text {
  claim result.size == written.size and every i, place in written { Int(result[i]) == 97 + place }

  var text = ""
  for place in written { text.push(u8(place) + 'a') }
  text
}

fn places(text: Str) -> List<Place>? {
  claim if every letter in text.bytes { 'a' <= letter <= 'm' } { result is not none }
  claim if result is some(found) {
    found.size == text.size and every i, place in found { Int(text[i]) == 97 + place }
  }

  var found = List<Place>()
  for letter in text.bytes { found.push(try Place.of(Int(letter) - Int('a'))) }
  found
}
