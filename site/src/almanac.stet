// The garden's year. Each verse takes one month, and the first is sown in March.
import json { Json }

pub type VerseNumber = Int where it >= 1

// `room` is how many specks can sprout in a verse, so tunes are lush in summer and spare in winter.
pub table Season | room: Int {
  spring         | 4
  summer         | 5
  autumn         | 4
  winter         | 3
}

const months: List<Text> = [
  "March", "April", "May", "June", "July", "August", "September", "October", "November", "December",
  "January", "February",
]

pub fn month(number: VerseNumber) -> Text { months[(number - 1) % 12] }

pub fn season(number: VerseNumber) -> Season {
  match (number - 1) % 12 {
    0..=2 => :spring
    3..=5 => :summer
    6..=8 => :autumn
    else => :winter
  }
}

expect (month(1), season(1)) == ("March", :spring)
expect (month(6), season(6)) == ("August", :summer)
expect (month(7), season(7)) == ("September", :autumn)
expect (month(12), season(12)) == ("February", :winter)
expect (month(13), season(13)) == ("March", :spring)

pub fn year(number: VerseNumber) -> Int { (number - 1) / 12 + 1 }

// The verses on a year's page of the calendar, which begins with the parent of that year's first.
pub fn page_of(wanted_year: Int) -> List<VerseNumber> {
  List.filled_by(13, i => 12 * (wanted_year - 1) + i).filter_map(number => VerseNumber.of(number))
}

expect (year(12), year(13)) == (1, 2)
expect page_of(1).size == 12 and page_of(2).first() == 12 and page_of(2).last() == 24

const habits: List<Text> = [
  "Early", "Pale", "Dwarf", "Trailing", "Hardy", "Sweet", "Woolly", "Golden", "Climbing", "Late",
  "Salted", "Giant", "Curled", "Velvet", "Creeping", "Tender", "Midnight", "Frilled", "Wild",
]

const kinds: List<Text> = [
  "Murmur", "Lullaby", "Shanty", "Round", "Carol", "Ditty", "Nocturne", "Reel", "Air", "Refrain",
  "Hornpipe", "Vesper", "Canon", "Ballad", "Lilt", "Pavane", "Chorale",
]

type Habit = Int where 0 <= it < habits.size
type Kind = Int where 0 <= it < kinds.size

// A name is saved as its words' places in those lists, so they mustn't be put in another order.
pub data Name { habit: Habit, kind: Kind }
pub Name is Json

pub fn Name.words(self) -> (Text, Text) { (habits[@habit], kinds[@kind]) }

pub fn Name.text(self) -> Text { "{habits[@habit]} {kinds[@kind]}" }

pub fn Name.from_words(habit: Str, kind: Str) -> Name? {
  Name {
    habit: try habits.find_where(it => it == habit),
    kind: try kinds.find_where(it => it == kind),
  }
}

// A tune is named like a variety of vegetable, and keeps one word of its parent's name.
pub fn variety(number: VerseNumber) -> Name {
  Name { habit: number / 2 % habits.size, kind: (number - 1) / 2 % kinds.size }
}

expect [variety(1).text(), variety(2).text(), variety(3).text()]
  == ["Early Murmur", "Pale Murmur", "Pale Lullaby"]

// What a verse with this number is called, if this is its parent's name.
pub fn Name.passed_on(self, number: VerseNumber) -> Name {
  claim (result.habit == @habit) != (result.kind == @kind)

  if number % 2 == 0 {
    Name { ..self, habit: (@habit + 1) % habits.size }
  } else {
    Name { ..self, kind: (@kind + 1) % kinds.size }
  }
}

pub proof fn varieties_are_passed_on(parent: VerseNumber, child: VerseNumber) {
  require child == parent + 1
  claim variety(child) == variety(parent).passed_on(child)
}
