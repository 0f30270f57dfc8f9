// The garden's year. Each verse takes one month, and the first is sown in March.

pub type VerseNumber = Int where it >= 1

// `room` is how many specks can sprout in a verse, so tunes are lush in summer and spare in winter.
pub table Season | room: Int {
  spring         | 4
  summer         | 5
  autumn         | 4
  winter         | 3
}

const months: List<Text> = [
  "March", "April", "May", "June", "July", "August", "September", "October", "November", "December",
  "January", "February",
]

pub fn month(number: VerseNumber) -> Text { months[(number - 1) % 12] }

pub fn season(number: VerseNumber) -> Season {
  match (number - 1) % 12 {
    0..=2 => :spring
    3..=5 => :summer
    6..=8 => :autumn
    else => :winter
  }
}

expect (month(1), season(1)) == ("March", :spring)
expect (month(6), season(6)) == ("August", :summer)
expect (month(7), season(7)) == ("September", :autumn)
expect (month(12), season(12)) == ("February", :winter)
expect (month(13), season(13)) == ("March", :spring)
