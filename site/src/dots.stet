// Bristles as a row of dots, which the calendar and the tin lay out alike.
import ./bristles { Place, Side }
import ./tune_rules { Tune }

// A percentage of the row's width. As in the picture, the elbows are in the middle.
pub fn across(side: Side, place: Place) -> F64 {
  from_middle = 4.5 + 3.5 * F64(place)
  if side == :low { 50.0 - from_middle } else { 50.0 + from_middle }
}

// A percentage of the row's height. As on the crab, long and short bristles stand in two rows,
// which keeps neighbors' dots apart.
pub fn down(place: Place) -> F64 {
  if bristles.is_long(place) { 38.0 } else { 62.0 }
}

expect (across(:low, 12), across(:low, 0), across(:high, 0), across(:high, 12))
  == (3.5, 45.5, 54.5, 96.5)

// The row for notes on these places. It draws the bare bristles, and its children draw the notes.
pub view DotRow(low: [Place], high: [Place], children: view(), ...svg) {
  <svg role="img" aria-label="{low.size} low notes and {high.size} high" ...>
    <BareDots side={:low} notes={low}/>
    <BareDots side={:high} notes={high}/>
    children()
  </svg>
}

view BareDots(side: Side, notes: [Place]) {
  for place in bristles.places {
    if not notes.has(place) {
      <circle class="bare" cx="{across(side, place)}%" cy="{down(place)}%" r="1"/>
    }
  }
}

pub view TuneDots(shown: Tune) {
  <DotRow class="dots" low={shown.low} high={shown.high}>
    for bristle in bristles.all.filter(it => shown.has(it)) key (bristle.side, bristle.place) {
      <circle
        class="{bristle.side.name} note"
        cx="{across(bristle.side, bristle.place)}%"
        cy="{down(bristle.place)}%"
        r="2.3%"
      />
    }
  </DotRow>
}
