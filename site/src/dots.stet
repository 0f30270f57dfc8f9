// Bristles as a row of dots, which the calendar and the tin lay out alike.
import ./bristles { Place, Side }
import ./tune_rules { Tune }

// A percentage of the row's width. As in the picture, the elbows are in the middle.
pub fn across(side: Side, place: Place) -> F64 {
  from_middle = 4.5 + 3.5 * F64(place)
  if side == :low { 50.0 - from_middle } else { 50.0 + from_middle }
}

// A percentage of the row's height. As on the crab, long and short bristles stand in two rows,
// which keeps neighbors' dots apart.
pub fn down(place: Place) -> F64 {
  if bristles.is_long(place) { 38.0 } else { 62.0 }
}

expect (across(:low, 12), across(:low, 0), across(:high, 0), across(:high, 12))
  == (3.5, 45.5, 54.5, 96.5)

pub view TuneDots(shown: Tune) {
  <svg class="dots" role="img" aria-label="{shown.low.size} low notes and {shown.high.size} high">
    for bristle in bristles.all key (bristle.side, bristle.place) {
      is_note = shown.has(bristle)
      <circle
        class="{bristle.side.name} {if is_note { "note" } else { "bare" }}"
        cx="{across(bristle.side, bristle.place)}%"
        cy="{down(bristle.place)}%"
        r={if is_note { "2.3%" } else { "1" }}
      />
    }
  </svg>
}
