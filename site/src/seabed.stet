// The scenery: printed rays behind the crab, and the seep's mound with its mussels and tube worms.
import ./point { Point, at }

// A number from 0 to 1 that looks random, and is always the same for the same arguments.
pub fn scatter(index: Int, salt: Int) -> F64 {
  ((F64(index) * 12.9898 + F64(salt) * 78.233).sin() * 43758.5453).floor_mod(1.0)
}

pub view Backdrop() {
  <defs>
    <radialGradient id="deep" cx="0.5" cy="0.66" r="0.75">
      <stop offset="0" stop-color="#1d6570"/>
      <stop offset="0.55" stop-color="#104250"/>
      <stop offset="1" stop-color="#0a2433"/>
    </radialGradient>
  </defs>
  <rect x="-440" width="880" height="640" fill="url(#deep)"/>
  for ray in -8..=8 {
    <path class="ray" transform="translate(0 520) rotate({ray * 12})" d="M0 0L-38-720H38Z"/>
  }
  for flake in 0..60 {
    <circle
      class="snow"
      cx={880.0 * scatter(flake, 1) - 440.0}
      cy={500.0 * scatter(flake, 2)}
      r={0.8 + 1.3 * scatter(flake, 3)}
    />
  }
  <path
    class="far-hills"
    d="M-440 470Q-390 430-340 468T-230 492Q0 540 220 494Q280 440 330 462T440 440V640H-440Z"
  />
}

pub view Mound() {
  <path class="rock low-ground" d="M-440 560Q-370 532-290 552H290Q370 528 440 552V644H-440Z"/>
  <path
    class="rock"
    d="M-330 644Q-310 586-250 576Q-226 534-170 534Q-130 514-80 518Q-60 502-40 506H40Q62 502 82 518Q130 512 168 534Q230 536 252 578Q316 590 330 644Z"
  />
  <path
    class="strata"
    d="M-246 590Q-200 556-140 562M-120 544Q-80 532-50 540M56 542Q120 528 170 556M150 584Q210 574 262 600M-130 600Q0 570 110 604"
  />
  <path class="seep" d="M-44 522L-26 513L-4 515L20 512L45 521L28 531L2 529L-22 533Z"/>
  for shell in 0..26 {
    side = if shell % 2 == 0 { -1.0 } else { 1.0 }
    place = at(side * (150.0 + 280.0 * scatter(shell, 4)), 590.0 + 2.1 * F64(shell))
    <g transform="translate({place.svg()}) rotate({110.0 * scatter(shell, 5) - 55.0})">
      <path class="mussel" d="M0 0C-14-10-15-36-2-38C12-38 12-12 0 0Z"/>
      <path class="sheen" d="M-3-11Q-9-22-4-31"/>
    </g>
  }
}

// The worms bow the way that the current is flowing.
pub view TubeWorms(time: F64, drift: F64) {
  for worm in 0..12 {
    side = if worm % 2 == 0 { -1.0 } else { 1.0 }
    foot = at(side * (424.0 - 9.0 * F64(worm)), 556.0 + 10.0 * scatter(worm, 11))
    lean = side * (3.0 - 1.6 * F64(worm)) + 4.0 * drift + 2.5 * (time * 0.2 + F64(worm)).sin()
    <g transform="translate({foot.svg()}) rotate({lean.to_fixed(1)})">
      <TubeWorm height={126.0 - 7.0 * F64(worm) + 44.0 * scatter(worm, 6)}/>
    </g>
  }
}

view TubeWorm(height: F64) {
  <path class="plume" d="M-4 {-height}c-8-12-5-27 5-33c8 9 10 22 3 33Z"/>
  <path class="tube" d="M-5 0Q-11 {-height / 2.0} -6 {-height}H6Q0 {-height / 2.0} 5 0Q0 4-5 0Z"/>
  <path class="tube-rings" d="M0 0Q-5.5 {-height / 2.0} 0 {-height}"/>
}
