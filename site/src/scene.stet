// The picture on the front of the packet.
import ./bristles { Bristle, Side }
import ./clock
import ./crab
import ./flow
import ./meal
import ./player
import ./point { ease }
import ./pose { Pose }
import ./seabed
import ./tufts { Tuft }
import ./water { Stream }

const view_box = "-440 0 880 640"

pub view Scene() {
  live posed = Pose(player.motion, clock.part)
  live into_harvest: F64? = if player.motion is :combing(beat) {
    F64(beat) + clock.part
  } else {
    none
  }

  // What stays still is in a layer of its own, so that it isn't painted again for every frame.
  <svg class="scene" viewBox={view_box} aria-hidden="true"><seabed.Backdrop/><seabed.Mound/></svg>
  <svg
    class="scene moving"
    viewBox={view_box}
    role="img"
    aria-label="A pale crab over a seep, with {player.heard.low.colonies.size} notes on its low arm and {player.heard.high.colonies.size} on its high arm"
  >
    <seabed.TubeWorms time={clock.time} drift={flow.drift}/>
    // The crab sits on the seep to eat, which shuts the water off.
    <g opacity={1.0 - ease(@posed.settled, 0.0, 0.15)}>
      for side in Side.all {
        <Stream side={side} drift={flow.drift} time={clock.time}/>
      }
    </g>
    for side in Side.all { <crab.Legs pose={@posed} side={side}/> }
    for side in Side.all {
      for place in bristles.places { <Tuft bristle={Bristle { side, place }} pose={@posed}/> }
      <crab.Arm pose={@posed} side={side} time={clock.time}/>
      if @into_harvest is some(beats) { <meal.Comb pose={@posed} side={side} beats={beats}/> }
    }
    <crab.Body pose={@posed} chewing={@into_harvest.map(meal.chewing) else 0.0}/>
    if @into_harvest is some(beats) {
      for side in Side.all {
        <meal.Mouthfuls pose={@posed} crop={player.heard} side={side} beats={beats}/>
      }
    }
  </svg>
}
