// Turns a hand's circling of the tray into the strength of a swirl.
import ./habits { Swirl, hardest_swirl }

// Distances are in the stage's units, in which a comfortable circle is about 600 round.
const least_distance = 600.0
const speed_per_strength = 170.0

// Older motion fades over about this long, so the strength follows the hand as it speeds up.
const memory_seconds = 0.8

pub type Circling { distance: F64 = 0.0, recent_distance: F64 = 0.0, recent_seconds: F64 = 0.0 }

pub fn Circling.new() -> Circling { Circling {} }

pub fn Circling.move(edit self, across: F64, down: F64, seconds: F64) {
  distance = across.hypot(down)
  kept = (-seconds / memory_seconds).exp()
  @distance += distance
  @recent_distance = @recent_distance * kept + distance
  @recent_seconds = @recent_seconds * kept + seconds
}

// This is none until the hand has gone about once round, so a click or a nudge isn't a swirl.
pub fn Circling.strength(self) -> Swirl? {
  if @distance < least_distance { return none }
  speed = @recent_distance / max(@recent_seconds, 0.001)
  (speed / speed_per_strength).round().to_int_clamped(1, hardest_swirl)
}
