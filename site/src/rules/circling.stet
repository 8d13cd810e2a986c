// Turns a hand's circling of the tray into the strength of a swirl.
//
// The pointer's moves are gathered into strides, which are long enough to have a direction, and
// strides that go the same way make a leg. A leg is measured only if the two bends on each side of
// it all go the same way, so it has nothing of a swipe that leads into the circle or out.
import math { pi, tau }
import ./habits { Swirl, hardest_swirl }

// Distances are in the stage's units, in which a comfortable circle is about 600 round, and a pixel
// is 3 or so on a small phone.
const least_distance = 550.0
const least_stride = 24.0
const speed_per_strength = 170.0

// Angles are in radians. A bend that's sharper than the sharpest is the hand doubling back.
const least_turn = 0.75 * tau
const least_bend = tau / 18.0
const sharpest_bend = 0.4 * tau

// Older motion fades over about this long, so the strength follows the hand as it speeds up.
const memory_seconds = 0.8

// A stride or a leg has a pause in it if it takes this much longer than the one before. A hand that
// really slows down is as slow in the next one, and that counts.
const least_pause = 0.1

data Stretch { distance: F64 = 0.0, seconds: F64 = 0.0 }
Stretch is vector

fn Stretch.has_pause(self, before: Stretch) -> Bool {
  before.distance > 0.0 and @seconds - before.seconds * @distance / before.distance > least_pause
}

// `bends` counts the like bends in a row that led to it, and is negative if they were to the left.
data Leg { heading: F64, stretch: Stretch, bends: Int = 0 }

pub type Circling {
  // This is none until the hand has gone about once round, so a nudge or a swipe isn't a swirl.
  pub readonly strength: Swirl? = none,
  // The stride so far.
  across: F64 = 0.0,
  down: F64 = 0.0,
  seconds: F64 = 0.0,
  last_stride_seconds: F64 = 0.0,
  leg: Leg? = none,
  last_leg: Stretch = Stretch {},
  has_last_leg_paused: Bool = false,
  distance: F64 = 0.0,
  turn: F64 = 0.0,
  recent: Stretch = Stretch {},
}

pub fn Circling.new() -> Circling { Circling {} }

pub fn Circling.move(edit self, across: F64, down: F64, seconds: F64) {
  @across += across
  @down += down
  @seconds += seconds
  stride = Stretch { distance: @across.hypot(@down), seconds: @seconds }
  if stride.distance < least_stride { return }
  @take_stride(stride, @down.atan2(@across))
  @across = 0.0
  @down = 0.0
  @seconds = 0.0
}

fn Circling.take_stride(edit self, stride: Stretch, heading: F64) {
  @distance += stride.distance
  leg = @leg else Leg { heading, stretch: Stretch {} }
  bend = (heading - leg.heading + pi).floor_mod(tau) - pi

  // A stride with a pause in it may have been finished by a slip, so it doesn't end the leg.
  has_paused = stride.seconds - @last_stride_seconds > least_pause
  @last_stride_seconds = stride.seconds
  if has_paused or bend.abs() < least_bend {
    @leg = Leg { ..leg, stretch: leg.stretch + stride }
    return
  }

  var bends = 0
  if bend.abs() > sharpest_bend {
    @turn = 0.0
  } else {
    @turn += bend
    bends = if bend > 0.0 { max(leg.bends, 0) + 1 } else { min(leg.bends, 0) - 1 }
  }

  if bends.abs() >= 4 and not @has_last_leg_paused { @measure(copy @last_leg) }
  @has_last_leg_paused = leg.stretch.has_pause(@last_leg)
  @last_leg = leg.stretch
  @leg = Leg { heading, stretch: stride, bends }
}

fn Circling.measure(edit self, arc: Stretch) {
  @recent = @recent * (-arc.seconds / memory_seconds).exp() + arc
  if @strength is none and (@distance < least_distance or @turn.abs() < least_turn) { return }
  speed = @recent.distance / max(@recent.seconds, 0.001)
  @strength = (speed / speed_per_strength).round().to_int_clamped(1, hardest_swirl)
}
