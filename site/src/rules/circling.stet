// Turns a hand's circling of the tray into the strength of a swirl.
//
// The pointer's moves are gathered into strides, which are long enough to have a direction, and
// strides that go the same way make a leg. The strength follows the speed of the legs that are arcs
// of a circle, and have no pause in them.
import math { pi, tau }
import ./habits { Swirl, hardest_swirl }

// Distances are in the stage's units, in which a comfortable circle is about 600 round, and a pixel
// is 3 or so on a small phone.
const least_distance = 550.0
const least_stride = 24.0
const speed_per_strength = 170.0

// Angles are in radians. A bend that's sharper than the sharpest is the hand doubling back.
const least_turn = 0.75 * tau
const least_bend = tau / 18.0
const sharpest_bend = 0.4 * tau

// A leg is an arc if this many bends on each side of it all go the same way. It then has nothing of
// a swipe that leads into the circle or out.
const bends_each_side = 2

// Older motion fades over about this long, so the strength follows the hand as it speeds up.
const memory_seconds = 0.8

// Taking this many seconds longer than expected is a pause. A hand that really slows down is soon
// expected to be slow, and then its speed counts.
const least_pause = 0.1

fn is_pause(seconds: F64, expected: F64) -> Bool { seconds - expected > least_pause }

// Some of the hand's path, whichever way it went.
data Stretch { distance: F64 = 0.0, seconds: F64 = 0.0 }
Stretch is vector

// Legs differ in length, so one is expected to keep the speed of the one before.
fn Stretch.has_pause(self, before: Stretch) -> Bool {
  before.distance > 0.0
    and is_pause(@seconds, expected: before.seconds * @distance / before.distance)
}

// Moves that have been added up, so that a tremble cancels itself out.
data Stride { across: F64 = 0.0, down: F64 = 0.0, seconds: F64 = 0.0 }
Stride is vector

fn Stride.heading(self) -> F64 { @down.atan2(@across) }

fn Stride.stretch(self) -> Stretch {
  Stretch { distance: @across.hypot(@down), seconds: @seconds }
}

// Strides are much alike in length, so one is expected to take as long as the one before.
fn Stride.has_pause(self, before: Stride) -> Bool { is_pause(@seconds, expected: before.seconds) }

// `bends` counts the like bends in a row that led to it, and is negative if they were to the left.
data Leg { heading: F64, stretch: Stretch = Stretch {}, bends: Int = 0 }

// A leg that has ended, and is waiting for the bend that shows whether it was an arc.
data EndedLeg { stretch: Stretch = Stretch {}, has_pause: Bool = false }

fn doubles_back(bend: F64) -> Bool { bend.abs() > sharpest_bend }

fn Leg.bends_after(self, bend: F64) -> Int {
  if doubles_back(bend) { return 0 }
  if bend > 0.0 { max(@bends, 0) + 1 } else { min(@bends, 0) - 1 }
}

// How far the hand has gone, and how far its direction has turned since it last doubled back.
data Travel { distance: F64 = 0.0, turn: F64 = 0.0 }

fn Travel.is_short_of_a_round(self) -> Bool {
  @distance < least_distance or @turn.abs() < least_turn
}

pub type Circling {
  // This is none until the hand has gone about once round, so a nudge or a swipe isn't a swirl.
  pub readonly strength: Swirl? = none,
  stride: Stride = Stride {},
  last_stride: Stride = Stride {},
  leg: Leg? = none,
  last_leg: EndedLeg = EndedLeg {},
  travel: Travel = Travel {},
  recent_arcs: Stretch = Stretch {},
}

pub fn Circling.new() -> Circling { Circling {} }

pub fn Circling.move(edit self, across: F64, down: F64, seconds: F64) {
  @stride += Stride { across, down, seconds }
  if @stride.stretch().distance < least_stride { return }
  @take_stride()
  @last_stride = replace(edit @stride, Stride {})
}

// Adds the stride to the leg, or begins another with it.
fn Circling.take_stride(edit self) {
  (heading, stretch) = (@stride.heading(), @stride.stretch())
  @travel.distance += stretch.distance
  leg = @leg else Leg { heading }
  bend = (heading - leg.heading + pi).floor_mod(tau) - pi

  // A stride with a pause in it may have been finished by a slip, so it doesn't end the leg.
  if bend.abs() < least_bend or @stride.has_pause(@last_stride) {
    @leg = Leg { ..leg, stretch: leg.stretch + stretch }
  } else {
    @end_leg(leg, bend)
    @leg = Leg { heading, stretch, bends: leg.bends_after(bend) }
  }
}

// The bend that ends a leg is the last one that the leg before it was waiting for.
fn Circling.end_leg(edit self, leg: Leg, bend: F64) {
  @travel.turn = if doubles_back(bend) { 0.0 } else { @travel.turn + bend }
  was_arc = leg.bends_after(bend).abs() >= 2 * bends_each_side
  if was_arc and not @last_leg.has_pause { @measure(copy @last_leg.stretch) }
  @last_leg = EndedLeg { stretch: leg.stretch, has_pause: leg.stretch.has_pause(@last_leg.stretch) }
}

fn Circling.measure(edit self, arc: Stretch) {
  @recent_arcs = @recent_arcs * (-arc.seconds / memory_seconds).exp() + arc
  if @strength is none and @travel.is_short_of_a_round() { return }
  speed = @recent_arcs.distance / max(@recent_arcs.seconds, 0.001)
  @strength = (speed / speed_per_strength).round().to_int_clamped(1, hardest_swirl)
}
