import math { pi, tau }
import random

// A pointer that's reported in whole pixels. `pixel` is how many of the stage's units one is.
type Hand {
  pixel: F64 = 0.01,
  moves_a_second: Int = 60,
  heading: F64 = 0.0,
  x: F64 = 0.0,
  y: F64 = 0.0,
  circling: Circling = Circling(),
}

fn Hand.move(edit self, across: F64, down: F64, seconds: F64) {
  (x, y) = ((@x / @pixel).round(), (@y / @pixel).round())
  @x += across
  @y += down
  @circling.move(
    ((@x / @pixel).round() - x) * @pixel,
    ((@y / @pixel).round() - y) * @pixel,
    seconds,
  )
}

// Goes round a circle, which is the other way if its radius is negative.
fn Hand.go(edit self, speed: F64, seconds: F64, radius: F64 = 120.0) {
  rate = F64(@moves_a_second)
  for _ in 0..(seconds * rate).ceil().to_int_clamped(0, 1_000_000) {
    @heading += speed / rate / radius
    @move(speed / rate * @heading.cos(), speed / rate * @heading.sin(), 1.0 / rate)
  }
}

fn Hand.go_straight(edit self, speed: F64, length: F64) {
  @go(speed, length / speed, radius: F64.infinity())
}

fn Hand.strength(self) -> Swirl? { @circling.strength }

test "a nudge isn't a swirl" {
  var hand = Hand {}
  hand.go(500.0, 1.0)
  expect hand.strength() is none
}

test "the strength goes by speed, however often the pointer reports" {
  var hand = Hand { moves_a_second: each(10, 60, 1000) }
  hand.go(680.0, 2.0)
  expect hand.strength() == 4
}

test "the strength follows the hand, and stays from 1 to 10" {
  var hand = Hand {}
  hand.go(9000.0, 1.0)
  expect hand.strength() == 10
  hand.go(20.0, 19.0)  // That is half a turn.
  expect hand.strength() == 1
}

type Strength = Int where 1 <= it <= 10
type Degrees = Int where 0 <= it < 360
type Length = Int where 1 <= it <= 5000
type Radius = Int where 60 <= it <= 240
type Rate = Int where 20 <= it <= 240

// A pointer on a desktop's picture, or on the narrowest phone's.
data Pointer { is_phone: Bool, moves_a_second: Rate, heading: Degrees }

fn Pointer.hand(self) -> Hand {
  Hand {
    pixel: if @is_phone { 3.2 } else { 1.0 },
    moves_a_second: @moves_a_second,
    heading: F64(@heading).to_radians(),
  }
}

data Circle { strength: Strength, radius: Radius, is_clockwise: Bool }

fn Hand.circle(edit self, circle: Circle, turns: F64) {
  (speed, radius) = (170.0 * F64(circle.strength), F64(circle.radius))
  @go(speed, turns * tau * radius / speed, if circle.is_clockwise { radius } else { -radius })
}

test "circles of any size swirl, either way round, as hard as the hand is fast" (
  pointer: Pointer,
  circle: Circle,
) {
  var hand = pointer.hand()
  hand.circle(circle, 2.0)
  expect hand.strength() == circle.strength
}

test "straight swipes never swirl, however long or fast, nor does rubbing to and fro" (
  pointer: Pointer,
  swipes: [(Length, Strength); 6],
) {
  var hand = pointer.hand()
  for (length, speed) in swipes {
    hand.go_straight(500.0 * F64(speed), F64(length))
    expect hand.strength() is none
    hand.heading += pi
  }
}

test "nor does a swipe that a thumb bends, as far as half a turn" (
  pointer: Pointer,
  length: Length,
  bend: Degrees,
) {
  var hand = pointer.hand()
  hand.go(1000.0, F64(length) / 1000.0, radius: F64(length) / (F64(bend) / 2.0).to_radians())
  expect hand.strength() is none
}

test "nor does a shaky one" (pointer: Pointer, length: Length, seed: u32) {
  var hand = pointer.hand(), rng = random.new(seed)
  for _ in 0..length / 10 {
    hand.move(10.0 * hand.heading.cos(), 10.0 * hand.heading.sin(), 0.01)
    (across, down) =
      (hand.pixel * (4.0 * rng.float() - 2.0), hand.pixel * (4.0 * rng.float() - 2.0))
    hand.move(across, down, 0.01)
    hand.move(-across, -down, 0.01)
  }

  expect hand.strength() is none
}

test "a swipe before the circling or after it has no part in the strength" (
  pointer: Pointer,
  circle: Circle,
  length: Length,
  speed: Strength,
) {
  var hand = pointer.hand()
  hand.go_straight(500.0 * F64(speed), F64(length))
  hand.circle(circle, 2.0)
  hand.go_straight(500.0 * F64(speed), F64(length))
  expect hand.strength() == circle.strength
}

test "nor does one that a pixel tips into a bend, or that shares a stride with the circle" {
  (pointer, circle, speed, length) = each(
    (
      Pointer { is_phone: false, moves_a_second: 64, heading: 120 },
      Circle { strength: 5, radius: 60, is_clockwise: false },
      2500.0,
      1524.0,
    ),
    (
      Pointer { is_phone: false, moves_a_second: 21, heading: 0 },
      Circle { strength: 9, radius: 60, is_clockwise: false },
      500.0,
      1310.0,
    ),
  )
  var hand = pointer.hand()
  hand.go_straight(speed, length)
  hand.circle(circle, 2.0)
  hand.go_straight(speed, length)
  expect hand.strength() == circle.strength
}

test "a shaky hand's lopsided circles still swirl" (is_phone: Bool, seed: u32) {
  var hand = Pointer { is_phone, moves_a_second: 60, heading: 0 }.hand(), rng = random.new(seed)
  for _ in 0..90 {
    hand.go(850.0, 0.01, radius: 120.0 + 60.0 * (2.0 * hand.heading).sin())
    (across, down) =
      (hand.pixel * (2.0 * rng.float() - 1.0), hand.pixel * (2.0 * rng.float() - 1.0))
    hand.move(across, down, 0.0)
  }

  expect hand.strength() == 5
}

type Percent = Int where 0 <= it <= 100
type Milliseconds = Int where 300 <= it <= 60_000
type Pixels = Int where -3 <= it <= 3

// A finger that's held still may go on being reported.
fn Hand.pause(edit self, time: Milliseconds, is_trembling: Bool) {
  if not is_trembling { return @move(0.0, 0.0, F64(time) / 1000.0) }
  for _ in 0..time / 20 {
    @move(@pixel, 0.0, 0.0)
    @move(-@pixel, 0.0, 0.02)
  }
}

test "wherever the hand stops, even while its speed is changing, a slip changes nothing" (
  pointer: Pointer,
  first: Circle,
  second: Strength,
  turns: (Percent, Percent),
  pause: Milliseconds,
  slip: (Pixels, Pixels),
) {
  var hand = pointer.hand()
  hand.circle(first, F64(turns.0) / 50.0)
  hand.circle(Circle { ..first, strength: second }, F64(turns.1) / 100.0)
  shown = hand.strength()
  hand.move(F64(slip.0) * hand.pixel, F64(slip.1) * hand.pixel, F64(pause) / 1000.0)
  expect hand.strength() == shown
}

test "nor does a pause count as slow circling when the hand goes on" (
  pointer: Pointer,
  circle: Circle,
  turns: Percent,
  pause: Milliseconds,
  is_trembling: Bool,
) {
  var hand = pointer.hand()
  hand.circle(circle, 2.0 + F64(turns) / 100.0)
  hand.pause(pause, is_trembling)
  for _ in 0..20 {
    expect hand.strength() == circle.strength
    hand.circle(circle, 0.05)
  }
}

test "circling at another speed, however much slower, gives that speed's strength" (
  pointer: Pointer,
  circle: Circle,
  second: Strength,
) {
  var hand = pointer.hand()
  hand.circle(circle, 2.0)
  hand.go(170.0 * F64(second), 5.0, if circle.is_clockwise { 120.0 } else { -120.0 })
  expect hand.strength() == second
}
