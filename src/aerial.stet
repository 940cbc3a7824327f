// The aerial. The better the picture, the more scenes you can make out through the skylight.
import random

const notches = 12  // In a full turn.

pub type Way = left | right

// Between two scenes that you catch, you miss from `fewest_missed` to `most_missed`.
pub table Picture | fewest_missed: Size | most_missed: Size {
  clear           | 0                   | 1
  grainy          | 1                   | 2
  rolling         | 2                   | 3
  snow            | 3                   | 5
}

type Notch = Int where 0 <= it < notches

// `bearing` counts notches to the right of the transmitter.
pub type Aerial { bearing: Notch }

pub fn Aerial.new(edit rng: random.Rng) -> Aerial {
  var aerial = Aerial { bearing: 0 }
  aerial.swing(edit rng, rng.between(3, 5))
  aerial
}

pub fn Aerial.notches_off(self) -> Int { min(@bearing, notches - @bearing) }

pub fn Aerial.picture(self) -> Picture {
  match @notches_off() {
    0 => :clear
    1 => :grainy
    2 | 3 => :rolling
    else => :snow
  }
}

pub fn Aerial.turn(edit self, way: Way) {
  @bearing = (@bearing + if way == :right { 1 } else { -1 }).floor_mod(notches)
}

// Returns whether the aerial was knocked. That only happens once it's right, so that
// Gran's "better" and "worse" can always get you there.
pub fn Aerial.suffer_weather(edit self, edit rng: random.Rng) -> Bool {
  if @notches_off() > 0 or not rng.chance(0.15) { return false }
  @swing(edit rng, rng.between(1, 3))
  true
}

fn Aerial.swing(edit self, edit rng: random.Rng, by_notches: Int) {
  way: Way = if rng.chance(0.5) { :left } else { :right }
  for _ in 0..by_notches { @turn(way) }
}

test "one way or the other always helps, until the picture is clear" (aerial: Aerial) {
  var left = copy aerial, right = copy aerial
  left.turn(:left)
  right.turn(:right)
  expect min(left.notches_off(), right.notches_off()) == (aerial.notches_off() - 1).abs()
  expect (aerial.picture() == :clear) == (aerial.notches_off() == 0)
}
