// All that decides where a grid's corners are.
import ./geometry { Aim, PixelsPerUnit }
import ./pairing { Pairing }

// A first lookup's time and memory grow with the cube of the rounds. At 200 it takes two minutes
// and 3.6 GB, and far beyond that its recursion runs out of stack.
pub type Rounds = Int where 0 <= it <= 200

pub data Recipe { pairing: Pairing, rounds: Rounds, pixels_per_unit: PixelsPerUnit? = none }

// The round after which a corner is finished. The nudge onto a pixel is a round of its own, so that
// corners take turns at it, and it's refused like any other. With coarse pixels, rounding
// every corner would leave some cells with a straight or a concave corner.
pub fn Recipe.last_round(self) -> Size {
  if @pixels_per_unit is none { @rounds } else { @rounds + 1 }
}

pub fn Recipe.aim_in(self, round: Size) -> Aim {
  if round > @rounds and @pixels_per_unit is some(pixels) { :pixel(pixels) } else { :squares }
}
