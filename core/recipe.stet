// All that decides where a grid's corners are.
import ./pairing { Pairing }

// A first lookup's time and memory grow with the cube of the rounds. At 200 it takes two minutes
// and 3.6 GB, and far beyond that its recursion runs out of stack.
pub type Rounds = Int where 0 <= it <= 200

pub data Recipe { pairing: Pairing, rounds: Rounds }

// The round after which a corner is finished.
pub fn Recipe.last_round(self) -> Size { @rounds }
