// All that the service knows of the game, which is that two sides take turns.
import json { Json }

pub type Side = white | black
pub Side is Json

pub fn Side.other(self) -> Side {
  if self is :white { :black } else { :white }
}

// Where the pieces stand, in whatever notation a dispute's workers share. It's only ever compared,
// so it has no room for the spaces and accents that would give one board two spellings.
pub type Board = Text where is_board(it), "must be 1 to 256 ASCII characters, with no spaces"

fn is_board(text: Str) -> Bool {
  1 <= text.size <= 256 and text.bytes.all(byte => byte is '!'..='~')
}

pub data Position { board: Board, to_move: Side }

// How a position ends if both sides play their best.
pub type Verdict = white_wins | black_wins | draw
pub Verdict is Json

pub table Verdict.winner(self) -> Side? {
  :white_wins => :white
  :black_wins => :black
  :draw       => none
}
