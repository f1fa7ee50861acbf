// The state of play, and the only code that changes it.
import ./puzzle { Puzzle }
import ./rail { Spot }
import ./round { Round }

pub var round = Round(Puzzle(7, :rehearsal))

pub fn look_from(along: Int, height: Int) { @round.look_from(along, height) }

pub fn place_lamp(spot: Spot) { @round.place_lamp(spot) }
