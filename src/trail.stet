// The moves that take an object through one step. Only proofs keep them, to show that nothing else
// moves it, and that each process stays within its limits while others are at work.
import ./ground { before_rise }
import ./soil { Place }
import ./timeline { Step }

pub spec type Cause = ground(Int) | plow | burrower  // The ground's move is how far it rises.
pub spec data Move { cause: Cause, from: Place, to: Place }
pub spec data Trail { start: Place, moves: List<Move> }

pub spec fn Trail.then(self, cause: Cause, from: Place, to: Place) -> Trail {
  Trail { start: @start, moves: @moves + [Move { cause, from, to }] }
}

// Whether each move starts where the last one ended, and is one that the step allows.
pub spec fn Trail.leads_to(self, end: Place, step: Step) -> Bool {
  leads(@start, @moves, end, step)
}

spec fn leads(start: Place, moves: [Move], end: Place, step: Step) -> Bool {
  last = moves.last() else return start == end
  last.to == end
    and last.is_allowed(step)
    and leads(start, moves[..moves.size - 1], last.from, step)
}

spec fn Move.is_allowed(self, step: Step) -> Bool {
  from = @from.depth() else return @to == :eroded
  match @cause {
    :ground(rise) if from + rise >= 0 => @to.depth() == from + rise
    :ground(_) => @to == if step.is_too_heavy { Place.surface } else { Place.eroded }
    :plow if from >= step.plow_reach => @to == @from
    :plow => @to.depth() is some(to) and to < step.plow_reach
    :burrower => @to.depth() is some(to)
      and step.burrowers.any(burrower => from - burrower.up <= to <= from + burrower.down)
  }
}

// How far the ground rose in all.
pub spec fn Trail.rise(self) -> Int { @moves.sum(move => move.rise()) }

spec fn Move.rise(self) -> Int {
  if @cause is :ground(rise) { rise } else { 0 }
}

// Whether no move ended below a rock that's now at this depth.
pub spec fn Trail.clears(self, rock: Int?) -> Bool { clear(@moves, rock) }

spec fn clear(moves: [Move], rock: Int?) -> Bool {
  last = moves.last() else return true
  not last.to.is_below(rock) and clear(moves[..moves.size - 1], before_rise(rock, last.rise()))
}
