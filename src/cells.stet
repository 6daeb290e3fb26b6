// Sums up the pairs of days that one character of the map covers.
import ./trips { Outcome }

// The best that a group of pairs of days has to offer. `empty` means that no arrival is later than
// its departure.
pub type Cell = cost(F64) | unsolved | over_limit | too_near_sun | empty

pub fn Cell.trip_cost(self) -> F64? {
  if self is :cost(cost) { cost } else { none }
}

// Any trip hides the transfers that were refused. An unsolved one comes next, since it might have
// been a trip, and then one that's only over a limit.
pub table Cell.merge(self, other: Cell) -> Cell {
  :cost(a)      | :cost(b)      => :cost(min(a, b))
  :cost(a)      | _             => :cost(a)
  _             | :cost(b)      => :cost(b)
  :unsolved     | _             => :unsolved
  _             | :unsolved     => :unsolved
  :over_limit   | _             => :over_limit
  _             | :over_limit   => :over_limit
  :too_near_sun | _             => :too_near_sun
  _             | :too_near_sun => :too_near_sun
  :empty        | :empty        => :empty
}

// The map never blames the sun, or stays blank, where there is or might be a trip.
pub proof fn merging_hides_nothing_better(a: Cell, b: Cell) {
  claim (a.merge(b) is :cost(_)) == (a is :cost(_) or b is :cost(_))
  claim if a is :unsolved or b is :unsolved { a.merge(b) is :cost(_) | :unsolved }
  claim if a is :over_limit or b is :over_limit { a.merge(b) is :cost(_) | :unsolved | :over_limit }
  claim (a.merge(b) is :empty) == (a is :empty and b is :empty)
}

pub fn summarize(outcomes: [Outcome]) -> Cell {
  claim (result is :cost(_)) == any each in outcomes { each is :trip(_) }
  claim if result is not :cost(_) {
    (result is :unsolved) == any each in outcomes { each is :unsolved }
  }

  claim if result is not :cost(_) and result is not :unsolved {
    (result is :over_limit) == any each in outcomes { each is :over_limit }
  }

  claim (result is :empty) == every each in outcomes { each is :not_later }

  var cell = Cell.empty
  for each in outcomes {
    cell = cell.merge(match each {
      :trip(trip) => :cost(trip.cost)
      :unsolved => :unsolved
      :over_limit => :over_limit
      :too_near_sun => :too_near_sun
      :not_later => :empty
    })
  }

  cell
}
