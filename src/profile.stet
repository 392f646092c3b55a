// The cells that a straight line crosses, from one cell's center to another's.
import ./grid { Cell, Coordinate, Grid }

pub data Profile { from: Cell, to: Cell }

// A profile has one more cell than it has steps.
pub fn Profile.steps(self) -> Coordinate { max((@to.x - @from.x).abs(), (@to.y - @from.y).abs()) }

// Returns the cell that's nearest to the line after this many steps.
pub fn Profile.cell(self, step: Coordinate) -> Cell {
  require step <= @steps()

  steps = @steps()
  if steps == 0 { return @from }
  Cell { x: nearest(@from.x, @to.x, step, steps), y: nearest(@from.y, @to.y, step, steps) }
}

// The place where the line passes a cell. It's `lean` of the way from that cell's center to the
// center of the cell `beside` it, and `along` of the way from the profile's start to its end.
// `left` is the rest of the way. It isn't `1 - along`, which would round differently from each end.
pub data Crossing { cell: Cell, beside: Cell, lean: F64, along: F64, left: F64 }

pub fn Profile.crossing(self, step: Coordinate) -> Crossing {
  require step <= @steps(), @steps() > 0
  claim never panics
  claim 0.0 <= result.lean <= 1.0 and 0.0 <= result.along <= 1.0 and 0.0 <= result.left <= 1.0

  steps = @steps()
  cell = @cell(step)

  // These say how far the line is from the cell's center, times `steps`. At least one of them is 0.
  east = @from.x * (steps - step) + @to.x * step - cell.x * steps
  south = @from.y * (steps - step) + @to.y * step - cell.y * steps
  proof a_part_is_a_fraction((east + south).abs(), steps)
  proof a_part_is_a_fraction(step, steps)
  proof a_part_is_a_fraction(steps - step, steps)
  Crossing {
    cell,
    beside: Cell { x: cell.x + east.sign(), y: cell.y + south.sign() },
    lean: F64((east + south).abs()) / F64(steps),
    along: F64(step) / F64(steps),
    left: F64(steps - step) / F64(steps),
  }
}

proof fn a_part_is_a_fraction(part: Coordinate, whole: Coordinate) {
  require part <= whole, whole > 0
  claim 0.0 <= F64(part) / F64(whole) <= 1.0
}

// Returns the whole number that's nearest to `step / steps` of the way from `from` to `to`. A tie
// goes up whichever way the line runs, so that both ends of a link see the same cells.
fn nearest(from: Coordinate, to: Coordinate, step: Coordinate, steps: Coordinate) -> Coordinate {
  require step <= steps, steps > 0
  claim min(from, to) <= result <= max(from, to)
  claim -steps <= 2 * (from * (steps - step) + to * step - result * steps) < steps

  (2 * (from * (steps - step) + to * step) + steps) / (2 * steps)
}

// Two different cells that share a side or a corner.
spec fn are_neighbors(a: Cell, b: Cell) -> Bool {
  a != b and -1 <= a.x - b.x <= 1 and -1 <= a.y - b.y <= 1
}

pub proof fn runs_from_end_to_end(profile: Profile) {
  claim profile.cell(0) == profile.from
  claim profile.cell(profile.steps()) == profile.to
}

pub proof fn each_cell_is_next_to_the_one_before(profile: Profile, step: Coordinate) {
  require 1 <= step <= profile.steps()
  claim are_neighbors(profile.cell(step - 1), profile.cell(step))
}

// A profile can't wander around a hill: each cell is within half a cell of the line.
pub proof fn follows_the_straight_line(profile: Profile, step: Coordinate) {
  require step <= profile.steps()

  spec steps = profile.steps()
  spec cell = profile.cell(step)
  spec east = (cell.x - profile.from.x) * steps - (profile.to.x - profile.from.x) * step
  spec south = (cell.y - profile.from.y) * steps - (profile.to.y - profile.from.y) * step
  claim -steps <= 2 * east <= steps and -steps <= 2 * south <= steps
}

pub proof fn is_the_same_from_either_end(a: Cell, b: Cell, step: Coordinate) {
  spec out = Profile { from: a, to: b }
  spec back = Profile { from: b, to: a }

  require step <= out.steps()

  claim back.steps() == out.steps() and back.cell(out.steps() - step) == out.cell(step)
}

pub proof fn no_cell_is_skipped(profile: Profile, step: Coordinate) {
  require step <= profile.steps(), profile.steps() > 0
  claim profile.crossing(step).cell == profile.cell(step)
}

pub proof fn stays_on_the_map(profile: Profile, grid: Grid, step: Coordinate) {
  require grid.has(profile.from), grid.has(profile.to), step <= profile.steps(), profile.steps() > 0
  claim grid.has(profile.crossing(step).cell) and grid.has(profile.crossing(step).beside)
}

// A cell has a share in the ground's height at a step if the line is then less than a whole cell
// from its center, both across and down.
pub spec fn Profile.has_share(self, cell: Cell, step: Coordinate) -> Bool {
  east = (cell.x - @from.x) * @steps() - (@to.x - @from.x) * step
  south = (cell.y - @from.y) * @steps() - (@to.y - @from.y) * step
  east.abs() < @steps() and south.abs() < @steps()
}

pub proof fn only_a_crossings_cells_have_a_share(profile: Profile, step: Coordinate, cell: Cell) {
  require step <= profile.steps(), profile.steps() > 0

  spec crossing = profile.crossing(step)
  claim profile.has_share(cell, step) == (cell == crossing.cell or cell == crossing.beside)

  spec steps = profile.steps()
  is_within_a_cell(profile.from.x, profile.to.x, step, steps, cell.x)
  is_within_a_cell(profile.from.y, profile.to.y, step, steps, cell.y)
}

// Along one axis, only the nearest cell and the one that the line leans to are within a cell of it.
proof fn is_within_a_cell(
  from: Coordinate,
  to: Coordinate,
  step: Coordinate,
  steps: Coordinate,
  at: Coordinate,
) {
  require step <= steps, steps > 0

  spec near = nearest(from, to, step, steps)
  spec lean = from * (steps - step) + to * step - near * steps
  claim (((at - from) * steps - (to - from) * step).abs() < steps)
    == (at == near or at == near + lean.sign())
  claim if (to - from).abs() == steps { lean == 0 }

  prove if to - from == steps { lean == (from + step - near) * steps }
  prove if from - to == steps { near == from - step }
}
