// Compares a sheet's bubbles with the roster's numbers, allowing for the slips that people make.
import ./bubbles { Column, Digit }

// Columns are counted from 0.
pub type Slip =
  | swapped(column: Size)  // with the next one
  | shifted_right(from: Size, places: Size)
  | shifted_left(from: Size, places: Size)
  | in_column(column: Size, slip: bubbles.Slip)

// One way for a number to land on the grid. `positions` says which of its digits each column holds.
type Layout { slip: Slip?, penalty: Int, positions: List<Size?> }

const swap_penalty = 25
const shift_penalty = 25
const midway_shift_penalty = 28

// This is more than two blank columns cost, or a blank grid would be explained as a shift.
const double_shift_penalty = 38

// About one stranger in ten has a number that's nothing like the class's.
const outsider_penalty = 10
const even_shares = [0.1; 10]

// A class's numbers, which all have `width` digits.
pub type Numbers {
  width: Size,
  numbers: List<List<Digit>>,
  layouts: List<Layout>,
  digit_shares: List<List<F64>>,  // for each position
}

pub fn Numbers.new(width: Size, take numbers: List<List<Digit>>) -> Numbers {
  require numbers.all(number => number.size == width)

  digit_shares = List.filled_by(width, position => digit_shares_at(numbers, position))
  Numbers { width, numbers, layouts: layouts(width), digit_shares }
}

// Every digit is counted once more than it's seen, since a stranger's number could have any.
fn digit_shares_at(numbers: [List<Digit>], position: Size) -> List<F64> {
  var counts = [1; 10]
  for number in numbers { counts[number[position]] += 1 }
  counts[..].map(count => F64(count) / F64(numbers.size + 10))
}

fn layouts(width: Size) -> List<Layout> {
  in_place = List.filled_by(width, column => Size.of(column))
  var found: List<Layout> = [Layout { slip: none, penalty: 0, positions: in_place }]
  for column in 0..width - 1 {
    var positions = copy in_place
    positions.swap(column, column + 1)
    found.push(Layout { slip: :swapped(column), penalty: swap_penalty, positions })
    found.append(
      shifts(width, column, 1, if column == 0 { shift_penalty } else { midway_shift_penalty })
    )
  }

  if width > 2 { found.append(shifts(width, 0, 2, double_shift_penalty)) }
  found
}

// A shift to the right skips columns, and the last digits fall off the grid. A shift to the left
// leaves out digits, such as a leading zero, and the last columns are spare.
fn shifts(width: Size, from: Size, places: Size, penalty: Int) -> List<Layout> {
  var right = List<Size?>(), left = List<Size?>()
  for column in 0..width {
    right.push(
      if column < from { column } else if column < from + places { none } else { column - places }
    )
    left.push(
      if column < from { column } else if column + places < width { column + places } else { none }
    )
  }

  [
    Layout { slip: :shifted_right(from, places), penalty, positions: right },
    Layout { slip: :shifted_left(from, places), penalty, positions: left },
  ]
}

// For each student, the points by which their number explains these bubbles better than a
// stranger's would.
pub fn Numbers.fits(self, columns: [Column]) -> List<Int> {
  require columns.size == @width

  grid = Grid(columns)
  stranger_penalty = @stranger_penalty(grid)
  @numbers.map(number => {
    (_, penalty) =
      @likeliest_layout(grid, (column, position) => grid.penalties[column][number[position]])
    stranger_penalty - penalty
  })
}

// Most strangers' digits are as common as the class's, so a prefix that everyone shares earns
// nothing. An outsider's are any at all, so a different prefix counts against the whole class.
fn Numbers.stranger_penalty(self, grid: Grid) -> Int {
  (_, like_class) = @likeliest_layout(grid, (column, position) => {
    average_penalty(grid.penalties[column], @digit_shares[position])
  })

  (_, unlike_class) =
    @likeliest_layout(grid, (column, _) => average_penalty(grid.penalties[column], even_shares))
  min(like_class, outsider_penalty + unlike_class)
}

// The likeliest slips that turn this student's number into these bubbles.
pub fn Numbers.slips(self, columns: [Column], student: Size) -> List<Slip> {
  require columns.size == @width

  number = @numbers[student]
  (at, _) = @likeliest_layout(
    Grid(columns),
    (column, position) => columns[column].penalty(number[position]),
  )
  layout = @layouts[at]
  var slips = List<Slip>()
  if layout.slip is some(slip) { slips.push(slip) }
  for column, held in layout.positions {
    if held is some(position) and columns[column].slip(number[position]) is some(slip) {
      slips.push(:in_column(column, slip))
    }
  }

  slips
}

// A sheet's penalties, worked out once for the whole class.
type Grid { penalties: List<[Int; 10]>, spare_penalties: List<Int> }

fn Grid.new(columns: [Column]) -> Grid {
  var penalties = List.filled(columns.size, [0; 10])
  for at, column in columns {
    for digit in 0..10 { penalties[at][digit] = column.penalty(digit) }
  }

  Grid { penalties, spare_penalties: columns.map(column => column.spare_penalty()) }
}

// Returns the layout's index and its whole penalty. `penalty_of` takes a column and a position.
fn Numbers.likeliest_layout(self, grid: Grid, penalty_of: fn(Size, Size) -> Int) -> (Size, Int) {
  var likeliest: Size = 0, least = Int.max_value()
  for at, layout in @layouts {
    var penalty = layout.penalty
    for column, held in layout.positions {
      penalty += if held is some(position) {
        penalty_of(column, position)
      } else {
        grid.spare_penalties[column]
      }
    }

    if penalty < least {
      likeliest = at
      least = penalty
    }
  }

  (likeliest, least)
}

// Penalties are logarithms, so it's the chances behind them that are averaged.
fn average_penalty(penalties: [Int; 10], shares: [F64]) -> Int {
  var chance = 0.0
  for digit, share in shares { chance += share * F64(10).pow(F64(-penalties[digit]) / 10.0) }
  (-10.0 * chance.log10()).round().to_int() else panic("every digit has some chance")
}
