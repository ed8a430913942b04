// The simplex method, which finds the best amounts of some items if fractions of them are allowed.
// It works in floats, so its answers are only hints. src/packing.stet checks them in whole numbers.

// A sum, as the weight that it gives each item. The items that it leaves out count for nothing.
pub data Term { item: Size, weight: Int }
pub data Limit { sum: List<Term>, most: Int }

const tolerance = 1e-9

// An item's amount, or the room that's left under a limit. Neither may be negative.
type Variable = amount(Size) | room(Size)

// The variable equals `value`, less each weight times the variable of that column.
data Row { variable: Variable, weights: List<F64>, value: F64 }

// The variables of the columns are all 0. `work` counts the numbers that have been handled.
pub type Tableau { rows: List<Row>, columns: List<Variable>, pub readonly work: Size }

// It starts with none of any item.
pub fn Tableau.new(item_count: Size, limits: [Limit]) -> Tableau {
  var rows = List<Row>()
  for at, limit in limits {
    var weights = List.filled(item_count, 0.0)
    for term in limit.sum { weights[term.item] += F64(term.weight) }
    rows.push(Row { variable: :room(at), weights, value: F64(limit.most) })
  }

  columns = List.filled_by(item_count, item => Variable.amount(item))
  Tableau { rows, columns, work: item_count * limits.size }
}

// Leaves as much room as it can under the limit at `goal`, while keeping to those before it. It
// stops early once `work` reaches `effort`.
pub fn Tableau.maximize(edit self, goal: Size, effort: Int) {
  while @work < effort {
    column = @rows[goal].weights.find_min_by(weight => weight) else return
    if @rows[goal].weights[column] > -tolerance { return }
    @pivot(@tightest_row(goal, column) else return, column)
  }
}

fn Tableau.tightest_row(self, row_count: Size, column: Size) -> Size? {
  var tightest: Size? = none, least = F64.infinity()
  for at, row in @rows[..row_count] {
    weight = row.weights[column]
    if weight > tolerance and row.value < least * weight {
      tightest = at
      least = row.value / weight
    }
  }

  tightest
}

// Exchanges the variables of a row and a column.
fn Tableau.pivot(edit self, at: Size, column: Size) {
  scale = 1.0 / replace(edit @rows[at].weights[column], 1.0)
  solved = Row {
    variable: replace(edit @columns[column], @rows[at].variable),
    weights: @rows[at].weights.map(weight => weight * scale),
    value: @rows[at].value * scale,
  }

  for edit row in @rows {
    factor = replace(edit row.weights[column], 0.0)
    if factor.abs() <= tolerance { continue }
    for other, weight in solved.weights { row.weights[other] -= factor * weight }
    row.value -= factor * solved.value
    @work += solved.weights.size
  }

  @rows[at] = solved
  @work += @rows.size
}

// Takes that much room from a limit that has just been maximized, so that later goals leave it.
pub fn Tableau.tighten(edit self, goal: Size, room: Int) {
  @rows[goal].value = max(0.0, @rows[goal].value - F64(room))
}

pub fn Tableau.amounts(self) -> List<F64> {
  var amounts = List.filled(@columns.size, 0.0)
  for row in @rows {
    if row.variable is :amount(item) { amounts[item] = row.value }
  }

  amounts
}

// Returns what one more unit of each limit before `goal` would be worth to it.
pub fn Tableau.prices(self, goal: Size) -> List<F64> {
  var prices = List.filled(goal, 0.0)
  for column, variable in @columns {
    if variable is :room(limit) { prices[limit] = @rows[goal].weights[column] }
  }

  prices
}
