// Chooses how many to take of each item, within some limits, by branch and bound.
//
// Allowing fractions of items gives a ceiling that no packing can pass. Usually the best fractions
// are whole already. Otherwise it tries both more and fewer of an item that was split, and skips
// any branch whose ceiling is no better than a packing that it has.
import ./simplex { Limit, Tableau, Term }

// Each goal is a sum to make large, and matters more than all those after it. No limit has a
// negative number in it, so taking fewer of an item never breaks one. `ranks` only guides the
// search, which splits an item of a higher rank first.
pub data Problem {
  available: List<Size>,
  limits: List<Limit>,
  goals: List<List<Term>>,
  ranks: List<Size>,
}

// `is_best` is false if the effort ran out, so that a better packing may exist.
pub data Packing { counts: List<Size>, is_best: Bool }

// The packings that have what's `taken` of each item, and up to `open` more.
data Branch { taken: List<Size>, open: List<Size> }

fn total(sum: [Term], counts: [Size]) -> Int { sum.sum(term => term.weight * counts[term.item]) }

fn Problem.allows(self, counts: [Size]) -> Bool {
  @limits.all(limit => total(limit.sum, counts) <= limit.most)
}

fn Problem.gains(self, counts: [Size]) -> List<Int> { @goals.map(goal => total(goal, counts)) }

// `effort` is roughly how many numbers it may handle.
pub fn Problem.solve(self, effort: Size) -> Packing {
  var best = Packing { counts: List.filled(@available.size, 0), is_best: true }
  var branches: List<Branch> = [Branch { taken: best.counts, open: @available }]
  var effort_left: Int = effort

  // A branch goes over its tableau many times, so one that's too large isn't even built.
  least_effort = 20 * @available.size * (@available.size + @limits.size)
  while branches.pop() is some(branch) {
    if not @allows(branch.taken) { continue }
    if effort_left < least_effort { return Packing { ..best, is_best: false } }
    relaxed = @relax(branch, effort_left)
    effort_left -= relaxed.work

    whole = branch.rounded_down(relaxed.amounts)
    counts = List.filled_by(whole.size, item => Size(branch.taken[item] + whole[item]))
    if @allows(counts) and @gains(counts) > @gains(best.counts) { best.counts = counts }
    if relaxed.ceiling <= @gains(best.counts) { continue }

    if branch.item_to_split(relaxed.amounts, whole, @ranks) is some(item) {
      branches.extend(branch.split(item, whole[item]))
    } else {
      best.is_best = false  // The simplex method stopped short of its best.
    }
  }

  best
}

// An amount that's this near to a whole number is taken for it.
const rounding = 1e-6

fn Branch.rounded_down(self, amounts: [F64]) -> List<Size> {
  List.filled_by(
    @open.size,
    item => Size((amounts[item] + rounding).to_int_clamped(0, @open[item])),
  )
}

// Of the highest ranked items that aren't whole, returns the one that's nearest to one more.
fn Branch.item_to_split(self, amounts: [F64], whole: [Size], ranks: [Size]) -> Size? {
  fractions = List.filled_by(whole.size, at => amounts[at] - F64(whole[at]))
  keys = List.filled_by(whole.size, at => (fractions[at] > rounding, ranks[at], fractions[at]))
  item = try keys.find_max_by(key => key)
  if fractions[item] > rounding and whole[item] < @open[item] { item } else { none }
}

// Returns the packings with at most `count` more of the item, and then the rest.
fn Branch.split(self, item: Size, count: Size) -> [Branch; 2] {
  var fewer = self, more = self
  fewer.open[item] = count
  more.taken[item] += count + 1
  more.open[item] -= count + 1
  [fewer, more]
}

// `amounts` are the best fractions to add to what's taken. No packing in the branch has gains that
// come after `ceiling`, in dictionary order.
data Relaxed { amounts: List<F64>, ceiling: List<Int>, work: Size }

fn Problem.relax(self, branch: Branch, effort: Int) -> Relaxed {
  var limits =
    @limits.map(limit => Limit { ..limit, most: limit.most - total(limit.sum, branch.taken) })
  for item, most in branch.open { limits.push(Limit { sum: [Term { item, weight: 1 }], most }) }

  // A goal only matters among the packings that reach the ceilings of those before it. So each goal
  // becomes a limit on the next.
  var tableau = Tableau(branch.open.size, limits + @goals.map(goal => at_least(goal, 0)))
  var ceiling = List<Int>()
  for goal in @goals {
    tableau.maximize(limits.size, effort)
    most = most_of(goal, limits, branch.open, tableau.prices(limits.size))
    ceiling.push(total(goal, branch.taken) + most)
    tableau.tighten(limits.size, most)
    limits.push(at_least(goal, most))
  }

  Relaxed { amounts: tableau.amounts(), ceiling, work: tableau.work }
}

fn at_least(sum: [Term], least: Int) -> Limit {
  Limit { sum: sum.map(term => Term { ..term, weight: -term.weight }), most: -least }
}

// Prices are rounded to whole numbers of this fraction.
const price_unit = 1 << 24

// Returns a ceiling on the goal: the price of all the room under the limits, plus the profit on
// every item that gains more than its room costs. That's a ceiling whatever the prices are, so an
// error in the floats can make the search longer, but can't make it skip a better packing.
fn most_of(goal: [Term], limits: [Limit], available: [Size], prices: [F64]) -> Int {
  var profits = List.filled(available.size, i128(0)), worth = i128(0)
  for term in goal { profits[term.item] += i128(price_unit) * term.weight }
  for at, limit in limits {
    price = i128((prices[at] * F64(price_unit)).round().to_int_clamped(0, 1 << 44))
    worth += price * limit.most
    for term in limit.sum { profits[term.item] -= price * term.weight }
  }

  for item, profit in profits { worth += max(profit, 0) * available[item] }
  Int(worth.floor_div(price_unit))
}
