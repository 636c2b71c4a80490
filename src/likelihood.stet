// Works out how likely a model makes a log.
//
// That chance is a product of the model's step matrices, one for each probe number. A fit needs it
// thousands of times, so the product is planned once. A run is a power, made by squaring, and runs
// are multiplied in pairs for as long as the same pairs keep coming up, each being made only once.
// The states' chances are then carried through the factors that are left. So the work grows with
// the number of runs, and a year with the logger off costs next to nothing.
import ./matrix { Matrix, Vector }
import ./model { Model }
import ./runs { Length, Outcome, Run }

// A position in a list of matrices that has each outcome's step, and then each product in turn.
type Slot = Size
const step_slots = Outcome.all.size

data Product { left: Slot, right: Slot, is_all_off: Bool }

// A product costs about as much as carrying the chances through this many factors.
const factors_per_product = 8

pub type Plan { products: List<Product>, factors: List<Slot> }

type Planner { products: List<Product> = [], slots: Map<(Slot, Slot), Slot> = Map() }

fn Planner.is_all_off(self, slot: Slot) -> Bool {
  if slot < step_slots { slot == Int(Outcome.off) } else { @products[slot - step_slots].is_all_off }
}

fn Planner.product(edit self, left: Slot, right: Slot) -> Slot {
  if @slots.get((left, right)) is some(known) { return known }

  slot = step_slots + @products.size
  is_all_off = @is_all_off(left) and @is_all_off(right)
  @products.push(Product { left, right, is_all_off })
  @slots[(left, right)] = slot
  slot
}

fn Planner.power(edit self, outcome: Outcome, length: Length) -> Slot {
  if length == 1 { return Int(outcome) }

  half = @power(outcome, length / 2)
  even = @product(half, half)
  if length % 2 == 0 { even } else { @product(even, Int(outcome)) }
}

pub fn plan(runs: [Run]) -> Plan {
  var planner = Planner {}, factors = List<Slot>()
  for run in runs { factors.push(planner.power(run.outcome, run.length)) }

  while is_worth_pairing(factors) {
    factors = factors.chunks(2).map(pair => {
      if pair is [left, right] { planner.product(left, right) } else { pair[0] }
    })
  }

  // The link was there long before the log began, so it starts in a typical state.
  factors.insert(0, planner.power(:off, model.forever))
  Plan { products: planner.products, factors }
}

// Each pair saves a factor, and each different pair costs a product.
fn is_worth_pairing(factors: [Slot]) -> Bool {
  pairs = List.filled_by(factors.size / 2, at => (factors[2 * at], factors[2 * at + 1]))
  Set.of(pairs).size * factors_per_product < pairs.size
}

// A product would soon underflow, so it's kept divided by `divisor`. The logarithm of that, and of
// all that its factors were divided by, is `log_scale`.
data Scaled { matrix: Matrix, divisor: F64 = 1.0, log_scale: F64 = 0.0 }

fn Plan.multiply(self, link: Model) -> List<Scaled> {
  var slots = List<Scaled>()
  slots.reserve(step_slots + @products.size)
  for outcome in Outcome.all { slots.push(Scaled { matrix: link.step(outcome) }) }

  for product in @products {
    exact = slots[product.left].matrix.times(slots[product.right].matrix)
    if product.is_all_off {
      // Time off is certain, whatever the model. Rounding mustn't make it evidence.
      slots.push(Scaled { matrix: exact.with_rows_normalized() })
      continue
    }

    divisor = exact.total()
    log_scale = slots[product.left].log_scale + slots[product.right].log_scale + divisor.ln()
    slots.push(Scaled { matrix: exact.scaled(1.0 / divisor), divisor, log_scale })
  }

  slots
}

// Carries the states' chances through the factors, and returns the log-likelihood. `visit` is given
// them before each factor, in proportion.
fn Plan.carry(self, slots: [Scaled], visit: fn(Vector)) -> F64 {
  // The link forgets its first state, so any would do.
  var chances = [1.0, 0.0, 0.0], log_scale = 0.0
  for batch in @factors.chunks(1024) {
    // Adding each factor straight to a large total would gather too much rounding error.
    var subtotal = 0.0
    for factor in batch {
      visit(chances)
      chances = slots[factor].matrix.forward(chances)
      subtotal += slots[factor].log_scale + rescale(edit chances)
    }

    log_scale += subtotal
  }

  log_scale + chances.sum().ln()
}

// Normalizes a vector that's getting small enough to underflow. Returns the divisor's logarithm.
fn rescale(edit vector: Vector) -> F64 {
  total = vector.sum()
  if total > 1e-30 { return 0.0 }

  vector = matrix.normalized(vector)
  total.ln()
}

// The natural logarithm of the log's chance, which the model has to make more than zero.
pub fn Plan.log_likelihood(self, link: Model) -> F64 {
  @carry(@multiply(link), _ => {})
}

// The log-likelihood, and for each outcome, its derivative by each entry of that outcome's step.
// The derivatives hold for any change that leaves each state's moves adding up to 1.
pub data Slopes { log_likelihood: F64, by_step: List<Matrix> }

// Applies the chain rule to the factors and then the products, from last to first.
pub fn Plan.slopes(self, link: Model) -> Slopes {
  slots = @multiply(link)
  var before = List<Vector>()
  before.reserve(@factors.size)
  log_likelihood = @carry(slots, chances => before.push(chances))

  // `rest` is how likely each state makes the rest of the log, in proportion.
  var slopes = List.filled(slots.size, matrix.zero()), rest = [1.0; matrix.size]
  for at, factor in reverse @factors {
    after = rest
    rest = slots[factor].matrix.backward(after)
    weights = matrix.scaled(before[at], 1.0 / matrix.dot(before[at], rest))
    slopes[factor].add(matrix.outer(weights, after))
    _ = rescale(edit rest)
  }

  for at, product in reverse @products {
    made = slots[step_slots + at]
    var slope = slopes[step_slots + at].scaled(1.0 / made.divisor)

    // Normalizing a row cancels any change to its sum. Without this, the slope would double at
    // each squaring of a long time off, and swamp what the probes say.
    if product.is_all_off {
      for i, edit row in slope.rows {
        common = matrix.dot(row, made.matrix.rows[i])
        for edit entry in row { entry -= common }
      }
    }

    slopes[product.left].add(slope.times(slots[product.right].matrix.transposed()))
    slopes[product.right].add(slots[product.left].matrix.transposed().times(slope))
  }

  Slopes { log_likelihood, by_step: slopes[..step_slots] }
}
