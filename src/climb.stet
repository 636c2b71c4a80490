// Finds a local maximum of a smooth function, by the BFGS method.

// `slope` has the height's derivative by each coordinate.
pub data Point { at: List<F64>, height: F64, slope: List<F64> }

const max_steps = 500
const max_tries_per_step = 40

// No coordinate changes by more than this in a step, so that a climb doesn't leap onto a plateau.
const max_stride = 2.0

// Stops when the last step gained less than `tolerance`, and the next promises as little.
pub fn to_peak(start: [F64], tolerance: F64, survey: fn([F64]) -> Point) -> Point {
  var here = survey(start), last_gain = F64.infinity()

  // An estimate of the inverse of the curvature, which turns a slope into a step to the peak.
  var inverse = List.filled_by(start.size, i => {
    List.filled_by(start.size, j => if i == j { 1.0 } else { 0.0 })
  })

  for _ in 0..max_steps {
    direction = inverse.map(row => dot(row, here.slope))
    if last_gain < tolerance and dot(direction, here.slope) < tolerance { break }

    next = step_along(here, direction, survey) else break
    learn_curvature(edit inverse, here, next)
    last_gain = next.height - here.height
    here = next
  }

  here
}

// Looks for a point that's clearly higher, and where the slope has eased (the Wolfe conditions).
// Returns none if there's nothing higher in this direction.
fn step_along(from: Point, direction: [F64], survey: fn([F64]) -> Point) -> Point? {
  rise = dot(direction, from.slope)
  if not (rise > 0.0) { return none }

  longest = max_stride / try direction.map(change => change.abs()).max()
  var best: Point? = none, too_short = 0.0, too_long: F64? = none, length = min(1.0, longest)
  for _ in 0..max_tries_per_step {
    point = survey(moved(from.at, direction, length))
    if point.height > from.height + 1e-4 * length * rise {
      if length == longest or dot(direction, point.slope) < 0.9 * rise { return point }
      best = point
      too_short = length
    } else {
      too_long = length
    }

    length = if too_long is some(limit) {
      (too_short + limit) / 2.0
    } else {
      min(4.0 * length, longest)
    }
  }

  best
}

fn learn_curvature(edit inverse: List<List<F64>>, from: Point, to: Point) {
  stride = moved(to.at, from.at, -1.0)
  easing = moved(from.slope, to.slope, -1.0)
  bend = dot(stride, easing)

  // Ground that curves upward says nothing about where the peak is.
  if not (bend > 0.0) { return }

  guess = inverse.map(row => dot(row, easing))
  weight = 1.0 + dot(easing, guess) / bend
  for i, edit row in inverse {
    for j, edit entry in row {
      entry += (weight * stride[i] * stride[j] - guess[i] * stride[j] - stride[i] * guess[j]) / bend
    }
  }
}

fn moved(from: [F64], direction: [F64], length: F64) -> List<F64> {
  List.filled_by(from.size, i => from[i] + length * direction[i])
}

fn dot(a: [F64], b: [F64]) -> F64 {
  var total = 0.0
  for i, entry in a { total += entry * b[i] }
  total
}
