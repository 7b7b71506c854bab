// Helpers that look for a beat in one sound at a time, whatever its tempo.
import math { tau }

// How strongly some weighted moments keep to each rate, from the slowest to the fastest. The rates
// are close enough that no pulse can fall between them. Weights that are random score about 1.
pub fn strengths(times: [F64], weights: [F64], slowest: F64, fastest: F64) -> List<F64> {
  step = 0.3 / times[times.size - 1]
  chance = math.dot(weights, weights)
  List.filled_by(((fastest - slowest) / step).to_int_clamped() + 2, n => {
    turn = tau * (slowest + F64(n) * step)
    var x = 0.0, y = 0.0
    for i, time in times {
      x += weights[i] * (turn * time).cos()
      y += weights[i] * (turn * time).sin()
    }

    (x * x + y * y) / chance
  })
}

pub fn mean(values: [F64]) -> F64 { values.sum() / F64(values.size) }

pub fn swings(values: [F64]) -> List<F64> {
  usual = mean(values)
  values.map(value => value - usual)
}

pub fn greatest(values: [F64]) -> F64 {
  var most = 0.0
  for value in values { most = max(most, value) }
  most
}

test "forty moments on a pulse score about forty, at any rate" {
  period = each(0.11, 0.237, 0.5, 1.93)
  times = List.filled_by(40, i => F64(i) * period)
  expect 28.0 < greatest(strengths(times, List.filled(40, 1.0), 0.4, 10.0)) < 40.1
}
