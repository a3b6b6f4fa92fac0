// Chooses where the next piece of a step ends. A piece is tried at twice the last one's length, and
// is halved until it can be followed. So the pieces close in on an obstacle, and never pass it.

// An end to try. The shortest is the float next to the piece's start.
pub data Trial { end: F64, is_shortest: Bool }

// The trials for a piece from `start` toward `limit`, down to the shortest.
pub type Halving { start: F64, limit: F64, length: F64? }

pub fn Halving.new(start: F64, limit: F64, last_length: F64) -> Halving {
  length = min(min(2.0 * last_length, (limit - start).abs()), F64.max_value())
  Halving { start, limit, length }
}

pub Halving is Iterator {
  fn next(edit self) -> Trial? {
    (length, remaining, nearest) = (try @length, @limit - @start, @start.nextafter(@limit))
    proposed = if length == remaining.abs() { @limit } else { @start + length.copysign(remaining) }
    end = if proposed == @start { nearest } else { proposed }
    @length = if end == nearest { none } else { length / 2.0 }
    Trial { end, is_shortest: end == nearest }
  }
}

test "trials halve from twice the last length, down to the next float" {
  sign = each(1.0, -1.0)
  trials = Halving(sign, 9.0 * sign, 1.5).list()
  expect trials[..3].map(trial => trial.end * sign) == [4.0, 2.5, 1.75]
  expect trials.last() == Trial { end: sign.nextafter(9.0 * sign), is_shortest: true }
  expect trials.count(trial => trial.is_shortest) == 1
  expect Halving(sign, 0.1 * sign, F64.infinity()).list()[0].end == 0.1 * sign
}
