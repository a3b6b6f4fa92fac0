// What can keep a series from being computed, or from being relied on.

// `line` is the line of the model that the series came from.
pub data Obstacle { line: Int, kind: ObstacleKind }

Obstacle is Shown {
  fn text(self) -> Text { "line {@line}: {@kind.message}" }
}

pub table ObstacleKind | message: Str {
  zero_divisor         | "a divisor is zero"
  not_positive         | "a root, a logarithm or a power that isn't whole needs a positive number"
  overflow             | "a number is too large for floating point"
  not_exact            | "the exact mode meets a number that's irrational, or too long to keep"
  too_brief            | "a pulse is too brief for floating point to resolve"
  underflow            | "a variable changes so slowly that its coefficients underflow"
}
