// Why a flight can't go on, and how that's told to the user.
import ./obstacle { Obstacle }

// The flight can't get past `time`.
pub data Stopped { time: F64, cause: Cause }

pub type Cause =
  | obstacle(Obstacle)
  | shrunken_steps
  | event(name: Text, Problem)
  // The rest are only for fixed steps.
  | too_short_step
  | obstacle_in_step(Obstacle)
  | singular_point_in_step
  | pulse_in_step(line: Int)

// Why a flight can't get past an event.
pub type Problem = irreversible | crowded | undone | misdirected | undefined(Obstacle)

pub fn by_obstacle(time: F64, obstacle: Obstacle) -> Stopped {
  Stopped { time, cause: :obstacle(obstacle) }
}

Stopped is Shown {
  fn text(self) -> Text { "the flight stops at t = {@time}: {@cause.message()}" }
}

fn Cause.message(self) -> Text {
  match self {
    :obstacle(obstacle) if obstacle.kind is :overflow =>
      "{obstacle}, as happens near a singular point or at too high an order"
    :obstacle(obstacle) | :obstacle_in_step(obstacle) => "{obstacle}"
    :shrunken_steps =>
      "its steps have shrunk to nothing, as they do at a collision or another singular point"
    :event(name, problem) => "event {name} {problem.message()}"
    :too_short_step => "--step is too short for floating point to tell a step's ends apart"
    :singular_point_in_step =>
      "it meets a collision or another singular point, or a pulse as sharp as one"
    :pulse_in_step(line) =>
      "line {line}: a force is too brief for a step this long, so shorten --step"
  }
}

fn Problem.message(self) -> Text {
  match self {
    :irreversible => "sets a value, which a backward flight can't undo"
    :crowded => "crowds together with others, until floating point can't separate them"
    :undone => "can't rebound, since other events at that time leave it heading through again"
    :misdirected => "can't rebound, since the step's error has turned its speed, so shorten --step"
    :undefined(obstacle) => "has a new value that's undefined: {obstacle}"
  }
}
