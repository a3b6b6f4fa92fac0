// Tells a pulse that a fixed step would miss from the step's ordinary error. Ordinary error is what
// a higher order would cure, or a force that only grows, fades or swings. A pulse is a crest that's
// much briefer than the step, that even the pieces' high order can't follow from the step's start,
// and that matters to a variable.
import ./expansion { Expansion, total_size, value_at }
import ./resolution { Parabola }
import ./rounding { error_in, margin }
import ./routine { Operation, Routine }

// A crest is brief if the step is more than `widths` times its width, as in exp(-(t / width)^2),
// and it's more than `contrast` times the quantity's mean size. Mild ones are part of any orbit.
table Kind    | widths: F64 | contrast: F64 {
  exponential | 2.0         | 0.0
  dip         | 4.0         | 2.5
  other       | 8.0         | 5.0
}

// Beyond this, which is 14 turns of a sine, even a force that swings steadily is a brief one.
const most_widths = 64.0

// A crest begins where it's within exp(-8) of its top. A flight may end further down its flank.
const crest_depth = 8.0

// Further down than exp(-49), which is 7 widths, a rising flank isn't yet its pulse. Anything that
// swings or passes through 0 makes crests all along it, but they only grow.
const flank_depth = 49.0

// Below this a quantity's slope and bend may have underflowed.
const least_height = 1e-290

// The shape of one quantity's size, so far in the step.
data Profile {
  kind: Kind,
  height: F64 = 0.0,
  peak: F64 = 0.0,
  area: F64 = 0.0,
  crest: Crest? = none,  // The sharpest that's at least half as high as the peak.
}

data Crest { height: F64, width: F64 }

// `first` is the step's first piece, and `unit` is that piece's length, with its sign.
pub type PulseCheck {
  first: Expansion,
  unit: F64,
  time: F64,
  profiles: List<Profile>,  // There's one for each series,
  dips: List<Profile>,      // and one for the reciprocal of its divisor or argument, if it has one.
  errors: List<F64>,        // The furthest that each series has been from the first piece's.
}

pub fn PulseCheck.new(take first: Expansion, unit: F64, routine: Routine) -> PulseCheck {
  var profiles = List<Profile>()
  for operation in routine.operations {
    is_exponential = resolution.is_exponential(operation)
      or operation.operands().any(a => profiles[a].kind is :exponential)
    profiles.push(Profile { kind: if is_exponential { :exponential } else { :other } })
  }

  dips = routine.operations.map(operation => {
    Profile { kind: if makes_corner(operation) { :other } else { :dip } }
  })

  errors = List.filled(routine.operations.size, 0.0)
  var pulses = PulseCheck { first, unit, time: first.time, profiles, dips, errors }
  pulses.note(routine, first, unit)
  pulses
}

// A dip is far milder there than in a divisor, and a speed has one at the top of any steep throw.
fn makes_corner(operation: Operation) -> Bool {
  operation is :sqrt(_) or (operation is :power(_, exponent) and exponent.is_positive())
}

// Takes the next sample along the step, whose coefficients are in this unit of time.
pub fn PulseCheck.note(edit self, routine: Routine, sample: Expansion, unit: F64) {
  elapsed = (sample.time - @time).abs()
  for at, operation in routine.operations {
    own = Parabola(sample, sample.noise, at)
    @profiles[at].note(own.value.abs(), own.logarithm(), unit, elapsed)
    if operation.nonzero_operand() is some(a) {
      argument = Parabola(sample, sample.noise, a)
      @dips[at].note(1.0 / argument.value.abs(), argument.logarithm() * -1.0, unit, elapsed)
    }

    foreseen = value_at(@first.known[at], (sample.time - @first.time) / @unit)
    error = (own.value - foreseen).abs().min_ignoring_nan(@profiles[at].peak)
    @errors[at] = max(@errors[at], error)
  }

  @time = sample.time
}

fn Profile.note(edit self, height: F64, logarithm: Parabola, unit: F64, elapsed: F64) {
  @area += (@height + height) / 2.0 * elapsed
  (@height, @peak) = (height, max(@peak, height))
  if @crest is some(crest) and crest.height < @peak / 2.0 { @crest = none }
  if height >= max(@peak / 2.0, least_height) and crest_width(logarithm) is some(units) {
    width = units * unit.abs()
    if width < (@crest?.width else F64.infinity()) { @crest = Crest { height, width } }
  }
}

// Takes a quantity for a bell curve, whose logarithm is a parabola. Returns its width, or the
// distance to its top if that's more, so that a power such as t^9 is as wide as it has lasted.
fn crest_width(logarithm: Parabola) -> F64? {
  sharpness = -logarithm.bend
  depth = logarithm.slope * logarithm.slope / (4.0 * sharpness)
  if sharpness > 0.0 and depth <= crest_depth { (max(depth, 1.0) / sharpness).sqrt() } else { none }
}

fn Profile.is_brief(self, length: F64) -> Bool {
  crest = @crest else return false
  stands_out = @peak * length > @kind.contrast * @area
  length > crest.width * (if stands_out { @kind.widths } else { most_widths })
}

// Returns a series with a pulse that the step has missed, if it goes as far as the latest sample.
pub fn PulseCheck.missed_series(self, routine: Routine, latest: Expansion) -> Size? {
  length = (latest.time - @first.time).abs()
  for at, profile in @profiles {
    // A dip may ride on something much larger, as in 20 - ln(1 + t^2), and no order gets past it.
    is_dip = @dips[at].is_brief(length)
    is_missed = is_dip or (@errors[at] > profile.peak / 4.0 and profile.is_brief(length))
    if not is_missed { continue }
    is_own_pulse = is_dip or resolution.is_exponential(routine.operations[at])
    if @matters(routine, latest, at, is_own_pulse) { return at }
  }

  none
}

// Says whether a series' error, for as long as the step has lasted, changes a variable by more than
// rounding. Sizes go by the step's start, since a series that has diverged would excuse anything.
// An error that a far flank accounts for doesn't count, unless the series makes a pulse of its own.
fn PulseCheck.matters(
  self,
  routine: Routine,
  sample: Expansion,
  series: Size,
  is_own_pulse: Bool,
) -> Bool {
  length = (sample.time - @first.time).abs()
  effects = rounding.spread(routine, expansion.sizes(sample.known), (at, worst) => {
    if at == series { @errors[at] } else { worst }
  })

  flanks = @from_flanks(routine, sample)
  for at, variable in routine.variables {
    effect = error_in(variable.rate, effects)
    size = total_size(@first.known[at][..2], length / @unit.abs())
    if effect > margin * error_in(variable.rate, sample.noise)
        and effect * length > margin * F64.epsilon() * size
        and (is_own_pulse or not (effect < margin * error_in(variable.rate, flanks))) {
      return true
    }
  }

  false
}

// Returns how much far flanks may have added to each series, so far in the step. The whole of such
// a flank counts as an error, and every series as being at its peak.
fn PulseCheck.from_flanks(self, routine: Routine, sample: Expansion) -> List<F64> {
  rounding.spread(routine, @profiles.map(profile => profile.peak), (at, worst) => {
    if @is_far_flank(routine, sample, at) { @profiles[at].peak } else { worst }
  })
}

// Says whether a series is far down a flank, and has at least doubled in this step.
fn PulseCheck.is_far_flank(self, routine: Routine, sample: Expansion, at: Size) -> Bool {
  exponent = resolution.exponent(routine.operations[at], sample, sample.noise) else return false
  has_doubled = @profiles[at].height >= 2.0 * @first.known[at][0]
  has_doubled and exponent.value < 0.0 and exponent.depth() > flank_depth
}
