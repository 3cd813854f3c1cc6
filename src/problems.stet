// The ways in which a call can fail.

pub type InputProblem =
  | not_finite
  | zero_length
  | angle_out_of_range
  | band_too_thin
  | concentration_out_of_range
  | mirrors
  | stretches
  | level_out_of_range

InputProblem is Shown {
  fn text(self) -> Text {
    match self {
      :not_finite => "a number is infinite or NaN"
      :zero_length => "a vector of length 0 points nowhere"
      :angle_out_of_range => "an angle has to be from 0 to pi radians"
      :band_too_thin => "a band has to end at least 1e-12 radians after it starts"
      :concentration_out_of_range =>
        "a concentration has to be from 0 to 1e30, or for axes from -1e30"
      :mirrors => "the matrix mirrors, so it isn't a rotation"
      :stretches => "the matrix stretches or shears, so it isn't a rotation"
      :level_out_of_range => "a confidence level has to be strictly between 0 and 1, such as 0.95"
    }
  }
}

pub type FitProblem = no_observations | no_preferred_direction | no_spread

FitProblem is Shown {
  fn text(self) -> Text {
    match self {
      :no_observations => "there are no observations to fit"
      :no_preferred_direction => "the observations cancel out, and have no preferred direction"
      :no_spread => "the observations have no spread, so their concentration is infinite"
    }
  }
}

// Proofs can't follow functions such as `sin` and `log1p`, so what they need of them is checked.
pub fn math_is_inaccurate() -> never {
  panic("std's math functions are as accurate as their documentation says")
}

// Only fits and reports leave this possible, since their sums and eigenvectors have no proofs.
pub fn length_is_far_off() -> never {
  panic("a vector is near unit length before its last scaling")
}

// Only reports leave this possible, for the same reason.
pub fn fraction_is_far_off() -> never {
  panic("a strength or a mean miss is within rounding of 0 to 1")
}
