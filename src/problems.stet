// The ways in which a call can fail.

pub type InputProblem = not_finite | zero_length

InputProblem is Shown {
  fn text(self) -> Text {
    match self {
      :not_finite => "a number is infinite or NaN"
      :zero_length => "a vector of length 0 points nowhere"
    }
  }
}
