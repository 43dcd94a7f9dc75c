// Why a call was refused.
pub type Problem =
  | bad_interval(F64, F64)
  | outside_interval(F64)
  | different_intervals
  | bad_constant(F64)
  | budget_too_small(Int)
  | not_finite(F64)
  | division_by_zero(F64)
  | overflow
  | unresolved
  | damaged
  | unknown_version(Int)
  | not_a_capture
  | function_changed(F64)

Problem is Shown {
  fn text(self) -> Text {
    match self {
      :bad_interval(low, high) => "[{low}, {high}] isn't an interval with a finite, positive width"
      :outside_interval(x) => "{x} is outside the function's interval"
      :different_intervals => "the two functions aren't on the same interval"
      :bad_constant(number) => "{number} isn't a finite number"
      :budget_too_small(least) => "the budget has to be at least {least} calls"
      :not_finite(x) => "the function isn't finite at {x}"
      :division_by_zero(x) => "the divisor can't be told from zero at {x}"
      :overflow => "the result is too large for an F64"
      :unresolved => "the answer was computed from an unresolved piece"
      :damaged => "the text is damaged, or isn't a saved function"
      :unknown_version(version) => "the text is of version {version}, which this package can't read"
      :not_a_capture => "only a capture can be carried on"
      :function_changed(x) => "the function's value at {x} has changed since it was captured"
    }
  }
}
