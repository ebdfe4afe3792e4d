// Why a record can't be given a result. A number is the bad byte's offset in its record, from 0.
pub type Problem =
  // An operand has a half byte above 9 where a digit belongs, or its spare half byte isn't 0.
  | bad_digit(Int)
  // An operand doesn't end with a sign, or is unsigned and ends with a minus sign.
  | bad_sign(Int)
  | division_by_zero
  // The rounded result has more digits than the destination.
  | overflow
  // The rounded result is below zero, and the destination is unsigned.
  | negative_result

pub Problem is Shown {
  fn text(self) -> Text {
    match self {
      :bad_digit(offset) => "bad digit at offset {offset}"
      :bad_sign(offset) => "bad sign at offset {offset}"
      :division_by_zero => "division by zero"
      :overflow => "the result has too many digits for its field"
      :negative_result => "the result is negative, and its field is unsigned"
    }
  }
}
