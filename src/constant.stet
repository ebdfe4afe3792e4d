// A formula's constants, which are decimal text such as 365 or -0.25. They're bytes and not a Str,
// since text from C that isn't UTF-8 would stop the call, where it should just be refused.

// The parts of a constant's text. It has `decimals` if it has a point.
pub data Constant { is_negative: Bool, whole: [u8], decimals: [u8]? }

// Splits any text, after a leading minus and at its first point.
pub fn Constant.of(text: [u8]) -> Constant {
  is_negative = text.first() == '-'
  (whole, decimals) = text[Int(is_negative)..].cut('.')
  Constant { is_negative, whole, decimals }
}

pub fn Constant.is_valid(self) -> Bool {
  is_run_of_digits(@whole)
    and if @decimals is some(digits) { is_run_of_digits(digits) } else { true }
}

fn is_run_of_digits(text: [u8]) -> Bool {
  not text.is_empty() and text.all(byte => byte.is_digit())
}
