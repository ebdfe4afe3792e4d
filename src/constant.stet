// A formula's constants, which are decimal text such as 365 or -0.25. They're bytes and not a Str,
// since text from C that isn't UTF-8 would stop the call, where it should just be refused.

import ./natural { are_digits, value_of_digits }
import ./rounding { Rational, with_sign }

// The parts of a constant's text. It has `decimals` if it has a point.
pub data Constant { is_negative: Bool, whole: [u8], decimals: [u8]? }

pub spec fn Constant.value(self) -> Rational {
  decimals = @decimals else []
  magnitude = value_of_digits(@whole) * pow10(decimals.size) + value_of_digits(decimals)
  Rational { top: with_sign(@is_negative, magnitude), bottom: pow10(decimals.size) }
}

// Splits any text, after a leading minus and at its first point.
pub fn Constant.of(text: [u8]) -> Constant {
  // No byte is dropped, so none escapes `is_valid`.
  spec sign = if result.is_negative { "-" } else { "" }
  claim text
    == if result.decimals is some(digits) {
      sign.bytes + result.whole + ['.'] + digits
    } else {
      sign.bytes + result.whole
    }

  is_negative = text.first() == '-'
  (whole, decimals) = text[Int(is_negative)..].cut('.')
  Constant { is_negative, whole, decimals }
}

pub fn Constant.is_valid(self) -> Bool {
  is_run_of_digits(@whole)
    and if @decimals is some(digits) { is_run_of_digits(digits) } else { true }
}

fn is_run_of_digits(text: [u8]) -> Bool {
  claim result == (text.size > 0 and are_digits(text))

  not text.is_empty() and text.all(byte => byte.is_digit())
}
