part of shortcut

proof fn widths_add_up(high: u64, factor: u64) {
  require high.bit_width() + factor.bit_width() <= 62
  claim (high + 1) * factor < 1 << 62

  prove high < 1 << high.bit_width() and factor < 1 << factor.bit_width()

  product_grows(high + 1, factor, 1 << high.bit_width(), (1 << factor.bit_width()) - 1)
  shift_of_sum(high.bit_width(), factor.bit_width())
}
