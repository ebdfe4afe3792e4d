part of shortcut

proof fn widths_add_up(high: u64, factor: u64) {
  require high.bit_width() + factor.bit_width() <= 62
  claim (high + 1) * factor < 1 << 62

  product_grows(high + 1, factor, 1 << high.bit_width(), (1 << factor.bit_width()) - 1)
}
