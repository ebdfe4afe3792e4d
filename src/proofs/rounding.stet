part of rounding

proof fn floor_is_unique(exact: Rational, below: Int) {
  require below * exact.bottom <= exact.top < (below + 1) * exact.bottom
  claim exact.top.floor_div(exact.bottom) == below
}
