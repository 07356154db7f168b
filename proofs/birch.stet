// Why rounding doesn't spoil the limit on the strays.
part of birch

// One more item never lowers the limit.
proof fn limit_grows(share: F64, count: Int) {
  require 0.0 <= share <= 0.5, 0 <= count < Int.max_value()

  claim share * F64(count) <= share * F64(count + 1)
}
