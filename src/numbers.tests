test spell {
  0.30000000000000004, 0.000001 => "0.3"
  1200.0, 0.001                 => "1200"
  -0.0000001, 0.000001          => "0"
  -1.2000009, 0.000001          => "-1.2"
  1.200002, 0.000001            => "1.200002"
  0.70710678, 0.00001           => "0.707107"
}

test "a spelling is always within its slack" (digits: i32, divisor: u16, places: u8) {
  amount = F64(digits) / (F64(divisor) + 0.7)
  slack = F64(0.1).powi(Int(places) % 24)
  expect ((try spell(amount, slack).to_float()) - amount).abs() <= slack
}
