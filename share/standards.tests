test "each pair of services has its own gap, either way round" {
  rows = Service.all.map(
    one => Service.all.map(other => "{placeholders.gaps.between(one, other)}").join(" ")
  )
  expect rows
    == ["0.30 1.50 0.60 0.40", "1.50 0.45 1.00 0.75", "0.60 1.00 0.25 0.50", "0.40 0.75 0.50 0.10"]
}
