import ../rules/sky { offset }

test "a slider shows the mark that's nearest, though the way there may cross the edge" {
  for step in 0..=10_000 {
    share = F32(step) / 10_000
    expect offset(share, F32(percent(share)) / 100).abs() < 0.00501
  }
}
