test "every share is printed exactly" {
  for share in 0..=10_000 {
    expect percent(share) == "{(F64(share) / 100.0).to_fixed(2)}%"
  }
}
