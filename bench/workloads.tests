test "a waiting list of 200,000 keeps up with 100,000 cancellations" {
  expect waiting_list(100_000)
}
