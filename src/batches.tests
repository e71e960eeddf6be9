test "the batches cover the largest number of flights" {
  expect batch_start(Int.max_value(), max_batches, 0) == 0
  expect batch_start(Int.max_value(), max_batches, max_batches) == Int.max_value()
}
