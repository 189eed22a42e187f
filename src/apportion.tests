test split {
  100, [1, 3], 0   => [25, 75]
  10, [1, 1, 1], 0 => [3, 3, 4]
  7, [0, 5, 0], 9  => [0, 7, 0]
  0, [2, 3], 4     => [0, 0]
}

test "a weight too small for one turn gets its due over many" {
  rare = List.filled_by(1_000, turn => split(10, [1, 999], turn)[0]).sum()
  expect 9 <= rare <= 11
}
