import ./fixtures { cross, record_of }

test "a pair is made if any row says so, and is turned as in its first made row" {
  record =
    record_of([(0, 1, :wanted), (0, 1, :failed), (1, 0, :made), (0, 1, :made), (0, 1, :barred)])
  expect record.fixed == [cross(1, 0)]
}

test "a wanted pair is turned as in its first wanted row" {
  expect record_of([(0, 1, :failed), (1, 0, :wanted), (0, 1, :wanted)]).fixed == [cross(1, 0)]
}

test "failed and barred pairs needn't be listed, and are known either way round" {
  record = record_of([(0, 1, :failed), (2, 0, :barred)])
  expect record.fixed.is_empty()
  expect record.says(cross(2, 0), :barred) and record.says(cross(0, 2), :barred)
  expect not record.says(cross(0, 1), :barred)
}
