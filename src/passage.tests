import ./samples { verses }

test "passages run together, but not over a gap or into another surah" {
  parts = [verses(2, 1, 2), verses(2, 3, 3), verses(2, 4, 6), verses(2, 8, 9), verses(3, 10, 11)]
  expect run_together(parts) == [verses(2, 1, 6), verses(2, 8, 9), verses(3, 10, 11)]
  expect run_together([]).is_empty()
}
