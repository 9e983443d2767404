test "towers that tie keep their order, and those that win no household anything are left out" {
  ranking = rank([[1, 0, 0], [0, 0, 9], [0, 3, 0], [2, 0, 5], [0, 0, 0], [3, 0, 0]], [3, 2, 0])
  expect ranking.map(standing => (standing.tower, standing.household_minutes))
    == [(5, 9), (2, 6), (3, 6), (0, 3)]
}

test "the most households and the longest seasons don't overflow" {
  most = u32.max_value()
  expect rank([[Int(most); 4]], [most; 4])[0].household_minutes == 4 * i128(most) * most
}
