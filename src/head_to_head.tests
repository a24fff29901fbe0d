import ./samples { Sheets, vote_from, vote_of }

test "unranked options are equal to each other, and below the ranked ones" {
  counts = count(vote_of("a b c discuss", [(1, "c > a")]))
  expect counts.rows == [[0, 1, 0, 1], [0, 0, 0, 0], [1, 1, 0, 1], [0, 0, 0, 0]]
}

test "options that are ranked equal get nothing from each other" {
  counts = count(vote_of("a b discuss", [(2, "a = b > discuss"), (1, "b > a = discuss")]))
  expect counts.rows == [[0, 0, 2], [1, 0, 3], [0, 0, 0]]
}

test "the counts follow the marks on each ballot" (sheets: Sheets) {
  counts = count(vote_from(sheets))
  for a in 0..5 {
    for b in 0..5 {
      expect counts.at(a, b) == sheets.count(marks => (marks[a] else 9) < (marks[b] else 9))
    }
  }
}
