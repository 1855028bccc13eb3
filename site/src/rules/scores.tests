const first_round: List<Int> = [2, 4, 3, 6, 3, 4, 5, 1, 5]

test "each round has its own card, and an unfinished one is never the best" {
  scores = first_round + [2, 2]
  expect (total(scorecard(scores, 1)), over_par(scorecard(scores, 1))) == (33, 2)
  expect (total(scorecard(scores, 2)), over_par(scorecard(scores, 2))) == (4, -2)
  expect best_round(scores) == 33 and best_round([2, 2]) is none
  expect best_round(first_round + List.filled(9, 3) + first_round) == 27
}
