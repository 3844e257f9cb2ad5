import ./support/samples { step_to }

test "a rework loop with a way out is accepted" {
  expect Route([step_to([(:done, 1), (:step(1), 99)]), step_to([(:step(0), 1)])]) succeeds
}

test "a loop that only a few parts enter is still a trap" {
  steps = [
    step_to([(:done, 999), (:step(1), 1)]),
    step_to([(:step(2), 1)]),
    step_to([(:step(1), 1)]),
  ]
  expect Route(steps) fails DeadEnd.trapped([1, 2])
}

test "a way out that no part takes doesn't count" {
  expect Route([step_to([(:step(0), 1), (:done, 0)])]) fails DeadEnd.trapped([0])
}

test "a step may lead only to scrap, but the whole route may not" {
  expect Route([step_to([(:done, 9), (:step(1), 1)]), step_to([(:scrap, 1)])]) succeeds
  expect Route([step_to([(:scrap, 1)]), step_to([(:done, 1)])]) fails DeadEnd.no_good_parts
  expect Route([]) fails DeadEnd.no_good_parts
}
