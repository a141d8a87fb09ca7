test "help fades over three passes, and the third clears the confusion" {
  var learner = Learner()
  learner.miss(:missed_biter)
  for help in [Help.guide, Help.reminder, Help.unaided] {
    expect learner.open == [:missed_biter] and learner.help_for(:missed_biter) == help
    learner.pass(:missed_biter)
  }

  expect learner.open.is_empty() and learner.has_cleared(:missed_biter)
}

test "the same mistake again brings the guide back, even once it's been cleared" {
  var learner = Learner()
  learner.miss(:wrong_row)
  for _ in 0..each(1, 2, 3, 4) { learner.pass(:wrong_row) }
  learner.miss(:wrong_row)
  expect learner.open == [:wrong_row] and learner.help_for(:wrong_row) == :guide
}

test "the latest mistake comes first, and what's been practiced most comes last" (seed: u32) {
  var learner = Learner(), rng = random.new(seed)
  learner.miss(:wrong_row)
  learner.miss(:missed_biter)
  learner.miss(:wrong_row)
  learner.pass(:wrong_scorer)
  learner.pass(:wrong_scorer)
  learner.pass(:hung_at_end)

  order = learner.priorities(edit rng)
  expect order[..3] == [:wrong_row, :missed_biter, :past_opponent]
  expect order[order.size - 2..] == [:hung_at_end, :wrong_scorer]
}
