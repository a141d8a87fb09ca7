import ./games { finish_end, hang_card, play_until_mistake }
import ./marks { HouseMarks, hook_marks, house_marks, reading_marks }

test "every confusion gets a drawn guide, then a reminder, then no help, and is then cleared" {
  (confusion, first_seed) = (each(Confusion.all), each(0..10) * 100)
  var drill = play_until_mistake(confusion, first_seed)
  expect advice_for(drill)?.tone == :wrong
  finish_end(edit drill)

  for passes in 0..3 {
    expect drill.learner.open == [confusion]
    drill.advance(first_seed + 50 + passes)
    if confusion.step == :hang { drill.call(drill.score()) }
    if confusion.step == :read { hang_card(edit drill) }
    has_guide = match confusion.step {
      :count => house_marks(drill) != HouseMarks {}
      :hang => hook_marks(drill).size > 0
      :read => reading_marks(drill).cards.size > 0
    }

    expect drill.lesson() == confusion and giveaway(drill) is none
    expect has_guide == (passes == 0)
    expect (advice_for(drill)?.text else "") == if passes < 2 { rule_for(confusion) } else { "" }
    finish_end(edit drill)
  }

  expect drill.learner.open.is_empty() and drill.learner.has_cleared(confusion)
}
