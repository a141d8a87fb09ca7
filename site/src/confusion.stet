// The ways that new curlers go wrong, and how a wrong answer is read for its cause.
import ./board { Board, Hook }
import ./house { House }
import ./reading { Answer, Question }
import ./score { Score, Team }

// An end asks up to three questions.
pub type Step = count | hang | read

pub table Confusion | step: Step | skill: Str {
  wrong_scorer      | :count     | "Nearest stone wins"
  past_opponent     | :count     | "Stop at the opponent"
  missed_biter      | :count     | "Touching is in"
  counted_outside   | :count     | "Close is still out"
  miscounted_stones | :count     | "One stone, one point"
  hung_at_points    | :hang      | "Hang at the total"
  hung_at_end       | :hang      | "The card is the end"
  wrong_row         | :hang      | "Use the scorer's row"
  wrong_total       | :hang      | "Add to their own total"
  miscounted_hooks  | :hang      | "One point, one hook"
  misplaced_blank   | :hang      | "Blanks go to the side"
  read_card_number  | :read      | "Read the painted number"
  missed_last_card  | :read      | "Find their last card"
  misread_gap       | :read      | "Points are the gap"
  misread_row       | :read      | "The row says who scored"
  lost_hammer       | :read      | "Follow the hammer"
}

// What has to be so of a house and a call for this cause's explanation to be true.
pub fn fits_call(cause: Confusion, house: House, call: Score) -> Bool {
  :scored(team, points) = house.score() else return cause == :counted_outside and call != :blank

  called = call.points_for(team)
  in_play = house.stones.count(stone => stone.team == team)
  match cause {
    :wrong_scorer => called == 0
    :past_opponent => points < called <= house.stones_in(team)
    :missed_biter =>
      called < points and house.stones.any(stone => stone.is_biter() and house.counts(stone))
    // Older saves put extra points down to any stone off the rings, and not just to near misses.
    :counted_outside => house.stones_in(team) < called <= in_play
    :miscounted_stones =>
      0 < called < points or called > house.stones_in(team) + house.near_misses(team)
    else => false
  }
}

// The same, for a card with this score that was hung on this hook.
pub fn fits_hook(cause: Confusion, board: Board, score: Score, hook: Hook) -> Bool {
  :scored(team, points) = score else return cause == :misplaced_blank and hook != :blank

  // Saves from the first release put a scored card at the side down to misplaced_blank.
  :at(row, number) = hook else return cause is :wrong_row | :misplaced_blank

  is_wrong_number = row == team and number != board.total(team) + points
  match cause {
    :wrong_row => row != team
    :hung_at_points => is_wrong_number and number == points
    :hung_at_end => is_wrong_number and number == board.ends.size + 1
    :wrong_total => is_wrong_number and number == board.total(team.other()) + points
    :miscounted_hooks => is_wrong_number
    else => false
  }
}

spec fn within(house: House, team: Team, distance: Int) -> Int {
  house.stones.count(stone => stone.team == team and stone.distance <= distance)
}

// Why someone would make this call, or none if it's right.
pub fn diagnose_call(house: House, call: Score) -> Confusion? {
  claim (result is none) == (call == house.score())
  claim if result is some(cause) { cause.step == :count and fits_call(cause, house, call) }

  // She's never told that she missed a biter when there isn't one.
  claim if result == :missed_biter { house.stones.any(stone => stone.is_biter()) }

  // Points beyond the scorer's stones in the house go to its near misses, if it has that many. The
  // figures are README.md's: a stone touches at 198 cm, and a near miss is under 30 cm further out.
  claim if house.score() is :scored(team, _) and call.points_for(team) > within(house, team, 198) {
    result
      == if call.points_for(team) <= within(house, team, 227) {
        Confusion.counted_outside
      } else {
        Confusion.miscounted_stones
      }
  }

  // When somebody scores, she's never sent to practice close stones unless one was close.
  claim if result == :counted_outside and house.score() != :blank {
    house.stones.any(stone => stone.is_near_miss())
  }

  truth = house.score()
  if call == truth { return none }
  :scored(team, points) = truth else return :counted_outside

  called = call.points_for(team)
  if call != :blank and called == 0 { return :wrong_scorer }
  if called < points {
    biters = house.stones.count(stone => stone.is_biter() and house.counts(stone))
    if points - called <= biters { return :missed_biter }
    return if call == :blank { :wrong_scorer } else { :miscounted_stones }
  }

  if called <= house.stones_in(team) { return :past_opponent }
  if called <= house.stones_in(team) + house.near_misses(team) { return :counted_outside }
  :miscounted_stones
}

// Why someone would hang the card for `score` on this hook, or none if it's the right one.
pub fn diagnose_hook(board: Board, score: Score, hook: Hook) -> Confusion? {
  claim (result is none) == (hook == board.hook_for(score))
  claim if result is some(cause) { cause.step == :hang and fits_hook(cause, board, score, hook) }

  // This cause is practiced on blank ends, which can't test a mistake with a scored one.
  claim if result == :misplaced_blank { score == :blank }

  if hook == board.hook_for(score) { return none }
  :scored(team, points) = score else return :misplaced_blank
  :at(row, number) = hook else return :wrong_row

  if row != team { return :wrong_row }
  if number == points { return :hung_at_points }
  if number == board.next_end() { return :hung_at_end }
  if number == board.total(team.other()) + points { return :wrong_total }
  :miscounted_hooks
}

// Why someone would read the board this way, or none if it's right.
pub fn diagnose_reading(board: Board, question: Question, answer: Answer) -> Confusion? {
  require question.can_be_asked(board)
  claim (result is none) == (answer == question.answer(board))
  claim if result is some(cause) { cause.step == :read }

  // She's told that she gave a card's own number, or that she had the right team, just if she did.
  claim (result == :read_card_number)
    == (question is :total(team)
      and answer is :total(number)
      and board.last_card(team) == number
      and board.total(team) != number)
  claim (result == :misread_gap)
    == (answer is :score(:scored(team, points))
      and question.answer(board) is :score(:scored(scorer, scored))
      and team == scorer
      and points != scored)

  if answer == question.answer(board) { return none }
  match question {
    :total(team) if answer is :total(number) and board.last_card(team) == number =>
      :read_card_number
    :total(_) => :missed_last_card
    :past_end(end)
      if answer is :score(:scored(team, _)) and board.ends[end - 1].points_for(team) > 0 =>
        :misread_gap
    :past_end(_) => :misread_row
    :hammer(_) => :lost_hammer
  }
}
