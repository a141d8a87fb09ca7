// The third pass, which clears an open mistake.
//
// Two mistakes come from a habit that gets some of their tests right: passing the hammer on a
// blank, and giving the painted number as an end's points. So their third pass waits for a question
// that the habit gets wrong. plan.stet deals a score that's on the way to such a question,
// quiz.stet asks one if the board has it, and drill.stet holds the pass back on any other.
import ./board { Board, ends_per_game }
import ./confusion { Confusion }
import ./learner { Learner, passes_to_clear }
import ./reading { Question, last_score_before }
import ./score { Score, Team }

// Whether it's an open mistake that one more pass would clear.
pub fn is_due(learner: Learner, confusion: Confusion) -> Bool {
  learner.open.has(confusion) and learner.streak(confusion) == passes_to_clear - 1
}

// Whether a right answer to this question earns no pass, since it would clear too easily.
pub fn is_held_back(learner: Learner, lesson: Confusion, board: Board, question: Question) -> Bool {
  is_due(learner, lesson) and not can_come_from(lesson, board, question)
}

// Whether a right answer to this question shows that she's rid of the habit.
pub fn can_come_from(lesson: Confusion, board: Board, question: Question) -> Bool {
  match lesson {
    :misread_gap => follows_a_card(board, question)
    :lost_hammer => follows_one_blank(board, question)
    else => true
  }
}

// A team's first card hangs at its own points, so it can be read without knowing about gaps.
fn follows_a_card(board: Board, question: Question) -> Bool {
  question is :past_end(end)
    and board.ends[end - 1] is :scored(team, _)
    and board.total_before(team, end) > 0
}

// Someone who passes the hammer on a blank is right after a scored end, and after two blanks.
fn follows_one_blank(board: Board, question: Question) -> Bool {
  question is :hammer(end) and last_score_before(board, end)?.end == end - 2
}

// Whether this score is on the shortest way to a question that the third pass can come from.
pub fn is_on_the_way(lesson: Confusion, board: Board, score: Score) -> Bool {
  match lesson {
    // Some team needs a second card, which can be asked about from the end after it.
    :misread_gap => Team.all.any(team => {
      board.card_count(team) + (if score.points_for(team) > 0 { 1 } else { 0 }) >= 2
    })
    // It takes a scored end and then a blank. No question follows the hammer through the last end.
    :lost_hammer if board.next_end() < ends_per_game =>
      (score == :blank) == (board.ends.last() is some(:scored(_, _)))
    else => true
  }
}
