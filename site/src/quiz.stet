// Chooses the question to ask about a board.
import random { Rng }
import ./board { Board }
import ./confusion { Confusion }
import ./reading { Answer, Question, last_score_before }
import ./score { Team }

pub data WrongAnswer { answer: Answer, cause: Confusion }

pub data Reading { lesson: Confusion, question: Question, wrong_answers: List<WrongAnswer> = [] }

// Whether someone with this confusion could give themselves away on this question.
pub fn is_test_of(confusion: Confusion, board: Board, question: Question) -> Bool {
  if not question.can_be_asked(board) { return false }
  match (confusion, question) {
    (:read_card_number, :total(team)) => board.last_card(team) != board.total(team)
    (:missed_last_card, :total(team)) => board.card_count(team) >= 2
    (:misread_gap, :past_end(end)) => board.ends[end - 1] != :blank
    (:misread_row, :past_end(_)) | (:lost_hammer, :hammer(_)) => true
    else => false
  }
}

// Whether a right answer to this question may be the pass that clears an open mistake. Two mistakes
// come from a habit that gets some of their tests right.
pub fn can_clear(mistake: Confusion, board: Board, question: Question) -> Bool {
  match mistake {
    :misread_gap => follows_a_card(board, question)
    :lost_hammer => follows_one_blank(board, question)
    else => true
  }
}

fn tests_of(confusion: Confusion, board: Board) -> List<Question> {
  claim every question in result { is_test_of(confusion, board, question) }
  claim every question: Question {
    if is_test_of(confusion, board, question) { result.has(question) }
  }

  totals = Team.all.map(team => Question.total(team))
  past_ends = List.filled_by(board.ends.size, index => Question.past_end(index + 1))

  prove every one: Question {
    if one is :past_end(end) and one.can_be_asked(board) {
      past_ends[end - 1] == one and past_ends.has(one)
    }
  }

  questions = totals + past_ends + [Question.about_hammer(board)]
  prove every one: Question {
    if one.can_be_asked(board) { questions.has(one) }
  }

  questions.filter(question => is_test_of(confusion, board, question))
}

pub fn can_quiz(confusion: Confusion, board: Board) -> Bool {
  not tests_of(confusion, board).is_empty()
}

// Tests the most urgent confusion that this board can, if there's any. `stale` is the question to
// avoid if another will do.
pub fn choose_reading(
  board: Board,
  priorities: [Confusion],
  stale: Question?,
  edit rng: Rng,
) -> Reading? {
  claim result?.lesson == priorities.first_where(confusion => can_quiz(confusion, board))
  claim if result is some(asked) {
    is_test_of(asked.lesson, board, asked.question) and asked.wrong_answers.is_empty()
  }

  lesson = try priorities.first_where(confusion => can_quiz(confusion, board))
  var questions = tests_of(lesson, board)
  prefer(edit questions, question => can_clear(lesson, board, question))
  prefer(edit questions, question => question != stale)
  Reading { lesson, question: rng.choice(questions) else panic("the lesson has a question") }
}

// Keeps just the better choices, if there are any.
pub fn prefer<T: Equal>(edit choices: List<T>, is_better: pure fn(T) -> Bool) {
  claim every choice in choices { (old choices).has(choice) }
  claim choices.is_empty() == (old choices).is_empty()

  if choices.any(is_better) { choices.retain(is_better) }
}

// A team's first card hangs at its own points, so it can be read without knowing about gaps.
fn follows_a_card(board: Board, question: Question) -> Bool {
  question is :past_end(end)
    and board.ends[end - 1] is :scored(team, _)
    and board.total_before(team, end) > 0
}

// Someone who passes the hammer on a blank is right after a scored end, and after two blanks.
fn follows_one_blank(board: Board, question: Question) -> Bool {
  question is :hammer(end) and last_score_before(board, end)?.end == end - 2
}
