// Chooses the question to ask about a board.
import random { Rng }
import ./board { Board }
import ./choices { prefer }
import ./confusion { Confusion }
import ./reading { Answer, Question }
import ./score { Team }
import ./third_pass

pub data WrongAnswer { answer: Answer, cause: Confusion }

pub data Reading { lesson: Confusion, question: Question, wrong_answers: List<WrongAnswer> = [] }

// Whether someone with this confusion could give themselves away on this question.
pub fn is_test_of(confusion: Confusion, board: Board, question: Question) -> Bool {
  if not question.can_be_asked(board) { return false }
  match (confusion, question) {
    (:read_card_number, :total(team)) => board.last_card(team) != board.total(team)
    (:missed_last_card, :total(team)) => board.card_count(team) >= 2
    (:misread_gap, :past_end(end)) => board.ends[end - 1] != :blank
    (:misread_row, :past_end(_)) | (:lost_hammer, :hammer(_)) => true
    else => false
  }
}

fn tests_of(confusion: Confusion, board: Board) -> List<Question> {
  claim every question in result { is_test_of(confusion, board, question) }
  claim every question: Question {
    if is_test_of(confusion, board, question) { result.has(question) }
  }

  totals = Team.all.map(team => Question.total(team))
  past_ends = List.filled_by(board.ends.size, index => Question.past_end(index + 1))

  prove every one: Question {
    if one is :past_end(end) and one.can_be_asked(board) {
      past_ends[end - 1] == one and past_ends.has(one)
    }
  }

  questions = totals + past_ends + [Question.about_hammer(board)]
  prove every one: Question {
    if one.can_be_asked(board) { questions.has(one) }
  }

  questions.filter(question => is_test_of(confusion, board, question))
}

pub fn can_quiz(confusion: Confusion, board: Board) -> Bool {
  not tests_of(confusion, board).is_empty()
}

// Tests the most urgent confusion that this board can, if there's any. `stale` is the question to
// avoid if another will do.
pub fn choose_reading(
  board: Board,
  priorities: [Confusion],
  stale: Question?,
  edit rng: Rng,
) -> Reading? {
  claim result?.lesson == priorities.first_where(confusion => can_quiz(confusion, board))
  claim if result is some(asked) {
    is_test_of(asked.lesson, board, asked.question) and asked.wrong_answers.is_empty()
  }

  lesson = try priorities.first_where(confusion => can_quiz(confusion, board))
  var questions = tests_of(lesson, board)

  // A question that could give the third pass is the better test at any time, even with nothing to
  // clear. So the gap is asked about on a team's first card only if there's no other.
  prefer(edit questions, question => third_pass.can_come_from(lesson, board, question))
  prefer(edit questions, question => question != stale)
  Reading { lesson, question: rng.choice(questions) else panic("the lesson has a question") }
}
