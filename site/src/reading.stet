// The questions that she's asked about a board, and their answers.
import ./board { Board, last_number }
import ./score { Score, Team }

pub type Total = Int where 0 <= it <= last_number

pub type Question = total(team: Team) | past_end(end: Int)
pub type Answer = total(Total) | score(Score)

pub fn Question.can_be_asked(self, board: Board) -> Bool {
  match self {
    :total(team) => board.last_card(team) is not none
    :past_end(end) => 1 <= end < board.ends.size
  }
}

pub fn Question.answer(self, board: Board) -> Answer {
  require @can_be_asked(board)

  match self {
    :total(team) => :total(board.total(team))
    :past_end(end) => :score(board.ends[end - 1])
  }
}
