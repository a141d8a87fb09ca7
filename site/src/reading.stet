// The questions that she's asked about a board, and their answers.
import ./board { Board, ends_per_game, last_number }
import ./score { Score, Team }

pub type Total = Int where 0 <= it <= last_number

pub type Question = total(team: Team) | past_end(end: Int) | hammer(end: Int)
pub type Answer = total(Total) | score(Score) | hammer(Team)

// The hammer is asked about for the coming end, or for the last once there's none to come.
pub fn Question.about_hammer(board: Board) -> Question {
  :hammer(min(board.next_end(), ends_per_game))
}

pub data ScoredEnd { end: Int, team: Team }

pub fn last_score_before(board: Board, end: Int) -> ScoredEnd? {
  index = try board.ends[..end - 1].find_last_where(score => score != :blank)
  :scored(team, _) = board.ends[index] else panic("it isn't blank")
  ScoredEnd { end: index + 1, team }
}

pub fn Question.can_be_asked(self, board: Board) -> Bool {
  match self {
    :total(team) => board.last_card(team) is not none
    :past_end(end) => 1 <= end < board.ends.size
    :hammer(end) =>
      self == Question.about_hammer(board) and last_score_before(board, end) is not none
  }
}

pub fn Question.answer(self, board: Board) -> Answer {
  require @can_be_asked(board)

  match self {
    :total(team) => :total(board.total(team))
    :past_end(end) => :score(board.ends[end - 1])
    :hammer(end) => :hammer(hammer_in(board, end))
  }
}

pub fn hammer_in(board: Board, end: Int) -> Team {
  last = last_score_before(board, end) else panic("the cards don't say who began with it")
  last.team.other()
}
