// The questions that she's asked about a board, and their answers.
import ./board { Board, ends_per_game, last_number }
import ./score { Score, Team }

pub type Total = Int where 0 <= it <= last_number

pub type Question = total(team: Team) | past_end(end: Int) | hammer(end: Int)
pub type Answer = total(Total) | score(Score) | hammer(Team)

// The hammer is asked about for the coming end, or for the last once there's none to come.
pub fn Question.about_hammer(board: Board) -> Question {
  :hammer(min(board.next_end(), ends_per_game))
}

pub data ScoredEnd { end: Int, team: Team }

pub fn last_score_before(board: Board, end: Int) -> ScoredEnd? {
  index = try board.ends[..end - 1].find_last_where(score => score != :blank)
  :scored(team, _) = board.ends[index] else panic("it isn't blank")
  ScoredEnd { end: index + 1, team }
}

pub fn Question.can_be_asked(self, board: Board) -> Bool {
  match self {
    :total(team) => board.last_card(team) is not none
    :past_end(end) => 1 <= end < board.ends.size
    :hammer(end) =>
      self == Question.about_hammer(board) and last_score_before(board, end) is not none
  }
}

pub fn Question.answer(self, board: Board) -> Answer {
  require @can_be_asked(board)

  // A total is the painted number at the team's last card.
  claim if self is :total(team) {
    result is :total(total)
      and board.last_card(team) is some(end)
      and board.hook_of(end) is :at(row, number)
      and row == team
      and number == total
  }

  // A past end is never the one just hung. Its card is at the side if it was blank, and otherwise
  // in the scorer's row, as far beyond their total till then as they scored.
  claim if self is :past_end(end) {
    end < board.ends.size and match board.hook_of(end) {
      :blank => result == :score(:blank)
      :at(row, number) => result is :score(:scored(team, points))
        and team == row
        and points == number - board.total_before(team, end)
    }
  }

  // The cards don't say who began with the hammer, and the answer is the same whoever did.
  claim if self is :hammer(end) {
    end == min(board.ends.size + 1, 8) and every first: Team {
      result == :hammer(hammer_after(board.ends[..end - 1], first))
    }
  }

  match self {
    :total(team) => :total(board.total(team))
    :past_end(end) => :score(board.ends[end - 1])
    :hammer(end) => :hammer(hammer_in(board, end))
  }
}

// The hammer passes to the team that's scored on, and a blank leaves it where it was.
spec fn hammer_after(ends: [Score], first: Team) -> Team {
  last = ends.last() else return first
  match last {
    :scored(:red, _) => :yellow
    :scored(:yellow, _) => :red
    :blank => hammer_after(ends[..ends.size - 1], first)
  }
}

proof fn blanks_keep_hammer(ends: [Score], index: Int, first: Team) {
  require 0 <= index < ends.size and every later in index + 1..ends.size { ends[later] == :blank }
  claim if ends[index] is :scored(team, _) { hammer_after(ends, first) != team }

  if index < ends.size - 1 { blanks_keep_hammer(ends[..ends.size - 1], index, first) }
}

pub fn hammer_in(board: Board, end: Int) -> Team {
  claim every first: Team { result == hammer_after(board.ends[..end - 1], first) }

  last = last_score_before(board, end) else panic("the cards don't say who began with it")

  // Either team will do for the start, since the first score wipes out the difference.
  proof blanks_keep_hammer(board.ends[..end - 1], last.end - 1, :yellow)
  last.team.other()
}
