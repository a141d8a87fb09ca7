// The club scoreboard. Its painted numbers are running totals, and its cards are the ends.
import json { Json }
import ./score { Score, Team }

pub const ends_per_game = 8
pub const last_number = 16

// Each team has a hook at every painted number. Cards for blank ends share a rail at the side.
pub type Hook = blank | at(team: Team, number: Int)

pub fn Hook.all_on_board() -> List<Hook> {
  var hooks: List<Hook> = [:blank]
  for team in Team.all {
    for number in 1..=last_number { hooks.push(:at(team, number)) }
  }

  hooks
}

pub type Board { pub readonly ends: List<Score> }
  claim @ends.size <= ends_per_game
  // No total runs off the end of the board.
  claim every team in Team.all { total_of(@ends, team) <= last_number }

pub Board is Json

pub fn total_of(ends: [Score], team: Team) -> Int { ends.sum(score => score.points_for(team)) }

// Where the card goes for an end that follows the `earlier` ones.
fn hook_after(earlier: [Score], score: Score) -> Hook {
  match score {
    :blank => :blank
    :scored(team, points) => :at(team, total_of(earlier, team) + points)
  }
}

pub fn Board.new() -> Board { Board { ends: [] } }

pub fn Board.total(self, team: Team) -> Int { total_of(@ends, team) }

pub fn Board.total_before(self, team: Team, end: Int) -> Int { total_of(@ends[..end - 1], team) }

// The number on the next card.
pub fn Board.next_end(self) -> Int { @ends.size + 1 }

pub fn Board.is_full(self) -> Bool { @ends.size == ends_per_game }

// Where the next card belongs.
pub fn Board.hook_for(self, score: Score) -> Hook {
  claim match score {
    :blank => result == :blank
    :scored(team, points) =>
      result is :at(row, number) and row == team and number == @total(team) + points
  }

  hook_after(@ends, score)
}

pub fn Board.has_room_for(self, score: Score) -> Bool {
  not @is_full() and Team.all.all(team => @total(team) + score.points_for(team) <= last_number)
}

pub fn Board.post(edit self, score: Score) {
  proved require @has_room_for(score)
  claim @ends == old @ends + [score]
  claim every team: Team { @total(team) == old @total(team) + score.points_for(team) }

  // The new card hangs at the scorer's new total, and the earlier cards stay where they were.
  claim match score {
    :blank => @hook_of(@ends.size) == :blank
    :scored(team, _) =>
      @hook_of(@ends.size) is :at(row, number) and row == team and number == @total(team)
  }

  claim every end in 1..@ends.size { @hook_of(end) == (old self).hook_of(end) }

  @ends.push(score)
}

// The board as it will be once this score is posted.
pub fn Board.after(self, score: Score) -> Board {
  proved require @has_room_for(score)

  var next = copy self
  next.post(score)
  next
}

// Where the card of an end that's been posted hangs.
pub fn Board.hook_of(self, end: Int) -> Hook {
  require 1 <= end <= @ends.size

  hook_after(@ends[..end - 1], @ends[end - 1])
}

// The numbers on the cards that hang on a hook.
pub fn Board.cards_on(self, hook: Hook) -> List<Int> {
  claim every end in result { 1 <= end <= @ends.size and @hook_of(end) == hook }
  claim every end in 1..=@ends.size {
    if @hook_of(end) == hook { result.has(end) }
  }

  List.filled_by(@ends.size, index => index + 1).filter(end => @hook_of(end) == hook)
}

// The number on the team's latest card, if it has any.
pub fn Board.last_card(self, team: Team) -> Int? {
  claim if result is some(end) {
    1 <= end <= @ends.size and @hook_of(end) is :at(row, _) and row == team
  }

  claim every later in (result else 0) + 1..=@ends.size {
    if @hook_of(later) is :at(row, _) { row != team }
  }

  (try @ends.find_last_where(score => score.points_for(team) > 0)) + 1
}

pub fn Board.card_count(self, team: Team) -> Int {
  @ends.count(score => score.points_for(team) > 0)
}
