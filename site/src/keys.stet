// Playing from the keyboard.
import widgets/shortcuts { Command }
import ./board { Hook, last_number }
import ./score { Score, Team, stones_per_team }

// R and then 2 calls two for Red, and so on. N says that nobody scores.
pub fn call_commands() -> List<Command<Score>> {
  var commands: List<Command<Score>> = [
    Command { id: Score.blank, label: "Nobody scores", keys: "n" },
  ]
  for team in Team.all {
    for points in 1..=stones_per_team {
      call = Score.scored(team, points)
      commands.push(Command { id: call, label: call.label(), keys: "{team.name[..1]} {points}" })
    }
  }

  commands
}

// The hook that an arrow key leads to, or none for any other key. Before she's on a hook, she
// starts from the left end of the board.
pub fn hook_after_key(from: Hook?, key: Str) -> Hook? {
  (team, number) = match from {
    some(:at(row, column)) => (row, column)
    some(:blank) => (Team.red, last_number + 1)
    none => (Team.red, 0)
  }

  match key {
    "ArrowUp" => :at(:red, number.clamp(1, last_number))
    "ArrowDown" => :at(:yellow, number.clamp(1, last_number))
    "ArrowLeft" => if number > 1 { :at(team, number - 1) } else { :blank }
    "ArrowRight" => if number < last_number { :at(team, number + 1) } else { :blank }
    else => none
  }
}
