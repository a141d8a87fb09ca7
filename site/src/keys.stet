// Playing from the keyboard.
import widgets/shortcuts { Command }
import ./board { Hook, last_number }
import ./score { Score, Team, stones_per_team }

pub type CountingKey = choose(Team?) | call(Score)

// R or Y chooses a team, and then a digit calls its points. N says that nobody scores. Each key is
// a command of its own, since a listener soon gives up on a sequence.
pub fn counting_commands(chosen: Team?) -> List<Command<CountingKey>> {
  var commands: List<Command<CountingKey>> = [
    Command { id: :call(:blank), label: "Nobody scores", keys: "n" },
  ]
  for team in Team.all {
    commands.push(Command { id: :choose(team), label: team.label, keys: "{team.name[..1]}" })
  }

  if chosen is some(team) {
    commands.push(Command { id: :choose(none), label: "Neither team", keys: "escape" })
    for points in 1..=stones_per_team {
      call = Score.scored(team, points)
      commands.push(Command { id: :call(call), label: call.label(), keys: "{points}" })
    }
  }

  commands
}

// The hook that an arrow key leads to, or none for any other key. Before she's on a hook, she
// starts from the left end of the board.
pub fn hook_after_key(from: Hook?, key: Str) -> Hook? {
  (team, number) = match from {
    some(:at(row, column)) => (row, column)
    some(:blank) => (Team.red, last_number + 1)
    none => (Team.red, 0)
  }

  match key {
    "ArrowUp" => :at(:red, number.clamp(1, last_number))
    "ArrowDown" => :at(:yellow, number.clamp(1, last_number))
    "ArrowLeft" => if number > 1 { :at(team, number - 1) } else { :blank }
    "ArrowRight" => if number < last_number { :at(team, number + 1) } else { :blank }
    else => none
  }
}
