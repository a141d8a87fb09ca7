// Playing from the keyboard.
import widgets/shortcuts { Command }
import ./board { Hook, last_number }
import ./reading { Answer, Question, Total }
import ./score { Score, Team, stones_per_team }

pub type Key = choose(Team?) | call(Score) | type_total(Total?) | read(Answer)

// R or Y chooses a team, and then a digit calls its points. N says that nobody scores. Each key is
// a command of its own, since a listener soon gives up on a sequence.
pub fn counting_commands(chosen: Team?) -> List<Command<Key>> {
  var commands: List<Command<Key>> = [
    Command { id: :call(:blank), label: "Nobody scores", keys: "n" },
  ]
  for team in Team.all {
    commands.push(Command { id: :choose(team), label: team.label, keys: "{team.name[..1]}" })
  }

  if chosen is some(team) {
    commands.push(Command { id: :choose(none), label: "Neither team", keys: "escape" })
    for points in 1..=stones_per_team {
      call = Score.scored(team, points)
      commands.push(Command { id: :call(call), label: call.label(), keys: "{points}" })
    }
  }

  commands
}

pub fn reading_commands(question: Question, chosen: Team?, typed: Total?) -> List<Command<Key>> {
  match question {
    :total(_) => total_commands(typed)
    :past_end(_) => counting_commands(chosen).map(as_reading)
    :hammer(_) => Team.all.map(team => Command {
      id: Key.read(:hammer(team)),
      label: team.label,
      keys: "{team.name[..1]}",
    })
  }
}

fn as_reading(command: Command<Key>) -> Command<Key> {
  :call(score) = command.id else return command
  Command { ..command, id: Key.read(:score(score)) }
}

// Digits spell a total and Enter gives it, since a 1 may be the start of a 12. A digit that would
// run off the board starts a new number.
fn total_commands(typed: Total?) -> List<Command<Key>> {
  var commands = List<Command<Key>>()
  for digit in 0..=9 {
    total = Total.of((typed else 0) * 10 + digit) else digit
    commands.push(Command { id: :type_total(total), label: "{total}", keys: "{digit}" })
  }

  if typed is some(total) {
    commands.push(Command { id: :read(:total(total)), label: "Answer", keys: "enter" })
    commands.push(Command { id: :type_total(none), label: "Clear", keys: "escape" })
    commands.push(Command { id: :type_total(none), label: "Clear", keys: "backspace" })
  }

  commands
}

// The hook that an arrow key leads to, or none for any other key. Before she's on a hook, she
// starts from the left end of the board.
pub fn hook_after_key(from: Hook?, key: Str) -> Hook? {
  (team, number) = match from {
    some(:at(row, column)) => (row, column)
    some(:blank) => (Team.red, last_number + 1)
    none => (Team.red, 0)
  }

  match key {
    "ArrowUp" => :at(:red, number.clamp(1, last_number))
    "ArrowDown" => :at(:yellow, number.clamp(1, last_number))
    "ArrowLeft" => if number > 1 { :at(team, number - 1) } else { :blank }
    "ArrowRight" => if number < last_number { :at(team, number + 1) } else { :blank }
    else => none
  }
}
