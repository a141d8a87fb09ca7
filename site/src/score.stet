// The two teams, and what an end can come to.

pub table Team | label: Str {
  red          | "Red"
  yellow       | "Yellow"
}

pub fn Team.other(self) -> Team {
  claim result != self

  if self == :red { :yellow } else { :red }
}

pub const stones_per_team = 8

pub type Points = Int where 1 <= it <= stones_per_team

// At most one team scores in an end. If neither does, curlers call it blank.
pub type Score = blank | scored(team: Team, points: Points)

pub fn Score.points_for(self, team: Team) -> Int {
  match self {
    :scored(scorer, points) if scorer == team => points
    else => 0
  }
}

pub fn Score.label(self) -> Text {
  match self {
    :blank => "Blank end"
    :scored(team, points) => "{team.label} scores {points}"
  }
}
