// A look back over a game, with a line for each end.
import fields { Fields }
import ./board { total_of }
import ./confusion { Confusion }
import ./drill { Drill }
import ./end { End }

pub data Line { end: Int, result: Text, red: Int, yellow: Int, note: Text }
pub Line is Fields

pub fn lines(drill: Drill) -> List<Line> {
  claim never panics

  List.filled_by(drill.posted.size, index => {
    so_far = drill.board.ends[..index + 1]
    Line {
      end: index + 1,
      result: so_far[index].label(),
      red: total_of(so_far, :red),
      yellow: total_of(so_far, :yellow),
      note: note_on(drill.posted[index]),
    }
  })
}

pub fn summary(ends: [End]) -> Text {
  played = ends.filter(end => end.is_players)
  faultless = played.count(end => end.mistakes().is_empty())
  "You got {faultless} of {played.size} ends right the first time."
}

fn note_on(end: End) -> Text {
  if not end.is_players { return "Hung by a teammate" }
  shown = Confusion.all.filter(confusion => end.mistakes().has(confusion))
  if shown.is_empty() { return "Right the first time" }
  "Remember: " + shown.map(confusion => "{confusion.skill}.").join(" ")
}
