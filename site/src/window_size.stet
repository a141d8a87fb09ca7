// The sizes of window that have a layout of their own. In any other, the board is on top, and the
// house, the coach and the skills are side by side below it.
//
// CSS has no way to name a media query. So a stylesheet has a copy of each one that it needs, under
// a comment with its name, and window_size.tests fails if a copy differs. A rem is usually 16px.

pub type WindowSize =
  | small_laptop
  | skills_below
  | small_board
  | one_picture
  | coach_beside_picture
  | header_below_coach
  | two_row_pad

pub fn WindowSize.query(self) -> Str {
  match self {
    // The usual layout, with less space between its parts, so that it fits 1366x768.
    :small_laptop => "(width >= 72rem) and (height < 56rem)"

    // There's no room for a third column, so the skills go below the house and the coach.
    :skills_below => "(width < 72rem)"

    // The board's cards and numbers are smaller. This is one_picture with a larger first figure,
    // since a tablet also has to fit sixteen hooks in a row.
    :small_board =>
      "(width < 64rem) or (height < 37.5rem) or ((width < 72rem) and (height < 48rem))"

    // There's room for only one picture with the coach, so the one that she's asked about comes
    // first, and the board is folded in two. That's so in a narrow window, in a short one of any
    // width, and in one that's somewhat small both ways.
    :one_picture =>
      "(width < 46rem) or (height < 37.5rem) or ((width < 72rem) and (height < 48rem))"

    // The rest are kinds of one_picture. This one is short and wide, like a phone on its side, so
    // the coach stands beside the picture and not below it.
    :coach_beside_picture =>
      "((width >= 38rem) and (height < 37.5rem)) or ((46rem <= width < 72rem) and (height < 48rem))"

    // This one is short and too narrow for that, like an upright phone with its browser's bars
    // showing. The header gives up its place at the top, and the coach's words are smaller.
    :header_below_coach => "(width < 38rem) and (height < 41.5rem)"

    // "Nobody scores" goes beside the teams' rows of answers. This leaves out the kinds that have
    // the height for a third row: a tall phone, and a window that's only somewhat small.
    :two_row_pad => "((width < 46rem) and (height < 46rem)) or (height < 37.5rem)"
  }
}
