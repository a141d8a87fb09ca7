// The words for each rule and each mistake.
import ./board { Board }
import ./confusion { Confusion }
import ./end { WrongCall, WrongHook }
import ./house { House }
import ./reading { Question, hammer_in, last_score_before }
import ./score { Score, Team }

// The rule that clears up a confusion, in words that fit any end.
pub table rule_for(confusion: Confusion) -> Str {
  :wrong_scorer      => "Find the stone nearest the center first. Only its team can score."
  :past_opponent     => "Count outward from the center, and stop at the other team's first stone."
  :missed_biter      => "Check the edge. A stone that just touches the outer ring is in the house."
  :counted_outside   => "If white ice shows between a stone and the outer ring, that stone is out."
  :miscounted_stones => "Each stone that counts is worth one point, whichever ring it's in."
  :hung_at_points    => "The painted numbers are totals. Add this end's points to what the team had."
  :hung_at_end       => "The card says which end it was. Where it hangs says the team's total."
  :wrong_row         => "The card goes in the row of the team that scored. The other team gets no card."
  :wrong_total       => "Count on from the scoring team's own total, and ignore the other row."
  :miscounted_hooks  => "Move one hook for each point, beginning with the hook after the old total."
  :misplaced_blank   => "A card goes under Blank ends only when nobody scores."
  :read_card_number  => "A card's own number is an end. The total is the painted number where it hangs."
  :missed_last_card  => "Only a team's last card gives its total. It's the furthest along their row."
  :misread_gap       => "An end's points are the gap from that team's card before it, or from the start."
  :misread_row       => "Find the end's card. Its row says who scored, and at the side, nobody did."
  :lost_hammer       => "The hammer, or last stone, goes to the team that's scored on. A blank doesn't move it."
}

pub fn explain_call(house: House, wrong: WrongCall) -> Text {
  :scored(team, points) = house.score()
    else return "Close isn't enough. White ice shows between every one of these stones and the rings."

  (scorer, rival) = (team.label, team.other().label)
  match wrong.cause {
    :wrong_scorer => why_not(house, wrong.call, team)
      + " The stone nearest the center is {scorer}'s, so {scorer} scores."
    :past_opponent => "It looks like you counted past {rival}'s nearest stone. {scorer} has "
      + "{house.stones_in(team)} in the house, but only those nearer than that one count."
    :missed_biter => "It looks like you missed the stone on the edge. It touches the outer ring, "
      + "and touching is enough. Curlers call it a biter."
    :counted_outside =>
      "It looks like you counted a stone that's off the rings. " + rule_for(:counted_outside)
    :miscounted_stones if wrong.call.points_for(team) < points => "{scorer} does score, but you "
      + "stopped early. Keep counting until you meet a {rival} stone or leave the rings."
    else => "That's too many. {stones_in_house(house, team)} {rule_for(:miscounted_stones)}"
  }
}

// She may take this number for the score, so it says if an opposing stone cuts the count short.
fn stones_in_house(house: House, scorer: Team) -> Text {
  inside = house.stones_in(scorer)
  has = "{scorer.label} has {inside} in or touching the rings"
  if inside == house.score().points_for(scorer) { return "{has}." }
  "{has}, but only those nearer than {scorer.other().label}'s nearest stone count."
}

fn why_not(house: House, call: Score, scorer: Team) -> Text {
  rival = scorer.other()
  if call == :blank {
    return "An end is blank only when no stone touches the rings."
  }

  if house.stones_in(rival) > house.stones_in(scorer) {
    return "{rival.label} has more stones in the house, but that doesn't decide it."
  }

  "Only one team scores in an end."
}

pub fn explain_hook(board: Board, score: Score, wrong: WrongHook) -> Text {
  :scored(team, points) = score
    else return "Nobody scored, so neither total moves. The card goes to the side, under Blank ends."

  (scorer, rival) = (team.label, team.other().label)
  mistake: Text = match wrong.cause {
    _ if wrong.hook == :blank => "Blank ends are those in which nobody scores, and {scorer} scored."
    :hung_at_points => "{points} is this end's points, but the painted numbers are running totals."
    :hung_at_end => "The card already says that it's end {board.next_end()}. The painted numbers "
      + "aren't ends, they're running totals."
    :wrong_row => "That's {rival}'s row, and {scorer} scored."
    :wrong_total => "It looks like you added to {rival}'s total of {board.total(team.other())}."
    else => "That's the right row, but the wrong hook. Each point moves the card one hook along."
  }

  had = board.total(team)
  if had == 0 {
    return "{mistake} {scorer} had no points, so count {points} from the start."
  }

  "{mistake} {scorer} already had {had}, so count {points} on from there."
}

// Where the card for `end` belongs, given the total that the scorer `had` before it.
pub fn explain_posting(score: Score, had: Int, end: Int) -> Text {
  match score {
    :blank => "Nobody scored, so card {end} hangs under Blank ends."
    :scored(team, points) => "{team.label} had {had} and scored {points}, so card {end} hangs at "
      + "{had + points} in {team.label}'s row."
  }
}

pub fn ask(board: Board, question: Question) -> Text {
  match question {
    :total(team) => "What's {team.label}'s total?"
    :past_end(end) => "Who scored in end {end}, and how many?"
    :hammer(end) => "Who {holds_hammer(board, end)}?"
  }
}

fn holds_hammer(board: Board, end: Int) -> Text {
  verb = if end == board.next_end() { "has" } else { "had" }
  "{verb} the hammer in end {end}"
}

// The right answer, as a sentence.
pub fn state_answer(board: Board, question: Question) -> Text {
  require question.can_be_asked(board)

  match question {
    :total(team) => "{team.label}'s total is {board.total(team)}."
    :past_end(end) => match board.ends[end - 1] {
      :blank => "Nobody scored in end {end}."
      :scored(team, points) => "{team.label} scored {points} in end {end}."
    }
    :hammer(end) => "{hammer_in(board, end).label} {holds_hammer(board, end)}."
  }
}

pub fn explain_reading(board: Board, question: Question, cause: Confusion) -> Text {
  require question.can_be_asked(board)

  match question {
    :total(team) => explain_total(board, team, cause)
    :past_end(end) => explain_past_end(board, end, cause)
    :hammer(end) => explain_hammer(board, end)
  }
}

fn explain_total(board: Board, team: Team, cause: Confusion) -> Text {
  card = board.last_card(team) else panic("only a team with a card is asked about")
  mistake = if cause == :read_card_number {
    "The {card} on {team.label}'s last card says which end it was."
  } else {
    "{team.label}'s last card is card {card}, the furthest along their row."
  }

  "{mistake} Their total is the painted number where it hangs."
}

fn explain_past_end(board: Board, end: Int, cause: Confusion) -> Text {
  :scored(team, points) =
    board.ends[end - 1] else return "Card {end} hangs under Blank ends. It's in neither team's row."

  (scorer, had) = (team.label, board.total_before(team, end))
  if cause == :misread_row {
    return "Card {end} hangs in {scorer}'s row. Only the team that scores gets a card."
  }

  gap = if had == 0 { "the start" } else { "their card before" }
  "{scorer} did score, but the points are the gap from {gap}. "
    + "With card {end}, {scorer} went from {had} to {had + points}."
}

// There can't be a second wrong answer to bring the right one, so this gives it.
fn explain_hammer(board: Board, end: Int) -> Text {
  last = last_score_before(board, end) else panic("it's asked only after a score")
  scorer = last.team.label
  reason =
    "Card {last.end} is in {scorer}'s row, so {scorer} was the last to score before end {end}. "
      + "The hammer went to the team that was scored on, {last.team.other().label}."
  if last.end == end - 1 { reason } else { "{reason} A blank leaves it where it was." }
}
