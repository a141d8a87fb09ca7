import test_tabs { css, open_tab }
import ./board { Hook }
import ./confusion { diagnose_call, diagnose_hook, diagnose_reading }
import ./house { Stone }
import ./player { advice_shown, open_skills }
import ./reading { Answer }
import ./samples { all_answers, all_scores, big_houses, board_of, five_ends, house_of, red, yellow }

fn reply_to_call(house: House, call: Score) -> Text {
  cause = diagnose_call(house, call) else panic("the call is right")
  explain_call(house, WrongCall { call, cause })
}

fn reply_to_hook(score: Score, hook: Hook) -> Text {
  board = board_of([:scored(:red, 3), :scored(:yellow, 1), :scored(:red, 2)])
  cause = diagnose_hook(board, score, hook) else panic("the hook is right")
  explain_hook(board, score, WrongHook { hook, cause })
}

test "a wrong call is explained with the facts of its house" {
  crowded = house_of([yellow(20), yellow(40), red(70), red(90), red(120)])
  expect reply_to_call(crowded, :scored(:red, 3))
    == "Red has more stones in the house, but that doesn't decide it. "
      + "The stone nearest the center is Yellow's, so Yellow scores."
  expect reply_to_call(crowded, :blank).starts_with("An end is blank only when")
  expect reply_to_call(crowded, :scored(:yellow, 1)).contains("until you meet a Red stone")
  expect reply_to_call(crowded, :scored(:yellow, 5))
    == "That's too many. Yellow has 2 in or touching the rings. "
      + "Each stone that counts is worth one point, whichever ring it's in."

  edgy = house_of([red(50), red(190), red(210), yellow(210)])
  expect reply_to_call(edgy, :scored(:red, 1)).contains("biter")
  expect reply_to_call(edgy, :scored(:red, 3)).contains("off the rings")
  expect reply_to_call(edgy, :scored(:yellow, 1)).starts_with("Only one team scores")
  expect reply_to_call(house_of([red(210)]), :scored(:red, 1)).starts_with("Close isn't enough")
}

test "too many on the opening end is told that Yellow's stone cuts the count short" with test_tabs {
  tab = open_tab("/")
  tab.click("Red scores 4")
  expect open_skills(tab) == ["One stone, one point"]
  expect advice_shown(tab)
    == "That's too many. Red has 3 in or touching the rings, but only those nearer than Yellow's "
      + "nearest stone count. Each stone that counts is worth one point, whichever ring it's in."
  expect not tab.has_text(css(".words"), "2")
}

test "too many is told of no opposing stone when all of the scorer's count" {
  house = house_of([red(40), red(90), each(yellow(150), yellow(240))])
  expect reply_to_call(house, :scored(:red, 3))
    == "That's too many. Red has 2 in or touching the rings. "
      + "Each stone that counts is worth one point, whichever ring it's in."
}

test "a wrong hook is explained with the figures on the board" {
  score = Score.scored(:red, 2)
  expect reply_to_hook(score, :at(:red, 2))
    == "2 is this end's points, but the painted numbers are running totals. "
      + "Red already had 5, so count 2 on from there."
  expect reply_to_hook(score, :at(:red, 4)).contains("it's end 4.")
  expect reply_to_hook(score, :at(:red, 3)).contains("Yellow's total of 1.")
  expect reply_to_hook(score, :at(:red, 6)).starts_with("That's the right row")
  expect reply_to_hook(score, :at(:yellow, 7)).starts_with("That's Yellow's row, and Red scored.")
  expect reply_to_hook(score, :blank).contains("and Red scored.")
  expect reply_to_hook(:blank, :at(:red, 6)).starts_with("Nobody scored")
}

test "a team's first points are counted from the start" {
  wrong = WrongHook { hook: :at(:yellow, 2), cause: :hung_at_end }
  expect explain_hook(board_of([:scored(:red, 4)]), :scored(:yellow, 3), wrong)
    == "The card already says that it's end 2. The painted numbers aren't ends, they're running "
      + "totals. Yellow had no points, so count 3 from the start."
}

test "each confusion's rule is the one that clears it up" {
  expect Confusion.all.map(confusion => "{confusion.skill}: {rule_for(confusion)}") == [
    "Nearest stone wins: Find the stone nearest the center first. Only its team can score.",
    "Stop at the opponent: Count outward from the center, and stop at the other team's first stone.",
    "Touching is in: Check the edge. A stone that just touches the outer ring is in the house.",
    "Close is still out: If white ice shows between a stone and the outer ring, that stone is out.",
    "One stone, one point: Each stone that counts is worth one point, whichever ring it's in.",
    "Hang at the total: The painted numbers are totals. Add this end's points to what the team had.",
    "The card is the end: The card says which end it was. Where it hangs says the team's total.",
    "Use the scorer's row: The card goes in the row of the team that scored. "
      + "The other team gets no card.",
    "Add to their own total: Count on from the scoring team's own total, and ignore the other row.",
    "One point, one hook: Move one hook for each point, beginning with the hook after the old total.",
    "Blanks go to the side: A card goes under Blank ends only when nobody scores.",
    "Read the painted number: A card's own number is an end. "
      + "The total is the painted number where it hangs.",
    "Find their last card: Only a team's last card gives its total. "
      + "It's the furthest along their row.",
    "Points are the gap: An end's points are the gap from that team's card before it, "
      + "or from the start.",
    "The row says who scored: Find the end's card. Its row says who scored, "
      + "and at the side, nobody did.",
    "Follow the hammer: The hammer, or last stone, goes to the team that's scored on. "
      + "A blank doesn't move it.",
  ]
}

// The rest of this file checks each sentence of each reply against the position. It works from the
// stones and the scores alone, so that it can't share a mistake with the page. A sentence that it
// doesn't know counts as false.

fn sentences(reply: Str) -> List<Text> {
  reply.split('.').list().map(part => "{part.trim()}").filter(part => not part.is_empty())
}

fn false_sentences(reply: Str, facts: [(Text, Bool)]) -> List<Text> {
  sentences(reply).filter(sentence => not facts.has((sentence, true)))
}

// The team's name, and its opponent's.
fn names(team: Team) -> (Text, Text) {
  if team == :red { ("Red", "Yellow") } else { ("Yellow", "Red") }
}

// What might be said about a call, and whether it's true.
fn facts_of_call(stones: [Stone], call: Score) -> List<(Text, Bool)> {
  inside = stones.filter(stone => stone.distance <= 198).sorted_by(stone => stone.distance)
  shot = inside.first() else return [
    ("Close isn't enough", true),
    ("White ice shows between every one of these stones and the rings", true),
  ]

  (scorer, rival) = names(shot.team)
  points = inside.find_where(stone => stone.team != shot.team) else inside.size
  own_inside = inside.count(stone => stone.team == shot.team)
  own_close = stones.count(stone => stone.team == shot.team and stone.distance < 228)
  called = if call is :scored(team, number) and team == shot.team { Int(number) } else { 0 }
  named_rival = called == 0 and call != :blank
  has_biter = inside[points - 1].distance > 183
  [
    ("An end is blank only when no stone touches the rings", call == :blank),
    ("Only one team scores in an end", named_rival),
    (
      "{rival} has more stones in the house, but that doesn't decide it",
      named_rival and inside.size > 2 * own_inside,
    ),
    ("The stone nearest the center is {scorer}'s, so {scorer} scores", called == 0),
    ("It looks like you counted past {rival}'s nearest stone", points < called <= own_inside),
    (
      "{scorer} has {own_inside} in the house, but only those nearer than that one count",
      own_inside > points,
    ),
    ("It looks like you missed the stone on the edge", has_biter and called < points),
    ("It touches the outer ring, and touching is enough", has_biter),
    ("Curlers call it a biter", has_biter),
    ("It looks like you counted a stone that's off the rings", own_inside < called <= own_close),
    (
      "If white ice shows between a stone and the outer ring, that stone is out",
      called > own_inside,
    ),
    ("{scorer} does score, but you stopped early", 0 < called < points),
    ("Keep counting until you meet a {rival} stone or leave the rings", 0 < called < points),
    ("That's too many", called > points),
    (
      "{scorer} has {own_inside} in or touching the rings",
      called > own_close and own_inside == points,
    ),
    (
      "{scorer} has {own_inside} in or touching the rings, "
        + "but only those nearer than {rival}'s nearest stone count",
      called > own_close and own_inside > points,
    ),
    ("Each stone that counts is worth one point, whichever ring it's in", called > points),
  ]
}

test "every sentence about every wrong call is true, in each house with up to six stones" {
  set_time_limit(120s)

  // Three places are in the rings, one bites, one just misses and one is well short.
  var stones = List<Stone>()
  for distance in [90, 240, 20, 190, 140, 207] {
    if each(true, false) { stones.push(each(red(distance), yellow(distance))) }
  }

  expect_true_replies(house_of(stones))
}

test "every sentence about every wrong call on a big end is true" {
  set_time_limit(120s)
  for big in big_houses(each(0..20)) { expect_true_replies(big.house) }
}

fn expect_true_replies(house: House) {
  for call in all_scores().filter(score => score != house.score()) {
    reply = reply_to_call(house, call)
    expect sentences(reply).size >= 2
    expect false_sentences(reply, facts_of_call(house.stones, call)) == []

    // She may well take a number for the answer. So one that isn't comes with what limits it, and
    // the score isn't given beside it.
    numbers = reply.words().list().filter_map(word => word.first_bytes(1).to_int())
    points = house.score().points_for(:red) + house.score().points_for(:yellow)
    if numbers.any(number => number != points) {
      expect reply.contains("only those nearer than") and not numbers.has(points)
    }
  }
}

// A game so far, and the end that's to be hung, from the side of the team that scored.
data Position { team: Team, points: Int, rival_has: Int, end: Int }

// What might be said about the cause of a wrong hook, and whether it's true.
fn facts_of_hook(position: Position, hook: Hook) -> List<(Text, Bool)> {
  Position { team, points, rival_has, end } = position
  (scorer, rival) = names(team)
  (is_own_row, number) = if hook is :at(row, at) { (row == team, at) } else { (false, 0) }
  [
    ("{points} is this end's points, but the painted numbers are running totals", number == points),
    ("The card already says that it's end {end}", number == end),
    ("The painted numbers aren't ends, they're running totals", number == end),
    ("That's {rival}'s row, and {scorer} scored", hook != :blank and not is_own_row),
    ("It looks like you added to {rival}'s total of {rival_has}", number == rival_has + points),
    ("Blank ends are those in which nobody scores, and {scorer} scored", hook == :blank),
    ("That's the right row, but the wrong hook", is_own_row),
    ("Each point moves the card one hook along", is_own_row),
  ]
}

test "every sentence about every wrong hook is true, and the last leads to the right hook" {
  set_time_limit(120s)
  (team, points) = (each(Team.red, Team.yellow), each(1..=8))
  (had, rival_has) = (each(0, 1, 5, 8), each(0, 2, 7))
  var ends = List.filled(each(0, 5), Score.blank)
  if had > 0 { ends.push(:scored(team, had)) }
  if rival_has > 0 { ends.push(:scored(team.other(), rival_has)) }

  (board, score) = (board_of(ends), Score.scored(team, points))
  position = Position { team, points, rival_has, end: ends.size + 1 }
  way_there = if had == 0 {
    " {names(team).0} had no points, so count {points} from the start."
  } else {
    " {names(team).0} already had {had}, so count {points} on from there."
  }

  for hook in Hook.all_on_board().filter(one => one != :at(team, had + points)) {
    cause = diagnose_hook(board, score, hook) else panic("the hook is right")
    reply = explain_hook(board, score, WrongHook { hook, cause })
    expect reply.ends_with(way_there) and sentences(reply).size >= 2
    expect false_sentences(reply.replace(way_there, ""), facts_of_hook(position, hook)) == []
  }
}

test explain_posting {
  :blank, 0, 6              => "Nobody scored, so card 6 hangs under Blank ends."
  :scored(:red, 2), 0, 1    => "Red had 0 and scored 2, so card 1 hangs at 2 in Red's row."
  :scored(:yellow, 3), 4, 5 => "Yellow had 4 and scored 3, so card 5 hangs at 7 in Yellow's row."
}

test "a misread gap is explained by where the team went from and to" {
  expect explain_reading(five_ends(), :past_end(3), :misread_gap)
    == "Red did score, but the points are the gap from their card before. "
      + "With card 3, Red went from 2 to 6."
}

// A card in a team's row, and the total that the team had before it.
data RowCard { end: Int, team: Team, had: Int, at: Int }

fn cards_in_rows(ends: [Score]) -> List<RowCard> {
  var cards = List<RowCard>()
  for index, score in ends {
    :scored(team, points) = score else continue
    had = cards.last_where(card => card.team == team)?.at else 0
    cards.push(RowCard { end: index + 1, team, had, at: had + points })
  }

  cards
}

// The right answer to a question, how it's put, and what might be said about the answer she gave.
data ReadingFacts { right: Answer, stated: Text, facts: List<(Text, Bool)> }

fn facts_of_total(cards: [RowCard], team: Team, given: Answer) -> ReadingFacts? {
  last = try cards.filter(card => card.team == team).max_by(card => card.at)
  name = names(team).0
  ReadingFacts {
    right: :total(last.at),
    stated: "{name}'s total is {last.at}.",
    facts: [
      ("The {last.end} on {name}'s last card says which end it was", given == :total(last.end)),
      (
        "{name}'s last card is card {last.end}, the furthest along their row",
        given != :total(last.end),
      ),
      ("Their total is the painted number where it hangs", true),
    ],
  }
}

fn facts_of_past_end(cards: [RowCard], end: Int, given: Answer) -> ReadingFacts {
  card = cards.first_where(one => one.end == end) else return ReadingFacts {
    right: :score(:blank),
    stated: "Nobody scored in end {end}.",
    facts: [("Card {end} hangs under Blank ends", true), ("It's in neither team's row", true)],
  }

  name = names(card.team).0
  has_team = given is :score(:scored(team, _)) and team == card.team
  ReadingFacts {
    right: :score(:scored(card.team, card.at - card.had)),
    stated: "{name} scored {card.at - card.had} in end {end}.",
    facts: [
      ("Card {end} hangs in {name}'s row", not has_team),
      ("Only the team that scores gets a card", not has_team),
      ("{name} did score, but the points are the gap from the start", has_team and card.had == 0),
      (
        "{name} did score, but the points are the gap from their card before",
        has_team and card.had > 0,
      ),
      ("With card {end}, {name} went from {card.had} to {card.at}", true),
    ],
  }
}

fn facts_of_hammer(cards: [RowCard], end: Int, verb: Str) -> ReadingFacts? {
  last = try cards.last_where(card => card.end < end)
  (scorer, rival) = names(last.team)
  ReadingFacts {
    right: :hammer(if rival == "Red" { :red } else { :yellow }),
    stated: "{rival} {verb} the hammer in end {end}.",
    facts: [
      (
        "Card {last.end} is in {scorer}'s row, so {scorer} was the last to score before end {end}",
        true,
      ),
      ("The hammer went to the team that was scored on, {rival}", true),
      ("A blank leaves it where it was", last.end < end - 1),
    ],
  }
}

// Returns none for a question that mustn't be asked.
fn facts_of_reading(ends: [Score], question: Question, given: Answer) -> ReadingFacts? {
  cards = cards_in_rows(ends)
  match question {
    :total(team) => facts_of_total(cards, team, given)
    :past_end(end) if end < ends.size => facts_of_past_end(cards, end, given)
    :hammer(8) if ends.size == 8 => facts_of_hammer(cards, 8, "had")
    :hammer(end) if end == ends.size + 1 and end <= 8 => facts_of_hammer(cards, end, "has")
    else => none
  }
}

test "every reading has the cards' answer, and every sentence about a wrong one is true" (
  scores: [Score; 8],
) {
  set_time_limit(120s)
  var board = Board(), questions: List<Question> = [:total(:red), :total(:yellow)]
  for end in 1..=9 {
    questions.extend([Question.past_end(end), Question.hammer(end)])
  }

  for score in scores {
    board.post(if board.has_room_for(score) { score } else { :blank })
    for question in questions {
      for given in all_answers(question) {
        expected = facts_of_reading(board.ends, question, given)
        expect question.can_be_asked(board) == (expected is not none)
        ReadingFacts { right, stated, facts } = expected else break
        expect state_answer(board, question) == stated

        cause = diagnose_reading(board, question, given)
        expect (cause is none) == (given == right)
        reply = explain_reading(board, question, cause else continue)
        expect sentences(reply).size >= 2 and false_sentences(reply, facts) == []
      }
    }
  }
}
