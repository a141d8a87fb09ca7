// Short ways for tests to write down a position.
import json { Json }
import random { Rng }
import test_tabs { BrowserTab, open_tab }
import ./board { Board, Hook }
import ./confusion { Confusion, diagnose_call, diagnose_hook, diagnose_reading }
import ./drill { Drill, Stage }
import ./end { End }
import ./house { Distance, House, Stone }
import ./layout { lay_out }
import ./learner { Learner }
import ./plan { can_test }
import ./reading { Answer, Question }
import ./score { Points, Score, Team }

pub fn red(distance: Distance) -> Stone { Stone { team: :red, distance, bearing: 90 } }
pub fn yellow(distance: Distance) -> Stone { Stone { team: :yellow, distance, bearing: 270 } }

pub fn house_of(stones: [Stone]) -> House { House.of(stones) else panic("too close to judge") }

pub fn board_of(ends: [Score]) -> Board {
  var board = Board()
  for score in ends { board.post(score) }
  board
}

// Red has card 1 at 2 and card 3 at 6, Yellow has card 2 at 1 and card 5 at 4, and end 4 was blank.
pub fn five_ends() -> Board {
  board_of([:scored(:red, 2), :scored(:yellow, 1), :scored(:red, 4), :blank, :scored(:yellow, 3)])
}

pub data BigHouse { lesson: Confusion, team: Team, points: Points, house: House }

// A house for each size of big end, and each way of counting that it can test.
pub fn big_houses(seed: Int) -> List<BigHouse> {
  var rng = random.new(seed), houses = List<BigHouse>()
  team = Team.all[seed % 2]
  for points in 5..=8 {
    score = Score.scored(team, points)
    for lesson in Confusion.all.filter(
      one => one.step == :count and can_test(one, Board(), score)
    ) {
      houses.push(BigHouse { lesson, team, points, house: lay_out(score, lesson, edit rng) })
    }
  }

  houses
}

pub fn all_scores() -> List<Score> {
  var scores: List<Score> = [:blank]
  for team in Team.all {
    for points in 1..=8 { scores.push(:scored(team, points)) }
  }

  scores
}

pub fn all_answers(question: Question) -> List<Answer> {
  match question {
    :total(_) => List.filled_by(17, total => Answer.total(total))
    :past_end(_) => all_scores().map(score => Answer.score(score))
    :hammer(_) => [:hammer(:red), :hammer(:yellow)]
  }
}

// A wrong answer with this cause, if she's reading and the question has one.
pub fn misreading(drill: Drill, cause: Confusion) -> Answer? {
  question = try drill.question()
  all_answers(question).first_where(one => diagnose_reading(drill.board, question, one) == cause)
}

pub fn hang_card(edit drill: Drill) {
  score = drill.score()
  drill.call(score)
  drill.hang(drill.board.hook_for(score))
}

pub fn finish_end(edit drill: Drill) {
  hang_card(edit drill)
  if drill.question() is some(question) { drill.read(question.answer(drill.board)) }
}

// Finishes the end, after a random guess at about one question in three.
pub fn finish_carelessly(edit drill: Drill, edit rng: Rng) {
  if rng.below(3) == 0 {
    drill.call(rng.choice(all_scores()) else panic("there are some"))
  }

  drill.call(drill.score())
  if rng.below(3) == 0 {
    drill.hang(rng.choice(Hook.all_on_board()) else panic("there are some"))
  }

  hang_card(edit drill)
  if drill.question() is some(question) and rng.below(3) == 0 {
    drill.read(rng.choice(all_answers(question)) else panic("there are some"))
  }

  finish_end(edit drill)
}

// Plays without a fault to the end of this game, or of the next if this one is over.
pub fn finish_game(edit drill: Drill, first_seed: Int = 0) {
  loop {
    drill.advance(first_seed + drill.end_number())
    finish_end(edit drill)
    if drill.is_game_over() { return }
  }
}

// Plays without a fault until there's a chance to show this confusion, and stops on that mistake.
pub fn play_until_mistake(confusion: Confusion, first_seed: Int) -> Drill {
  var drill = Drill()
  for end in 0..24 {
    (house, board, score) = (copy drill.current.house, copy drill.board, drill.score())
    if all_scores().first_where(one => diagnose_call(house, one) == confusion) is some(call) {
      drill.call(call)
      return drill
    }

    drill.call(score)
    hooks = Hook.all_on_board()
    if hooks.first_where(one => diagnose_hook(board, score, one) == confusion) is some(hook) {
      drill.hang(hook)
      return drill
    }

    hang_card(edit drill)
    if misreading(drill, confusion) is some(answer) {
      drill.read(answer)
      return drill
    }

    finish_end(edit drill)
    drill.advance(first_seed + end)
  }

  panic("three games gave no chance to show it")
}

// A new game whose first end is blank, since she hung the last game's blank cards in a row.
pub fn game_with_blank_start() -> Drill {
  var drill = play_until_mistake(:misplaced_blank, 0)
  loop {
    finish_end(edit drill)
    drill.advance(drill.end_number())
    if drill.end_number() == 1 { return drill }
    drill.call(:blank)
    drill.hang(:at(:red, 1))
  }
}

data Save { learner: Learner, board: Board, posted: List<End>, current: End, stage: Stage }
Save is Json

// A first game with this board, and these stones to count next.
fn game_at(board: Board, house: House, learner: Learner) -> Drill {
  var rng = random.new(1)
  current = End { house, count_lesson: :miscounted_stones, hang_lesson: :wrong_row }
  posted =
    board.ends.map(score => End { ..current, house: lay_out(score, :missed_biter, edit rng) })
  save = Save { learner, board, posted, current, stage: :counting }
  json.try_decode<Drill>(json.encode(save)) else panic("it isn't a game")
}

// A first game of these ends, once she has hung the last one's card.
pub fn game_of(ends: [Score], learner: Learner) -> Drill {
  var rng = random.new(1)
  house = lay_out(ends[ends.size - 1], :miscounted_stones, edit rng)
  var drill = game_at(board_of(ends[..ends.size - 1]), house, learner)
  hang_card(edit drill)
  drill
}

// The game of five_ends(), with these stones to count in end 6.
pub fn sixth_end(house: House) -> Drill { game_at(five_ends(), house, Learner()) }

// The same, with a house that's laid out for this many of Yellow's stones to count.
pub fn big_sixth_end(points: Points) -> Drill {
  var rng = random.new(1)
  sixth_end(lay_out(:scored(:yellow, points), :miscounted_stones, edit rng))
}

pub fn open_saved(drill: Drill) -> BrowserTab {
  tab = open_tab("/")
  tab.store(:local, "hang-the-score", json.encode(drill))
  tab.reload()
  tab
}
