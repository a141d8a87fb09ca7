// Ways for tests to set up a game and play it, without a page.
import json { Json }
import random { Rng }
import ./board { Board, Hook }
import ./confusion { Confusion, diagnose_call, diagnose_hook, diagnose_reading }
import ./drill { Drill, Stage }
import ./end { End }
import ./house { House }
import ./layout { lay_out }
import ./learner { Learner }
import ./samples { all_answers, all_scores, board_of, five_ends }
import ./score { Points, Score }

// Gives the right answer to the question in front of her, if there is one.
pub fn answer_right(edit drill: Drill) {
  match drill.stage {
    :counting => drill.call(drill.score())
    :hanging => drill.hang(drill.board.hook_for(drill.score()))
    :reading | :posted => if drill.question() is some(question) {
      drill.read(question.answer(drill.board))
    }
  }
}

// Gives a wrong answer with this cause, or returns false if the question in front of her has none.
pub fn slip(edit drill: Drill, cause: Confusion) -> ignorable Bool {
  (house, board, score) = (copy drill.current.house, copy drill.board, drill.score())
  match drill.stage {
    :counting => {
      call = all_scores().first_where(one => diagnose_call(house, one) == cause) else return false
      drill.call(call)
    }
    :hanging => {
      hook = Hook.all_on_board().first_where(one => diagnose_hook(board, score, one) == cause)
        else return false
      drill.hang(hook)
    }
    :reading | :posted => {
      question = drill.question() else return false
      answer = all_answers(question)
          .first_where(one => diagnose_reading(board, question, one) == cause)
        else return false
      drill.read(answer)
    }
  }

  true
}

pub fn hang_card(edit drill: Drill) {
  score = drill.score()
  drill.call(score)
  drill.hang(drill.board.hook_for(score))
}

pub fn finish_end(edit drill: Drill) {
  while drill.stage != :posted { answer_right(edit drill) }
}

// Finishes the end, after a random guess at about one question in three.
pub fn finish_carelessly(edit drill: Drill, edit rng: Rng) {
  if rng.below(3) == 0 {
    drill.call(rng.choice(all_scores()) else panic("there are some"))
  }

  drill.call(drill.score())
  if rng.below(3) == 0 {
    drill.hang(rng.choice(Hook.all_on_board()) else panic("there are some"))
  }

  hang_card(edit drill)
  if drill.question() is some(question) and rng.below(3) == 0 {
    drill.read(rng.choice(all_answers(question)) else panic("there are some"))
  }

  finish_end(edit drill)
}

// Plays without a fault to the end of this game, or of the next if this one is over.
pub fn finish_game(edit drill: Drill, first_seed: Int = 0) {
  loop {
    drill.advance(first_seed + drill.end_number())
    finish_end(edit drill)
    if drill.is_game_over() { return }
  }
}

// Plays without a fault until there's a chance to show this confusion, and stops on that mistake.
pub fn play_until_mistake(confusion: Confusion, first_seed: Int) -> Drill {
  var drill = Drill()
  for end in 0..24 {
    while drill.stage != :posted {
      if slip(edit drill, confusion) { return drill }
      answer_right(edit drill)
    }

    drill.advance(first_seed + end)
  }

  panic("three games gave no chance to show it")
}

// A new game whose first end is blank, since she hung the last game's blank cards in a row.
pub fn game_with_blank_start() -> Drill {
  var drill = play_until_mistake(:misplaced_blank, 0)
  loop {
    finish_end(edit drill)
    drill.advance(drill.end_number())
    if drill.end_number() == 1 { return drill }
    drill.call(:blank)
    drill.hang(:at(:red, 1))
  }
}

data Save { learner: Learner, board: Board, posted: List<End>, current: End, stage: Stage }
Save is Json

// A first game with this board, and these stones to count next.
fn game_at(board: Board, house: House, learner: Learner) -> Drill {
  var rng = random.new(1)
  current = End { house, count_lesson: :miscounted_stones, hang_lesson: :wrong_row }
  posted =
    board.ends.map(score => End { ..current, house: lay_out(score, :missed_biter, edit rng) })
  save = Save { learner, board, posted, current, stage: :counting }
  json.try_decode<Drill>(json.encode(save)) else panic("it isn't a game")
}

// A first game of these ends, once she has hung the last one's card.
pub fn game_of(ends: [Score], learner: Learner) -> Drill {
  var rng = random.new(1)
  house = lay_out(ends[ends.size - 1], :miscounted_stones, edit rng)
  var drill = game_at(board_of(ends[..ends.size - 1]), house, learner)
  hang_card(edit drill)
  drill
}

// The game of five_ends(), with these stones to count in end 6.
pub fn sixth_end(house: House) -> Drill { game_at(five_ends(), house, Learner()) }

// The same, with a house that's laid out for this many of Yellow's stones to count.
pub fn big_sixth_end(points: Points) -> Drill {
  var rng = random.new(1)
  sixth_end(lay_out(:scored(:yellow, points), :miscounted_stones, edit rng))
}
