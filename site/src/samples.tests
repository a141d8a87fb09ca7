// Short ways for tests to write down stones, boards and answers.
import random
import ./board { Board }
import ./confusion { Confusion }
import ./house { Distance, House, Stone }
import ./layout { lay_out }
import ./plan { can_test }
import ./reading { Answer, Question }
import ./score { Points, Score, Team }

pub fn red(distance: Distance) -> Stone { Stone { team: :red, distance, bearing: 90 } }
pub fn yellow(distance: Distance) -> Stone { Stone { team: :yellow, distance, bearing: 270 } }

pub fn house_of(stones: [Stone]) -> House { House.of(stones) else panic("too close to judge") }

pub fn board_of(ends: [Score]) -> Board {
  var board = Board()
  for score in ends { board.post(score) }
  board
}

// Red has card 1 at 2 and card 3 at 6, Yellow has card 2 at 1 and card 5 at 4, and end 4 was blank.
pub fn five_ends() -> Board {
  board_of([:scored(:red, 2), :scored(:yellow, 1), :scored(:red, 4), :blank, :scored(:yellow, 3)])
}

pub data BigHouse { lesson: Confusion, team: Team, points: Points, house: House }

// A house for each size of big end, and each way of counting that it can test.
pub fn big_houses(seed: Int) -> List<BigHouse> {
  var rng = random.new(seed), houses = List<BigHouse>()
  team = Team.all[seed % 2]
  for points in 5..=8 {
    score = Score.scored(team, points)
    for lesson in Confusion.all.filter(
      one => one.step == :count and can_test(one, Board(), score)
    ) {
      houses.push(BigHouse { lesson, team, points, house: lay_out(score, lesson, edit rng) })
    }
  }

  houses
}

pub fn all_scores() -> List<Score> {
  var scores: List<Score> = [:blank]
  for team in Team.all {
    for points in 1..=8 { scores.push(:scored(team, points)) }
  }

  scores
}

pub fn all_answers(question: Question) -> List<Answer> {
  match question {
    :total(_) => List.filled_by(17, total => Answer.total(total))
    :past_end(_) => all_scores().map(score => Answer.score(score))
    :hammer(_) => [:hammer(:red), :hammer(:yellow)]
  }
}
