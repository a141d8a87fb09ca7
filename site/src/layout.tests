import ./board { Hook }
import ./confusion { diagnose_call, diagnose_hook }
import ./games { finish_end, play_until_mistake }
import ./samples { big_houses }

type UsualPoints = Int where 1 <= it <= 4

test "a layout has the score that was asked for, on stones that could really lie there" (
  seed: u32,
  team: Team,
  points: UsualPoints,
  is_blank: Bool,
) {
  var rng = random.new(seed)
  for lesson in Confusion.all.filter(confusion => confusion.step == :count) {
    // These are the most points that a plan gives to each lesson.
    most = match lesson {
      :wrong_scorer => 2
      :past_opponent => 3
      else => 4
    }

    score = if is_blank { Score.blank } else { Score.scored(team, min(points, most)) }
    house = lay_out(score, lesson, edit rng)
    expect house.score() == score
    expect_real_places(house)
  }
}

fn expect_real_places(house: House) {
  for index, stone in house.stones {
    point = sheet.position(stone)
    expect -222.0 < point.x < 222.0 and -183.0 < point.y < 260.0
    expect house.stones[..index].all(other => sheet.ice_between(stone, other) > 0.0)
  }
}

test "wherever a stone may be placed, all of it is in the picture" {
  band = each(rings, biting, just_off, guarding)
  for distance in band.nearest..=band.farthest {
    for bearing in 0..360 {
      stone = Stone { team: :red, distance, bearing }
      if not (sheet.is_in_play(stone) and is_likely(stone)) { continue }
      point = sheet.position(stone)
      expect point.x.abs() + 15.0 < F64(sheet.half_width)
      expect F64(sheet.back_edge) + 15.0 < point.y < F64(sheet.front_edge) - 15.0
    }
  }
}

test "the first stone to slide in doesn't give away who scored" {
  var rng = random.new(1)
  firsts =
    List.filled_by(20, _ => lay_out(:scored(:red, 2), :past_opponent, edit rng).stones[0].team)
  expect firsts.has(:red) and firsts.has(:yellow)
}

// What a player would say if she counted this house with the confusion.
fn confused_call(confusion: Confusion, house: House, team: Team) -> Score {
  own = house.stones.filter(stone => stone.team == team)
  rival = team.other()
  if confusion == :wrong_scorer and house.stones_in(rival) > house.stones_in(team) {
    return :scored(rival, house.stones_in(rival))
  }

  points = match confusion {
    :past_opponent => own.count(stone => stone.distance <= 198)
    :missed_biter => own.count(stone => stone.distance <= 183)
    :counted_outside => own.count(stone => stone.distance <= 215)
    else => 1
  }

  if points == 0 { :blank } else { :scored(team, points) }
}

test "a player with the confusion gets its layout wrong, and is told so" (seed: u32, team: Team) {
  var rng = random.new(seed)
  for lesson in Confusion.all.filter(confusion => confusion.step == :count) {
    points = rng.between(1, 2) + (if lesson == :miscounted_stones { 1 } else { 0 })
    house = lay_out(:scored(team, points), lesson, edit rng)
    expect diagnose_call(house, confused_call(lesson, house, team)) == lesson
  }
}

test "a big end has its score, lies fairly, and catches a player with its confusion" (seed: u32) {
  set_time_limit(120s)
  for big in big_houses(seed) {
    expect big.house.score() == :scored(big.team, big.points)
    expect_real_places(big.house)
    expect diagnose_call(big.house, confused_call(big.lesson, big.house, big.team)) == big.lesson
  }
}

test "any way of counting can be tested on a big end, though only two on an 8" {
  points = each(5..=8)
  lessons = big_houses(0).filter(big => big.points == points).map(big => big.lesson)
  expect if points < 8 { lessons.size == 5 } else { lessons == [:missed_biter, :miscounted_stones] }
}

test "an end that tests one point a stone reads any extra point as that" (seed: u32, team: Team) {
  var rng = random.new(seed)
  points = rng.between(2, 4)
  house = lay_out(:scored(team, points), :miscounted_stones, edit rng)
  for called in points + 1..=8 {
    expect diagnose_call(house, :scored(team, called)) == :miscounted_stones
  }
}

test "each end that's dealt after a mistake can catch both of the confusions that it tests" {
  set_time_limit(120s)
  first_seed = each(0..5) * 100
  var drill = play_until_mistake(each(Confusion.all), first_seed)
  for turn in 0..16 {
    finish_end(edit drill)
    drill.advance(first_seed + 50 + turn)
    (end, board, score) = (drill.current, drill.board, drill.score())
    expect Hook.all_on_board().any(hook => diagnose_hook(board, score, hook) == end.hang_lesson)

    if score is :scored(team, points) {
      expect (points <= 4) == (drill.end_number() != 6)
      expect board.total(team) + points != board.total(team.other())
    }

    scorer = end.house.shot_stone()?.team else Team.red
    call = confused_call(end.count_lesson, end.house, scorer)
    expect diagnose_call(end.house, call) == end.count_lesson
  }
}
