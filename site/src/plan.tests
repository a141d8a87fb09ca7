import ./board { Hook }
import ./quiz { choose_reading }
import ./samples { board_of }

// Someone who has made these mistakes, with the latest last, and has passed nothing.
fn learner_after(mistakes: [Confusion]) -> Learner {
  var learner = Learner()
  for mistake in mistakes { learner.miss(mistake) }
  learner
}

// Someone with no open mistake, who has met just the skills that are taught before this one.
fn learner_up_to(skill: Confusion) -> Learner {
  var learner = Learner()
  for earlier in Confusion.all[..Int(skill)] { learner.pass(earlier) }
  learner
}

// The plan for someone whose one open mistake is this.
fn plan_after(mistake: Confusion, board: Board, edit rng: Rng) -> Plan {
  plan_end(board, learner_after([mistake]), edit rng)
}

// All about a team's row that bears on what can be tested.
data Row { total: Int, cards_up_to_two: Int, is_card_at_own_number: Bool }

fn row_of(board: Board, team: Team) -> Row {
  Row {
    total: board.total(team),
    cards_up_to_two: min(board.card_count(team), 2),
    is_card_at_own_number: board.last_card(team) == board.total(team),
  }
}

// One board for each end and pair of rows that a game can reach before its last end. That includes
// a game that was saved before there were big ends, and so kept no room for one.
fn reachable_boards() -> List<Board> { boards_reached_by(possible_scores) }

fn boards_reached_by(scores_on: fn(Board) -> List<Score>) -> List<Board> {
  var boards: List<Board> = [Board()], seen = Set<(Int, Row, Row)>(), visited = 0
  while visited < boards.size {
    board = copy boards[visited]
    visited += 1
    for score in scores_on(board) {
      var next = copy board
      next.post(score)
      position = (next.next_end(), row_of(next, :red), row_of(next, :yellow))
      if next.is_full() or seen.has(position) { continue }
      seen.add(position)
      boards.push(next)
    }
  }

  boards
}

test "the most urgent way to count or hang is tested next, on every board that a game can reach" {
  set_time_limit(120s)
  boards = reachable_boards()
  expect boards.size > 500
  var rng = random.new(1)
  for board in boards {
    has_points = board.total(:red) + board.total(:yellow) > 0
    for urgent in Confusion.all.filter(one => one.step != :read) {
      plan = plan_after(urgent, board, edit rng)
      is_tested = urgent == plan.count_lesson or urgent == plan.hang_lesson
      expect is_tested == (has_points or urgent is not :hung_at_points | :wrong_total)
      expect is_tested == is_ready_to_test(urgent, board)
      expect board.has_room_for(plan.score)
    }
  }
}

test "the most urgent way to read is tested next, on every board that a game can reach" {
  set_time_limit(120s)
  var rng = random.new(1)
  for board in reachable_boards() {
    has_points = board.total(:red) + board.total(:yellow) > 0
    for urgent in Confusion.all.filter(one => one.step == :read) {
      priorities = learner_after([urgent]).priorities(edit rng)
      hung = board.after(plan_after(urgent, board, edit rng).score)
      is_tested = choose_reading(hung, priorities, none, edit rng)?.lesson == urgent
      needs_no_points = match urgent {
        :read_card_number => true
        :misread_row => board.ends.size > 0
        :lost_hammer => board.ends.size < 7
        else => false
      }

      expect is_tested == (has_points or needs_no_points)
      expect is_tested == is_ready_to_test(urgent, board)
    }
  }
}

test "hanging at the points is tested on a team that has already scored" (seed: u32) {
  var rng = random.new(seed)
  board = board_of([:scored(:yellow, 2)])
  plan = plan_after(:hung_at_points, board, edit rng)
  expect plan.score is :scored(:yellow, _)
}

test "when two confusions can't share an end, the more urgent has it" {
  var rng = random.new(1)
  expect plan_end(Board(), learner_after([:missed_biter, :misplaced_blank]), edit rng)
    == Plan { score: :blank, count_lesson: :counted_outside, hang_lesson: :misplaced_blank }

  plan = plan_end(Board(), learner_after([:misplaced_blank, :missed_biter]), edit rng)
  expect plan.count_lesson == :missed_biter and plan.hang_lesson != :misplaced_blank
}

// Every score that this board might be dealt, whatever her latest mistake is.
fn scores_for_anyone(board: Board) -> List<Score> {
  var scores = shortlist(board, Learner())
  for mistake in Confusion.all {
    var learner = learner_after([mistake])
    scores += shortlist(board, learner)
    for _ in 0..2 { learner.pass(mistake) }
    scores += shortlist(board, learner)
  }

  scores
}

// Whether this score is big in end 6, or before that leaves the scorer room for a 5 in it and a
// point in every other end.
fn keeps_big_end(board: Board, score: Score) -> Bool {
  end = board.ends.size + 1
  if end >= 6 { return is_over_four(score) == (end == 6) }
  :scored(team, points) = score else return true
  board.total(team) + points <= end + 4
}

fn is_over_four(score: Score) -> Bool { score is :scored(_, 5..=8) }

test "in any new game, end 6 is big unless her latest mistake needs a blank, and no other end is" {
  set_time_limit(120s)
  boards = boards_reached_by(scores_for_anyone)
  expect boards.count(board => board.ends.size == 5) > 100
  var rng = random.new(1)
  for board in boards {
    is_sixth = board.ends.size == 5
    for score in scores_for_anyone(board) { expect score == :blank or keeps_big_end(board, score) }
    for urgent in Confusion.all {
      score = plan_after(urgent, board, edit rng).score
      expect is_over_four(score) == (is_sixth and urgent != :misplaced_blank)

      // A skill that's just next in line has to wait.
      expect is_over_four(plan_end(board, learner_up_to(urgent), edit rng).score) == is_sixth
    }
  }
}

test "somebody scores in each of a teammate's ends, and it leaves room for the big end" {
  var rng = random.new(1)
  for board in boards_reached_by(scores_for_anyone).filter(one => one.ends.size < 3) {
    for _ in 0..50 {
      score = plan_teammates_end(board, edit rng).score
      expect score != :blank and keeps_big_end(board, score)
    }
  }
}

test "the hooks are practiced on a team that has points, wherever that keeps the big end" {
  set_time_limit(120s)
  var rng = random.new(1)
  for board in reachable_boards() {
    plan = plan_after(:miscounted_hooks, board, edit rng)
    expect plan.hang_lesson == :miscounted_hooks and keeps_big_end(board, plan.score)
    could_add_on = possible_scores(board).any(score => {
      score is :scored(team, 2..=8) and board.total(team) > 0 and keeps_big_end(board, score)
    })

    expect plan.score is :scored(scorer, _) and (board.total(scorer) > 0) == could_add_on
  }
}

test "an older game gets its big end, unless a team is too far along to test her mistake on one" {
  set_time_limit(120s)
  var rng = random.new(1)
  for board in reachable_boards().filter(one => one.ends.size == 5) {
    expect is_over_four(plan_end(board, Learner(), edit rng).score)
    (red, yellow) = (board.total(:red), board.total(:yellow))
    for urgent in Confusion.all.filter(one => one != :misplaced_blank) {
      if is_over_four(plan_after(urgent, board, edit rng).score) { continue }
      expect urgent is :hung_at_points | :wrong_total and max(red, yellow) >= 10
    }
  }
}

test "her latest mistake outranks a big end that there's no room to test it on" (seed: u32) {
  var rng = random.new(seed)
  board = board_of([:scored(:red, 4), :scored(:red, 4), :blank, :scored(:red, 4), :blank])
  plan = plan_after(:hung_at_points, board, edit rng)
  expect plan.hang_lesson == :hung_at_points and plan.score is :scored(:red, 1..=2)

  // The hooks can be counted from the start, so that mistake has no need to.
  hooks = plan_after(:miscounted_hooks, board, edit rng)
  expect hooks.hang_lesson == :miscounted_hooks and hooks.score is :scored(:yellow, 5..=8)
}

// Ways of choosing a hook that a player might stick to. They're written without the page's causes,
// so that they can show up a cause that lumps two of them together.
type Habit =
  | at_points
  | at_end_number
  | in_other_row
  | from_other_total
  | counts_old_hook
  | all_at_side
  | blanks_in_row

fn habitual_hook(habit: Habit, board: Board, score: Score) -> Hook {
  :scored(team, points) = score
    else return if habit == :blanks_in_row { :at(:red, board.next_end()) } else { :blank }

  (had, rival_has) = (board.total(team), board.total(team.other()))
  match habit {
    :at_points => :at(team, points)
    :at_end_number => :at(team, board.next_end())
    :in_other_row => :at(team.other(), had + points)
    :from_other_total => :at(team, rival_has + points)
    :counts_old_hook if had > 0 => :at(team, had + points - 1)
    :all_at_side => :blank
    else => :at(team, had + points)
  }
}

// The cause that she'd be given, or none if her habit leads to the right hook or off the board.
fn verdict(habit: Habit, board: Board, score: Score) -> Confusion? {
  hook = habitual_hook(habit, board, score)
  if hook is :at(_, number) and number > last_number { return none }
  diagnose_hook(board, score, hook)
}

// The causes that a habit is given where no other would choose the same hook.
fn causes_of(habit: Habit, boards: [Board]) -> Set<Confusion> {
  var causes = Set<Confusion>()
  for board in boards {
    for score in possible_scores(board) {
      hook = habitual_hook(habit, board, score)
      is_alone = Habit.all.count(other => habitual_hook(other, board, score) == hook) == 1
      if is_alone and verdict(habit, board, score) is some(cause) { causes.add(cause) }
    }
  }

  causes
}

test "the end after a mistake catches the habit behind it, on every board where one could" {
  set_time_limit(120s)
  (habit, boards) = (each(Habit.all), reachable_boards())
  causes = causes_of(habit, boards)
  expect causes.size == 1

  var rng = random.new(1)
  for cause in causes {
    for board in boards {
      // A single point is too easy to test counting along the row, and that never costs the big
      // end.
      var scores = possible_scores(board).filter(score => score is not :scored(_, 1))
      if cause == :miscounted_hooks { scores.retain(score => keeps_big_end(board, score)) }
      if not scores.any(score => verdict(habit, board, score) == cause) { continue }
      expect verdict(habit, board, plan_after(cause, board, edit rng).score) == cause
    }
  }
}
