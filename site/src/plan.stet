// Chooses what the next end will test, and a score that lets it.
import random { Rng }
import ./board { Board, ends_per_game, last_number }
import ./choices { prefer }
import ./confusion { Confusion, Step, diagnose_hook }
import ./learner { Learner }
import ./quiz { can_quiz }
import ./score { Points, Score, Team, stones_per_team }
import ./third_pass

pub data Plan { score: Score, count_lesson: Confusion, hang_lesson: Confusion }

const big_end = 6
const fewest_big_points = 5

// A size that's listed more often is dealt more often.
const usual_points: List<Points> = [1, 1, 2, 2, 2, 3, 3, 4]
const big_points: List<Points> = [5, 5, 5, 5, 6, 6, 6, 7, 7, 8]

// Stones that are there to mislead fill up the house, and only a big end may crowd it. So any other
// end has at most this many points if the scorer is to be outnumbered, or its count cut short.
const most_points_outnumbered = 2
const most_points_cut_short = 3

// Her end's score is chosen in this order. Each step narrows down what the one before has left, and
// gives way if it would leave nothing.
//
// 1. It's a size that this end may have, leaves a hook for each end to come, and makes no tie.
// 2. It tests her latest open mistake.
// 3. It's big in end 6, and before then it leaves room for that.
// 4. It leads to a question that can give her latest mistake its third pass, if that's due.
// 5. It suits a lesson for each of the count, the hang and the reading, the most urgent first.
// 6. It's drawn at random from those that are left.
pub fn plan_end(board: Board, learner: Learner, edit rng: Rng) -> Plan {
  proved require not board.is_full()
  claim may_be_dealt(board, result.score)
  claim if is_big_end_due(board, learner.open.last()) { is_big(result.score) }
  claim result.count_lesson.step == :count and can_test(result.count_lesson, board, result.score)
  claim result.hang_lesson.step == :hang and can_test(result.hang_lesson, board, result.score)
  claim if learner.open.last() is some(latest) and is_ready_to_test(latest, board) {
    is_tested_by(result, latest, board)
  }

  plan_lessons(board, shortlist(board, learner), learner.priorities(edit rng), edit rng)
}

// Steps 1 to 4.
fn shortlist(board: Board, learner: Learner) -> List<Score> {
  claim board.is_full() or every score in result { may_be_dealt(board, score) }
  claim if is_big_end_due(board, learner.open.last()) {
    every score in result { is_big(score) }
  }

  claim if learner.open.last() is some(latest) and is_ready_to_test(latest, board) {
    not result.is_empty() and every score in result { can_test(latest, board, score) }
  }

  latest = learner.open.last()
  var scores = possible_scores(board)
  if latest is some(mistake) {
    prefer(edit scores, score => can_test(mistake, board, score))
  }

  // One team has room for a 5 or a 6, and they can't both tie the game.
  prove if is_big_end_due(board, latest) {
    scores.has(:scored(:red, 5))
      or scores.has(:scored(:red, 6))
      or scores.has(:scored(:yellow, 5))
      or scores.has(:scored(:yellow, 6))
  }

  make_way_for_big_end(edit scores, board)
  if latest is some(mistake) and third_pass.is_due(learner, mistake) {
    prefer(edit scores, score => third_pass.is_on_the_way(mistake, board, score))
  }

  scores
}

// Steps 5 and 6. The most urgent confusion chooses first, so the others have to make do with the
// scores that are left. A reading has its say in the score, but is itself chosen only once the card
// is up.
fn plan_lessons(
  board: Board,
  shortlisted: [Score],
  priorities: [Confusion],
  edit rng: Rng,
) -> Plan {
  claim shortlisted.has(result.score)
  claim result.count_lesson.step == :count and can_test(result.count_lesson, board, result.score)
  claim result.hang_lesson.step == :hang and can_test(result.hang_lesson, board, result.score)
  claim if priorities.first() is some(urgent)
      and shortlisted.any(score => can_test(urgent, board, score)) {
    is_tested_by(result, urgent, board)
  }

  var scores: List<Score> = shortlisted, lessons = Map<Step, Confusion>()
  for index, confusion in priorities {
    invariant every score in scores { shortlisted.has(score) }
    invariant every step, lesson in lessons {
      lesson.step == step and every score in scores { can_test(lesson, board, score) }
    }

    invariant if index == 0 {
      lessons.size == 0 and scores == shortlisted
    } else if shortlisted.any(score => can_test(priorities[0], board, score)) {
      lessons.get(priorities[0].step) == priorities[0]
    }

    if lessons.has(confusion.step) { continue }
    suitable = scores.filter(score => can_test(confusion, board, score))
    if suitable.is_empty() { continue }
    scores = suitable
    if confusion == :miscounted_hooks { prefer_counting_on(edit scores, board) }
    lessons[confusion.step] = confusion
  }

  Plan {
    score: rng.choice(scores) else panic("a blank end is always possible"),
    count_lesson: lessons.get(:count) else panic("every score tests some way of counting"),
    hang_lesson: lessons.get(:hang) else panic("every score tests some way of hanging"),
  }
}

// A teammate has no mistakes to practice. Somebody scores in the end, since a blank would give her
// nothing to add to.
pub fn plan_teammates_end(board: Board, edit rng: Rng) -> Plan {
  proved require not board.is_full()
  claim may_be_dealt(board, result.score)

  var scores = possible_scores(board)
  prefer(edit scores, score => score != :blank)
  make_way_for_big_end(edit scores, board)

  // Lessons in a random order vary the stones. The hang's is one that rules out no scored end.
  var lessons: List<Confusion> = Confusion.all
  rng.shuffle(edit lessons)
  lessons.insert(0, :wrong_row)
  plan_lessons(board, scores, lessons, edit rng)
}

fn possible_scores(board: Board) -> List<Score> {
  claim board.is_full() or every score in result { may_be_dealt(board, score) }
  claim every team: Team {
    every points in 5..=6 {
      if board.ends.size == 5 and leaves_hooks_and_no_tie(board, team, points) {
        result.has(:scored(team, points))
      }
    }
  }

  sizes = if board.next_end() == big_end { usual_points + big_points } else { usual_points }
  var scores: List<Score> = [:blank]
  for team in Team.all {
    for points in sizes {
      if leaves_hooks_and_no_tie(board, team, points) { scores.push(:scored(team, points)) }
    }
  }

  scores
}

fn leaves_hooks_and_no_tie(board: Board, team: Team, points: Points) -> Bool {
  total = board.total(team) + points
  leaves_hook_for_each_end = total + ends_per_game - board.next_end() <= last_number

  // After a tie, adding to the wrong team's total would give the right answer.
  is_tie = total == board.total(team.other())
  leaves_hook_for_each_end and not is_tie
}

// Whether the board is ready for an end that tests this confusion. One with no points on it
// can't show the difference between an end's points and a total.
pub fn is_ready_to_test(confusion: Confusion, board: Board) -> Bool {
  possible_scores(board).any(score => can_test(confusion, board, score))
}

// Whether someone with this confusion could give themselves away on an end with this score.
pub fn can_test(confusion: Confusion, board: Board, score: Score) -> Bool {
  if confusion.step == :read {
    return board.has_room_for(score) and can_quiz(confusion, board.after(score))
  }

  :scored(team, points) = score else return confusion is :counted_outside | :misplaced_blank

  has_spare_stone = points < stones_per_team
  may_crowd_house = points >= fewest_big_points
  match confusion {
    // The other team gets more stones in the house than the scorer has points.
    :wrong_scorer => has_spare_stone and (may_crowd_house or points <= most_points_outnumbered)
    // The scorer gets a stone beyond the other team's nearest.
    :past_opponent => has_spare_stone and (may_crowd_house or points <= most_points_cut_short)
    // The scorer gets a stone just off the rings.
    :counted_outside => has_spare_stone
    :missed_biter | :wrong_row => true
    // A single point takes no counting.
    :miscounted_stones | :miscounted_hooks => points > 1
    :hung_at_points | :hung_at_end | :wrong_total =>
      has_telling_hook(confusion, board, team, points)
    else => false
  }
}

// Whether there's a wrong hook that would be put down to this confusion, and not to another.
fn has_telling_hook(confusion: Confusion, board: Board, team: Team, points: Points) -> Bool {
  for number in 1..=last_number {
    if diagnose_hook(board, :scored(team, points), :at(team, number)) == confusion { return true }
  }

  false
}

fn make_way_for_big_end(edit scores: List<Score>, board: Board) {
  if board.next_end() < big_end {
    prefer(edit scores, score => leaves_room_for_big_end(board, score))
  } else if board.next_end() == big_end {
    prefer(edit scores, score => score is :scored(_, points) and points >= fewest_big_points)
  }
}

// Whether the scorer could still take a big end, and a point in every other. If a team ran further
// ahead, some mistakes with the hooks could be tested only by a small end.
fn leaves_room_for_big_end(board: Board, score: Score) -> Bool {
  :scored(team, points) = score else return true
  other_ends_to_come = ends_per_game - board.next_end() - 1
  board.total(team) + points + fewest_big_points + other_ends_to_come <= last_number
}

// The hooks are best counted on from a total, since that's where she can start one too early.
fn prefer_counting_on(edit scores: List<Score>, board: Board) {
  prefer(edit scores, score => score is :scored(team, _) and board.total(team) > 0)
  prefer(edit scores, score => shows_early_start(board, score))
}

// Whether counting the old total's hook as the first point would be seen for what it is. Some
// boards have no such score, so a test of counting hooks can't insist on one.
fn shows_early_start(board: Board, score: Score) -> Bool {
  :scored(team, points) = score else return false
  had = board.total(team)
  had > 0 and diagnose_hook(board, score, :at(team, had + points - 1)) == :miscounted_hooks
}

// An end scores at most 4 unless it's the sixth, stays on the board, and doesn't tie the game.
pub spec fn may_be_dealt(board: Board, score: Score) -> Bool {
  :scored(team, points) = score else return true
  total = board.total(team) + points
  (points <= 4 or board.ends.size == 5)
    and total <= last_number
    and total != board.total(team.other())
}

pub spec fn is_big(score: Score) -> Bool { score is :scored(_, points) and points >= 5 }

// End 6 has to be big if one team has at most 8, as five ends of at most 4 ensure, and her latest
// mistake, if she has one, is with counting the stones or the hooks.
pub spec fn is_big_end_due(board: Board, latest: Confusion?) -> Bool {
  board.ends.size == 5
    and (board.total(:red) <= 8 or board.total(:yellow) <= 8)
    and (latest is none or latest?.step == :count or latest == :miscounted_hooks)
}

// The confusion is one of the plan's lessons, or can be its reading's.
spec fn is_tested_by(plan: Plan, confusion: Confusion, board: Board) -> Bool {
  if confusion.step == :read { return can_test(confusion, board, plan.score) }
  confusion == plan.count_lesson or confusion == plan.hang_lesson
}
