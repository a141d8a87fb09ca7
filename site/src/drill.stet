// The course of play: count an end, hang its card, read the board, and go on to the next.
import json { Json }
import random
import ./board { Board, Hook }
import ./confusion {
  Confusion, diagnose_call, diagnose_hook, diagnose_reading, fits_call, fits_hook,
}
import ./end { End, Slip, WrongCall, WrongHook, has_score_for_lessons, tests_latest_mistake }
import ./house { House, counts_by_the_book }
import ./learner { Help, Learner, is_one_miss, is_one_pass }
import ./plan { is_big, is_big_end_due, is_ready_to_test }
import ./quiz { Reading, WrongAnswer, can_quiz, choose_reading, is_test_of }
import ./reading { Answer, Question }
import ./score { Score, Team }
import ./third_pass

const ends_before_takeover = 3

pub type Stage = counting | hanging | reading | posted

pub fn Stage.has_card_up(self) -> Bool { self is :reading | :posted }

pub type Drill {
  pub readonly learner: Learner,
  pub readonly board: Board,
  // The ends whose cards are on the board.
  pub readonly posted: List<End>,
  pub readonly current: End,
  pub readonly stage: Stage,
  // This is true of every second game, which she takes over partway through.
  pub readonly is_takeover: Bool = false,
}
  // Whatever the player answers, the board carries just what the stones really scored.
  claim @board.ends == @posted.map(end => end.house.score())
  // Once the current end's card is up, it's the last one.
  claim if @stage.has_card_up() { @posted.last() == @current }
  // She's never asked to hang a card that has no hook.
  claim @stage.has_card_up() or @board.has_room_for(@current.house.score())
  // A pass goes only to a skill that its question can test.
  claim @current.count_lesson.step == :count and @current.hang_lesson.step == :hang
  // Each answer that's on record as wrong is wrong, and for a cause that fits the facts.
  claim every wrong in @current.wrong_calls { fits_call(wrong.cause, @current.house, wrong.call) }
  claim @stage.has_card_up() or every wrong in @current.wrong_hooks {
    @stage == :hanging and fits_hook(wrong.cause, @board, @current.house.score(), wrong.hook)
  }
  // A reading is of the board with her card on it, and tests its lesson.
  claim @stage != :reading or @current.reading is not none
  claim if @current.reading is some(asked) {
    @stage.has_card_up()
      and is_test_of(asked.lesson, @board, asked.question)
      and every wrong in asked.wrong_answers {
        diagnose_reading(@board, asked.question, wrong.answer) == wrong.cause
      }
  }

pub Drill is Json

spec fn counting_stones(house: House, team: Team) -> Int {
  house.stones.count(stone => stone.team == team and counts_by_the_book(stone, house.stones))
}

// From the stones to the board in one step, with none of the code's own counting or adding between.
pub proof fn totals_are_true(drill: Drill, team: Team) {
  claim if every end in drill.posted { end.house.score() returns _ } {
    drill.board.total(team) == drill.posted.sum(end => counting_stones(end.house, team))
  }
}

// No end of this game but the sixth scores more than 4, whether it's hung or still on the ice.
spec fn is_big_only_in_sixth(drill: Drill) -> Bool {
  (drill.end_number() == 6 or not is_big(drill.score()))
    and every index in 0..drill.board.ends.size {
      index == 5 or not is_big(drill.board.ends[index])
    }
}

pub fn Drill.new() -> Drill {
  claim is_big_only_in_sixth(result)

  Drill { learner: Learner(), board: Board(), posted: [], current: End.opening(), stage: :counting }
}

pub fn Drill.score(self) -> Score { @current.house.score() }

pub fn Drill.end_number(self) -> Int {
  if @stage.has_card_up() { @posted.size } else { @board.next_end() }
}

pub fn Drill.is_game_over(self) -> Bool { @stage == :posted and @board.is_full() }

// The confusion that the question in front of her was built to test.
pub fn Drill.lesson(self) -> Confusion {
  if @current.reading is some(asked) { return asked.lesson }
  if @stage == :counting { @current.count_lesson } else { @current.hang_lesson }
}

// What she's being asked about the board, if she's reading it.
pub fn Drill.question(self) -> Question? {
  if @stage == :reading { @current.reading?.question } else { none }
}

pub fn Drill.help(self) -> Help { @learner.help_for(@lesson()) }

// How many times she has got the question in front of her wrong.
pub spec fn wrong_answers(drill: Drill) -> Int {
  match drill.stage {
    :counting => drill.current.wrong_calls.size
    :hanging => drill.current.wrong_hooks.size
    :reading => drill.current.wrong_readings().size
    :posted => 0
  }
}

// What she has got wrong on the question in front of her, with the latest last.
pub fn Drill.slips(self) -> List<Slip> {
  match @stage {
    :counting => @current.wrong_calls.map(wrong => Slip.call(wrong))
    :hanging => @current.wrong_hooks.map(wrong => Slip.hook(wrong))
    :reading => @current.wrong_readings().map(wrong => Slip.reading(wrong))
    :posted => []
  }
}

pub fn Drill.is_stuck(self) -> Bool { @slips().size > 1 }

// Says who scored and how many. Giving the same wrong answer again isn't a second mistake.
pub fn Drill.call(edit self, call: Score) {
  claim identical(@board, old @board)
  claim identical(@current, End { ..old @current, wrong_calls: @current.wrong_calls })
  claim if old @stage != :counting { identical(self, old self) }
  claim if is_big_only_in_sixth(old self) { is_big_only_in_sixth(self) }

  // Play goes on after the right call, and after no other.
  claim if old @stage == :counting {
    @stage == if call == @score() { Stage.hanging } else { Stage.counting }
  }

  // A wrong call is on record once, as the latest, and starts just its own cause over.
  spec others = (old @current).wrong_calls.filter(wrong => wrong.call != call)
  claim if old @stage == :counting and diagnose_call(@current.house, call) is some(cause) {
    @current.wrong_calls == others + [WrongCall { call, cause }]
      and is_one_miss(old @learner, @learner, cause)
  }

  // The right call earns a pass in the count's lesson if it's her first, and otherwise nothing.
  claim if old @stage == :counting and call == @score() {
    identical(@current, old @current)
      and if @current.wrong_calls.is_empty() {
        is_one_pass(old @learner, @learner, @current.count_lesson)
      } else {
        identical(@learner, old @learner)
      }
  }

  if @stage != :counting { return }
  if diagnose_call(@current.house, call) is some(cause) {
    @current.wrong_calls.retain(wrong => wrong.call != call)
    @current.wrong_calls.push(WrongCall { call, cause })
    @learner.miss(cause)
    return
  }

  if @current.wrong_calls.is_empty() { @learner.pass(@current.count_lesson) }
  @stage = :hanging
}

// Hangs the end's card, which stays only on the right hook.
pub fn Drill.hang(edit self, hook: Hook) {
  spec is_right = old @stage == :hanging and hook == (old @board).hook_for(old @score())
  claim identical(@current, End {
    ..old @current,
    wrong_hooks: @current.wrong_hooks,
    reading: @current.reading,
  })

  claim if old @stage != :hanging { identical(self, old self) }
  claim if is_big_only_in_sixth(old self) { is_big_only_in_sixth(self) }
  claim if is_right {
    @board.ends == old @board.ends + [@score()]
      and @stage == if @current.reading is none { Stage.posted } else { Stage.reading }
  }

  claim if not is_right { @stage == old @stage and identical(@board, old @board) }

  // A wrong hook is on record once, as the latest, and starts just its own cause over.
  spec others = (old @current).wrong_hooks.filter(wrong => wrong.hook != hook)
  claim if old @stage == :hanging and diagnose_hook(old @board, @score(), hook) is some(cause) {
    @current.wrong_hooks == others + [WrongHook { hook, cause }]
      and is_one_miss(old @learner, @learner, cause)
  }

  // The right hook earns a pass in the board's lesson if it's her first, however the count went.
  claim if is_right {
    identical(@current, End { ..old @current, reading: @current.reading })
      and if @current.wrong_hooks.is_empty() {
        is_one_pass(old @learner, @learner, @current.hang_lesson)
      } else {
        identical(@learner, old @learner)
      }
  }

  // The reading is skipped only if nothing can be asked.
  claim if is_right and @current.reading is none {
    every confusion: Confusion { not can_quiz(confusion, @board) }
  }

  // It tests the latest of her open mistakes that this board can.
  claim if is_right
      and (old @learner).open.last_where(cause => can_quiz(cause, @board)) is some(latest) {
    @current.reading?.lesson == latest
  }

  if @stage != :hanging { return }
  score = @score()
  if diagnose_hook(@board, score, hook) is some(cause) {
    @current.wrong_hooks.retain(wrong => wrong.hook != hook)
    @current.wrong_hooks.push(WrongHook { hook, cause })
    @learner.miss(cause)
    return
  }

  // The stones were dealt at random, so they'll do for a seed.
  var rng = random.new(@current.house.stones.sum(stone => Int(stone.bearing)))
  @board.post(score)
  @current.reading =
    choose_reading(@board, @learner.priorities(edit rng), last_look_back(@posted), edit rng)
  if @current.wrong_hooks.is_empty() { @learner.pass(@current.hang_lesson) }
  @posted.push(@current)
  @stage = if @current.reading is none { :posted } else { :reading }
}

// The latest question about a past end that these ends were asked.
fn last_look_back(ends: [End]) -> Question? {
  ends.filter_map(end => end.reading?.question).last_where(question => question is :past_end(_))
}

// Rule 6's exceptions, in README.md's own terms. An open mistake with the hammer gets its third
// pass only after a scored end and one blank, and one with the gap only from a second or later
// card.
spec fn has_to_wait(drill: Drill) -> Bool {
  (lesson, ends) = (drill.lesson(), drill.board.ends)
  if not drill.learner.open.has(lesson) or drill.learner.streak(lesson) != 2 { return false }
  match (lesson, drill.question()) {
    (:lost_hammer, some(:hammer(end))) =>
      end < 3 or ends[end - 3] == :blank or ends[end - 2] != :blank
    (:misread_gap, some(:past_end(end))) => ends[end - 1] is :scored(team, _)
      and every earlier in ends[..end - 1] { earlier.points_for(team) == 0 }
    else => false
  }
}

spec fn is_cleared_between(was: Learner, now: Learner, mistake: Confusion) -> Bool {
  was.open.has(mistake) and not now.open.has(mistake)
}

// Where someone who thinks that a blank passes the hammer would have it after these ends.
spec fn hammer_by_habit(ends: [Score], first: Team) -> Team {
  last = ends.last() else return first
  match last {
    :scored(team, _) => team.other()
    :blank => hammer_by_habit(ends[..ends.size - 1], first).other()
  }
}

// Answers the question about the board.
pub fn Drill.read(edit self, answer: Answer) {
  // Reading never moves a card.
  claim identical(@board, old @board)
  claim identical(@current, End { ..old @current, reading: @current.reading })
  claim @current.reading?.question == (old @current).reading?.question
    and @lesson() == old @lesson()
  claim if old @stage != :reading { identical(self, old self) }
  claim if is_big_only_in_sixth(old self) { is_big_only_in_sixth(self) }

  // A wrong answer holds up play, is on record once, and starts just its own cause over.
  spec others = (old @current).wrong_readings().filter(wrong => wrong.answer != answer)
  claim if (old self).question() is some(question)
      and diagnose_reading(@board, question, answer) is some(cause) {
    @stage == :reading
      and @current.wrong_readings() == others + [WrongAnswer { answer, cause }]
      and is_one_miss(old @learner, @learner, cause)
  }

  // The right answer moves play on, and earns a pass in the reading's lesson if it's her first,
  // unless that pass has to wait for another question.
  claim if (old self).question() is some(question) and answer == question.answer(@board) {
    @stage == :posted
      and identical(@current, old @current)
      and if @current.wrong_readings().is_empty() and not has_to_wait(old self) {
        is_one_pass(old @learner, @learner, @lesson())
      } else {
        identical(@learner, old @learner)
      }
  }

  // A mistake with the hammer is never cleared by an answer that the habit behind it would give.
  claim if is_cleared_between(old @learner, @learner, :lost_hammer) {
    (old self).question() is some(:hammer(end)) and every first: Team {
      answer != :hammer(hammer_by_habit(@board.ends[..end - 1], first))
    }
  }

  // Nor is one with the gap, by the painted number where the card hangs.
  claim if is_cleared_between(old @learner, @learner, :misread_gap) {
    (old self).question() is some(:past_end(end))
      and @board.hook_of(end) is :at(_, number)
      and answer is :score(:scored(_, points))
      and points != number
  }

  if @stage != :reading { return }
  var asked = @current.reading else panic("she's reading")
  if diagnose_reading(@board, asked.question, answer) is some(cause) {
    asked.wrong_answers.retain(wrong => wrong.answer != answer)
    asked.wrong_answers.push(WrongAnswer { answer, cause })
    @current.reading = asked
    @posted[@posted.size - 1] = @current
    @learner.miss(cause)
    return
  }

  is_held_back = third_pass.is_held_back(@learner, asked.lesson, @board, asked.question)
  if asked.wrong_answers.is_empty() and not is_held_back { @learner.pass(asked.lesson) }
  @stage = :posted
}

// Deals the next end, which begins a new game if this one is over.
pub fn Drill.advance(edit self, seed: Int) {
  // An end can't be skipped.
  claim if old @stage == :posted { @stage == :counting } else { identical(self, old self) }
  claim if not old @is_game_over() { identical(@board, old @board) }
  claim identical(@learner, old @learner)

  // The new end is hers, has no answers yet, and is built around her latest mistake.
  claim if old @stage == :posted { @current.is_players and @current.mistakes().is_empty() }
  claim if old @stage == :posted { tests_latest_mistake(@current, @board, @learner) }
  claim if old @stage == :posted { has_score_for_lessons(@current, @board) }

  // The sixth end is big, and no game gets a second one.
  claim if old @stage == :posted and is_big_end_due(@board, @learner.open.last()) {
    is_big(@score())
  }

  claim if is_big_only_in_sixth(old self) { is_big_only_in_sixth(self) }

  // A new game keeps none of her cards. Every second one has three of a teammate's, and the others
  // have at most one.
  claim @is_takeover == (old @is_takeover != old @is_game_over())
  claim if old @is_game_over() {
    (if @is_takeover { @posted.size == 3 } else { @posted.size <= 1 })
      and every end in @posted { not end.is_players }
  }

  if @stage != :posted { return }
  var rng = random.new(seed)
  if @is_game_over() {
    @board = Board()
    @posted = []
    @is_takeover = not @is_takeover
    for _ in 0..head_start(@is_takeover, @learner) {
      end = End.deal_to_teammate(@board, edit rng)
      @board.post(end.house.score())
      @posted.push(end)
    }
  }

  @current = End.deal(@board, @learner, edit rng)
  @stage = :counting
}

// How many ends a teammate hangs before a game is hers.
fn head_start(is_takeover: Bool, learner: Learner) -> Int {
  if is_takeover { return ends_before_takeover }

  // Some mistakes can't be tested on an empty board.
  if learner.open.any(cause => not is_ready_to_test(cause, Board())) { return 1 }

  // Nor can the hammer in end 8, if a later mistake with blanks has kept the board empty till then.
  // Close stones can be practiced on a blank end, so they don't stand in its way.
  starts_blank = learner.open.last_where(cause => cause != :counted_outside) == :misplaced_blank
  if starts_blank and learner.open.has(:lost_hammer) { 1 } else { 0 }
}
