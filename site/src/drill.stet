// The course of play: count an end, hang its card, read the board, and go on to the next. What each
// move is proved to do is spelled out in promises.stet.
import json { Json }
import random
import ./board { Board, Hook }
import ./confusion {
  Confusion, diagnose_call, diagnose_hook, diagnose_reading, fits_call, fits_hook,
}
import ./end { End, Slip, WrongCall, WrongHook }
import ./learner { Help, Learner }
import ./plan { is_ready_to_test }
import ./promises
import ./quiz { WrongAnswer, choose_reading, is_test_of }
import ./reading { Answer, Question }
import ./score { Score }
import ./third_pass

const ends_before_takeover = 3

pub type Stage = counting | hanging | reading | posted

pub fn Stage.has_card_up(self) -> Bool { self is :reading | :posted }

pub type Drill {
  pub readonly learner: Learner,
  pub readonly board: Board,
  // The ends whose cards are on the board.
  pub readonly posted: List<End>,
  pub readonly current: End,
  pub readonly stage: Stage,
  // This is true of every second game, which she takes over partway through.
  pub readonly is_takeover: Bool = false,
}
  // Whatever the player answers, the board carries just what the stones really scored.
  claim @board.ends == @posted.map(end => end.house.score())
  // Once the current end's card is up, it's the last one.
  claim if @stage.has_card_up() { @posted.last() == @current }
  // She's never asked to hang a card that has no hook.
  claim @stage.has_card_up() or @board.has_room_for(@current.house.score())
  // A pass goes only to a skill that its question can test.
  claim @current.count_lesson.step == :count and @current.hang_lesson.step == :hang
  // Each answer that's on record as wrong is wrong, and for a cause that fits the facts.
  claim every wrong in @current.wrong_calls { fits_call(wrong.cause, @current.house, wrong.call) }
  claim @stage.has_card_up() or every wrong in @current.wrong_hooks {
    @stage == :hanging and fits_hook(wrong.cause, @board, @current.house.score(), wrong.hook)
  }
  // A reading is of the board with her card on it, and tests its lesson.
  claim @stage != :reading or @current.reading is not none
  claim if @current.reading is some(asked) {
    @stage.has_card_up()
      and is_test_of(asked.lesson, @board, asked.question)
      and every wrong in asked.wrong_answers {
        diagnose_reading(@board, asked.question, wrong.answer) == wrong.cause
      }
  }

pub Drill is Json

pub fn Drill.new() -> Drill {
  claim promises.is_big_only_in_sixth(result)

  Drill { learner: Learner(), board: Board(), posted: [], current: End.opening(), stage: :counting }
}

// Says who scored and how many. Giving the same wrong answer again isn't a second mistake.
pub fn Drill.call(edit self, call: Score) {
  claim promises.call_changes_nothing_else(old self, self)
  claim promises.wrong_call_holds_up_play(old self, self, call)
  claim promises.right_call_moves_on(old self, self, call)
  claim promises.keeps_other_ends_small(old self, self)

  if @stage != :counting { return }
  if diagnose_call(@current.house, call) is some(cause) {
    @current.wrong_calls.retain(wrong => wrong.call != call)
    @current.wrong_calls.push(WrongCall { call, cause })
    @learner.miss(cause)
    return
  }

  if @current.wrong_calls.is_empty() { @learner.pass(@current.count_lesson) }
  @stage = :hanging
}

// Hangs the end's card, which stays only on the right hook.
pub fn Drill.hang(edit self, hook: Hook) {
  claim promises.hang_changes_nothing_else(old self, self)
  claim promises.wrong_hook_holds_up_play(old self, self, hook)
  claim promises.right_hook_posts_card(old self, self, hook)
  claim promises.reading_tests_latest_mistake(old self, self, hook)
  claim promises.keeps_other_ends_small(old self, self)

  if @stage != :hanging { return }
  score = @score()
  if diagnose_hook(@board, score, hook) is some(cause) {
    @current.wrong_hooks.retain(wrong => wrong.hook != hook)
    @current.wrong_hooks.push(WrongHook { hook, cause })
    @learner.miss(cause)
    return
  }

  // The stones were dealt at random, so they'll do for a seed.
  var rng = random.new(@current.house.stones.sum(stone => Int(stone.bearing)))
  @board.post(score)
  @current.reading =
    choose_reading(@board, @learner.priorities(edit rng), last_look_back(@posted), edit rng)
  if @current.wrong_hooks.is_empty() { @learner.pass(@current.hang_lesson) }
  @posted.push(@current)
  @stage = if @current.reading is none { :posted } else { :reading }
}

// Answers the question about the board.
pub fn Drill.read(edit self, answer: Answer) {
  claim promises.read_changes_nothing_else(old self, self)
  claim promises.wrong_reading_holds_up_play(old self, self, answer)
  claim promises.right_reading_moves_on(old self, self, answer)
  claim promises.habit_never_clears_hammer(old self, self, answer)
  claim promises.habit_never_clears_gap(old self, self, answer)
  claim promises.keeps_other_ends_small(old self, self)

  if @stage != :reading { return }
  var asked = @current.reading else panic("she's reading")
  if diagnose_reading(@board, asked.question, answer) is some(cause) {
    asked.wrong_answers.retain(wrong => wrong.answer != answer)
    asked.wrong_answers.push(WrongAnswer { answer, cause })
    @current.reading = asked
    @posted[@posted.size - 1] = @current
    @learner.miss(cause)
    return
  }

  is_held_back = third_pass.is_held_back(@learner, asked.lesson, @board, asked.question)
  if asked.wrong_answers.is_empty() and not is_held_back { @learner.pass(asked.lesson) }
  @stage = :posted
}

// Deals the next end, which begins a new game if this one is over.
pub fn Drill.advance(edit self, seed: Int) {
  claim promises.advance_skips_and_loses_nothing(old self, self)
  claim promises.new_end_tests_latest_mistake(old self, self)
  claim promises.sixth_end_is_big(old self, self)
  claim promises.games_alternate(old self, self)
  claim promises.keeps_other_ends_small(old self, self)

  if @stage != :posted { return }
  var rng = random.new(seed)
  if @is_game_over() {
    @board = Board()
    @posted = []
    @is_takeover = not @is_takeover
    for _ in 0..head_start(@is_takeover, @learner) {
      end = End.deal_to_teammate(@board, edit rng)
      @board.post(end.house.score())
      @posted.push(end)
    }
  }

  @current = End.deal(@board, @learner, edit rng)
  @stage = :counting
}

pub fn Drill.score(self) -> Score { @current.house.score() }

pub fn Drill.end_number(self) -> Int {
  if @stage.has_card_up() { @posted.size } else { @board.next_end() }
}

pub fn Drill.is_game_over(self) -> Bool { @stage == :posted and @board.is_full() }

// The confusion that the question in front of her was built to test.
pub fn Drill.lesson(self) -> Confusion {
  if @current.reading is some(asked) { return asked.lesson }
  if @stage == :counting { @current.count_lesson } else { @current.hang_lesson }
}

// What she's being asked about the board, if she's reading it.
pub fn Drill.question(self) -> Question? {
  if @stage == :reading { @current.reading?.question } else { none }
}

pub fn Drill.help(self) -> Help { @learner.help_for(@lesson()) }

// What she has got wrong on the question in front of her, with the latest last.
pub fn Drill.slips(self) -> List<Slip> {
  match @stage {
    :counting => @current.wrong_calls.map(wrong => Slip.call(wrong))
    :hanging => @current.wrong_hooks.map(wrong => Slip.hook(wrong))
    :reading => @current.wrong_readings().map(wrong => Slip.reading(wrong))
    :posted => []
  }
}

pub fn Drill.is_stuck(self) -> Bool { @slips().size > 1 }

// The latest question about a past end that these ends were asked.
fn last_look_back(ends: [End]) -> Question? {
  ends.filter_map(end => end.reading?.question).last_where(question => question is :past_end(_))
}

// How many ends a teammate hangs before a game is hers.
fn head_start(is_takeover: Bool, learner: Learner) -> Int {
  if is_takeover { return ends_before_takeover }

  // Some mistakes can't be tested on an empty board.
  if learner.open.any(cause => not is_ready_to_test(cause, Board())) { return 1 }

  // Nor can the hammer in end 8, if a later mistake with blanks has kept the board empty till then.
  // Close stones can be practiced on a blank end, so they don't stand in its way.
  starts_blank = learner.open.last_where(cause => cause != :counted_outside) == :misplaced_blank
  if starts_blank and learner.open.has(:lost_hammer) { 1 } else { 0 }
}
