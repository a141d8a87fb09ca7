// The course of play: count an end, hang its card, and go on to the next.
import json { Json }
import random
import ./board { Board, Hook }
import ./confusion { Confusion, diagnose_call, diagnose_hook, fits_call, fits_hook }
import ./end { End, WrongCall, WrongHook, has_score_for_lessons, tests_latest_mistake }
import ./house { House, counts_by_the_book }
import ./learner { Help, Learner, is_one_miss, is_one_pass }
import ./plan { is_ready_to_test }
import ./score { Score, Team }

const ends_before_takeover = 3

pub type Stage = counting | hanging | posted

pub type Drill {
  pub readonly learner: Learner,
  pub readonly board: Board,
  // The ends whose cards are on the board.
  pub readonly posted: List<End>,
  pub readonly current: End,
  pub readonly stage: Stage,
  // This is true of every second game, which she takes over partway through.
  pub readonly is_takeover: Bool = false,
}
  // Whatever the player answers, the board carries just what the stones really scored.
  claim @board.ends == @posted.map(end => end.house.score())
  // Once the current end is posted, its card is the last one up.
  claim if @stage == :posted { @posted.last() == @current }
  // She's never asked to hang a card that has no hook.
  claim @stage == :posted or @board.has_room_for(@current.house.score())
  // A pass goes only to a skill that its question can test.
  claim @current.count_lesson.step == :count and @current.hang_lesson.step == :hang
  // Each answer that's on record as wrong is wrong, and for a cause that fits the facts.
  claim every wrong in @current.wrong_calls { fits_call(wrong.cause, @current.house, wrong.call) }
  claim @stage == :posted or every wrong in @current.wrong_hooks {
    @stage == :hanging and fits_hook(wrong.cause, @board, @current.house.score(), wrong.hook)
  }

pub Drill is Json

spec fn counting_stones(house: House, team: Team) -> Int {
  house.stones.count(stone => stone.team == team and counts_by_the_book(stone, house.stones))
}

// From the stones to the board in one step, with none of the code's own counting or adding between.
pub proof fn totals_are_true(drill: Drill, team: Team) {
  claim if every end in drill.posted { end.house.score() returns _ } {
    drill.board.total(team) == drill.posted.sum(end => counting_stones(end.house, team))
  }
}

pub fn Drill.new() -> Drill {
  Drill { learner: Learner(), board: Board(), posted: [], current: End.opening(), stage: :counting }
}

pub fn Drill.score(self) -> Score { @current.house.score() }

pub fn Drill.end_number(self) -> Int {
  if @stage == :posted { @posted.size } else { @board.next_end() }
}

pub fn Drill.is_game_over(self) -> Bool { @board.is_full() }

// The confusion that the question in front of her was built to test.
pub fn Drill.lesson(self) -> Confusion {
  if @stage == :counting { @current.count_lesson } else { @current.hang_lesson }
}

pub fn Drill.help(self) -> Help { @learner.help_for(@lesson()) }

// How many times she has got the question in front of her wrong.
pub spec fn wrong_answers(drill: Drill) -> Int {
  match drill.stage {
    :counting => drill.current.wrong_calls.size
    :hanging => drill.current.wrong_hooks.size
    :posted => 0
  }
}

// Whether she has got the question in front of her wrong more than once.
pub fn Drill.is_stuck(self) -> Bool {
  match @stage {
    :counting => @current.wrong_calls.size > 1
    :hanging => @current.wrong_hooks.size > 1
    :posted => false
  }
}

// Says who scored and how many. Giving the same wrong answer again isn't a second mistake.
pub fn Drill.call(edit self, call: Score) {
  claim identical(@board, old @board)
  claim identical(@current, End { ..old @current, wrong_calls: @current.wrong_calls })
  claim if old @stage != :counting { identical(self, old self) }

  // Play goes on after the right call, and after no other.
  claim if old @stage == :counting {
    @stage == if call == @score() { Stage.hanging } else { Stage.counting }
  }

  // Whatever she tried before, a wrong call is the one that's explained and tested next.
  claim if old @stage == :counting and call != @score() {
    @current.wrong_calls.last()?.call == call
      and @learner.open.last() == diagnose_call(@current.house, call)
  }

  // It's on record once, however often she gives it, and starts just its own cause over.
  spec others = (old @current).wrong_calls.filter(wrong => wrong.call != call)
  claim if old @stage == :counting and diagnose_call(@current.house, call) is some(cause) {
    @current.wrong_calls == others + [WrongCall { call, cause }]
      and is_one_miss(old @learner, @learner, cause)
  }

  // The right call earns a pass in the count's lesson if it's her first, and otherwise nothing.
  claim if old @stage == :counting and call == @score() {
    identical(@current, old @current)
      and if @current.wrong_calls.is_empty() {
        is_one_pass(old @learner, @learner, @current.count_lesson)
      } else {
        identical(@learner, old @learner)
      }
  }

  if @stage != :counting { return }
  if diagnose_call(@current.house, call) is some(cause) {
    @current.wrong_calls.retain(wrong => wrong.call != call)
    @current.wrong_calls.push(WrongCall { call, cause })
    @learner.miss(cause)
    return
  }

  if @current.wrong_calls.is_empty() { @learner.pass(@current.count_lesson) }
  @stage = :hanging
}

// Hangs the end's card, which stays only on the right hook.
pub fn Drill.hang(edit self, hook: Hook) {
  spec is_right = old @stage == :hanging and hook == (old @board).hook_for(old @score())
  claim identical(@current, End { ..old @current, wrong_hooks: @current.wrong_hooks })
  claim if old @stage != :hanging { identical(self, old self) }
  claim if is_right {
    @stage == :posted and @board.ends == old @board.ends + [@score()]
  }

  claim if not is_right { @stage == old @stage and identical(@board, old @board) }

  // Whatever she tried before, a wrong hook is the one that's explained and tested next.
  claim if old @stage == :hanging and not is_right {
    @current.wrong_hooks.last()?.hook == hook
      and @learner.open.last() == diagnose_hook(@board, @score(), hook)
  }

  // It's on record once, however often she gives it, and starts just its own cause over.
  spec others = (old @current).wrong_hooks.filter(wrong => wrong.hook != hook)
  claim if old @stage == :hanging and diagnose_hook(old @board, @score(), hook) is some(cause) {
    @current.wrong_hooks == others + [WrongHook { hook, cause }]
      and is_one_miss(old @learner, @learner, cause)
  }

  // The right hook earns a pass in the board's lesson if it's her first, however the count went.
  claim if is_right {
    identical(@current, old @current)
      and if @current.wrong_hooks.is_empty() {
        is_one_pass(old @learner, @learner, @current.hang_lesson)
      } else {
        identical(@learner, old @learner)
      }
  }

  if @stage != :hanging { return }
  score = @score()
  if diagnose_hook(@board, score, hook) is some(cause) {
    @current.wrong_hooks.retain(wrong => wrong.hook != hook)
    @current.wrong_hooks.push(WrongHook { hook, cause })
    @learner.miss(cause)
    return
  }

  if @current.wrong_hooks.is_empty() { @learner.pass(@current.hang_lesson) }
  @board.post(score)
  @posted.push(@current)
  @stage = :posted
}

// Deals the next end, which begins a new game if this one is over.
pub fn Drill.advance(edit self, seed: Int) {
  // An end can't be skipped.
  claim if old @stage == :posted { @stage == :counting } else { identical(self, old self) }
  claim if not old @is_game_over() { identical(@board, old @board) }
  claim identical(@learner, old @learner)

  // The new end is hers, has no answers yet, and is built around her latest mistake.
  claim if old @stage == :posted { @current.is_players and @current.mistakes().is_empty() }
  claim if old @stage == :posted { tests_latest_mistake(@current, @board, @learner) }
  claim if old @stage == :posted { has_score_for_lessons(@current, @board) }

  // A new game keeps none of her cards. Every second one has three of a teammate's, and the others
  // have at most one.
  spec is_new_game = old @stage == :posted and old @is_game_over()
  claim @is_takeover == (old @is_takeover != is_new_game)
  claim if is_new_game {
    (if @is_takeover { @posted.size == 3 } else { @posted.size <= 1 })
      and every end in @posted { not end.is_players }
  }

  if @stage != :posted { return }
  var rng = random.new(seed)
  if @is_game_over() {
    @board = Board()
    @posted = []
    @is_takeover = not @is_takeover
    for _ in 0..head_start(@is_takeover, @learner) {
      end = End.deal_to_teammate(@board, edit rng)
      @board.post(end.house.score())
      @posted.push(end)
    }
  }

  @current = End.deal(@board, @learner, edit rng)
  @stage = :counting
}

// How many ends a teammate hangs before a game is hers.
fn head_start(is_takeover: Bool, learner: Learner) -> Int {
  if is_takeover { return ends_before_takeover }

  // Some mistakes can't be tested on an empty board.
  if learner.open.any(cause => not is_ready_to_test(cause, Board())) { 1 } else { 0 }
}
