// The page's state, which the browser keeps between visits, and the only ways to change it.
import storage
import ./board { Hook }
import ./drill { Drill }
import ./reading { Answer, Total }
import ./score { Score, Team }

// The team that she has chosen with a key, and has yet to give its points. It isn't saved.
pub var chosen_team: Team? = none

// The total that she has typed, and has yet to give with Enter. It isn't saved either.
pub var typed_total: Total? = none

// This goes up even for a move that leaves the game as it was, such as the same wrong answer again.
pub var moves_made = 0

live saved = storage.slot("hang-the-score", Drill(), on.outside_change: forget_keys())
pub live drill = @saved.value
pub live is_save_unreadable = @saved.is_unreadable

// A tab can miss another's saves. What she does there is about a question that has gone, so it only
// brings the tab up to date.
fn play(move: pure fn(edit Drill)) {
  @moves_made += 1
  shown = copy @drill
  @saved.change(it => if it == shown { move(edit it) })
}

pub fn choose(team: Team?) { @chosen_team = team }

pub fn type_total(total: Total?) { @typed_total = total }

pub fn forget_keys() {
  @chosen_team = none
  @typed_total = none
}

pub fn call(score: Score) {
  forget_keys()
  play(it => it.call(score))
}

pub fn hang(hook: Hook) { play(it => it.hang(hook)) }

pub fn read(answer: Answer) {
  forget_keys()
  play(it => it.read(answer))
}

pub fn advance() {
  seed = Random.below(1 << 32)
  play(it => it.advance(seed))
}

pub fn start_over() { @saved.set(Drill()) }
