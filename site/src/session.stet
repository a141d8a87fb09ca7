// The page's state, which the browser keeps between visits, and the only ways to change it.
import storage
import ./board { Hook }
import ./drill { Drill }
import ./score { Score }

live saved = storage.slot("hang-the-score", Drill())
pub live drill = @saved.value

pub fn call(score: Score) { @saved.change(it => it.call(score)) }

pub fn hang(hook: Hook) { @saved.change(it => it.hang(hook)) }

pub fn advance() {
  seed = Random.below(1 << 32)
  @saved.change(it => it.advance(seed))
}

pub fn start_over() { @saved.set(Drill()) }
