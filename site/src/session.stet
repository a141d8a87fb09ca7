// The page's state, and the only ways to change it.
import ./board { Hook }
import ./drill { Drill }
import ./score { Score }

pub var drill = Drill()

pub fn call(score: Score) { @drill.call(score) }

pub fn hang(hook: Hook) { @drill.hang(hook) }

pub fn advance() { @drill.advance(Random.below(1 << 32)) }
