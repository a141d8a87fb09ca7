// The page's state, and the only ways to change it.
import ./drill { Drill }
import ./score { Score }

pub var drill = Drill()

pub fn call(score: Score) { @drill.call(score) }
