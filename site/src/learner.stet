// What the player has shown so far, and how much help that calls for.
import json { Json }
import random { Rng }
import ./confusion { Confusion }

// A guide is drawn on the picture, and a reminder is only a sentence.
pub type Help = guide | reminder | unaided

pub const passes_to_clear = 3

pub type Streak = Int where 0 <= it <= passes_to_clear

pub type Learner {
  // The confusions that she has shown and not yet cleared, with the latest mistake last.
  pub readonly open: List<Confusion> = [],
  // How many tests of each confusion she has passed since she last showed it.
  streaks: Map<Confusion, Streak> = Map(),
}
  // No confusion is both open and cleared.
  claim every confusion in @open { @streaks.get(confusion) != passes_to_clear }

pub Learner is Json

pub fn Learner.new() -> Learner { Learner {} }

pub fn Learner.streak(self, confusion: Confusion) -> Streak { @streaks.get(confusion) else 0 }

pub fn Learner.has_cleared(self, confusion: Confusion) -> Bool {
  claim result == (@streak(confusion) == 3)

  @streak(confusion) == passes_to_clear
}

pub fn Learner.help_for(self, confusion: Confusion) -> Help {
  if not @open.has(confusion) { return :unaided }
  match @streak(confusion) {
    0 => :guide
    1 => :reminder
    else => :unaided
  }
}

// The confusion starts over and becomes the latest mistake. Every other stays as it stood.
pub spec fn is_one_miss(was: Learner, now: Learner, missed: Confusion) -> Bool {
  now.open == was.open.filter(other => other != missed) + [missed] and every one: Confusion {
    now.streak(one) == if one == missed { 0 } else { was.streak(one) }
  }
}

// The confusion gains a pass, and its third clears it. Every other stays as it stood.
pub spec fn is_one_pass(was: Learner, now: Learner, passed: Confusion) -> Bool {
  passes = min(was.streak(passed) + 1, 3)
  now.open == (if passes == 3 { was.open.filter(other => other != passed) } else { was.open })
    and every one: Confusion {
      now.streak(one) == if one == passed { passes } else { was.streak(one) }
    }
}

pub fn Learner.miss(edit self, confusion: Confusion) {
  claim is_one_miss(old self, self, confusion)
  claim @open.last() == confusion
  claim @help_for(confusion) == :guide and not @has_cleared(confusion)

  @open.retain(other => other != confusion)
  @open.push(confusion)
  @streaks[confusion] = 0
}

// Records that she answered a test of this confusion right the first time. third_pass.stet says
// when such an answer earns no pass.
pub fn Learner.pass(edit self, confusion: Confusion) {
  claim is_one_pass(old self, self, confusion)

  spec help_before = (old self).help_for(confusion)
  claim @help_for(confusion) == if help_before == :guide { Help.reminder } else { Help.unaided }

  // An answer that she had help with never clears anything.
  claim if help_before != :unaided { @open.has(confusion) and not @has_cleared(confusion) }

  passes = min(@streak(confusion) + 1, passes_to_clear)
  if passes == passes_to_clear { @open.retain(other => other != confusion) }
  @streaks[confusion] = passes
}

// Every confusion, with the most urgent to test first. Her mistakes lead, from the latest back.
// Then come those that she hasn't met, in teaching order, and then the least practiced.
pub fn Learner.priorities(self, edit rng: Rng) -> List<Confusion> {
  claim if @open.last() is some(latest) { result.first() == latest }
  claim every back in 0..@open.size { result[back] == @open[@open.size - 1 - back] }
  claim every confusion: Confusion { result.has(confusion) }

  others = Confusion.all.filter(confusion => not @open.has(confusion))
  unmet = others.filter(confusion => @streak(confusion) == 0)
  var practiced = others.filter(confusion => @streak(confusion) > 0)
  prove every one: Confusion { @open.has(one) or unmet.has(one) or practiced.has(one) }
  rng.shuffle(edit practiced)
  practiced.sort_by(confusion => @streak(confusion))
  prove every one: Confusion { @open.has(one) or unmet.has(one) or practiced.has(one) }
  prove every one in @open { @open.reversed().has(one) }
  @open.reversed() + unmet + practiced
}
