// What the coach has to say at each point of the drill.
import ./confusion { Confusion }
import ./drill { Drill }
import ./explain {
  ask, explain_call, explain_hook, explain_posting, explain_reading, rule_for, state_answer,
}
import ./promises { wrong_answers }

pub type Tone = hint | wrong | right
pub data Advice { tone: Tone, title: Text, text: Text }

pub fn headline(drill: Drill) -> Text {
  claim never panics
  claim if drill.question() is some(question) { result == ask(drill.board, question) }

  totals = "Red {drill.board.total(:red)}, Yellow {drill.board.total(:yellow)}"
  match drill.stage {
    :counting => "Who scores, and how many?"
    :hanging => "{drill.score().label()}. Where does card {drill.end_number()} hang?"
    :reading => ask(drill.board, drill.question() else panic("she's reading"))
    :posted if drill.is_game_over() => "Final score: {totals}."
    :posted => "The board reads {totals}."
  }
}

// Returns none for a question that she's meant to answer unaided.
pub fn advice_for(drill: Drill) -> Advice? {
  claim never panics

  // Her latest wrong answer is explained until she puts it right, and nothing else is called wrong.
  claim (result?.tone == :wrong) == (wrong_answers(drill) > 0)
  claim if drill.stage == :counting and drill.current.wrong_calls.last() is some(wrong) {
    result?.text == explain_call(drill.current.house, wrong)
  }

  claim if drill.stage == :hanging and drill.current.wrong_hooks.last() is some(wrong) {
    result?.text == explain_hook(drill.board, drill.score(), wrong)
  }

  claim if drill.question() is some(question)
      and drill.current.wrong_readings().last() is some(wrong) {
    result?.text == explain_reading(drill.board, question, wrong.cause)
  }

  // The lesson's rule is repeated while help is due. After that, only the opening end has a hint.
  claim if drill.stage != :posted and wrong_answers(drill) == 0 {
    if drill.help() == :unaided {
      (result is none) == not drill.current.is_opening()
    } else {
      result?.text == rule_for(drill.lesson())
    }
  }

  if drill.stage == :posted {
    title = if drill.current.mistakes().is_empty() { "Right the first time" } else { "That's it" }
    return Advice { tone: :right, title, text: posting(drill) }
  }

  if correction(drill) is some(text) {
    return Advice { tone: :wrong, title: "Not quite. Try again", text }
  }

  if drill.help() != :unaided { return practice(drill.lesson()) }
  if drill.current.is_opening() { return welcome(drill) }
  none
}

// Explains the cards that are already up when a game has a head start.
pub fn handover(drill: Drill) -> Text? {
  previous = try drill.posted.last()
  if previous.is_players { return none }
  ends = if drill.is_takeover { "three ends" } else { "end" }
  "A teammate hung the first {ends}. The board is yours from here."
}

// Says that her card is right until she gives a reading, and repeats her right one.
pub fn confirmation(drill: Drill) -> Text? {
  claim never panics

  // She's never told that she's right and wrong at once.
  claim if wrong_answers(drill) > 0 { result is none }

  asked = try drill.current.reading
  if drill.stage != :reading { return state_answer(drill.board, asked.question) }
  if asked.wrong_answers.is_empty() { "Your card is right. Now read the board." } else { none }
}

// Marks an end of 8, once it's finished.
pub fn celebration(drill: Drill) -> Text? {
  claim never panics
  claim (result is not none)
    == (drill.stage == :posted and drill.board.ends.last() is some(:scored(_, 8)))

  is_eight_ender = drill.stage == :posted and drill.score() is :scored(_, 8)
  if is_eight_ender { "An eight-ender! Most curlers never see one." } else { none }
}

// The answer itself, for someone who is stuck.
pub fn giveaway(drill: Drill) -> Text? {
  claim never panics
  claim (result is not none) == (wrong_answers(drill) >= 2)

  if not drill.is_stuck() { return none }
  if drill.stage == :hanging { return posting(drill) }
  if drill.question() is some(question) {
    return "{state_answer(drill.board, question)} Choose that to go on."
  }

  answer: Text = if drill.score() == :blank { "Nobody scores" } else { drill.score().label() }
  "{answer}. Choose that to go on."
}

fn correction(drill: Drill) -> Text? {
  match try drill.slips().last() {
    :call(wrong) => explain_call(drill.current.house, wrong)
    :hook(wrong) => explain_hook(drill.board, drill.score(), wrong)
    :reading(wrong) => explain_reading(drill.board, try drill.question(), wrong.cause)
  }
}

fn practice(lesson: Confusion) -> Advice {
  Advice { tone: :hint, title: "Practice: {lesson.skill}", text: rule_for(lesson) }
}

fn welcome(drill: Drill) -> Advice {
  if drill.stage == :counting {
    text = "The last stone has stopped. A stone counts if it's in or touching the rings, and "
      + "nearer the center than every stone of the other color."
    return Advice { tone: :hint, title: "You've been left to hang the score", text }
  }

  if drill.stage == :reading {
    text = "Find the last card in the team's row. Their total is the painted number where it hangs."
    return Advice { tone: :hint, title: "Someone asks for the score", text }
  }

  text = "On a club board the painted numbers are running totals, and the cards are the ends. "
    + "Hang this one in the scoring team's row, at their total."
  Advice { tone: :hint, title: "Now for the backward part", text }
}

fn posting(drill: Drill) -> Text {
  (score, end) = (drill.score(), drill.end_number())
  had = if score is :scored(team, _) { drill.board.total_before(team, end) } else { 0 }
  explain_posting(score, had, end)
}
