import test_tabs { css, open_tab }
import ./confusion { Confusion, diagnose_reading }
import ./drill { Drill }
import ./explain { rule_for }
import ./games { finish_end, game_with_blank_start, hang_card, play_until_mistake }
import ./player {
  advice_shown, cards, cleared_skills, count_and_hang, headline, open_skills, read_board,
  right_reading,
}
import ./samples { all_scores, board_of, five_ends }
import ./saves { open_saved }

fn skill_opened(question: Question, answer: Answer) -> Text {
  diagnose_reading(five_ends(), question, answer)?.skill else "right"
}

test skill_opened {
  :total(:red), :total(6)    => "right"
  :total(:red), :total(3)    => "Read the painted number"
  :total(:red), :total(0)    => "Find their last card"
  :total(:red), :total(2)    => "Find their last card"
  :total(:red), :total(4)    => "Find their last card"
  :total(:red), :total(8)    => "Find their last card"
  :total(:yellow), :total(4) => "right"
  :total(:yellow), :total(5) => "Read the painted number"
}

test "the right team with wrong points is the gap, and any other wrong score is the row" {
  for score in all_scores() {
    expect skill_opened(:past_end(3), :score(score)) == match score {
      :scored(:red, 4) => "right"
      :scored(:red, _) => "Points are the gap"
      else => "The row says who scored"
    }

    expect skill_opened(:past_end(4), :score(score))
      == if score == :blank { "right" } else { "The row says who scored" }
  }
}

test "the hammer passes to the team that's scored on, and stays through a blank" {
  var board = five_ends()
  expect Question.about_hammer(board) == :hammer(6) and hammer_in(board, 6) == :red
  expect skill_opened(:hammer(6), :hammer(:yellow)) == "Follow the hammer"
  expect Question.hammer(5).answer(board_of(board.ends[..4])) == :hammer(:yellow)

  for score in [Score.scored(:red, 1), Score.blank, Score.scored(:yellow, 2)] { board.post(score) }
  expect Question.about_hammer(board) == :hammer(8)
  expect Question.hammer(8).answer(board) == :hammer(:yellow)
}

test "the opening end asks for Red's total, and no words give it" with test_tabs {
  tab = open_tab("/")
  count_and_hang(tab)
  expect headline(tab) == "What's Red's total?" and tab.texts(css(".step.now")) == ["Read"]
  expect tab.is_visible("Your card is right. Now read the board.")
  expect not tab.has_text(css(".words"), "2") and tab.count(css(".hook.lit, .ringed")) == 0
  expect tab.texts(css(".coach button")) == List.filled_by(17, total => "{total}")
  expect tab.count(css(".hook:disabled")) == 33
}

test "wrong totals are explained and corrected, and the next end tests the latest" with test_tabs {
  tab = open_tab("/")
  count_and_hang(tab)
  tab.click("1")
  expect open_skills(tab) == ["Read the painted number"]
  expect advice_shown(tab).starts_with("The 1 on Red's last card says which end it was.")
  expect tab.count(css(".giveaway")) == 0

  tab.click("5")
  expect open_skills(tab) == ["Read the painted number", "Find their last card"]
  expect tab.texts(css(".giveaway")) == ["Red's total is 2. Choose that to go on."]
  before = tab.screen()
  tab.reload()
  expect tab.screen() == before and tab.texts(css(".tried")) == ["1", "5"]

  tab.click("2")
  expect headline(tab) == "The board reads Red 2, Yellow 0." and tab.is_visible("That's it")
  expect cards(tab, "Red") == [("1", 2)]

  tab.click("Next end")
  count = count_and_hang(tab)
  expect count.team == "Red" and headline(tab) == "What's Red's total?"
  expect tab.is_visible("Practice: Find their last card") and tab.texts(css(".ringed")) == ["2"]
  expect tab.name_of(css(".hook.lit")) == "Red {2 + count.points}, has marked card 2"
}

test "a wrong reading drops the line that says her card is right" with test_tabs {
  tab = open_tab("/")
  count_and_hang(tab)
  expect tab.texts(css(".confirmation")) == ["Your card is right. Now read the board."]

  for total in each([1], [1, 1], [1, 5]) { tab.click("{total}") }
  for _ in 0..2 {
    expect not tab.has_text(css("body"), "Your card is right")
      and tab.count(css(".tone-wrong")) == 1
    expect advice_shown(tab).ends_with("Their total is the painted number where it hangs.")
    tab.reload()
  }

  tab.click("2")
  expect tab.texts(css(".confirmation")) == ["Red's total is 2."]
  tab.click("Next end")
  count_and_hang(tab)
  expect tab.texts(css(".confirmation")) == ["Your card is right. Now read the board."]
}

test "after a blank first end, there's no reading" with test_tabs {
  tab = open_saved(game_with_blank_start())
  count_and_hang(tab)
  expect headline(tab) == "The board reads Red 0, Yellow 0." and tab.is_visible("Next end")
}

test "the wrong team for the hammer is struck out, and she's told the right one" with test_tabs {
  tab = open_saved(play_until_mistake(:lost_hammer, 0))
  right = right_reading(tab) else panic("nothing is asked")
  expect tab.texts(css(".coach button")) == ["Red", "Yellow"]
  expect tab.texts(css(".coach button:not(.tried)")) == [right]
  expect advice_shown(tab).contains("the team that was scored on, {right}.")
  answer = headline(tab).replace("Who", right).replace("?", ".")
  tab.click(right)
  expect tab.is_visible(answer) and tab.is_visible("That's it")
}

test "before her first answer, the coach says no more than the question and a rule" with test_tabs {
  set_time_limit(120s)
  lesson = each(Confusion.all.filter(one => one.step == :read))
  tab = open_saved(play_until_mistake(lesson, 0))
  for help in [rule_for(lesson), rule_for(lesson), "No hints on this one. Take your time."] {
    read_board(tab)
    tab.click(css(".primary.next"))
    count_and_hang(tab)
    expect headline(tab).ends_with("?") and tab.count(css(".next, .summary, .recap, .tried")) == 0
    expect tab.texts(css(".words p")) == ["Your card is right. Now read the board.", help]
    expect tab.count(css(".hook-mark, button:focus")) == 0
  }
}

// A faultless first game, up to a last reading that tests the gap.
fn game_ending_on_a_gap() -> Drill {
  for game in 0..100 {
    var drill = Drill()
    for end in 1..8 {
      finish_end(edit drill)
      drill.advance(game * 10 + end)
    }

    hang_card(edit drill)
    if drill.lesson() == :misread_gap { return drill }
  }

  panic("no game ended that way")
}

test "a slip in the last reading is reviewed, and cleared in the game that she takes over"
    with test_tabs {
  set_time_limit(120s)
  tab = open_saved(game_ending_on_a_gap())
  right = right_reading(tab) else panic("nothing is asked")
  tab.click("{right.cut(' ').0} scores 8")
  for words in ["Final score", "Review the game", "Play another game"] {
    expect not tab.has_text(css("body"), words)
  }

  tab.click(right)
  expect headline(tab).starts_with("Final score")
  expect tab.is_visible("You got 7 of 8 ends right the first time.")
  tab.click("Review the game")
  expect tab.texts(css("tbody .warning")) == ["Remember: Points are the gap."]
  for button in ["Close", "Play another game"] { tab.click(button) }
  expect tab.texts(css(".board .end-card")).sorted() == ["1", "2", "3"]

  for end in 4..=8 {
    if end > 4 { tab.click("Next end") }
    count_and_hang(tab)
    expect end > 6 or headline(tab).starts_with("Who scored in end ")
    expect tab.count(css(".ringed")) == if end == 4 { 2 } else { 0 }
    expect tab.is_visible("Practice: Points are the gap") == (end <= 5)
    read_board(tab)
    expect cleared_skills(tab).has("Points are the gap") == (end >= 6)
  }

  expect tab.is_visible("You got 5 of 5 ends right the first time.")
}
