// Which right answers clear a mistake with the hammer, and how soon she's asked for one.
import test_tabs { BrowserTab, css }
import ./confusion { Confusion }
import ./learner { Learner }
import ./player { count_and_hang, headline, read_board, score_on_board }
import ./samples { finish_end, game_of, open_saved }

// Someone whose one open mistake is this, and who has passed it this many times since.
fn practicing(mistake: Confusion, passes: Int) -> Learner {
  var learner = Learner()
  learner.miss(mistake)
  for _ in 0..passes { learner.pass(mistake) }
  learner
}

// Each open skill, and how many passes the page shows for them.
fn open_skills(tab: BrowserTab) -> (List<Text>, Int) {
  (tab.texts(css(".skills .practicing")), tab.count(css(".skills .practicing .lit")))
}

test "a slip with the hammer is cleared after a scored end and one blank, and not before"
    with test_tabs {
  set_time_limit(120s)
  var learner = Learner()
  for other in Confusion.all.filter(one => one != :lost_hammer) { learner.pass(other) }
  tab = open_saved(
    game_of(
      [
        :scored(:red, 2), :scored(:red, 2), :scored(:yellow, 2), :scored(:red, 1),
        :scored(:yellow, 2),
        :scored(:yellow, 7), :blank,
      ],
      learner,
    )
  )
  expect headline(tab) == "Who has the hammer in end 8?"
  for team in ["Yellow", "Red"] { tab.click(team) }

  for played in 0..6 {
    expect open_skills(tab) == (["Follow the hammer"], min(played, 2))
    tab.click(css(".primary.next"))
    count_and_hang(tab)
    expect tab.is_visible(css(".ringed")) == (played == 0)
    expect tab.is_visible("Practice: Follow the hammer") == (played < 2)
    end = headline(tab).cut_text(" the hammer in end ").1?.strip_suffix("?")?.to_int()
      else panic("it isn't about the hammer")
    read_board(tab)

    follows_one_blank = end > 2
      and score_on_board(tab, "{end - 2}").points > 0
      and score_on_board(tab, "{end - 1}").points == 0
    is_cleared = tab.texts(css(".skills .cleared")).has("Follow the hammer")
    expect is_cleared == (played >= 2 and follows_one_blank)
    if is_cleared { break }
  }

  expect open_skills(tab) == ([], 0)
}

test "the hammer's third pass waits for the big end, whose own question doesn't give it"
    with test_tabs {
  var drill = game_of(
    [:scored(:red, 2), :scored(:yellow, 1), :blank, :scored(:red, 1), :scored(:yellow, 3)],
    practicing(:lost_hammer, 1),
  )
  finish_end(edit drill)
  tab = open_saved(drill)
  expect open_skills(tab) == (["Follow the hammer"], 2)

  tab.click("Next end")
  expect count_and_hang(tab).points >= 5 and headline(tab) == "Who has the hammer in end 7?"
  expect tab.is_visible("No hints on this one. Take your time.")
  read_board(tab)
  expect tab.is_visible("Right the first time") and open_skills(tab) == (["Follow the hammer"], 2)
  tab.reload()
  expect open_skills(tab) == (["Follow the hammer"], 2)
}
