import test_tabs { BoundingBox, css, open_tab }
import ./player { advice_shown, cards, drawn_distances, headline, hook, play_end, total_on_board }
import ./sheet { Point }

with test_tabs

fn middle(box: BoundingBox) -> Point {
  Point { x: box.x + box.width / 2.0, y: box.y + box.height / 2.0 }
}

test "the opening house is drawn to scale, and described for a screen reader" {
  tab = open_tab("/")
  expect drawn_distances(tab, "Red").map(cm => cm.round()) == [28.0, 78.0, 156.0, 240.0]
  expect drawn_distances(tab, "Yellow").map(cm => cm.round()) == [112.0, 128.0, 238.0]
  expect tab.attribute(css("#house .twelve-foot"), "r") == "183"
  expect tab.count(css(`#house .rim[r="15"]`)) == 7
  expect tab.attribute(css("#house"), "aria-label")
    == "The stones, from the center outward: Red in the rings, Red in the rings, "
      + "Yellow in the rings, Yellow in the rings, Red in the rings, "
      + "Yellow short of the rings, Red short of the rings."
}

test "each call button shows the points that it calls" {
  tab = open_tab("/")
  for team in ["Red", "Yellow"] {
    for points in 1..=8 { expect tab.texts("{team} scores {points}") == ["{points}"] }
  }
}

test "a wrong call is struck out, and the right one is taken" {
  tab = open_tab("/")
  tab.click("Red scores 3")
  expect tab.texts(css(".tried")) == ["3"]
  tab.click("Red scores 2")
  expect headline(tab) == "Red scores 2. Where does card 1 hang?"
}

test "the card can be hung only after the count, and stays only on the right hook" {
  tab = open_tab("/")
  expect tab.texts(css(".half .numbers span")) == List.filled_by(16, index => "{index + 1}")
  expect tab.is_disabled("Red 2")
  tab.click("Red scores 2")
  tab.click("Yellow 2")
  expect tab.count(css(".board .end-card")) == 0 and not tab.is_visible("Next end")
  for button in ["Red 2", "2"] { tab.click(button) }
  expect cards(tab, "Red") == [("1", 2)] and tab.is_visible("Next end")
  expect headline(tab) == "The board reads Red 2, Yellow 0."
}

test "through a whole game, the board carries the totals of the stones that were drawn" {
  set_time_limit(120s)
  tab = open_tab("/")
  var red = List<(Text, Int)>(), yellow = List<(Text, Int)>(), blanks = List<Text>()
  for end in 1..=8 {
    if end > 1 { tab.click("Next end") }
    expect tab.texts(css("#end-number")) == ["End {end} of 8"]
    count = play_end(tab)
    match count.team {
      "Red" => red.push(("{end}", (red.last()?.1 else 0) + count.points))
      "Yellow" => yellow.push(("{end}", (yellow.last()?.1 else 0) + count.points))
      else => blanks.push("{end}")
    }

    if count.points > 0 {
      total = total_on_board(tab, count.team)
      sum = "had {total - count.points} and scored {count.points}, so card {end} hangs at {total} "
      expect advice_shown(tab).starts_with("{count.team} {sum}")
    }

    expect cards(tab, "Red") == red and cards(tab, "Yellow") == yellow
    expect tab.texts(css("#hook-blank .end-card")) == blanks
  }

  expect not blanks.is_empty()
  expect headline(tab)
    == "Final score: Red {red.last()?.1 else 0}, Yellow {yellow.last()?.1 else 0}."
  tab.click("Play another game")
  expect tab.texts(css(".board .end-card")).sorted() == ["1", "2", "3"]
  expect tab.is_visible("End 4 of 8")
}

test "a double click on Next end doesn't answer the question that appears under the pointer" {
  tab = open_tab("/")
  play_end(tab)
  next_button = tab.bounding_box("Next end")
  tab.double_click("Next end")
  expect tab.bounding_box("Nobody scores").overlaps(next_button)
  expect tab.is_visible("End 2 of 8") and tab.count(css(".tried")) == 0
}

test "the primer shows its example board, and leaves the question as it was" {
  tab = open_tab("/")
  tab.click("Red scores 2")
  tab.click("How it works")
  expect tab.texts(css(".little-board .team-red")) == ["", "1", "", "", "3"]
  expect tab.texts(css(".little-board .team-yellow")) == ["2", "", "", "", ""]
  expect tab.has_text(css("dialog"), "Here Red scores 2.")
  expect tab.name_of(css("dialog .thumbnail")) == tab.attribute(css("#house"), "aria-label")
  expect tab.has_text(css("dialog"), "So card 3 hangs at 5, and Red leads 5 to 1.")
  expect tab.has_text(css("dialog"), "total is the painted number where its last card hangs.")
  expect tab.has_text(css("dialog"), "It passes to the team that's scored on")
  tab.press("escape")
  expect tab.count(css(".little-board")) == 0 and tab.is_enabled("Red 2")
}

test "the page fits a phone, a tablet and a laptop, before and after the call" {
  set_time_limit(120s)
  tab = open_tab("/")
  for call in ["Red scores 3", "Red scores 2"] {
    tab.click(call)
    for width in [320, 390, 768, 1280] {
      tab.resize(width, 800)
      expect not tab.overflows_horizontally(css("html"))
      expect tab.bounding_box(css(".coach")).width >= 280.0
      expect tab.bounding_box("Yellow 16").width >= 30.0
    }
  }
}

test "each hook is in line with its painted number, and a card hangs within its hook" {
  set_time_limit(120s)
  tab = open_tab("/")
  tab.set_reduced_motion(true)
  play_end(tab)
  for width in [320, 768, 1280] {
    tab.resize(width, 800)
    for total in 1..=16 {
      number = middle(tab.bounding_box(css(".half .numbers span", text: "{total}")))
      red = middle(tab.bounding_box(hook("Red", total)))
      yellow = middle(tab.bounding_box(hook("Yellow", total)))
      expect (red.x - number.x).abs() < 2.0 and (yellow.x - number.x).abs() < 2.0
      expect number.y - 60.0 < red.y < number.y < yellow.y < number.y + 60.0
    }

    card = middle(tab.bounding_box(css(".board .end-card")))
    its_hook = middle(tab.bounding_box(hook("Red", 2)))
    expect (card.x - its_hook.x).abs() < 2.0 and (card.y - its_hook.y).abs() < 10.0
  }
}

test "random clicks, keys and reloads don't break it" {
  set_time_limit(120s)
  open_tab("/").run_random_steps(150)
}
