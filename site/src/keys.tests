import test_tabs { css, open_tab, wait }
import ./games { play_until_mistake }
import ./player { cards, count_and_hang, right_reading }
import ./saves { open_saved }

test "the arrows stay on the board, and reach the blank ends from either side" {
  expect hook_after_key(:at(:yellow, 16), "ArrowRight") == :blank
  expect hook_after_key(:at(:yellow, 1), "ArrowLeft") == :blank
  expect hook_after_key(:blank, "ArrowRight") == :blank
  expect hook_after_key(:blank, "ArrowLeft") == :at(:red, 16)
  expect hook_after_key(none, "ArrowDown") == :at(:yellow, 1)
  expect hook_after_key(:blank, "Enter") is none
}

test "an end can be played with the keys alone" with test_tabs {
  tab = open_tab("/")
  for key in ["n", "y", "3"] { tab.press(key) }
  expect tab.texts(css(".team-yellow .tried, .blank.tried")) == ["3", "Nobody scores"]

  for key in ["r", "2", "down", "right", "up"] { tab.press(key) }
  expect tab.is_focused("Red 2")
  tab.press("enter")
  expect cards(tab, "Red") == [("1", 2)]
  for key in ["2", "enter"] { tab.press(key) }
  tab.press("enter")
  expect tab.is_visible("End 2 of 8")
}

test "keys that are pressed in a dialog aren't answers" with test_tabs {
  tab = open_tab("/")
  tab.click("Start over")
  tab.press("n")
  tab.click("Keep playing")
  expect tab.count(css(".tried")) == 0
}

test "the team that she chose last waits for its points" with test_tabs {
  tab = open_tab("/")
  for key in ["y", "r"] { tab.press(key) }
  wait(10s)
  tab.press("2")
  expect tab.is_visible("Red scores 2. Where does card 1 hang?")
  for button in ["Red 2", "2"] { tab.click(button) }
  expect tab.is_visible("Right the first time")
}

test "Escape takes back her choice of a team, and its own letter doesn't" with test_tabs {
  tab = open_tab("/")
  for key in ["r", "r"] { tab.press(key) }
  expect tab.texts(css(".pad [role=status]")) == ["Red is chosen. Press its points."]
  for key in ["escape", "2"] { tab.press(key) }
  expect tab.is_visible("Who scores, and how many?") and tab.count(css(".tried")) == 0
}

// Things that she might do while she counts the opening end. None is the right call, Red 2.
type Act = r | y | three | nine | n | escape | ctrl_r | think | click_call | primer | start_over

test "a team stays chosen, and shows it, until Escape, a call or a dialog" (acts: [Act; 12])
    with test_tabs {
  set_time_limit(120s)
  tab = open_tab("/")
  var chosen: Text? = none, calls = Set<Text>()
  for act in acts {
    match act {
      :r | :y | :n | :escape => tab.press(act.name)
      :three => tab.press("3")
      :nine => tab.press("9")
      :ctrl_r => tab.press("ctrl+r")
      :think => wait(1h)
      :click_call => tab.click("Yellow scores 1")
      :primer => for button in ["How it works", "Close"] { tab.click(button) }
      :start_over => for button in ["Start over", "Keep playing"] { tab.click(button) }
    }

    if act == :three and chosen is some(team) { calls.add("{team} scores 3") }
    if act == :n { calls.add("Nobody scores") }
    if act == :click_call { calls.add("Yellow scores 1") }
    chosen = match act {
      :r => "Red"
      :y => "Yellow"
      :nine | :ctrl_r | :think => chosen
      else => none
    }

    expect tab.count(css(".tried")) == calls.size
    for call in calls {
      expect (tab.attribute(call, "class") else "").contains("tried")
    }

    for team in ["Red", "Yellow"] {
      expect tab.count(css(".chosen[aria-label={team}]")) == if chosen == team { 1 } else { 0 }
    }
  }
}

test "a team that's chosen for one question isn't kept for the next" with test_tabs {
  (tab, other) = (open_tab("/"), open_tab("/"))
  chosen_before = each("Red scores 2", "Red 2", "2", "Next end")
  for button in ["Red scores 2", "Red 2", "2", "Next end"] {
    if button == chosen_before { tab.press("r") }
    other.click(button)
  }

  tab.press("8")
  expect tab.is_visible("End 2 of 8") and tab.count(css(".tried, .chosen")) == 0
}

test "the arrows work as soon as the primer closes" with test_tabs {
  tab = open_tab("/")
  for button in ["Red scores 2", "How it works", "Close"] { tab.click(button) }
  for key in ["right", "right"] { tab.press(key) }
  expect tab.is_focused("Red 2")
}

test "Alt+Left doesn't move her along the board" with test_tabs {
  tab = open_tab("/")
  for key in ["r", "2", "right", "right", "alt+left"] { tab.press(key) }
  expect tab.is_focused("Red 2")
}

test "wherever the focus is, a bare arrow chooses a hook and a modified one doesn't"
    with test_tabs {
  set_time_limit(120s)
  clicks: List<Text> = each(
    [],
    ["How it works", "Close"],
    ["Start over", "Keep playing"],
    [css(".coach h2")],
    [css(".skills h2")],
    ["Blank ends"],
  )
  arrow = each("left", "up", "down")
  tab = open_tab("/")
  tab.click("Red scores 2")
  for target in clicks { tab.click(target) }

  focused = tab.texts(css(".hook:focus"))
  for modifier in ["alt", "ctrl", "meta"] {
    for key in ["left", "right", "up", "down"] {
      tab.press("{modifier}+{key}")
      expect tab.texts(css(".hook:focus")) == focused
    }
  }

  tab.press(arrow)
  expect tab.count(css(".hook:focus")) == 1 and tab.texts(css(".hook:focus")) != focused
}

test "a typed total waits for Enter, so 12 isn't taken for 1" with test_tabs {
  tab = open_tab("/")

  // Only Chromium has reduced motion, so this tries the keys in both browsers.
  if each(false, true) { tab.set_reduced_motion(true) }
  for key in ["r", "2", "right", "right", "enter", "enter", "1"] { tab.press(key) }
  wait(10s)
  expect tab.texts(css(".typed")) == ["1"] and tab.count(css(".tried")) == 0
  tab.press("2")
  expect tab.texts(css(".pad [role=status]")) == ["12 is typed. Press Enter to give it."]
  tab.press("enter")
  expect tab.texts(css(".tried")) == ["12"]
  for key in ["1", "enter"] { tab.press(key) }
  expect tab.texts(css(".tried")) == ["1", "12"]
  for key in ["2", "enter"] { tab.press(key) }
  expect tab.is_visible("The board reads Red 2, Yellow 0.") and tab.is_focused("Next end")
}

test "every total can be typed, and a digit that can't extend one starts another" with test_tabs {
  tab = open_tab("/")
  count_and_hang(tab)
  for number in 0..=29 {
    tab.press("escape")
    for digit in "{number}".chars { tab.press("{digit}") }
    expect tab.texts(css(".typed")) == ["{if number <= 16 { number } else { number % 10 }}"]
  }
}

test "Escape, Backspace, Tab, an answer or a dialog clears a typed total" with test_tabs {
  tab = open_tab("/")
  count_and_hang(tab)
  tab.press("7")
  way = each("escape", "backspace", "tab", "5", "How it works", "Start over")
  if way is "escape" | "backspace" | "tab" { tab.press(way) } else { tab.click(way) }
  expect tab.count(css(".typed")) == 0
}

test "Enter gives the typed total, and doesn't press the button that has the focus" with test_tabs {
  tab = open_tab("/")
  tab.set_reduced_motion(true)
  count_and_hang(tab)
  for button in ["How it works", "Close"] { tab.click(button) }
  for key in ["7", "enter"] { tab.press(key) }
  expect tab.texts(css(".tried")) == ["7"] and tab.count(css(".little-board")) == 0
}

test "a past end is read with the count's keys" with test_tabs {
  tab = open_saved(play_until_mistake(:misread_gap, 0))
  right = right_reading(tab) else panic("nothing is asked")
  for key in ["n", right[..1].lower_ascii()] { tab.press(key) }
  wait(10s)
  expect tab.count(css(".blank.tried")) == 1 and tab.count(css(".chosen")) == 1
  tab.press(right[right.size - 1..])
  expect tab.is_focused("Next end")
}

test "R or Y says who has the hammer" with test_tabs {
  tab = open_saved(play_until_mistake(:lost_hammer, 0))
  (right, wrong) = if right_reading(tab) == "Red" { ("r", "y") } else { ("y", "r") }
  tab.press(wrong)
  expect tab.is_visible("Not quite. Try again")
  tab.press(right)
  expect tab.is_focused("Next end")
}
