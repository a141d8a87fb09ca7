// What she can see on a phone, or a small laptop, without scrolling.
import test_tabs { BrowserTab, becomes_true, css, open_blank_tab }
import ./advice { advice_for, handover }
import ./confusion { Confusion, Step }
import ./drill { Drill, Stage }
import ./games {
  answer_right, big_sixth_end, finish_end, game_with_blank_start, hang_card, play_until_mistake,
  slip,
}
import ./player { Count, count_and_hang, count_by_eye, headline, play_end }
import ./reading { Answer, Question }
import ./samples { all_answers }
import ./saves { reload_with, save_game }

with test_tabs

data Screen { width: Int, height: Int }

const upright = Screen { width: 375, height: 667 }
const sideways = Screen { width: 667, height: 375 }
const upright_with_bars = Screen { width: 375, height: 553 }
const zoomed_laptop = Screen { width: 1093, height: 513 }
const laptop = Screen { width: 1366, height: 768 }

const small_screens: List<Screen> = [upright, sideways, upright_with_bars, zoomed_laptop]

// Every screen is a touch screen here, even a laptop's.
fn open_on(screen: Screen) -> BrowserTab {
  tab = open_blank_tab()
  tab.add_touch_screen()
  tab.set_reduced_motion(true)
  tab.resize(screen.width, screen.height)
  tab.visit("/")
  tab
}

// Those of the selectors that match something that isn't wholly on the screen. One that matches
// nothing visible fails the test.
fn cut_off(tab: BrowserTab, screen: Screen, selectors: [Text]) -> List<Text> {
  selectors.filter(selector => tab.bounding_boxes(css(selector)).any(box => {
    (right, bottom) = (box.x + box.width, box.y + box.height)
    box.x < 0.0 or box.y < 0.0 or right > F64(screen.width) or bottom > F64(screen.height)
  }))
}

test "held sideways, the first screen has the house, the question and every answer" {
  tab = open_on(sideways)
  expect tab.texts(css(".pad button")).size == 17
  expect cut_off(tab, sideways, ["#house", ".coach h2", ".pad button"]) == []
}

test "a short window shows the opening end's picture, words and answers at every move" {
  set_time_limit(120s)
  screen = each(upright_with_bars, zoomed_laptop)
  tab = open_on(screen)
  for call in ["Yellow scores 1", "Red scores 3", "Red scores 2"] {
    expect tab.texts(css(".pad button")).size == 17
    expect cut_off(tab, screen, ["#house", ".coach h2", ".advice", ".pad button"]) == []
    tab.click(call)
  }

  tab.click("Red 2")
  expect headline(tab) == "What's Red's total?" and tab.texts(css(".pad button")).size == 17
  expect cut_off(tab, screen, [".board", ".coach h2", ".advice", ".pad button"]) == []
}

test "held sideways, a wrong hook's explanation shows with the board and the card" {
  tab = open_on(sideways)
  for button in ["Red scores 2", "Red 5"] { tab.click(button) }
  expect cut_off(tab, sideways, [".board", ".advice.tone-wrong", "#card-in-hand"]) == []
}

test "held upright, two wrong calls and their close-ups push no answer off the screen" {
  tab = open_on(upright)
  for _ in 1..=2 {
    play_end(tab)
    tab.click("Next end")
  }

  count = count_by_eye(tab)
  tab.click("Red scores 8")
  tab.click(Count { ..count, points: count.points - 1 }.button())
  expect tab.is_visible(css(".close-up")) and tab.texts(css(".pad button")).size == 17
  expect cut_off(tab, upright, ["#house", ".reason", ".giveaway", ".pad button"]) == []
}

test "two wrong totals leave the board, the words and every answer on the screen" {
  screen = each(small_screens)
  tab = open_on(screen)
  count_and_hang(tab)
  for total in ["1", "5"] { tab.click(total) }
  expect tab.texts(css(".pad button")).size == 17
  expect cut_off(tab, screen, [".board", ".coach h2", ".reason", ".giveaway", ".pad button"]) == []
}

test "the rows of both halves of the board are named" {
  tab = open_on(each(small_screens))
  expect tab.texts(css(".names .team-red")) == ["R", "R"]
  expect tab.texts(css(".names .team-yellow")) == ["Y", "Y"]
}

fn is_above(tab: BrowserTab, upper: Str, lower: Str) -> Bool {
  box = tab.bounding_box(css(upper))
  box.y + box.height <= tab.bounding_box(css(lower)).y
}

test "one pixel decides whether the first screen leads with the house or the board" {
  set_time_limit(120s)
  tab = open_on(laptop)
  for (width, height) in [(735, 800), (1280, 599), (1151, 767)] {
    tab.resize(width, height)
    expect is_above(tab, "#house", ".board")
      and tab.texts(css(".names .band")) == ["R", "Y", "R", "Y"]
  }

  for (width, height) in [(736, 800), (1280, 600), (1152, 767), (1151, 768)] {
    tab.resize(width, height)
    expect is_above(tab, ".board", "#house") and tab.texts(css(".names .band")) == ["Red", "Yellow"]
  }
}

test "an upright phone has its header below the coach only if it's under 664 pixels tall" {
  tab = open_on(Screen { width: 375, height: 663 })
  expect is_above(tab, ".coach", "header")
  tab.resize(375, 664)
  expect is_above(tab, "header", "#house")
}

// Checks for the picture that she's asked about, the coach's words, and all that she answers with.
fn expect_playable(tab: BrowserTab, screen: Screen) {
  is_counting = tab.is_visible("Who scores, and how many?")
  picture: Text = if is_counting { "#house" } else { ".board, .hook" }
  words = ".coach :is(h2, .words > p, .advice, .summary)"
  controls = ".coach :is(button, .hand)"
  expect cut_off(tab, screen, [picture, words, controls]) == []

  parts = tab.bounding_boxes(css("#house, .board, {words}, {controls}"))
  for index, part in parts { expect not parts[..index].any(other => other.overlaps(part)) }

  cards = tab.bounding_boxes(css(".band .end-card, .band .hook"))
  for numbers in tab.bounding_boxes(css(".half .numbers")) {
    expect not cards.any(card => card.overlaps(numbers))
  }

  expect tab.bounding_box(css("#house .twelve-foot")).width >= 200.0
  for button in tab.bounding_boxes(css("main button")) {
    expect button.width >= 30.0 and button.height >= 30.0
  }
}

fn last_wrong_answer(drill: Drill, question: Question) -> Answer {
  all_answers(question).last_where(one => one != question.answer(drill.board))
    else panic("all are right")
}

// Each screen of this end, for someone who makes every mistake that it allows.
fn screens_of_end(start: Drill) -> List<Drill> {
  var drill = copy start, screens = List<Drill>()
  while drill.stage != :posted {
    screens.push(drill)

    // After a first wrong answer, each explanation comes with the given answer.
    drill.call(:scored(if drill.score() == :scored(:yellow, 8) { :red } else { :yellow }, 8))
    drill.hang(:at(:yellow, 16))
    if drill.question() is some(question) { drill.read(last_wrong_answer(drill, question)) }
    for cause in Confusion.all {
      slip(edit drill, cause)
      if screens.last() != drill { screens.push(drill) }
    }

    answer_right(edit drill)
  }

  screens + [drill]
}

// An end with this lesson that follows a teammate's, so that the coach has the most to say.
fn end_after_handover(lesson: Confusion) -> Drill {
  var drill = play_until_mistake(lesson, 0)
  while handover(drill) is none {
    slip(edit drill, lesson)
    drill.call(drill.score())
    slip(edit drill, :hung_at_points)
    finish_end(edit drill)
    drill.advance(drill.end_number())
  }

  drill
}

// The same, with the longest explanation of a call and then its answer.
fn too_many_after_handover() -> Drill {
  var drill = end_after_handover(:past_opponent)
  :scored(team, _) = drill.score() else panic("somebody scores")
  for points in [7, 8] { drill.call(:scored(team, points)) }
  expect advice_for(drill)?.text.contains("nearest stone count") == true
  drill
}

// The last of eight blank ends, when the board is at its tallest.
fn last_blank_end() -> Drill {
  var drill = game_with_blank_start()
  while drill.end_number() < 8 {
    drill.call(:blank)
    slip(edit drill, :misplaced_blank)
    finish_end(edit drill)
    drill.advance(drill.end_number())
  }

  drill
}

// The last end of a game in which she keeps making this mistake.
fn last_end_practicing(lesson: Confusion) -> Drill {
  var drill = play_until_mistake(lesson, 0)
  loop {
    slip(edit drill, lesson)
    finish_end(edit drill)
    drill.advance(drill.end_number())
    if drill.end_number() == 8 { return drill }
    hang_card(edit drill)
  }
}

// An end whose reading follows the hammer through a blank, which takes the most explaining.
fn hammer_through_blank() -> Drill {
  var drill = play_until_mistake(:lost_hammer, 0)
  for seed in 0..100 {
    slip(edit drill, :lost_hammer)
    finish_end(edit drill)
    drill.advance(seed)
    if drill.score() == :blank and drill.end_number() < 8 { return drill }
    hang_card(edit drill)
  }

  panic("no end was blank")
}

// The ends on which the coach has the most to say about this step.
fn wordiest_ends(step: Step) -> List<Drill> {
  lessons = Confusion.all.filter(one => one.step == step)
  match step {
    :count => lessons.map(end_after_handover) + [too_many_after_handover()]
    :hang => [Drill(), last_blank_end(), big_sixth_end(8)]
    :read => lessons.map(last_end_practicing) + [hammer_through_blank()]
  }
}

test "every screen can be played without scrolling, whatever mistakes she makes" {
  set_time_limit(5m)
  screen = each(small_screens)
  tab = open_on(screen)
  for drill in wordiest_ends(each(Step.all)).flat_map(screens_of_end) {
    save_game(tab, drill)
    expect headline(tab) == advice.headline(drill)
    expect_playable(tab, screen)
  }
}

// Each step of two ends that take the most room, as it is just before she gets it right.
fn fullest_screens() -> List<Drill> {
  var screens: List<Drill> = [too_many_after_handover()]
  for start in [too_many_after_handover(), last_end_practicing(:missed_last_card)] {
    all = screens_of_end(start)
    screens += Stage.all.filter_map(stage => all.last_where(drill => drill.stage == stage))
  }

  screens
}

test "any short window that's no smaller than a phone's can be played without scrolling" {
  set_time_limit(5m)
  (narrowest, widest, shortest, tallest) =
    each((375, 607, 553, 666), (608, 735, 553, 599), (667, 1920, 375, 599), (736, 1151, 600, 767))
  (tab, drills) = (open_on(upright), fullest_screens())
  for width in [narrowest, (narrowest + widest) / 2, widest] {
    for height in [shortest, (shortest + tallest) / 2, tallest] {
      tab.resize(width, height)
      for drill in drills {
        save_game(tab, drill)
        expect headline(tab) == advice.headline(drill)
        expect_playable(tab, Screen { width, height })
      }
    }
  }
}

test "on a small laptop, nothing but the list of skills needs scrolling" {
  set_time_limit(120s)
  tab = open_on(laptop)
  parts: List<Text> = ["header", ".board", "#house", ".coach", ".skills"]
  reload_with(tab, "damaged")
  expect cut_off(tab, laptop, parts + [".alert"]) == []
  for drill in wordiest_ends(each(Step.all)).flat_map(screens_of_end) {
    save_game(tab, drill)
    expect headline(tab) == advice.headline(drill) and cut_off(tab, laptop, parts) == []
  }
}

test "on a small laptop, the primer and the review need no scrolling" {
  drill = screens_of_end(last_end_practicing(:misread_gap)).last() else panic("it has screens")
  tab = open_on(laptop)
  save_game(tab, drill)
  tab.click(each("How it works", "Review the game"))
  frame = tab.bounding_box(css("dialog"))
  for part in tab.bounding_boxes(css("dialog :is(header, section, tr)")) {
    expect frame.y < part.y and part.y + part.height < frame.y + frame.height
    expect part.x + part.width < frame.x + frame.width
  }
}

test "the notice of an unreadable save leaves room for the first question" {
  screen = each(small_screens)
  tab = open_on(screen)
  reload_with(tab, "damaged")
  expect cut_off(tab, screen, [".alert"]) == []
  expect_playable(tab, screen)
}

test "if she has scrolled down, each move brings back all that she needs next" {
  screen = each(small_screens)
  tab = open_on(screen)
  for button in [
    "Red scores 3", "Red scores 3", "Red scores 2", "Yellow 10", "Red 2", "1", "2", "Next end",
  ] {
    tab.scroll_by(css(".coach h2"), 0.0, 60.0)
    expect becomes_true(5s, () => tab.bounding_box(css(".page")).y < -50.0)
    tab.click(button)
    expect_playable(tab, screen)
  }
}

test "a window with both pictures stays where she has put it, until there's a new house" {
  tablet = Screen { width: 736, height: 768 }
  tab = open_on(tablet)
  count_and_hang(tab)
  tab.scroll_by(css(".coach h2"), 0.0, 260.0)
  expect becomes_true(5s, () => tab.bounding_box(css(".page")).y == -260.0)
  tab.click("2")
  expect tab.bounding_box(css(".page")).y == -260.0 and cut_off(tab, tablet, ["#house"]) != []
  tab.click("Next end")

  // The browser scrolls by whole pixels.
  expect tab.bounding_box(css("#house")).y.round() == 0.0
}
