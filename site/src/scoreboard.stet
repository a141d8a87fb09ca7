// The club scoreboard, with a button for each hook.
import ./board { Board, Hook, last_number }
import ./card { Card }
import ./keys { hook_after_key }
import ./marks { ReadingMarks }
import ./score { Team }

// The board is drawn in two halves, so that a phone can put one below the other.
const half = last_number / 2

// What every hook needs to know in order to draw itself.
pub data Display { board: Board, marks: Map<Hook, Text>, guide: ReadingMarks, is_open: Bool }

pub view Scoreboard(display: Display, on.hang: Hook) {
  <section
    class="board"
    class.open={display.is_open}
    aria-label="Scoreboard"
    tabindex="-1"
    autofocus={display.is_open}
  >
    <RowNames class="full" red="Red" yellow="Yellow"/>
    for first in [1, half + 1] {
      <RowNames class="initials" red="R" yellow="Y"/>
      <div class="half">
        <Band display={display} team={:red} first={first} on.hang={on.hang(value)}/>
        <div class="numbers" aria-hidden="true">
          for number in first..first + half { <span>"{number}"</span> }
        </div>
        <Band display={display} team={:yellow} first={first} on.hang={on.hang(value)}/>
      </div>
    }
    <div class="rail"><HookButton display={display} hook={:blank} on.hang={on.hang(:blank)}/></div>
  </section>
}

view RowNames(red: Str, yellow: Str, ...div) {
  <div class="names" aria-hidden="true" ...>
    <span class="band team-red">{red}</span>
    <span class="numbers"></span>
    <span class="band team-yellow">{yellow}</span>
  </div>
}

view Band(display: Display, team: Team, first: Int, on.hang: Hook) {
  <div class="band team-{team.name}">
    for number in first..first + half {
      hook = Hook.at(team, number)
      <HookButton display={display} hook={hook} on.hang={on.hang(hook)}/>
    }
  </div>
}

view HookButton(display: Display, hook: Hook, on.hang) {
  cards = display.board.cards_on(hook)

  <button
    id="hook-{slug(hook)}"
    class="plain hook"
    class.lit={display.guide.hooks.has(hook)}
    aria-label={describe(hook, cards, display.guide.cards)}
    disabled={not display.is_open}
    tabindex={if hook is :blank | :at(_, 1) { 0 } else { -1 }}
    on.keydown={move_focus(hook, event)}
    on.click={on.hang()}
  >
    if hook == :blank { <span class="rail-name">"Blank ends"</span> }
    for end in cards {
      <Card end={end} is_ringed={display.guide.cards.has(end)}/>
    }
    if display.marks.get(hook) is some(mark) { <span class="hook-mark">{mark}</span> }
  </button>
}

// Tab stops once in each row, and the arrows go on from there. With Alt, Ctrl or Meta, they're the
// browser's.
pub fn move_focus(from: Hook?, event: KeyEvent) {
  if event.alt or event.ctrl or event.meta { return }
  hook = hook_after_key(from, event.key) else return
  event.prevent_default()
  event.stop_propagation()
  Window.focus("hook-{slug(hook)}")
}

pub fn slug(hook: Hook) -> Text {
  match hook {
    :blank => "blank"
    :at(team, number) => "{team.name}-{number}"
  }
}

fn describe(hook: Hook, cards: [Int], ringed: [Int]) -> Text {
  var words: Text = match hook {
    :blank => "Blank ends"
    :at(team, number) => "{team.label} {number}"
  }

  for end in cards {
    words.add(if ringed.has(end) { ", has marked card {end}" } else { ", has card {end}" })
  }

  words
}
