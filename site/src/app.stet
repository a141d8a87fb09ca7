import icons { Icon }
import widgets/dialog
import widgets/shortcuts { Command }
import ./coach { Coach }
import ./house_picture { HousePicture }
import ./keys { Key, counting_commands, reading_commands }
import ./marks { hook_marks, house_marks, reading_marks }
import ./primer { Primer }
import ./scoreboard { Display, Scoreboard, move_focus }
import ./session
import ./skills { Skills }
import ./window_size { WindowSize }

// No handler starts the drill over unless she has just agreed to that.
claim before session.start_over() { dialog.confirm returned true }

var shows_primer = false
var listener = shortcuts.Listener()

live display = Display {
  board: session.drill.board,
  marks: hook_marks(session.drill),
  guide: reading_marks(session.drill),
  is_open: session.drill.stage == :hanging,
}

// The whole page listens, so that the keys work wherever a dialog or a click has left the focus.
fn play_by_key(event: KeyEvent) {
  match session.drill.stage {
    :counting => run_command(event, counting_commands(session.chosen_team))
    :hanging => move_focus(none, event)
    :reading => read_by_key(event)
    :posted => return
  }
}

fn read_by_key(event: KeyEvent) {
  // Once she tabs to a button, Enter is that button's.
  if event.key == "Tab" { session.type_total(none) }
  question = session.drill.question() else return
  run_command(event, reading_commands(question, session.chosen_team, session.typed_total))
}

fn run_command(event: KeyEvent, commands: [Command<Key>]) {
  key = @listener.press(event, commands) else return
  match key {
    :choose(team) => session.choose(team)
    :call(call) => session.call(call)
    :type_total(total) => session.type_total(total)
    :read(answer) => session.read(answer)
  }
}

fn open_primer() {
  session.forget_keys()
  @shows_primer = true
}

action offer_fresh_start() {
  skip if running

  session.forget_keys()
  is_sure = await dialog.confirm(
    "Start over?",
    detail: "This empties the board and forgets every skill that you've cleared.",
    accept: "Erase my progress",
    decline: "Keep playing",
    is_destructive: true,
  )
  if is_sure { session.start_over() }
}

// Where only one picture fits, she may have scrolled to a close-up or her skills, so every move
// takes her back to the picture that she's asked about. A larger window stays where she has put it,
// until NextButton in coach.stet scrolls to a new house.
task show_question {
  restart on session.drill, session.moves_made

  if not Window.matches_media(WindowSize.one_picture.query()) { return }
  Window.scroll_into_view(
    if session.drill.stage == :counting { "house-area" } else { "board-area" }
  )
}

view Page() {
  <div class="page dark" on.keydown={play_by_key(event)}>
    <header>
      <h1><img src="/stone.svg" alt=""/>"Hang the Score"</h1>
      <button class="ghost" on.click={open_primer()}>
        <Icon name={icons.book_open}/><span class="label">"How it works"</span>
      </button>
      <button class="ghost" on.click={offer_fresh_start()}>
        <Icon name={icons.rotate_ccw}/><span class="label">"Start over"</span>
      </button>
    </header>
    if session.is_save_unreadable {
      <p class="alert warning" role="alert">
        "Your saved progress couldn't be read, so this is a new game."
      </p>
    }
    <main class.at-board={session.drill.stage != :counting}>
      <div id="house-area">
        <HousePicture house={session.drill.current.house} marks={house_marks(session.drill)}/>
      </div>
      <div class="coach-area"><Coach drill={session.drill}/></div>
      <div id="board-area">
        <Scoreboard display={@display} on.hang={session.hang(value)}/>
      </div>
      <div class="skills-area"><Skills learner={session.drill.learner}/></div>
    </main>
    if @shows_primer { <Primer on.close={@shows_primer = false}/> }
    <dialog.ConfirmDialog/>
  </div>
}
