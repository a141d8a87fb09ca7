// The panel that asks each question and responds to the answer.
import icons { Icon }
import ./board { ends_per_game }
import ./call_pad { CallPad }
import ./card { Card }
import ./drill { Drill }
import ./session

pub view Coach(drill: Drill) {
  <section class="coach panel" aria-label="Coach">
    <div class="progress eyebrow">
      <span id="end-number">"End {drill.end_number()} of {ends_per_game}"</span>
      <span class="step" class.now={drill.stage == :counting}>"Count"</span>
      <span class="step" class.now={drill.stage == :hanging}>"Hang"</span>
    </div>
    <div class="words" aria-live="polite">
      <h2>{headline(drill)}</h2>
    </div>
    match drill.stage {
      :counting => <CallPad
        tried={drill.current.wrong_calls.map(wrong => wrong.call)}
        on.call={session.call(value)}
      />
      :hanging => <Card end={drill.end_number()}/>
      :posted => <button class="primary next" autofocus on.click={session.advance()}>
        if drill.is_game_over() { "Play another game" } else { "Next end" }
        <Icon name={icons.arrow_right}/>
      </button>
    }
  </section>
}

fn headline(drill: Drill) -> Text {
  totals = "Red {drill.board.total(:red)}, Yellow {drill.board.total(:yellow)}"
  match drill.stage {
    :counting => "Who scores, and how many?"
    :hanging => "{drill.score().label()}. Where does card {drill.end_number()} hang?"
    :posted if drill.is_game_over() => "Final score: {totals}."
    :posted => "The board reads {totals}."
  }
}
