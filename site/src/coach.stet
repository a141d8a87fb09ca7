// The panel that asks each question and responds to the answer.
import icons { Icon }
import ./advice { Advice, advice_for, celebration, confirmation, giveaway, handover, headline }
import ./board { ends_per_game }
import ./call_pad { CallPad, ReadingPad }
import ./card_in_hand { CardInHand }
import ./close_up { CloseUp }
import ./drill { Drill }
import ./marks { house_marks }
import ./review
import ./review_dialog { ReviewDialog }
import ./session
import ./skills { SkillList }

pub view Coach(drill: Drill) {
  <section class="coach panel" aria-label="Coach" tabindex="-1" autofocus={drill.stage == :reading}>
    <Progress drill={drill}/>
    <Words drill={drill}/>
    match drill.stage {
      :counting => <CallPad
        tried={drill.current.wrong_calls.map(wrong => wrong.call)}
        chosen={session.chosen_team}
        on.call={session.call(value)}
      />
      :hanging => <CardInHand end={drill.end_number()} on.hang={session.hang(value)}/>
      :reading => if drill.question() is some(question) {
        <ReadingPad
          question={question}
          tried={drill.current.wrong_readings().map(wrong => wrong.answer)}
          chosen={session.chosen_team}
          typed={session.typed_total}
          on.answer={session.read(value)}
        />
      }
      :posted if drill.is_game_over() => <GameOver drill={drill}/>
      :posted => <NextButton label="Next end"/>
    }
  </section>
}

view Progress(drill: Drill) {
  <div class="progress eyebrow">
    <span id="end-number">"End {drill.end_number()} of {ends_per_game}"</span>
    <span class="step" class.now={drill.stage == :counting} class.done={drill.stage != :counting}>
      "Count"
    </span>
    <span class="step" class.now={drill.stage == :hanging} class.done={drill.stage.has_card_up()}>
      "Hang"
    </span>
    <span
      class="step"
      class.now={drill.stage == :reading}
      class.done={drill.stage == :posted and drill.current.reading is not none}
    >
      "Read"
    </span>
  </div>
}

view Words(drill: Drill) {
  <div class="words" aria-live="polite">
    <h2>{headline(drill)}</h2>
    if handover(drill) is some(text) { <p>{text}</p> }
    if confirmation(drill) is some(text) { <p class="confirmation">{text}</p> }
    if advice_for(drill) is some(note) {
      <AdviceNote advice={note} answer={giveaway(drill)}/>
    } else {
      <p class="muted">"No hints on this one. Take your time."</p>
    }
    if celebration(drill) is some(text) { <p class="celebration">{text}</p> }
    <div class="close-ups">
      for stone in house_marks(drill).close_ups key stone { <CloseUp stone={stone}/> }
    </div>
    if drill.stage == :posted {
      <div class="recap">
        <p class="eyebrow">"Skills in this end"</p>
        <SkillList learner={drill.learner} confusions={drill.current.confusions_met()}/>
      </div>
    }
  </div>
}

view GameOver(drill: Drill) {
  var is_reviewing = false

  <p class="summary">{review.summary(drill.posted)}</p>
  <div class="choices">
    <button class="next" on.click={@is_reviewing = true}>"Review the game"</button>
    <NextButton label="Play another game"/>
  </div>
  if @is_reviewing {
    <ReviewDialog drill={drill} on.close={@is_reviewing = false}/>
  }
}

view NextButton(label: Str) {
  fn go_on() {
    session.advance()

    // New stones have to be seen in a window of any size. show_question in app.stet scrolls after
    // every move, but only where one picture fits.
    Window.scroll_into_view("house")
  }

  <button class="primary next" autofocus on.click={go_on()}>
    {label}<Icon name={icons.arrow_right}/>
  </button>
}

view AdviceNote(advice: Advice, answer: Text?) {
  <div class="advice tone-{advice.tone.name}">
    <h3>
      match advice.tone {
        :hint => <Icon name={icons.lightbulb}/>
        :wrong => <Icon name={icons.rotate_ccw}/>
        :right => <Icon name={icons.check}/>
      }
      {advice.title}
    </h3>
    <p class="reason">{advice.text}</p>
    if answer is some(text) { <p class="giveaway">{text}</p> }
  </div>
}
