// The buttons with which the player answers.
import ./board { last_number }
import ./reading { Answer, Question, Total }
import ./score { Score, Team, stones_per_team }

pub view CallPad(tried: List<Score>, chosen: Team?, on.call: Score) {
  <div class="pad">
    for team in Team.all {
      <div
        class="calls team-{team.name}"
        class.chosen={chosen == team}
        role="group"
        aria-label={team.label}
      >
        <span class="name" aria-hidden="true">{team.label}</span>
        for points in 1..=stones_per_team {
          call = Score.scored(team, points)
          <button
            class="plain points"
            class.tried={tried.has(call)}
            aria-label={call.label()}
            on.click={on.call(call)}
          >
            "{points}"
          </button>
        }
      </div>
    }
    <button class="blank" class.tried={tried.has(:blank)} on.click={on.call(:blank)}>
      "Nobody scores"
    </button>
    <p class="sr-only" role="status">
      if chosen is some(team) { "{team.label} is chosen. Press its points." }
    </p>
  </div>
}

pub view ReadingPad(
  question: Question,
  tried: List<Answer>,
  chosen: Team?,
  typed: Total?,
  on.answer: Answer,
) {
  match question {
    :total(team) => <TotalPad team={team} tried={tried} typed={typed} on.answer={on.answer(value)}/>
    :past_end(_) => <CallPad
      tried={tried.filter_map(answer => if answer is :score(call) { call } else { none })}
      chosen={chosen}
      on.call={on.answer(:score(value))}
    />
    :hammer(_) => <HammerPad tried={tried} on.answer={on.answer(value)}/>
  }
}

view TotalPad(team: Team, tried: List<Answer>, typed: Total?, on.answer: Answer) {
  <div class="pad">
    <div class="totals team-{team.name}" role="group" aria-label="{team.label}'s total">
      for total in 0..=last_number {
        <button
          class="plain total"
          class.typed={typed == total}
          class.tried={tried.has(:total(total))}
          on.click={on.answer(:total(total))}
        >
          "{total}"
        </button>
      }
    </div>
    <p class="sr-only" role="status">
      if typed is some(total) { "{total} is typed. Press Enter to give it." }
    </p>
  </div>
}

view HammerPad(tried: List<Answer>, on.answer: Answer) {
  <div class="pad teams">
    for team in Team.all {
      <button
        class="plain team-{team.name}"
        class.tried={tried.has(:hammer(team))}
        on.click={on.answer(:hammer(team))}
      >
        {team.label}
      </button>
    }
  </div>
}
