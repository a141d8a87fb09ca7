// The buttons with which the player says who scored and how many.
import ./score { Score, Team, stones_per_team }

pub view CallPad(tried: List<Score>, chosen: Team?, on.call: Score) {
  <div class="pad">
    for team in Team.all {
      <div
        class="calls team-{team.name}"
        class.chosen={chosen == team}
        role="group"
        aria-label={team.label}
      >
        <span class="name" aria-hidden="true">{team.label}</span>
        for points in 1..=stones_per_team {
          call = Score.scored(team, points)
          <button
            class="plain points"
            class.tried={tried.has(call)}
            aria-label={call.label()}
            on.click={on.call(call)}
          >
            "{points}"
          </button>
        }
      </div>
    }
    <button class="blank" class.tried={tried.has(:blank)} on.click={on.call(:blank)}>
      "Nobody scores"
    </button>
    <p class="sr-only" role="status">
      if chosen is some(team) { "{team.label} is chosen. Press its points." }
    </p>
  </div>
}
