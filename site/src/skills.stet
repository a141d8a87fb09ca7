// How the player stands with each confusion, named by the skill that overcomes it.
import icons { Icon }
import ./confusion { Confusion, Step }
import ./learner { Learner, passes_to_clear }

pub view Skills(learner: Learner) {
  cleared = Confusion.all.count(confusion => learner.has_cleared(confusion))

  <aside class="skills panel" aria-label="Your skills">
    <h2 class.ready={cleared == Confusion.all.size}>
      if cleared == Confusion.all.size {
        <Icon name={icons.trophy}/>
        "Ready for league night"
      } else {
        "{cleared} of {Confusion.all.size} skills cleared"
      }
    </h2>
    for step in Step.all {
      <div class="group">
        <h3 class="eyebrow">
          match step {
            :count => "On the ice"
            :hang => "At the board"
            :read => "Reading the board"
          }
        </h3>
        <SkillList learner={learner} confusions={Confusion.all.filter(one => one.step == step)}/>
      </div>
    }
    <p>
      "It takes at least {passes_to_clear} right answers to clear a skill, and a slip starts it "
      "over. After a slip with the hammer, the last must follow a scored end and one blank. After "
      "one with the gap, it must be about a team's second or later card."
    </p>
  </aside>
}

pub view SkillList(learner: Learner, confusions: List<Confusion>) {
  <ul>
    for confusion in confusions {
      streak = learner.streak(confusion)
      <li
        class.practicing={learner.open.has(confusion)}
        class.cleared={learner.has_cleared(confusion)}
      >
        if learner.open.has(confusion) {
          <Icon name={icons.target}/>
        } else if learner.has_cleared(confusion) {
          <Icon name={icons.circle_check}/>
        } else {
          <Icon name={icons.circle_dashed}/>
        }
        <span class="skill">{confusion.skill}</span>
        <span class="pips" role="img" aria-label={standing(learner, confusion)}>
          for pass in 1..=passes_to_clear { <i class.lit={pass <= streak}></i> }
        </span>
      </li>
    }
  </ul>
}

fn standing(learner: Learner, confusion: Confusion) -> Text {
  passes = "{learner.streak(confusion)} of {passes_to_clear}"
  if learner.open.has(confusion) { "Practicing, {passes}" } else { passes }
}
