// The rules in brief, with a worked example of each.
import widgets/dialog
import widgets/shortcuts { KeyCaps }
import ./card { Card }
import ./end { End }
import ./house_picture { Thumbnail }
import ./score { Team }

pub view Primer(on.close) {
  <dialog.Dialog class="roomy" aria-label="How it works" on.close={on.close()}>
    <header>
      <h2>"How it works"</h2>
      <button on.click={on.close()}>"Close"</button>
    </header>
    <div class="topics">
      <Counting/>
      <Hanging/>
      <Reading/>
      <Hammer/>
      <Practicing/>
      <Keys/>
    </div>
  </dialog.Dialog>
}

view Counting() {
  <section>
    <h3>"Count the end"</h3>
    <div class="example"><Thumbnail house={End.opening().house}/></div>
    <p>
      "The rings are called the house. A stone scores a point if it's in or touching them, and "
      "nearer the center than every opposing stone. Here Red scores 2. If nothing touches the "
      "rings, the end is blank."
    </p>
  </section>
}

view Hanging() {
  <section>
    <h3>"Hang the card"</h3>
    <div class="example little-board" aria-hidden="true">
      <ExampleRow team={:red} cards={[none, 1, none, none, 3]}/>
      for number in 1..=5 { <b>"{number}"</b> }
      <ExampleRow team={:yellow} cards={[2, none, none, none, none]}/>
    </div>
    <p>
      "The painted numbers are totals, and the cards are ends. Here Red took 2 in the first end, "
      "Yellow 1 in the second, and Red 3 more in the third. So card 3 hangs at 5, and Red leads "
      "5 to 1."
    </p>
  </section>
}

view ExampleRow(team: Team, cards: List<Int?>) {
  for index, card in cards key index {
    <span class="team-{team.name}">
      if card is some(end) { <Card end={end}/> }
    </span>
  }
}

view Reading() {
  <section>
    <h3>"Read the board"</h3>
    <p>
      "A team's total is the painted number where its last card hangs. To read an earlier end, find "
      "its card. The row says who scored, and the points are the gap from that team's card before "
      "it, or from the start. A card at the side is a blank end."
    </p>
  </section>
}

view Hammer() {
  <section>
    <h3>"Follow the hammer"</h3>
    <p>
      "The hammer is the last stone of an end. It passes to the team that's scored on, and a blank "
      "leaves it where it was. So find the latest card in either row, and the other team has the "
      "hammer for the end after it."
    </p>
  </section>
}

view Practicing() {
  <section>
    <h3>"Learn from a slip"</h3>
    <p>
      "A wrong answer is explained, and you put it right. The next ends test the same thing: "
      "first with a guide drawn for you, then with a reminder, and then with no help. A right "
      "answer to each clears the skill. But for the hammer, the last must follow a scored end and "
      "one blank, and for the gap, it must be about a team's second or later card."
    </p>
  </section>
}

view Keys() {
  <section>
    <h3>"Use the keys"</h3>
    <p>
      "To call an end, press " <KeyCaps keys="r"/> " or " <KeyCaps keys="y"/>
      " and then the points, or " <KeyCaps keys="n"/> " if nobody scores. "
      <KeyCaps keys="escape"/> " takes back the team. On the board, the arrows choose a hook and "
      <KeyCaps keys="enter"/> " hangs the card."
    </p>
    <p>
      "To give a total, type it and press "
      <KeyCaps keys="enter"/>
      ". An earlier end takes the same "
      "keys as a call, and "
      <KeyCaps keys="r"/>
      " or "
      <KeyCaps keys="y"/>
      " says who has the hammer."
    </p>
  </section>
}
