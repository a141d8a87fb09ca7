# Hang the Score

Hang the Score is a web page where a new curler practices keeping score before league night. She
counts the stones, posts the result on a club scoreboard, and reads that board back. The page works
out why each wrong answer was wrong, and builds the next questions around that mistake.

## Run it

You need Stet, and Node 22.15 or later. Run this in the project's folder, and then open
http://127.0.0.1:8080. The page needs no server of its own, and your browser keeps your progress.

    stet run --watch

## Play an end

A game here has eight **ends**. An end is one round, in which Red and Yellow each slide eight stones
toward a target of rings called the **house**. The team with the stone nearest the center scores,
and if no stone touches the house, the end is **blank**. The **hammer** is the last stone of an end.
It passes to the team that's scored on, and a blank leaves it where it was.

On a club board, the painted numbers are running totals and the cards are the ends. So if Red scores
2 in end 1, card 1 hangs on the hook at 2 in Red's row.

Every new player gets the same first end, so you can follow along:

1. **Count.** Choose 3 in Red's row of buttons. That's wrong, and the coach says that you counted
   past Yellow's nearest stone. Choose Red's 2.
2. **Hang.** Drag card 1 to the hook at 2 in Red's row of the board, or just choose that hook.
3. **Read.** You're asked for Red's total, so choose 2. The page says "The board reads Red 2,
   Yellow 0." and "That's it".
4. Choose "Next end". End 2 says "Practice: Stop at the opponent", and has a guide drawn on the
   house, because of your mistake.

After end 8 you can review the game, or play another. The keys work too:

- To give an end's score, press R or Y and then the points, or N if nobody scores. The other letter
  changes the team, and Escape takes it back.
- To hang a card, choose a hook with the arrows, wherever the focus is, and press Enter. Arrows with
  Alt, Ctrl or Meta are left to the browser.
- To give a total, type it and press Enter. A digit that can't extend the number starts a new one,
  and Escape, Backspace or Tab clears it.
- To say who has the hammer, press R or Y.

A chosen team or a typed total stays lit for as long as you like. An answer or a dialog clears it.

## The rules that it keeps

The page knows sixteen causes of mistakes, and names each by the **skill** that overcomes it. A
mistake **opens** its skill, and three **passes** clear it. The skill that a question is built to
test is its **lesson**, and a question about the board is a **reading**.

1. **Counting.** Only stones in or touching the rings, and nearer the center than every opposing
   stone, count.
2. **No picture is too close to judge.** Stones are 30 cm wide and drawn to scale. Opposing stones
   in the house differ by at least 20 cm in their distance from the center, and every stone either
   overlaps the rings or misses them by at least 6 cm.
3. **A wrong answer is explained and corrected before play continues.** All that the coach says and
   draws is true, on an end of any size. A second wrong answer to one question brings the answer.
   One that's repeated is explained again and becomes the latest mistake, but isn't a second.
4. **The board always carries the true total.** Cards for blank ends hang at its side, though clubs
   differ on this. An end never ties the game, since that would hide adding to the wrong total.
5. **Each end tests her latest open mistake,** across games too. The count, the hang and the reading
   each have a lesson. Mistakes have first call on them, then skills that haven't come up, and then
   the least practiced.
6. **Help fades.** After a mistake, one end has a guide drawn on it, one has a written reminder, and
   one has no help. A right first answer earns its lesson a pass, and making the mistake again
   starts it over. A mistake with another cause earns nothing, but doesn't start it over.
   - While "Follow the hammer" is open, its third pass must come from a question about an end that
     follows a scored end and then exactly one blank. While "Points are the gap" is, it must come
     from a team's second or later card. Other right answers leave two passes, and no help.
   - If either is her latest mistake and she makes no other, it clears within six of her ends.
7. **A question fits the window.** At 375x667, 375x553, 667x375 and 1093x513, the question, its
   picture, the coach's words and all that she answers or goes on with are always on the screen
   together. A reading's picture is the board. If she scrolls to the rest of the page, her next move
   brings her back. The rings are at least 200 pixels across, hooks and answers are at least 30 each
   way, and the board's rows are named R and Y. At 1366x768, only the skills may need scrolling.
8. **A reading has one right answer,** which follows from the cards alone. Nothing else on the page
   states it before her first answer, so a guide only rings cards and lights hooks, though the
   stones keep their numbers. She's told that her card is right until she gives a reading. The
   totals, the sum behind the card, the final score, the review and the next end wait for the right
   one. Reading never moves a card.
9. **In every second game, a teammate has hung three ends.** Somebody scores in each of a teammate's
   ends, and they earn no passes and stay out of her tally. Start over gives a first game, and a
   save from before there was reading counts as one.
   - In the other games, a teammate hangs the first end if an open skill needs a card on the board.
     "Hang at the total", "Add to their own total", "Find their last card" and both skills about an
     earlier end do. So does "Follow the hammer", if "Blanks go to the side" is about to make her
     first end blank.
10. **End 6 is a big end,** in which either team scores from 5 to 8, and nothing announces it. Every
    other end scores at most 4, a teammate's too.
    - Before it, each team keeps room on the board for a 5 in it and a point in every other end. So
      neither has more than 7 after three ends, or 9 after five.
    - Only her latest open mistake outranks the big end and its room, so "Blanks go to the side"
      makes end 6 blank. Other lessons wait, and so does a third pass. "One point, one hook" goes to
      a team that has points where that keeps both, and otherwise to a team with none.
    - In faultless games, about half of the big ends are a 5, and one in 25 is an 8, the rarest. An
      8 leaves no stone to spare, so its count tests only "Touching is in" or "One stone, one
      point". Once its reading is done, the coach adds "An eight-ender! Most curlers never see one."

### Which skill a mistake opens

An answer can't settle its own cause, so the page guesses. If several causes fit, it takes the first
in a fixed order, whatever the lesson is. Hanging a scored end at the side counts as the wrong row.

If she gives the right team more points than it has stones in the house, that opens "Close is still
out" when its near misses make up the difference. A near miss is under 30 cm off the rings.
Otherwise it opens "One stone, one point", and she's told how many stones the team has in the house,
and of any opposing stone that keeps some from counting.

A reading is one of three questions, and is skipped if none can be asked.

| Question | A wrong answer that's | Opens | Which is tested on |
|-|-|-|-|
| A team's total | the number on its last card | Read the painted number | a team whose last card's number isn't its total |
| | anything else | Find their last card | a team with two cards or more |
| Who scored in an earlier end, and how many | the right team with wrong points | Points are the gap | a scored end, and a team's first card only if there's no other |
| | anything else | The row says who scored | any earlier end |
| Who has the hammer in the coming end, or after end 8, in end 8 | the other team | Follow the hammer | an end before which somebody scored |

She isn't asked about the same earlier end twice running, even with other questions between, if
another would test the skill as well. A first card never tests the gap as well as a later one. The
hammer has only one wrong answer, so its explanation gives the right one.

## What's proved

These hold for every input, in calls that return. They're about the game's values, and not about
what the page draws or whether the coach's words are true.

- **Counting and margins.** A house's score is just the stones that rule 1 counts, and just those
  get numbers. Every house has the margins of rule 2.
- **Corrections.** Only the right answer moves play on, and an end can't be skipped. The coach
  explains the latest wrong answer until it's put right, and adds the answer from the second on.
- **Causes.** Every wrong answer gets a cause from its own question, and no right one does. A call's
  or a hook's cause fits the stones or the board. Extra points, the last card's number and the gap
  are blamed as described above. Which cause any other wrong answer gets is only tested.
- **Totals.** A team's total is the number of its stones that counted in the posted ends. A card is
  at its team's running total, and no later card or reading moves it. What's dealt fits the board
  and makes no new tie.
- **Readings.** Each answer is what the cards say, whoever began with the hammer, and an earlier end
  is never the one just hung.
- **Lessons.** If the planner finds a score that suits her latest open mistake, the next end has
  that lesson, or leaves a board that suits it as a reading. A reading's lesson is the latest open
  mistake that suits its board. The code is its own judge of what suits a lesson, so that it finds
  a score, and that the end would catch her mistake, are only tested.
- **Fading.** Passes are earned, held back and started over just as rule 6 says, and help goes from
  a guide to a reminder to none. Someone who passes the hammer on a blank, or gives the painted
  number as an end's points, never clears her mistake with that answer. That a guide draws
  something, that the help is the current lesson's, and the six ends, are only tested.
- **Teammates.** Games alternate between three of a teammate's ends and at most one, and those earn
  no passes.
- **Big ends.** No end but the sixth is dealt more than 4. The sixth is dealt 5 or more if a team
  has at most 8, and her latest open mistake is with the count or is "One point, one hook", or she
  has none. The coach names an eight-ender just when one is finished. The rest of rule 10 is only
  tested.

Working out the headline, the advice, the marks and the review's lines never panics, whatever save
was read. Start over runs only after a yes, though that proof rests on Stet's experimental model of
a page.

The proofs about what's dealt rest on a check of every deal, for its margins and its planned score.
That the generator always passes it is only tested. Every save is checked against the claims on its
types as it's read, and one that breaks any gives a new game, with a notice.

## What's only tested

The rest is tested, chiefly in these ways:

- **The planner** is tried with each mistake at every end and pair of totals that a game can reach,
  and over thousands of games by careless players and players with a fixed habit.
- **Each sentence of an explanation** is compared with facts that the test works out for itself. New
  wording fails until it's added to explain.tests, with what makes it true.
- **The picture** is read from screenshots at eight window sizes, and has to match the house's
  figures to within 1.5 cm. That the margins are wide enough for the eye is a judgment.
- **Rule 7** is checked in Chromium, on the screens where the coach says the most.
- **The page** is played through whole games by a player who knows only what's on the screen. Other
  tests cover the keys, dragging, reloads, damaged saves and the saves of older pages. They also
  check that a move in a tab that has fallen behind only brings that tab up to date.

## Limits

- Stet's pages are experimental. This one has been tried only in Chromium, and never on a real phone
  or with a screen reader.
- Luck may clear a skill. Someone who hangs every card in Yellow's row clears "Use the scorer's row"
  if Yellow scores three times running. Someone who counts the old total's hook as a point earns a
  pass on a team with no points.
- Counting a distant guard, a stone that's well short of the rings, opens "One stone, one point",
  whose ends may not catch that habit.
- Rule 7 needs at least 375x553 or 667x375, and holds in any such window under 600 pixels tall. A
  taller one that it doesn't name, such as 1024x768 or 1280x720, may need a little scrolling.
- With forced colors, a small window's two rows of answers look alike, and a reading's guide lights
  no hooks.
- R, Y and N do nothing with Shift, and R does nothing with a Russian layout.
- A game that an older page began may go without its big end. It keeps a sixth end that was already
  dealt. If a team already has 10 or more, a latest mistake of "Hang at the total" or "Add to their
  own total" may need a smaller end.
- A save that can't be read loses her skills too, as can happen after a rollback to an older page.
  "Erase my progress" leaves such a save and its notice until her next move.
- A save that's edited by hand is played from, even with overlapping stones or a false review.

## The code

    stet test              # runs the tests, some of them in Chromium
    stet test --scripts    # also checks the built page's pixels, with `chromium` from the PATH
    stet prove             # proves the claims
    stet release           # writes the site to site/dist

The code is in site/src, with each file's tests and styles beside it. Begin with drill.stet.

| Files | Job |
|-|-|
| score, house, sheet, board, reading | The rules of curling and of the board |
| drill, promises | The course of play, and what each move is proved to do |
| confusion, learner, third_pass | The causes of mistakes, and clearing them |
| end, plan, layout, quiz, choices | Building each end: its score, its stones and its reading |
| explain, advice, marks, arrow, review, keys | What to say and draw, and what the keys do |
| session | The saved state |
| window_size | The layouts, and the windows that get each |
| app and the rest | The views |
| samples, games, saves, player | The tests' helpers |

The script that reads pixels is in test/. It's JavaScript because Stet's page tests can read pixels
only from a canvas.

The page uses Stet's look, icons, dialog, shortcuts and data_table. It leaves extra/sortable, which
reorders lists, since here one card goes to a fixed hook that may refuse it. It leaves
extra/zoomable, since a house is meant to be judged as it stands, and toasts and tooltips, since an
explanation has to stay until the answer is put right.
