# Hang the Score

A drill that teaches new curlers to count an end, post it on a club scoreboard and read that board,
where the painted numbers are running totals and the cards are the ends.

Look at the stones, and choose who scored and how many. Then drag the end's card to its hook, or
just choose the hook. Then answer one question about the board. A wrong answer is read for one of
sixteen causes and explained, and you put it right before play goes on. The next ends are built to
test that cause. A game has eight ends, of which the sixth is a big one, and closes with a review.
Your browser keeps your progress.

With the keys, press R or Y and then the points, or N if nobody scores. The team's buttons are lit
while it waits, for as long as you like. The other letter changes the team, and Escape, any call or
opening a dialog clears it. While there's a card to hang, the arrows choose a hook, wherever the
focus is, and Enter hangs it. Arrows with Alt, Ctrl or Meta are left to the browser.

To give a total, type its digits and press Enter, so 1 and Enter is 1, and 1, 2 and Enter is 12. The
number is lit while it waits, for as long as you like. A digit that can't extend it starts a new
one, and Escape, Backspace, Tab, any answer or opening a dialog clears it. An earlier end takes the
count's keys, and R or Y alone says who has the hammer.

It's a web page with no server, written in Stet. Stet's pages are experimental, and this one has
been tried only in Chromium.

    stet run --watch       # serves the page, and needs Node 22.15 or later
    stet test              # runs the tests, some of them in Chromium
    stet test --scripts    # also checks the built page's pixels, with `chromium` from the PATH
    stet prove             # proves the claims
    stet release           # writes the site to site/dist

## The rules that it keeps

1. Only stones in or touching the rings, and nearer the center than every opposing stone, count.
2. No picture is too close to judge. Stones are 30 cm wide and drawn to scale. Opposing stones in
   the house differ by at least 20 cm in their distance from the center, and every stone either
   overlaps the rings or misses them by at least 6 cm.
3. A wrong answer is explained and corrected before play continues.
4. The board always carries the true total.
5. Each end tests the latest mistake that hasn't been cleared, from any of the three steps, and
   across games too.
6. Help fades. After a mistake, one end has a guide drawn on it, one has a written reminder, and
   one has no help. Three right first answers clear a confusion, and showing it again starts it
   over. A mistake with some other cause earns nothing, but doesn't start it over. While "Follow
   the hammer" is open, its third pass must come from a question about an end that follows a scored
   end and then exactly one blank. While "Points are the gap" is, it must come from a team's second
   or later card. Other right answers leave the skill at two passes, with no help. If either is her
   latest mistake and she makes no other, it clears within six of her ends, and that never costs
   the big end.
7. On a phone, at 375x667, 375x553 or 667x375, and on a small laptop at 1093x513, the picture that
   she's asked about, the question, the coach's words and all that she answers or goes on with are
   on the screen together, from the first screen on. The header, the skills, the other picture and
   the close-ups may lie off it, and if she scrolls to them, her next move brings her back. The
   rings are at least 200 pixels across, hooks and answers are at least 30 each way, and the board's
   rows are named R and Y. A reading's picture is the board. At 1366x768, only the list of skills
   may need scrolling.
8. Every reading has one right answer, which follows from the cards alone, and nothing else on the
   page states it before her first answer. Until she gives a reading, she's told that her card is
   right, and a wrong one drops that line. The totals, the sum behind the card, the final score, the
   review and the next end wait for her right reading. Reading never moves a card.
9. In every second game, a teammate has hung three ends. In the others, a teammate hangs the first
   if an open mistake needs it. A teammate's ends earn no passes and stay out of her tally. Start
   over gives a first game, and a save from before there was reading counts as one.
10. End 6 is a big end, in which one team scores from 5 to 8, unless her latest open mistake is
    "Blanks go to the side". That doesn't wait, so end 6 is then blank. Every other end scores at
    most 4, a teammate's too, so no game has more than one end above 4. Either team can get it, a 5
    is the commonest and an 8 the rarest, and nothing announces it. Once an end of 8 is finished,
    reading and all, the coach adds "An eight-ender! Most curlers never see one." A saved game keeps
    its stones, so one whose sixth end was already dealt goes without.
11. All that the coach says and draws about a big end is true, as on any other.

A reading is one of three questions, and is skipped if none can be asked. The opening end asks for
Red's total.

| Question | A wrong answer that's | Opens | Which is tested on |
|-|-|-|-|
| A team's total | the number on its last card | Read the painted number | a team whose last card's number isn't its total |
| | anything else | Find their last card | a team with two cards or more |
| Who scored in an earlier end, and how many | the right team with wrong points | Points are the gap | a scored end, and a team's first card only if there's no other |
| | anything else | The row says who scored | any earlier end |
| Who has the hammer in the coming end, or after end 8, in end 8 | the other team | Follow the hammer | an end before which somebody scored |

The hammer passes to the team that's scored on, and a blank leaves it where it was.

Where the brief was silent, these were decided:

- Each end has a lesson for each step. Mistakes have first call on them, then skills that haven't
  come up, and then the least practiced.
- If an answer fits several causes, it's put down to the first in a fixed order. That's a guess, and
  the end's lesson plays no part in it.
- If she names the right team, with more points than it has stones in or touching the rings, the
  cause is "Close is still out" when that team's near misses are enough to make up the difference,
  and otherwise "One stone, one point". A near miss is off the rings by less than a stone's width,
  30 cm. That's a guess too, since a call can't settle its cause. The second is explained by how
  many stones the team has in the house and, if an opposing stone keeps some from counting, by that
  too.
- A second wrong answer to one question brings the answer. One that's repeated is explained again
  and becomes the latest mistake, but doesn't count as a second.
- Cards for blank ends hang at the side of the board. Clubs differ on this. Hanging a scored end
  there counts as using the wrong row, so that it's practiced on scored ends.
- An end never ties the game, since a tie would hide adding to the wrong total.
- Before end 6, each team keeps room on the board for a 5 in it and a point in every other end. So
  neither has more than 7 after three ends, or 9 after five. Otherwise a team could run so far ahead
  that no big end could test "Hang at the total" or "Add to their own total".
- A lesson that's in the way of the big end, or of the room for it, waits unless it's her latest
  open mistake. "One point, one hook" goes to a team that has points wherever that keeps both, and
  otherwise to a team with none.
- An 8 leaves no stone to spare, so its count tests only "Touching is in" or "One stone, one point".
  In faultless games, about half of the big ends are a 5, and one in 25 is an 8.
- A first end can't test "Hang at the total", "Add to their own total", "Find their last card" or
  either skill about an earlier end, so those need a teammate's end. So does "Follow the hammer"
  if "Blanks go to the side" is about to make her first end blank. Otherwise seven blank ends could
  leave it as her latest mistake in end 8, with no hammer to ask about.
- Somebody scores in each of a teammate's ends, so three of them always have a gap to read.
- She isn't asked about the same earlier end twice running, even with other questions between, if
  another would test the skill. A team's first card doesn't count as another for "Points are the
  gap", so a board with just one later card has that one asked about again.
- The hammer has only one wrong answer, so its explanation gives the right one.
- A reading's guide rings cards and lights hooks, and writes no number. The stones of the end that
  she has just hung keep their numbers.

## Limits

- **Luck may clear a skill.** Someone who hangs every card in Yellow's row clears "Use the scorer's
  row" if Yellow scores three times running. Her next slip opens it again. Someone who counts the
  old total's hook as a point is right on a team with no points, and earns a pass there.
- **A game that an older page began may go without its big end.** If a team already has 10 or more,
  there may be no big end that tests "Hang at the total" or "Add to their own total". When that's
  her latest open mistake, rule 5 wins, and end 6 scores at most 4.
- **Smaller windows may scroll.** Rule 7 needs at least 375x553 or 667x375, so 320x568 is too small.
  It holds in any window that's large enough and under 600 pixels tall. A taller one that it doesn't
  name may need a little scrolling when the coach has a lot to say, as 1024x768 and 1280x720 do.
- **A save that can't be read loses her skills too,** and she's told. A rollback does that to anyone
  who has been asked to read the board, or whose current end has a mistake that the older page
  couldn't have put down to the same cause.
- **A save that's edited by hand** is played from, even with overlapping stones or a false review.

## What's proved

These hold for every input, in calls that return. They're about the game's values. What the page
draws, which answer a button or a key gives, and whether the coach's words are true, are only
tested. Rules about what's dealt rest on each deal's being checked as it runs, as described below.

1. **Counting.** A house's score is just the stones that rule 1 counts, and an end is blank only
   when no stone touches the rings (house.stet). Just those stones get numbers (marks.stet).
2. **Margins.** Every house has the margins of rule 2. One that has them, with at most eight stones
   a side, is never refused (house.stet).
3. **Corrections.** The right call, hook and reading move play on, no other answer does, and an
   end can't be skipped (drill.stet). The coach explains the latest wrong answer until it's put
   right, and adds a line with the answer from the second on (advice.stet).
4. **Causes.** Every wrong answer gets a cause from its own step, and no right one does. A call's or
   a hook's cause fits the stones or the board. More points than the scorer has in the house are
   "Close is still out" if its near misses make up the difference, and otherwise "One stone, one
   point". A reading is blamed on the last card's number, or on the gap, just when the table above
   says so (confusion.stet). Which cause any other wrong answer gets is only tested.
5. **Totals.** A team's total is the number of its stones that counted in the posted ends, up to and
   including the one just hung (drill.stet). A card is at its team's running total and on no other
   hook, and posting it moves no earlier card (board.stet). What's dealt fits the board and makes no
   new tie, in a teammate's ends too (end.stet).
6. **Lessons.** If the planner finds a score that suits her latest open mistake, the next end has
   that lesson for its count or its hang, or leaves a board that suits it as a reading. A reading's
   lesson is the latest open mistake that suits its board, and the reading is skipped only if no
   skill does (drill.stet, quiz.stet). The code is its own judge of what suits a lesson, so it isn't
   proved that the end would catch her mistake, and some ends don't. A team's first card can stand
   as a test of "Points are the gap" for two of its passes. That the planner finds a score, and
   which earlier end is asked about, are only tested.
7. **Fading.** A right first answer earns one pass in its own question's lesson, but for the two
   third passes that rule 6 holds back, and nothing else earns one. An open mistake with the hammer
   is never cleared by the answer of someone who passes it on a blank, nor one with the gap by the
   card's painted number. A wrong answer starts just its own cause over, even if she has given it
   before (drill.stet). Help goes from the guide to a reminder to none, and the third pass clears
   (learner.stet). The coach repeats the rule while help is due, and draws nothing before a first
   answer once the guide has faded (advice.stet, marks.stet). That a guide does draw something, that
   the help is the current lesson's, and that a question which can clear her mistake comes within
   six ends, are only tested.
8. **Readings.** A total is the painted number at the team's last card. An earlier end is never the
   one just hung, and its answer is its card's row and the gap from that team's total till then. The
   hammer is where passing it end by end leaves it, whoever began with it (reading.stet). Reading
   moves no card (drill.stet). That nothing on the page gives the answer away is only tested.
9. **Taking over.** Games alternate between three of a teammate's ends and at most one, and those
   earn no passes (drill.stet). Which games get the one, and her tally, are only tested.
10. **Big ends.** No end but the sixth is dealt more than 4. The sixth is dealt 5 or more if two
    things are so: a team has at most 8, and her latest open mistake is with the count or is "One
    point, one hook", or she has none (drill.stet). The coach names an eight-ender just when an end
    of 8 is finished, and never confirms her card or her reading beside a wrong answer
    (advice.stet). That end 6 is big after other mistakes, that room is kept for it, and how often
    each size comes up, are only tested.

Working out the headline, the advice, the marks and the review's lines never panics, whatever save
was read. Start over runs only after a yes, though that proof rests on Stet's experimental model of
a page (app.stet).

## What's checked as it runs

- **Every deal** is checked for the margins of rule 2, and for its planned score. It's proved that
  nothing gets past those checks. That the generator always passes them is only tested.
- **Every save** is checked against the claims on House, Board, Learner and Drill as it's read, and
  one that breaks any gives a new game, with a notice that says so. It's proved that play keeps
  those claims. They don't cover where a stone lies around the center, or the mistakes on ends that
  are posted, so a save that's edited by hand can still overlap its stones or falsify its review.
- **Every move** is made only if the saved game is the one that the tab shows. Otherwise it just
  brings the tab up to date. That's tested, and not proved.

## What's only tested

- Rule 5, for each confusion at every end and pair of totals that a game can reach, and over
  generated games with random mistakes at all three steps.
- Rule 6's six ends, after slips with the hammer and the gap in 150 careless players' games, and
  that 300 players with each habit never clear its skill once they've slipped.
- Rule 10, for each latest mistake at every pair of totals that five ends can reach, with or without
  room kept for the big end, over 2,000 faultless games, 1,000 with a slip along the hooks and 1,000
  with random mistakes, and for three saves from older pages.
- That the end after a mistake at the board catches the habit behind it, for seven habits, wherever
  a blank end or a score of 2 or more could. For counting along the hooks, that's just where it
  keeps the big end.
- That a guide's arrows point to their stones, hide no other stone or gap, and stay in the picture.
  Where there's no room, an arrow goes where it hides the least. Big ends of each size are checked
  for that too, and for where their shade begins and their numbers lie.
- That a layout has the planned score, catches a player who has its confusion, and has no stones
  that overlap, lie out of play or fall outside the picture.
- **The words.** Each sentence of an explanation is compared with facts that the test works out for
  itself, for every wrong call in 729 small houses and 340 big ones, every wrong hook in 384
  positions and every wrong reading of generated games. A number that isn't the score has to come
  with what limits it, in any explanation of a call. A sentence that it doesn't know fails, so new
  wording has to be added to explain.tests with what makes it true.
- **The picture.** test/picture.mjs takes screenshots of the built site at eight window sizes. For
  two houses with the least margins, it compares the rings, the ice, and each stone's place, size
  and color with the house's figures, to within 1.5 cm. It also looks at the arrows, the shade, the
  close-ups, a card, a reading's marks, the chosen team, a typed total, and the teams' colors on the
  buttons and the board, and checks which arrow keys the browser gets.
- **Small windows.** small_windows.tests checks rule 7 in Chromium at its four sizes, for each kind of
  explanation with its given answer, after a teammate's end, on an eight-ender, at the end of a
  game, under the notice of a lost save, and after she has scrolled. It also checks those screens,
  the primer and the review at 1366x768, and the fullest screens in 36 short windows.
- **The rest of the page.** Page tests count the stones from the markup, play whole games, and read
  back the cards, totals, given answers, guides, skills and review. They also cover the hooks' places
  by their numbers, dragging, the keys, double clicks, reloads, two tabs, damaged saves and narrow
  screens.

That the margins are wide enough for the eye is a judgment, made from screenshots.

## The code

It's all in site/src, with each file's tests and styles beside it. The script that reads pixels is
in test/, and is JavaScript because Stet's page tests can read pixels only from a canvas.

| Files | Job |
|-|-|
| score, house, sheet, board, reading | The rules of curling and of the board |
| confusion, learner | The causes of mistakes, and fading the help |
| plan, layout, quiz, end, drill | Building each end, and the course of play |
| explain, advice, marks, arrow, review, keys | What to say and draw, and what the keys do |
| session | The saved state |
| app and the rest | The views |

The page uses Stet's look, icons, dialog, shortcuts and data_table. It leaves extra/sortable, which
reorders lists, since here one card goes to a fixed hook that may refuse it. It leaves
extra/zoomable, since a house is meant to be judged as it stands, and toasts and tooltips, since an
explanation has to stay until the answer is put right.
