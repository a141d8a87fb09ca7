# Hang the Score

A drill that teaches new curlers to count an end and post it on a club scoreboard, where the
painted numbers are running totals and the cards are the ends.

Look at the stones, and choose who scored and how many. Then drag the end's card to its hook, or
just choose the hook. A wrong answer is read for one of eleven causes and explained, and you put it
right before play goes on. The next ends are built to test that cause. A game has eight ends and
closes with a review, and your browser keeps your progress. With the keys, press R or Y and then
the points, or N if nobody scores, and use the arrows and Enter on the board.

It's a web page with no server, written in Stet. Stet's pages are experimental, and this one has
been tried only in Chromium.

    stet run --watch    # serves the page, and needs Node 22.15 or later
    stet test           # runs the tests, some of them in Chromium
    stet prove          # proves the claims
    stet release        # writes the site to site/dist

## The rules that it keeps

1. Only stones in or touching the rings, and nearer the center than every opposing stone, count.
2. No picture is too close to judge. Stones are 30 cm wide and drawn to scale. Opposing stones in
   the house differ by at least 20 cm in their distance from the center, and every stone either
   overlaps the rings or misses them by at least 6 cm.
3. A wrong answer is explained and corrected before play continues.
4. The board always carries the true total.
5. Each end tests the latest mistake that hasn't been cleared.
6. Help fades. After a mistake, one end has a guide drawn on it, one has a written reminder, and
   one has no help. Three right first answers clear a confusion, and showing it again starts it
   over. A mistake with some other cause earns nothing, but doesn't start it over.

Where the brief was silent, these were decided:

- Each end has a lesson for the count and one for the board. Mistakes have first call on them, then
  skills that haven't come up, and then the least practiced.
- If an answer fits several causes, it's put down to the first in a fixed order. That's a guess.
- A second wrong answer to one question brings the answer. Repeating a wrong answer does nothing.
- Cards for blank ends hang at the side of the board. Clubs differ on this.
- An end scores at most 4, and never ties the game, since a tie would hide adding to the wrong total.
- An empty board can't test a mistake about totals. If one is open when a game ends, a teammate
  hangs the first end of the next.

## What's proved

For every input, in calls that return:

- A house's score is just the stones that rule 1 counts, and an end is blank only when no stone
  touches the rings (house.stet).
- The board's ends are the true scores of the houses that were posted (drill.stet). A card's hook
  is at its team's running total, and posting it moves no earlier card (board.stet).
- The right call and the right hook move play on, no other answer does, and an end can't be
  skipped (drill.stet).
- Every wrong answer gets a cause, and no right one does (confusion.stet). A new wrong answer's
  cause becomes the latest mistake (drill.stet). Whether it's the likely cause is only tested.
- A mistake sets its help back to the guide, and forgets no older mistake. Help then goes to a
  reminder and to none, and a pass with a guide or a reminder clears nothing (learner.stet).
  Which answers earn a pass is only tested.

Two rules are **checked on every deal**: that the house has the margins of rule 2, and that its
score fits on the board. It's proved that nothing gets past those checks. That the generator always
passes them is only tested.

## What's only tested

- Rule 5, for each confusion at every end and pair of totals that a game can reach, and over
  generated games with random mistakes.
- That a layout has the planned score, catches a player who has its confusion, and has no stones
  that overlap or lie out of play.
- All that the page draws and says. Page tests count the stones from the picture, play whole games,
  and read back the cards, totals, explanations, guides, skills and review. They also cover
  dragging, the keys, double clicks, reloads, two tabs, damaged saves and narrow screens.

That the margins are wide enough for the eye is a judgment, made from screenshots.

## The code

It's all in site/src, with each file's tests and styles beside it.

| Files | Job |
|-|-|
| score, house, sheet, board | The rules of curling and of the board |
| confusion, learner | Reading mistakes, and fading the help |
| plan, layout, end, drill | Building each end, and the course of play |
| explain, advice, marks, review, keys | What to say and draw, and what the keys do |
| session | The saved state |
| app and the rest | The views |

The page uses Stet's look, icons, dialog, shortcuts and data_table. It leaves extra/sortable, which
reorders lists, since here one card goes to a fixed hook that may refuse it. It leaves
extra/zoomable, since a house is meant to be judged as it stands, and toasts and tooltips, since an
explanation has to stay until the answer is put right.
