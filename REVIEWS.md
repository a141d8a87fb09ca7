# Reviews

## 2027-01-08, of fb202cc

One bug was found. No count, hook, reading or total was ever judged wrongly.

### The bug: one slip along the hooks can cost a game its big end

**Input.** Play the first game without a mistake. In the second, hang card 4 one hook too far, which
opens "One point, one hook", and give only right answers after that. Deals are random, and one was
Red 2, Red 3 and Red 1 from the teammate, then Red 2 and Red 2. So Red had 10 and Yellow had 0.

**The right answer.** End 6 scores from 5 to 8. The ticket asks for that in each game, and is meant
for just this player, who "loses her place along the hooks". README.md excuses it only when "no big
end that fits the board would catch her latest mistake", and here some would. With Yellow 6 or Red 5
put into that save as end 6, a card one hook short or one too far was put down to "One point, one
hook" each time. The page also takes a team with no points as a test of that skill elsewhere, and
gives a pass for it, as with Yellow 3 in a game's first end.

**What it did.** End 6 was Red 2, 3 or 4 in all 40 deals from that save, so the game had no big end.
With card 4 one hook short as her only mistake, 197 of 1,226 simulated second games had none, which
is about one in six. In each of those, one team had 10 to 12 and the other had 0 or 1.

### For the owner to decide

README.md allows each of these, and each was seen.

1. **"Points are the gap" can be cleared with no gap read.** She always gives the painted number as
   an earlier end's points, and is wrong up to the last end of her second game. Her third goes
   Yellow 2 (the teammate's), blank, Red 1, Yellow 2. She's asked about ends 1, 1 and 3, which are
   all first cards, so her habit is right three times and the skill is cleared. That happened to 179
   of 1,500 such players within three games. Should a first card earn a pass?
2. **"Use the scorer's row" can be cleared by luck.** Of 1,000 players who hang every card in
   Yellow's row, 314 cleared it in their first game.
3. **"Blanks go to the side" takes the big end's place,** as README.md's open question says. It did
   in 46 of 10,500 games with random mistakes.
4. **A save that can't be read loses her skills,** as after a rollback to before there was reading.
   She's told. Going forward again doesn't bring them back once she has made a move. "Erase my
   progress" leaves such a save and its notice in place, until her next move.

### What was tried

- About 400 games on the built page in Chromium, by mouse at 1366x768 and by touch at 375x667 and
  667x375, with random mistakes and reloads. Each answer was checked against the stones and cards as
  they were drawn, and each screen against rule 7. Twelve more games had mistakes at every step.
- 10,500 simulated games with random mistakes, for rules 5 and 10, and players with one fixed habit.
- Double clicks and double taps on every kind of move, drags by mouse and by touch, a held Enter,
  Caps Lock, the number pad, and going back and forth between the mouse and the keys.
- Two tabs, with Start over open in one. A save that's cut short, and one with stones that overlap.
  Storage that's full or blocked, which she's told about.
- 800 saves that four earlier versions wrote in mid-play. All opened with the same stones, cards and
  open mistakes.

No browser but Chromium was tried, and no real phone or screen reader.

## 2027-01-08, of ed0f91b

This looked where the review above didn't, and found no new bug. The code is the same, so that
review's bug and questions still stand.

### For the owner to decide

None of these breaks README.md, and each was seen.

1. **"Follow the hammer" is cleared without the blank that tripped her.** She thinks that a blank
   passes the hammer, and is right otherwise. After Red 2, Red 2, Yellow 2, Red 1, Yellow 2, Yellow
   7 and a blank, she's wrong about end 8. Her next three hammer questions each follow a scored end,
   so the skill is cleared. Of 200 such players, 127 slipped within three games, and 122 of those
   then cleared it with the habit intact. Should a slip after a blank be tested after a blank?
2. **Counting a distant guard isn't tested by the skill that it opens.** She counts every stone
   that's nearer than the other team's, in the rings or not. A guard is put down to "One stone, one
   point", whose ends always have an opposing stone in the house, so her habit is right on them. Of
   200 such players, 175 opened that skill within three games, and 170 cleared it.
3. **One explanation leads to a second wrong answer.** On the opening end, Red 4 gets "That's too
   many. Red has 3 in or touching the rings. Each stone that counts is worth one point". Red scores
   2, and only the arrow and the shade hint at that. If she takes the 3, it opens "Stop at the
   opponent" too. Should the words mention the opponent's stone when it cuts the count short?
4. **Rule 7 doesn't reach some short windows.** At 375x553, which is about what a browser's bars
   leave of a 375x667 phone, a button or the card was cut off on 23 of 250 screens. On one, she was
   told to choose Yellow 3 with Yellow's row out of sight. At 320x568 it was 87 of 250. At 1093x513,
   which is about a 1366x768 laptop at 125%, a reading scrolls the board out of the window.
5. **With high contrast, the rows of answers can't be told apart in a small window.** With forced
   colors at 683x640, Red's and Yellow's buttons have neither a color nor a name. At 1366x768
   they're named, but a reading's guide lights no hooks.
6. **Shift with R does nothing,** though README.md and "How it works" show a capital. Nor does the R
   key with a Russian layout.

### What was tried

All of it was on the built page in Chromium, but for the last line.

- 170 games with random mistakes, in two sittings with no reload. A separate model checked each
  skill's passes after every move, each guide and reminder, rule 5, the tally, and every line and
  picture of the review. The page didn't slow down.
- The two habits above, and counting the old total's hook as a point, which was never cleared.
- Games of eight blanks at rule 7's three sizes, fourteen other window sizes, and turning or
  reloading a phone in mid-question.
- Forced colors, automatic dark mode, red-green color blindness, and a processor six times slower.
- The order of Tab, Space on a hook, typing ahead, keys around dialogs, and French and German
  layouts.
- A second finger or a turned phone during a drag, and a drop on a painted number.
- Back after another tab has played on, and storage that's cleared from another tab.
- `stet test --js`, which passed the 79 tests that it can run.

Still untried: any other browser, a real phone, and a screen reader.
