# Reviews

## 2027-01-08, of fb202cc

One bug was found. No count, hook, reading or total was ever judged wrongly.

### The bug: one slip along the hooks can cost a game its big end

**Input.** Play the first game without a mistake. In the second, hang card 4 one hook too far, which
opens "One point, one hook", and give only right answers after that. Deals are random, and one was
Red 2, Red 3 and Red 1 from the teammate, then Red 2 and Red 2. So Red had 10 and Yellow had 0.

**The right answer.** End 6 scores from 5 to 8. The ticket asks for that in each game, and is meant
for just this player, who "loses her place along the hooks". README.md excuses it only when "no big
end that fits the board would catch her latest mistake", and here some would. With Yellow 6 or Red 5
put into that save as end 6, a card one hook short or one too far was put down to "One point, one
hook" each time. The page also takes a team with no points as a test of that skill elsewhere, and
gives a pass for it, as with Yellow 3 in a game's first end.

**What it did.** End 6 was Red 2, 3 or 4 in all 40 deals from that save, so the game had no big end.
With card 4 one hook short as her only mistake, 197 of 1,226 simulated second games had none, which
is about one in six. In each of those, one team had 10 to 12 and the other had 0 or 1.

### For the owner to decide

README.md allows each of these, and each was seen.

1. **"Points are the gap" can be cleared with no gap read.** She always gives the painted number as
   an earlier end's points, and is wrong up to the last end of her second game. Her third goes
   Yellow 2 (the teammate's), blank, Red 1, Yellow 2. She's asked about ends 1, 1 and 3, which are
   all first cards, so her habit is right three times and the skill is cleared. That happened to 179
   of 1,500 such players within three games. Should a first card earn a pass?
2. **"Use the scorer's row" can be cleared by luck.** Of 1,000 players who hang every card in
   Yellow's row, 314 cleared it in their first game.
3. **"Blanks go to the side" takes the big end's place,** as README.md's open question says. It did
   in 46 of 10,500 games with random mistakes.
4. **A save that can't be read loses her skills,** as after a rollback to before there was reading.
   She's told. Going forward again doesn't bring them back once she has made a move. "Erase my
   progress" leaves such a save and its notice in place, until her next move.

### What was tried

- About 400 games on the built page in Chromium, by mouse at 1366x768 and by touch at 375x667 and
  667x375, with random mistakes and reloads. Each answer was checked against the stones and cards as
  they were drawn, and each screen against rule 7. Twelve more games had mistakes at every step.
- 10,500 simulated games with random mistakes, for rules 5 and 10, and players with one fixed habit.
- Double clicks and double taps on every kind of move, drags by mouse and by touch, a held Enter,
  Caps Lock, the number pad, and going back and forth between the mouse and the keys.
- Two tabs, with Start over open in one. A save that's cut short, and one with stones that overlap.
  Storage that's full or blocked, which she's told about.
- 800 saves that four earlier versions wrote in mid-play. All opened with the same stones, cards and
  open mistakes.

No browser but Chromium was tried, and no real phone or screen reader.
