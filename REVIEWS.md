# Reviews

The bug and the questions in these two reviews have since been settled, by a fix or by a limit in
README.md.

## 2027-01-09, at 3f757a3

One small bug, and six questions for the owner.

### Bug: at The Morning After, a press that outlasts the music is scored as the answer

- **Input.** Open `?party=morning&seed=3` and start the music. Just before it stops, about 33.5
  seconds in, press on Cleo in the room. Lift once the question is up. An ordinary press of a
  quarter of a second does it, with a mouse at 1280 by 800 or a finger at 390 by 844 or 360 by 640.
- **Right answer.** The question is still open, and nothing is scored. README.md says that "a press
  that outlasts the music isn't an answer", and only makes an answer of one that begins after the
  music stops. At this party, a click during the music is meant to do nothing. The same press at
  `?party=garden&seed=3` leaves the question open.
- **What happened.** The page said "Not Cleo. Esme has it." and saved "0 of 1 right". The press began
  before the player was told who had the secret first, and that party can't be scored again.

```sh
stet eval site/src/app.stet <<'END'
tab = open_tab("/?party=morning&seed=3"); tab.set_frame_rate(5); tab.click("Start the music")
  wait(33500ms); tab.hover(css(".name", text: "Cleo")); tab.pointer_down(); wait(800ms); tab.pointer_up(); tab.texts(css("#situation h2"))
END
```

### For the owner to decide

1. **Should Space still pause after a point with the mouse?** It pauses until you click a guest. After
   that it scrolls the page, and the music plays on. At `?party=garden&seed=3` in a window of 900 by
   700, the room went out of sight and round 2 began unseen. P is the listed key.
2. **Is the reminder right at a masked party?** The ticket makes no exception for masks, but a pause
   after a click says "You last pointed at a mask, in round 8." and picks nobody out, so it doesn't
   help you find her again. At the question it does more than remind: at `?party=masquerade&seed=0`,
   click Cleo's mask as she listens in round 8, and the page names and marks her, so you needn't
   follow her through the last shuffle.
3. **Should a damaged link say so?** With a full stop after it, as in `?party=garden&seed=3.`, a
   returning player silently got a new Afternoon Tea, and a newcomer got the example. A friend could
   think that she had played the challenge.
4. **Should a masked party's verdict mention mixing up masks?** It only does if the player pointed.
   Of 736 wrong answers with no points at the two masked parties, 734 were put down to misread
   whispers, so someone who only lost track of a mask is nearly always told another story.
5. **Is Afternoon Tea too easy to guess?** Of the guests whose last whisper was as a listener, name
   the one who has been idle longest. That follows no trail, and won 54% of 5,000 seeds, which is over
   the 50% that README.md allows its short cuts. It won at most 23% at the other parties.
6. **Do windows under 320 high matter?** README.md names this gap. At 568 by 280, in the replay of
   round 10 of `?party=embassy&seed=3` after the answer Ada, the caption hides the back row's badges
   and heads, so you can't see who is speaking there.

### What else was tried, with nothing found

- **The proved rules.** 11,200 verdicts, at all seven parties with and without points, were compared
  with a separate model. Every chain, supposed chain and first wrong point agreed, every blamed slip
  fitted, and no explanation of one or two slips was missed or lost a tie that it should have won.
  No guest was in two whispers at once in 35,000 parties. Nobody was hidden behind another in 600
  stagings of the two fullest parties, with seeds above 900,000,000.
- **The built page in Chromium,** with a mouse, keys and touch, in windows from 568 by 320 to 1920 by
  1080. That covered the reminder in a pause and at the question, double clicks, a held Enter, keys
  behind the dialog, two fingers at once, a press on Pause as the music stops, and turning a phone
  among masks. Pointing at the Midnight Masque dropped no frame with the processor slowed four times.
- **Scores and links.** Two tabs at one party, full storage (the page says that it couldn't save),
  blocked storage, and the largest seed.
- **Not tried:** a real phone, a screen reader, another browser, or the sound.

## 2027-01-09, a second look, at e6af981

No new bug, and five more questions for the owner. The code hasn't changed since the review above, so
its bug and its questions are still open.

### For the owner to decide

1. **Should a point at the guest who does have the secret be called wrong?** The page says "tap
   whoever has it". At `?party=garden&seed=3`, click Dev as he walks up to Felix in round 2, 6.9
   seconds in, and answer Esme. The verdict is "You lost it on the way: in round 2 you pointed at
   Dev, and Felix had it.", though the replay shows the letter in Dev's hands at that moment. This
   follows the README's rule for a round's points. But it holds for a third of every round with a
   pass, from halfway through the approach until the letter crosses, and the page never says so.
2. **Should a challenge be so easy to lose?** A friend who opens `?party=garden&seed=3` sees Garden
   Party highlighted under "Your invitations". If she clicks it to accept, she silently gets another
   Garden Party, and the link is gone from the address and the history. The sender can lose it too:
   a party that she chose isn't in her address, so a reload after **Challenge a friend** drops it.
3. **Should turning a phone bring a replay back into sight?** It only does so while the music plays.
   At `?party=garden&seed=3` in 390 by 844, answer Basil, choose **Replay**, and turn to 844 by 390.
   The replay goes on with the room's last 44 pixels below the window. Dev's pass to Felix shows as
   two heads and their badges, with no names and no letter. The example's room is cut off as well.
4. **Should a notice be allowed to cover a whisper?** If the browser won't copy the link, the notice
   that gives it stays up when the music starts. At `?party=embassy&seed=20` in 640 by 360, it hides
   both guests of round 1's pass, Hugo to Esme. The notice of a failed save stays into the next
   party too, and covers part of the front row at 844 by 390. Both can be dismissed.
5. **Does the opening screen have to fit large text?** With the browser's font at 24 pixels,
   `?party=embassy&seed=3` in 360 by 640 opens with **Start the music** below the window, and the
   page is 409 wide. README.md promises the button at that size, and doesn't mention fonts.

### What else was tried, with nothing found

All of it was on the release build in Chromium. `stet release` passed its 196 tests.

- **Hosting and history.** Challenge links from a site in a subfolder, and from `index.html`, with a
  tracking parameter and a fragment. Leaving in mid-party and coming Back finds it paused, with its
  reminder.
- **The sound,** measured at the page's output. It doesn't clip, starts no note in a pause, and plays
  the same notes after a right point and a wrong one. Muting outlasts a reload, and can be undone
  in mid-party.
- **Keys.** Caps Lock, a letter from another layout, and Ctrl or Command with an initial.
- **Touch.** Double taps on an answer and on a round of the timeline, and a finger held on Pause
  while an answer's button appears under it.
- **Windows.** In 11 small ones, the question doesn't move the room at the Midnight Masque or The
  Morning After, and the question and the verdict are in sight. Also turning a tablet, and forced
  colors.
- **Damaged scores.** The game goes on, and the unreadable text is kept under another key.
- **About 2,000 random steps** of keys, clicks, replays and resizes, with 17 answers. There was no
  panic, the secret never showed during a live whisper or at the question, no mask had a name, and
  each answer was scored once.
- **Not tried:** a real phone, a screen reader, another browser, or listening to the sound.
