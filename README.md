# Who Has the Secret

A game in a web page. One guest at a party is handed a secret, and each keeper passes it to the next
guest that she whispers to. Everyone else whispers about nothing. When the music stops, you name the
keeper. A timeline then shows every whisper, the true chain, and the smallest slip that would explain
a wrong answer.

It's written in Stet, whose pages are experimental. It has only been tried in Chromium.

    stet run --watch    # serves it at http://127.0.0.1:8080, and needs Node 22.15 or later
    stet test           # runs the tests, a few of them in Chromium
    stet prove          # proves the claims
    stet release        # writes the site to site/dist

## Playing

- A newcomer first sees an example, in which the secret shows. Choose **Join the party**, see who has
  the letter, and start the music. **See an example** keeps your party for when you come back.
- The speaker walks over and cups a hand. The listener stays put, with eyes shut.
- While the music plays or is paused, you can point at the guest who you think has it.
- Space pauses the music and carries it on, even after a click in the room, unless you've moved to
  another button. After such a click it does the same for the example or a replay that's under way.
- When the music stops, choose a guest or press her initial, with Shift or without. `?` lists the
  other keys.
- Choose a round in the timeline, or **Watch the slip**, to see it again with the secret showing.
- There are seven parties, all open from the start. They get fuller and faster, two are masked, and
  at the last you're only told who began with the secret once the music has stopped.
- **Challenge a friend** copies a link to the same party. Scores stay in your browser, and a party
  that you leave without answering isn't scored.
- Choosing the invitation of a party that's waiting to start keeps it and its address, and brings it
  into sight, even from **See an example**. If you've answered it before, or its music has started,
  you get a new one.
- Only your first answer to a party, meaning an occasion and a seed, is scored. The browser remembers
  every party that you answer. A repeat gets its verdict and timeline, and says that it isn't scored.
- Switching to another tab pauses a party, and so does turning a phone. Masked guests keep their
  places until you answer, even if the room then has to be drawn smaller.
- In an upright window from 360 by 640 up, the page opens with the whole room in sight, and
  **Join the party** or **Start the music** too. Until the music starts, the room may be a little
  smaller for that, and the title may be scrolled away.

## The slips

Whispers happen in rounds, and those in a round happen together. The brief doesn't say what counts
as misreading one, so the page knows four ways. A whisper can be **missed**, read **backwards**, taken
**late**, as if it came just after the next round, or taken **early**, as if it came just before the
round before, if there is such a round. Where a late whisper and an early one fall between the same
two rounds, the late one comes first. The timeline marks both as out of order.

If you made no points and no one slip leads to your answer, the page says so, and shows the fewest
that do, with at most one in a round. A slip counts in the round in which its whisper really happened.
If there are none, it blames nothing. Between equally short explanations, it prefers fewer early
slips, then fewer late ones, and then the one whose first slip comes later.

Mixing up two masked guests isn't misreading a whisper, so it's no slip, and the page's story of a
masked party may be far from what happened. Replays are unmasked.

## Pointing

Clicking or tapping a guest, or pressing her initial, says "she has it now". It's optional, and The
Morning After has none. Each game starts with no points, and they never change a score.

- A round's points run from halfway through its speakers' approach to halfway through the next
  round's. Any before round 1's are ignored, with no ring. The last in a round stands, and your answer
  replaces any in the final round.
- A point at any of a round's speakers, from halfway through the approach until halfway through the
  whisper, is **left out** of the verdict, the timeline and the replays, and replaces no point there.
  Until you answer, it's noted and recalled like any other.
- A click or a tap counts for the guest and the moment at which it came down, once it's lifted. One
  that just misses goes to the nearest guest. A scroll isn't a point. At every party, a press that
  outlasts the music isn't an answer, wherever it came down.
- A point leaves a ring where she stood, for under a second, and a screen reader hears "Noted." At a
  masked party, an initial shows no ring. Until you answer, right and wrong points look and sound the
  same.
- Slips **fit** a point if the rounds up to its own, misread by those rounds' slips alone, leave the
  secret with that guest. So that round's late whisper isn't placed yet, and the next round's early
  one hasn't happened.
- A wrong answer is blamed on the fewest slips that fit every point and lead to it, with ties as above.
- If there are none, nothing is blamed. The page takes the points in order, with the answer as the
  final round's, and names the first that can't be fitted along with those before it. **Watch it
  again** replays from the previous point's round, or round 1, through that one. If the named point
  was right, the page says so, and that an earlier one wasn't.
- A right answer wins and blames nothing, but the page names the first wrong point, if there was one.
- The timeline marks each point as right or wrong, and its round's replay says whom you pointed at.

## The reminder

While the party is paused, and while it asks who has the secret, a line under the heading gives your
latest point in this game: "You last pointed at Dev, in round 2." A screen reader hears it too, and
that guest's name is on a plate in the room.

- It stays with that guest, whatever has been whispered since, and it never answers for you.
- A new point replaces it at once, even in a pause or in the final round. One that got no "Noted."
  doesn't: a point before round 1's, or a press that outlasts the music. Nor does a press that came
  down in an earlier round than your latest point, and was only lifted after it.
- It goes when the music carries on, and when you answer. The example and replays have none.
- **It takes no mask off.** In a pause at a masked party nobody is picked out, and the line names a
  guest only if you pressed her initial. After a click or a tap it's "You last pointed at a mask, in
  round 2." That stays so at the question, where nobody is picked out and no ring is left. A guest
  whose initial you pressed is named and picked out there.
- On a phone, a pause with a reminder keeps the room's size, and **Carry on** in sight.

## Limits

- The page can't tell whether a point at a speaker, before her whisper is half over, means before the
  whisper or after it. So it's left out, whether it was right or wrong, and the reminder can give a
  point that the timeline doesn't have.
- A click or an initial that begins after the music stops is the answer, even if it was meant as a
  last point.
- If an early whisper is blamed, the supposed trail takes it in the round before, so it can differ
  there from a point that fits.
- A window of 320 by 480 may need a scroll to reach **Start the music**.
- A damaged link opens the page as if there were no link, and a reload drops a party that didn't come
  from a link.
- Turning a phone during a replay or the example can leave part of the room out of sight.
- A notice can cover guests until it's dismissed.
- Large text, and windows under 320 high, may not fit.
- Only points can suggest mixed-up masks, and a guess can win just over half of Afternoon Teas.

## Why every round counts

A guest's trail is where the secret would go if she had it. The whispers are chosen to keep trails
apart, so a player who loses the secret is seldom led back to it. The secret moves in three rounds
out of five. At Afternoon Tea and The Morning After, which have eight rounds of one whisper, it moves
two or three times.

| Short cut, with ties drawn evenly | Limit | Highest over 30,000 seeds |
|-|-|-|
| Following a wrong guest's trail from the start | 35% | 26% |
| Naming a listener in the last round | 35% | 29% |
| Naming the guest at whom most trails end | 50% | 40% |
| The same, over the last two rounds alone | 50% | 43% |
| At The Morning After, following the first speaker's trail | 50% | 34% |
| At The Morning After, following the trail with the most passes | 50% | 43% |
| Naming the speaker or listener of any one whisper, the first keeper, a fixed guest or whoever has been idle longest, or following with no regard to direction or to order | 50% | 42% |

Only two or three trails last to the end of a small party, so picking one up partway can still win
about half the time. Following the speaker of round 5 or 6 wins 51% to 53% at Afternoon Tea and The
Morning After.

Any change to how parties are made up gives old links other whispers.

## The rules, and how they're checked

The proofs cover the game's rules, and stop where the page begins. What's drawn, the wording, the
clock, saving, and what a click or a key is taken to mean are only tested. No proof shows that the
page never panics.

| Rule | Proved | Only tested |
|-|-|-|
| Exactly one guest holds the secret at every moment. | One guest holds it at the start and after each round. It moves when its keeper speaks and at no other time, and goes to her listener. The true chain lists those keepers (`party.stet`, `trails.stet`). | That a replay draws one letter, in that guest's hands, and that the timeline draws that chain. |
| Nobody is in two whispers at once. | No round has a guest in two whispers (`party.stet`). | That every round has its full number of whispers, and that pairs stand clear of each other. |
| The speaker and the listener are always visibly different. | As they come together, the speaker has a walking pose and the listener doesn't. While they whisper, their poses have different eyes, hands and badges (`poses.stet`). | That the bubble is the speaker's and the ear the listener's, and that each pose is drawn on the right guest, with masks too. |
| A mistake is blamed on one whisper only if misreading it leads to your answer. | The blamed whispers really happened. Misreading them fits all your points and leads to your answer, and no fewer slips would. A wrong answer is always blamed if any slips explain it, and a right one never is. Only the four kinds of slip count, and one in a round (`blame.stet`, `game.stet`). | The choice between ties. That the proof's own definition of a slip (`retelling.stet`) matches the words above: a second model tries every mix of slips at small parties. |
| If no slips fit your points, the first that can't be fitted is named. | Some slips fit all the points before the named one, and none fit it as well. Your answer is named only if all your points can be fitted. The rounds to watch again run from the point before, or the start, to the named one. For a winner, the first wrong point is found (`blame.stet`, `game.stet`, `points.stet`). | The marks in the timeline, the captions, and that the button plays those rounds. |
| The last point in a round stands. | A game starts with no points. It takes one only while the music plays or is paused, and never at The Morning After. Unless it's left out, a point replaces that round's and no other. The verdict uses those that stand, with your answer in place of the final round's (`game.stet`). | Which round a moment belongs to, just which points are left out, and which guest a click, a tap or an initial picks. |
| A point at the guest who has the secret at that moment is never called wrong. | Such a point is either left out, or is at the guest who has the secret after its round. A winner is only told that she lost it for a point at someone else (`game.stet`, `timing.stet`, `points.stet`). | That a press counts for the moment at which it came down, and that the secret changes hands halfway through a whisper. What the verdict, the timeline and the replays say of a point, and that a right one which can't be fitted is said to be right. |
| Pointing doesn't tell you whether you're right. | Who has the secret makes no difference to whether a point is taken, or to the reminder. A point changes nothing in the game but your points (`game.stet`). | That right and wrong points leave the same words and the same number of shapes on the page, apart from the name in the reminder. That an initial shows no ring among masks. |
| The reminder is of your latest point in this game, and never answers for you. | Once you've pointed, there's a reminder in a pause and at the question, and at no other time. It gives the round of your latest point and, unless you clicked a mask, the guest. Taking a point never answers the question (`game.stet`). | Whether a click or an initial is taken as a point or as the answer. That the page knows when it's paused, and that Enter answers nothing. The line, the plate and what a screen reader is given. That a pause leaves the room as it was, with the line and **Carry on** in sight, in 11 windows. |
| The reminder takes no mask off, and follows none for you. | At a masked party, if you pointed by place, it names nobody and picks nobody out, in a pause or at the question. If you pointed by name, it names her, and picks her out only at the question (`game.stet`). | That an initial counts as by name and a click doesn't, and that a pause adds nothing to the room. That the question is the same whichever mask you tapped, with no ring or highlight left on her. |
| **Watch the slips** shows every slip. | The rounds to replay run from the first slip to the last. They start a round sooner if the first is early, and end a round later if the last is late (`game.stet`). | That the button plays those rounds. |
| The secret is invisible, and you get one answer. | The game marks the secret as hidden from the first round until you answer, and from the very start at The Morning After. It takes one answer, only at the question, and you win if and only if you name the keeper (`game.stet`). | That the page does hide it at every occasion, that the masks stay on, that the question waits for the last round, and that nothing is replayed before the answer. That a press which outlasts the music isn't an answer, on a guest or a button, with a mouse or a finger, at each kind of party. |
| Playing a party again never changes your score. | Recording a first answer counts it once, as a win or a loss, for that occasion alone. The party is added to those you've answered, none is dropped, and recording it again changes nothing (`scores.stet`). | That the page records each answer under its own party, that this outlasts a reload and reaches a second tab, and that a repeat says so. A browser that can't save forgets the answer at a reload. |
| Nobody's movements give the keeper away. | With the same whispers and seed, everyone has the same place, path and pose at every moment, whoever has the secret (`game.stet`). | One seed picks both the keeper and the places, so tests check that keepers wander as often as others and favor no spot. Also that masked guests are drawn alike, and that a pass has no usual place in the list that a screen reader hears. |

Nothing is proved of these rules.

| Rule | How it's tested |
|-|-|
| You have to follow who approached whom, and in what order, from the first round. | Over 1,000 seeds of each occasion, each short cut in the table above wins less often than its limit. Others can win a little over half the time at the smallest parties. |
| A link opens the same party for everyone. | One party of each occasion is written out in a test, and a second browser sees the same whispers. |
| A waiting party's own invitation keeps it. | At every occasion, linked or chosen, the page, the link and the address stay the same, even by way of the example. In 64 windows, the whole room is then in sight. |
| Space pauses after a click in the room. | At every occasion, after a click on a guest or the floor, it pauses and carries on with the room in sight. It still works another button, and answers nothing at the question. |
| No guest is hidden behind another. | At every hundredth of a bar, on both floors, everyone's feet are more than a head's width apart, and nobody jumps or leaves the floor. The search for paths (`walks.stet`) settles for its roomiest plan if it can't find a clear one, so this was also run once on seeds 0 to 19,999 of every occasion and floor, and passed. |
| While guests whisper or stand waiting, no badge or tag covers a name, and no caption covers a badge. | In 20 Embassy Balls, played and replayed in four windows, and for one round in 69 windows from 320 by 480 and 568 by 320 up. In a window that's under 320 high, a replay's caption can cover the badges over the back row. |
| No whisper happens out of sight, unless you scroll away. | In 64 windows, from 320 by 260 up, the whole room is in the window whenever the music or a replay starts or carries on. The page opens on the room on four short phones, and on the room and its button in nine upright windows, at every occasion. Turning a phone pauses the music, and moves no masked guest. |

No rule is enforced by a check as the page runs, except that making up a party panics if it draws a
guest twice in a round, or one who isn't there. Tests check when the band plays, but not how it
sounds.

## The code

It's all in site/src. Tests are beside what they test, and `player.tests`, `scripts.tests` and
`misreader.tests` have their helpers.

- **The rules** have no vars or views: `party`, `slips`, `points`, `blame`, `game`, `poses` and `scores`.
  `retelling` is only for the proofs.
- **Making up a party:** `occasions`, `host`, `choreography` and `links`.
- **Working out what to show:** `timing`, `floor`, `scene`, `walks`, `cast`, `trails`, `chart`,
  `words` and `waltz`.
- **The state** is in `session`, and the sound is in `band` and `speakers`.
- **The views** are the rest, starting from `app`.

It uses Stet's look, icons, dialog, toasts, tooltips and shortcuts. The timeline is a drawing, so it
isn't a data table, and no other part has a job here.
