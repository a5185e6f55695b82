# Who Has the Secret

This is a game of attention, in a web page. One guest at a party is handed an invisible secret, and
each keeper passes it to the next guest that she whispers to. Everyone else whispers about nothing.
When the music stops, you name the keeper. If you're wrong, the page shows the smallest slip that
would explain your answer.

## Running it

It's written in Stet, whose pages are experimental, and it has only been tried in Chromium.

    stet run --watch    # serves it at http://127.0.0.1:8080, and needs Node 22.15 or later
    stet prove          # proves the claims
    stet test           # runs the tests, some in Chromium, in about eight minutes
    stet release        # writes the site to site/dist

## Playing a party

Start the page, and open <http://127.0.0.1:8080/?party=garden&seed=3>.

1. The page says "Esme has the secret." Choose **Start the music**, and her letter vanishes.
2. Watch who approaches whom. A speaker walks over and cups a hand, and her listener stays put with
   eyes shut. Whispers come in rounds, and those in a round happen together.
3. When the music stops, choose Basil, as if you'd missed a whisper. The page says:

   > Not Basil. Esme has it.
   >
   > One slip would explain it. Perhaps you missed Basil’s whisper to Esme in round 5.

4. A timeline now shows every whisper. The true chain is "Esme → Dev → Felix → Basil → Esme", and
   with the slip it's "Esme → Dev → Felix → Basil". Choose a round, or **Watch the slip**, to see it
   again with the secret showing.

Next time, you can point as you go, by clicking whoever you think has the secret. P pauses, and `?`
lists the other keys.

There are seven parties, all open from the start. They get fuller and faster, and two are masked. At
the last, The Morning After, you only learn who began with the secret once the music has stopped.

## What is proved, and what is only tested

The proofs cover the game's rules, and stop where the page begins. These are the main rules that are
proved, in `party.stet`, `poses.stet` and `game.stet`.

- Exactly one guest holds the secret at the start and after each round. It moves just when its
  keeper speaks, and goes to her listener. The true chain lists those keepers.
- Nobody is in two whispers at once.
- A speaker and her listener have different poses. Only the speaker walks as they come together, and
  while they whisper their eyes, hands and badges differ.
- With the same whispers and seed, everyone moves in the same way, whoever has the secret.
- The game marks the secret as hidden from the first round until you answer, and from the very start
  at The Morning After.
- You get one answer, only at the question, and you win if and only if you name the keeper.
- A mistake is blamed only on whispers that really happened, and only if misreading them leads to
  your answer.

What's drawn, the wording, the clock, saving, and what a click or a key is taken to mean are only
tested. So it's tests that show that the page draws the right poses, one letter and the right chain,
keeps the secret hidden, waits for the last round to ask, and replays nothing before you answer. One
seed picks both the keeper and the places, so tests also check that keepers wander as often as
others, favor no spot, and have no usual place in the list that a screen reader hears.

No proof shows that the page never panics, and no test checks how the band sounds. No rule is
enforced by a check as the page runs, except that making up a party panics if it draws a guest twice
in a round, or one who isn't there.

## The rules in full

A rule below is only tested, unless its list is introduced as proved.

### Slips

The brief doesn't say what counts as misreading a whisper, so the page knows four ways. A whisper
can be **missed**, read **backwards**, taken **late**, as if it came just after the next round, or
taken **early**, as if it came just before the round before, if there is such a round. Where a late
whisper and an early one fall between the same two rounds, the late one comes first. The timeline
marks both as out of order. At most one slip counts in a round, and it belongs to the round in which
its whisper really happened.

Slips **fit** a point if the rounds up to its own, misread by those rounds' slips alone, leave the
secret with that guest. So that round's late whisper isn't placed yet, and the next round's early
one hasn't happened.

The proofs have their own copy of these definitions, which is tested against a second model that
tries every mix of slips at small parties.

### The verdict

These rules are proved, in `blame.stet`, `verdict.stet` and `highlights.stet`.

- A wrong answer is blamed on the fewest slips that fit all your points and lead to it. If there are
  no such slips, nothing is blamed.
- In that case, if you pointed, the verdict takes your points in order, with your answer as the
  final round's. It names the first that can't be fitted along with those before it.
- A right answer is blamed for nothing, however you pointed, but your first wrong point is found.
- The rounds chosen for **Watch the slips** run from the first slip to the last. They start a round
  sooner if the first is early, and end a round later if the last is late.
- Those for **Watch it again** run from the previous point's round, or round 1, through the named
  point's.

These are only tested.

- Between equally short explanations, the page prefers fewer early slips, then fewer late ones, and
  then the one whose first slip comes later.
- If you made no points and no one slip leads to your answer, the page says so.
- If the named point was right, the page says so, and that an earlier one wasn't.
- A winner is told of her first wrong point. The timeline marks each point as right or wrong, and
  its round's replay says whom you pointed at.

### Pointing

A click or a tap on a guest, or her initial, says "she has it now". Pointing is optional, and never
changes a score. These rules are proved, in `points.stet` and `game.stet`.

- Each game starts with no points. It takes one only while the music plays or is paused, and never
  at The Morning After.
- The last point in a round stands, and your answer replaces any in the final round.
- A point at any of its round's speakers is **left out** until that round's whispers have been
  heard. It replaces no other point, and has no part in the verdict.
- A point at the guest who has the secret at that moment is either left out or right.
- Who has the secret makes no difference to whether a point is taken, or to the reminder. A point
  changes nothing in the game but your points.

These are only tested.

- A round's points run from halfway through its speakers' approach to halfway through the next
  round's. Any before round 1's are ignored, with no ring.
- A whisper is heard, and the secret changes hands, when it's half over.
- A point leaves a ring where she stood, for under a second, and a screen reader hears "Noted."
- Until you answer, right, wrong and left-out points look and sound the same. Afterward, the
  timeline and the replays omit those that were left out.

### The reminder

A line under the heading can give your latest point, as in "You last pointed at Dev, in round 2."
These rules are proved, in `reminder.stet` and `game.stet`.

- Once you've pointed in a game, there's a reminder in a pause and at the question, and at no other
  time. So the example and replays have none, and it never answers for you.
- It stays with that guest, whatever has been whispered since, and even if the point was left out.
- A new point replaces it at once, even in a pause or in the final round, unless that point is for
  an earlier round, as a press that's lifted late can be. A point that isn't taken changes nothing.

These are only tested.

- A screen reader hears the line, and the guest is picked out by a plate with her name on it.
- On a phone, a pause with a reminder keeps the room's size, with the line and **Carry on** in
  sight.

### Masks

The reminder takes no mask off, and follows none for you. These rules are proved, in
`reminder.stet`.

- After a click or a tap it names nobody and picks nobody out, in a pause or at the question.
- After an initial it names that guest, but only picks her out at the question.

These are only tested.

- Masked guests are drawn alike until the music stops. Replays are unmasked.
- A reminder that names nobody reads "You last pointed at a mask, in round 2."
- An initial shows no ring. A tap leaves no ring or highlight at the question, which is the same
  whichever mask you tapped.
- Masked guests keep their places until you answer, even if you turn your phone and the room then
  has to be drawn smaller.

### Presses and keys

- At the question, you choose a guest or press her initial. An initial works with Shift or without,
  and Enter and Space answer nothing until you've moved to a guest's button.
- A click or a tap points at the guest, and for the moment, at which it came down, once it's lifted.
  One that just misses goes to the nearest guest. A scroll isn't a point.
- At every party, a press that outlasts the music is neither a point nor an answer, wherever it came
  down.
- Space pauses the music and carries it on, even after a click in the room, unless you've moved to
  another button. After such a click it does the same for the example or a replay that's under way.
- Switching to another tab pauses a party, and so does turning a phone.

### Invitations, links and scores

- A newcomer first sees an example, in which the secret shows, and then chooses **Join the party**.
  **See an example** keeps your party for when you come back.
- A party is an occasion and a seed. **Challenge a friend** copies a link that opens the same party
  for everyone.
- Choosing the invitation of a party that's waiting to start keeps it and its address, and brings it
  into sight, even from **See an example**. If you've answered it before, or its music has started,
  you get a new one.
- Scores stay in your browser, and reach its other tabs. A party that you leave without answering
  isn't scored.
- A repeat gets its verdict and timeline, and says that it isn't scored.

It's proved that only your first answer to a party counts. Recording it adds one win or loss to that
occasion alone, no answered party is forgotten, and recording it again changes nothing. That the
page records each answer under its own party, and saves it, is only tested.

### Seeing the party

- Every round has its full number of whispers, and each pair stands clear of the others.
- No guest is hidden behind another, jumps or leaves the floor. The search for paths settles for its
  roomiest plan if it can't find a clear one, so this was also run once on seeds 0 to 19,999 of
  every occasion and floor, and passed.
- While guests whisper or stand waiting, no badge or tag covers a name, and no caption covers a
  badge.
- No whisper happens out of sight, unless you scroll away. In windows from 320 by 260 up, the whole
  room is in sight whenever the music or a replay starts or carries on.
- In an upright window from 360 by 640 up, the page opens with the whole room in sight, and
  **Join the party** or **Start the music** too. Until the music starts, the room may be a little
  smaller for that, and the title may be scrolled away.

### Why every round counts

A guest's trail is where the secret would go if she had it. The whispers are chosen to keep trails
apart, so a player who loses the secret is seldom led back to it. The secret moves in three rounds
out of five. At Afternoon Tea and The Morning After, which have eight rounds of one whisper, it
moves two or three times.

Tests hold each of these short cuts under its limit, over 1,000 seeds of each occasion.

| Short cut, with ties drawn evenly | Limit | Highest over 30,000 seeds |
|-|-|-|
| Following a wrong guest's trail from the start | 35% | 26% |
| Naming a listener in the last round | 35% | 29% |
| Naming the guest at whom most trails end | 50% | 40% |
| The same, over the last two rounds alone | 50% | 43% |
| At The Morning After, following the first speaker's trail | 50% | 34% |
| At The Morning After, following the trail with the most passes | 50% | 43% |
| Any of the simpler guesses below | 50% | 42% |

The simpler guesses are to name the speaker or listener of any one whisper, the first keeper, a
fixed guest or whoever has been idle longest, or to follow with no regard to direction or to order.

## Limits

- The page can't tell whether an early point at a speaker means before her whisper or after it,
  which is why it's left out, right or wrong. So the reminder can give a point that the timeline
  lacks.
- A click or an initial that begins after the music stops is the answer, even if it was meant as a
  last point.
- If an early whisper is blamed, the supposed trail takes it in the round before, so it can differ
  there from a point that fits.
- Mixing up two masked guests is no slip, and only points can suggest it. So the page's story of a
  masked party may be far from what happened.
- Only two or three trails last to the end of a small party, so a guess can win just over half of
  them. Following the speaker of round 5 or 6 wins 51% to 53% at Afternoon Tea and The Morning
  After.
- A damaged link opens the page as if there were no link, and a reload drops a party that didn't
  come from a link. Any change to how parties are made up gives old links other whispers.
- A browser that can't save forgets your answers at a reload.
- A window of 320 by 480 opens on the room, but may need a scroll to reach **Start the music**.
- Large text, and windows under 320 high, may not fit. In such a window, a replay's caption can
  cover the badges over the back row.
- Turning a phone during a replay or the example can leave part of the room out of sight.
- A notice can cover guests until it's dismissed.

## The code

It's all in site/src, and each file begins by saying what it's for.

- **The rules** have no vars or views. `game` has a game's phases, `points`, `reminder` and `masks`
  have pointing, and `verdict`, `blame`, `slips` and `highlights` judge an answer. The others are
  `party`, `poses` and `scores`, and `retelling` is only for the proofs.
- **A party is made up** by `occasions`, `host`, `choreography` and `links`.
- **What to show is worked out** by `timing`, `floor`, `scene`, `walks`, `cast`, `trails`, `chart`,
  `words` and `waltz`.
- **The state** starts from `session`, which has the game in hand. `clock` and `playback` move it
  along, `lobby` changes it for another, and `now` says how it stands at this moment. `presses` says
  what a click, a tap or an initial means. The rest is in `scorebook`, `receipts` and `layout`.
- **The browser** scrolls by `scrolling`, copies by `copier`, and plays by `band` and `speakers`.
- **The views** are the rest, starting from `app`.

A rule's tests are in the file that's named for it, such as `masks.tests`. Six more have only
helpers. The page tests use `player` to play, `screen` to read the page, `devices` to press on it
and `moments` to say when. `scripts` writes out small parties, and `misreader` is the second model
of slips.

The page uses Stet's look, icons, dialog, toasts, tooltips and shortcuts. The timeline is a drawing,
so it isn't a data table, and no other part has a job here.
