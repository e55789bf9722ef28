# The Inn of Sneezes

This is a painting to watch and play with in a browser. A brush paints a Japanese inn, six guests
with spring colds, and a tanuki who is posing as a kettle. Each sneeze scatters his 3,000 strokes
like sparrows, and they land somewhere else as another of his 72 shapes. The painter fills each gap
with a real one, round belly and all. After 60 copies, which take about a quarter of an hour if you
only watch, the inn is furnished and the painter signs it. Your part is to choose who sneezes, and
to find him by his tail.

## Running it

You need Stet, and a browser that has WebGPU. Run these in the project's folder.

    stet run    # This serves the page at http://127.0.0.1:8080.
    stet prove  # This proves the claims, in about three minutes.
    stet test   # This takes about 20 minutes, since the page's tests draw on a software GPU.

For a first visit, open http://127.0.0.1:8080/?seed=7 and touch nothing.

1. After about 17 seconds, the caption says "Everyone has a spring cold, and the kettle has a tail."
2. The snow monkey sneezes, and the kettle flies off. At about 28 seconds, the caption says "Now
   there's a real kettle. But where is he?"
3. Within five seconds, click the red lantern under the eaves at the far left. The caption says
   "Found him! He insists that he's a lantern.", and the count is "1 of 60 copied, found 1 time".

## Playing

- **Drag or tap under a nose** to shed pollen. The guest that you choose decides his next size.
- **Tap whatever has a tail** to catch him.
- **Scroll or pinch** to look closer, and move about with two fingers or the right button.
- **To use the keyboard,** Tab to the painting. The arrows move a cross, which the view follows.
  Enter or Space taps there, and `+`, `-` and `0` zoom.
- ***Hint*** brings the whole sheet back into view, and then rings the part that he's in. The
  keyboard's cross stays where it was.
- ***Hide and seek*** starts a game of five rounds in this inn, once he has been painted.
- ***Breeze*** sends pollen to someone, ***Sound*** lets you hear it all, and ***New inn*** starts a
  fresh sheet.

The seed in the address decides the inn and its guests. Back returns to the last inn, and both Back
and a reload start from bare paper.

## The rules

Each subject has its rules, and says which of them are proved for every input and which are only
tested. "Where the proofs stop", below, applies to them all.

### His strokes

He's always made of the very same strokes. They may stretch and change color, so that he looks just
like his copy. In the air each has the color of its place in his fur, and for a moment they fall
together as his true self.

- *Proved:* Once he has been painted, every frame has all 3,000 of his strokes. At rest, the same
  200 always make his tail, and the other 2,800 take the disguise's shape and color.
- *Proved:* In every flight, each stroke leaves from just where it lay, becomes the same hair of his
  true self, and lands just where it will rest.
- *Only tested:* Between those moments no stroke jumps, in 76 flights that leave and reach all 72
  shapes. A sample of strokes changes size and paint gradually, and in the air they have their own
  colors. No shape shrinks a stroke to nothing.

### Sneezes and hideouts

A sneeze is a squeak, a sniffle, a honk or a roar. Each of those sizes has places to furnish, and
two hideouts that never get a copy. If he's sent to a hideout while other places are still to be
furnished, the caption says to try another nose, and goes on saying so until the next sneeze.

- *Proved:* Every sneeze gives him a different shape and a different place, and nothing else changes
  those or starts a flight. A tap, Hint, pollen or Breeze can at most make his tail quiver.
- *Proved:* Only a guest with a full nose sneezes. The guest holds it in while he's in the air, and
  for two seconds after he lands or is first painted.
- *Proved:* His new shape is always of that sneeze's size. While a place of that size is still to be
  furnished, he goes to one. Otherwise he goes to one of its hideouts, even if the inn isn't full.
  With two of each size, he always has somewhere to go.
- *Proved:* The advice to try another nose is due at just those times, and the size that it names
  really has no room left.
- *Proved:* A hideout never gives him the shape that he last wore there.
- *Only tested:* Every seed has those hideouts, and in time each gives every shape that suits it.
  Its shapes come round in a fixed order, from a start that the seed decides.
- *Only tested:* As they're drawn, a squeak's shapes are the smallest, and a roar's are bigger than
  a sniffle's. A honk's overlap the last two, since the well is taller than the moon.
- *Only tested:* Sneezes do come. Pollen under a nose brings on that guest's, one that's held in
  comes two seconds after he lands, and guests who are waiting take turns.

### The breeze

The breeze alone never sends him to a hideout while another place is still to be furnished. So while
one size has run out and others haven't, the breeze's tickle passes from those guests' noses, even a
full one. But if a grain of yours filled the nose, or found it full, that sneeze is yours and comes.

- *Proved:* Until you shed pollen or tap, he never goes to a hideout that early, in any seed and
  however often you press Breeze or Hint. After that, it takes a sneeze that's counted as yours.
- *Only tested:* The right sneezes count as yours, and those do come. The inn is still signed
  however Breeze is pressed, and in about a quarter of an hour if it's left alone.

### Gaps and copies

The scenery and the copies are finished paint. The guests and the tanuki are wet paint, and move.

- *Proved:* No finished stroke is ever moved, changed or removed.
- *Proved:* Each disguise that he leaves makes a gap of its own shape, except in a hideout, where it
  makes no gap and no copy. No two gaps or copies share a place, and he never lands in the place of
  one.
- *Proved:* Each copy is exactly the disguise whose gap has waited longest. From when he's painted
  until the inn is furnished, copies are the only new finished paint.
- *Only tested:* The painter gets round to each gap, so an inn that's left alone gets all 60 copies
  and is signed. A gap is drawn until it's filled, and a copy looks like him without the tail.

### Taps

A tap on him catches him, and any other tap names the copy that's painted there. A finger that
touches no copy also catches him from within 12 pixels of his solid paint, which leaves out any glow
or mist around him. A pen taps as the mouse does. A tap goes by his tail as it's drawn, and not by
where the whole one would reach.

- *Only tested:* A tap finds what it touches. A finger's reach is 12 pixels on any screen at any
  zoom, and the mouse gets none of it. The keys can tap all over the paper.

### His tail

Every disguise leaves a bit of tail showing. It has a thin rim of bare paper, so that it shows
against a post or anything else brown.

The more often you've found him in this inn, the less of it shows. He shows about nine tenths of its
length after one find, eight tenths after two, 72% after three, 63% after five and 55% after ten. It
gets shorter but no thinner, so all its stripes still show, and he lands with it already tucked in.
His true self, in midair, has the whole of it. New inn, Back or a reload starts him with all of it.

A find is what the page counts as one, in a game or out of one. From a disguise that you don't find,
he learns nothing and forgets nothing.

Hint makes him careless. From the next sneeze on he shows his whole tail, even if you find him
before that sneeze, and he learns afresh from there. The page's count of finds carries on. If he's
in the air at a Hint, he lands as he was going to, and is careless from the sneeze after. A Hint
that a game ignores doesn't make him careless.

- *Proved:* At rest, his tail is drawn at the disguise's rump. He aims to show all of it until he
  has learned something, and less after that. Learning more never makes him aim to show more, and he
  always aims to show at least half.
- *Proved:* A new inn starts him with nothing learned. Only a tap that catches him adds a find, and
  only once for each disguise. A find or a Hint leaves the disguise that he's wearing as it is, tail
  and all.
- *Proved:* Each new disguise has learned from all your finds so far, except that the first sneeze
  after a Hint makes him forget those for good.
- *Only tested:* The shares are those above. The tail is drawn to that length, within 2% in all 72
  shapes, and keeps its colors and its twitch. The page's tests read its length from the picture, in
  a game and out of one, and after Hint, New inn, Back and a reload. Seventy finds change neither
  where he goes nor the copies.
- *Only tested:* The tail can be seen. All 72 shapes, facing either way and wagging, leave a good
  patch of it uncovered. In every place of 12 furnished inns, and some places of generated ones,
  it's on the paper and no color like its own touches its outline, whichever shape he has there.
  Both are tried with the whole tail, with eight tenths and with half. The lettering, rings, pollen
  and brush can pass in front of him, but soon clear. A game's screens cover him until they open.

### Hide and seek

**First he hides.** Paper screens slide shut, and the tale runs ahead in silence through three
ordinary sneezes, or four if he's back where he began the round. If he was in the air, he began it
in the place that he was flying to. Full noses go first, and the breeze chooses the rest. The
screens open on the whole sheet, with every gap filled and nothing but his tail to give him away.

**Then you seek,** for 40 seconds. The breeze blows only behind the screens, so no nose fills and
nobody sneezes. A tap on a copy costs 5 seconds, and Hint costs 15. If time runs out, the round
scores 0. Whether or not you catch him, he's ringed and named, and the next round begins three
seconds later. A tap counts at the time that the page was showing, and a frame that takes over a
second costs one.

**Throughout the game,** Breeze is disabled, a drag moves the view, and no caption says to try
another nose. While the page is hidden or has no GPU, the game and the tale both wait, and that time
isn't caught up. With no GPU, taps and Hint do nothing, but Stop still works. The same button starts
a game and stops it, so a double click does both.

**At the end,** the caption gives your total out of 200. It stays for six seconds, so that you see
it for five at least, and news that comes meanwhile waits. But starting another game replaces it at
once, so that the first round is announced on time.

**This browser remembers your best,** which is 0 until it's beaten. A total counts as soon as the
fifth round has its score, however you leave. The scoreboard shows a new best from then on, and Stop
gives the total at once. Any earlier, Stop, New inn, Back or a reload ends the game and sets no
best. A best that can't be saved lasts until the page is reloaded.

- *Proved:* In a game he changes only as the screens meet, and then he ends up in another place.
  Until the next round he stays on the ground, and there are no gaps.
- *Proved:* Behind the screens, the tale runs ahead by three or four sneezes, and all that's proved
  of it holds there too. It ends with the painter idle, and only the screens in front of him.
- *Proved:* Each round that has ended has one score from 0 to 40, which never changes. A tap on him
  while you're seeking scores the seconds left, rounded up, and nothing else raises the score. A
  total is given only after five rounds, and is their sum.
- *Proved:* In a game, your pollen and Breeze do nothing, and nor do taps and Hint unless you're
  seeking. Catching up on an absence leaves a game and its inn just as they were.
- *Proved:* The tap, Hint or step that makes the fifth score hands the page the total, and nothing
  else makes one. Stop gives the total if there are five scores, and only then. Only a higher total
  beats a best.
- *Only tested:* Running ahead comes to an end, full noses go first, and a fourth sneeze comes only
  when he's back. His tail has stopped quivering by then, and still twitches. The screens hide the
  whole sheet, and are open again after 3.2 seconds. Running ahead to the signature took 0.05
  seconds in Chromium, which was timed by hand.
- *Only tested:* The clock and the costs agree with a referee that keeps its own, and are right on
  the page at one and five frames a second. Tests also cover the clock's wait while the page is
  hidden or has no GPU, the ring, the zoom and the drag.
- *Only tested:* The page saves the total, so that it outlasts Stop, New inn, Back and a reload. A
  game works when storage is full or garbled.

### Looking away

Outside a game, the tale goes on in a hidden tab for up to two minutes of each absence, and the rest
is dropped. The page catches up when it's shown, and has the latest caption. Hiding it lets go of
any finger or button. A page that's opened in a background tab waits with bare paper until it's
first seen.

- *Proved:* Catching up plays no sound and sheds no pollen of yours. All that's proved above holds
  while you're away too.
- *Only tested:* It takes the right number of steps. After absences of many lengths, from the
  opening on, the page says what a world that stayed on show would. Two minutes took from 0.1 to
  0.25 seconds to catch up in Chromium, which was timed by hand.

### The window

You can always get to the painting, the words and the buttons. In any window from 320 by 160 up, the
painting keeps half of the height, and the words and buttons scroll under it if they need more.

- *Only tested:* That holds in 88 windows, and at widths from 280. In four short windows, each
  button is pressed by finger, mouse and keys.
- *Only tested:* The words under the painting don't move it, at 50 widths of window. Fingers that
  are spread on the words, or anywhere else, don't enlarge the page.
- *Only tried by hand, in Chromium:* If the browser has enlarged the whole page anyway, as it does
  for a trackpad, then a pinch, a finger's drag or the wheel moves the page until all of it shows.

## Where the proofs stop

The proofs are about the strokes and numbers that the program works out, and not about what the GPU
draws. They don't rule out a crash or a freeze. They also take on trust how each shape is drawn,
what a tap has touched, and the page around the painting. So these are only tested too:

- Each button does its job, and the caption and the scoreboard say what the rules have worked out.
- Each disguise and copy is its own shape at its own place, and a belly swells even a plain box.
- Places don't crowd each other. A seed always gives the same inn and guests, and seeds differ.
- The guests, the steam, the petals, the pollen and his tail move as smoothly as ever when their
  clocks have been run forward by a year.
- Random taps, pollen, hints and breezes don't stop the world.
- The picture shows the inn, the guests, the brush, pollen, petals, the flock, a gap, a copy, his
  tail and the signature where they should be. The first copy has the same colors after 59 more.
- The picture comes back if the GPU is lost. Outside a game, a tap or Hide and seek waits for it.
- Dragging, tapping, pinching, the wheel, the right button and Hint do what's said above. A page
  test can't drag with the right button, so that one gives its events straight to hand.stet.

The tests of every shape and place look at a plain model of the picture, and one page test compares
that with the GPU's.

## What hasn't been tried

- Nobody has listened to the sound. Tests only check its button, and that the tale goes on while
  it's playing. No test can hear that a return from an absence is silent, but a count by hand found
  that it started no tones.
- Nobody has used a screen reader. A test only checks what the live caption says through a game.
- The page has been drawn only by Chromium's software GPU, and touched only on Chromium's emulated
  screens.

## The code

It's all in site/src. Start with tale.stet, which has the rules, and world.stet, which acts them
out. Most of the claims are in those two, tanuki.stet and tuck.stet, and the game's are in
game.stet, hiding.stet and visit.stet.

| For | Read |
|-|-|
| Brushwork | routes, sketch and strokes, then ink (the shaders) and easel |
| What the seed decides | inn, cast, places and plan |
| The tanuki | tanuki, flock, likeness, belly and true_form |
| How he learns and forgets | learning, then tuck for the length of his tail |
| Why the breeze wastes no sneeze | breeze, which leads to pollen, guest and tale |
| What a tap touches | taps |
| The drawings | repertoire/ for his shapes, scenery for the inn, and bodies and faces for the guests |
| Motion that repeats | rhythm, and ambience for the steam and petals |
| Hide and seek | game for the rules, visit to play them in a world, hiding and screens |
| The best total | best for the rule, and scorebook for saving it |
| The page | app, theater, pace, controls, hand, narrator and sound |

To add a shape, give it a row in shapes.stet, a drawing in repertoire/ and a line in
repertoire.stet.

A module's tests are beside it, and tail.tests and reach.tests each span several modules. The page's
tests are in page_tests/, with a file for each subject, so that you can run just one, as in
`stet test site/src/page_tests/sound.tests`. Every helper that test files share is in helpers/.
Plain tests use worlds, visits and disguises, and page tests add tabs, pixels and rounds. The slow
models are eye and ruler, which are kept apart from the code that they check.

Of Stet's parts, the page uses icons, storage and extra/gestures. It leaves out extra/zoomable,
which takes every drag for panning, where outside a game a drag sheds pollen. Toasts would cover the
painting, so there's one caption instead. The buttons have their words on them and need no tooltips,
and the only keys are the painting's own, so there are no shortcuts. The graphics starter comes
without the look, and the page is styled as the painting's silk mount.
