# The Inn of Sneezes

A brush paints a Japanese inn, six guests with spring colds, and a tanuki who is posing as a kettle.
Each sneeze scatters his 3,000 strokes like sparrows, and they land somewhere else as another of his
72 shapes. The painter fills each gap with a real one, round belly and all. After 60 copies, which
take about a quarter of an hour if you only watch, the inn is furnished and the painter signs it.

    stet run    # serves it at http://127.0.0.1:8080, for a browser that has WebGPU
    stet test   # the page's tests draw on a software GPU, and take about 20 minutes

- **Drag or tap** to shed pollen under a nose. The guest that you choose decides his next size.
- **Tap whatever has a tail** to catch him. A finger that touches no copy catches him from within 12
  pixels of his paint, at any zoom. *Hint* zooms out, and rings the part that he's in.
- **Scroll or pinch** to look closer, and move about with two fingers or the right button. Fingers
  on the words enlarge nothing. If the browser has enlarged the whole page anyway, as it does for a
  trackpad, a pinch, a finger's drag or the wheel moves the page until all of it shows again.
- **By keyboard,** Tab to the painting. The arrows move a cross, which the view follows, Enter or
  Space taps there, and `+`, `-` and `0` zoom.
- **In a short window,** from 320 by 160 up, the painting keeps half of the height. The words and
  buttons scroll under it if they need more.
- *Breeze* sends pollen to someone, *Sound* lets you hear it, and *New inn* starts a fresh sheet.
  The seed is in the address, as in `/?seed=7`, and Back paints the last inn again.

## Hide and seek

Once he has been painted, *Hide and seek* starts a game of five rounds in this inn.

- **He hides.** Paper screens slide shut, and the tale runs ahead in silence through three ordinary
  sneezes, or four if he's back where he began the round. Full noses go first, and the breeze
  chooses the rest. The screens open on the whole sheet, with every gap filled and nothing but his
  tail to give him away.
- **You seek,** for 40 seconds, while nobody sneezes. Tapping him scores the seconds left, rounded
  up. A tap on a copy costs 5 seconds, and *Hint* costs 15. If time runs out, the round scores 0.
  Either way he's ringed and named, and the next round begins three seconds later.
- **Throughout,** you shed no pollen, *Breeze* is disabled, and a drag moves the view. Taps and
  *Hint* count only while you're seeking, and no caption says to try another nose. While the page is
  hidden or has no GPU, the game and the tale both wait, and that time isn't caught up.
- **At the end** the caption gives your total out of 200, for five seconds at least, and this
  browser remembers your best. The total counts as soon as the fifth round has its score, however
  you leave, and *Stop* then gives it at once. Any earlier, *Stop*, *New inn*, Back or a reload ends
  the game, and sets no best.

## He learns to tuck his tail in

- **The more often you've found him in this inn, the less of his tail shows:** about nine tenths of
  its length after one find, and eight tenths after two. It keeps its colors and its twitch.
- **A find is what the page counts as one,** in a game or out of one, so a disguise teaches him only
  once. From one that you don't find, he learns nothing and forgets nothing.
- **What he learns shows from the next sneeze on,** and he lands with his tail already tucked in. A
  find or a Hint leaves the disguise that he's wearing as it is.
- **Hint makes him careless.** From the next sneeze on he shows his whole tail, even if you find him
  before that sneeze, and he learns afresh from there. The page's count of finds carries on.
- *New inn*, Back or a reload starts him with his whole tail.

## What the owner has settled

- **"The very same strokes" may stretch and change color,** so that he looks just like his copy.
- **A sneeze always gets its own size.** While a place of that size is still to be furnished, he
  goes to one. Otherwise he goes to one of that size's two hideouts, even if the inn isn't full.
  Leaving a hideout makes no gap and no copy. If other places are still to be furnished, the caption
  says to try another nose, and goes on saying so until the next sneeze.
- **The breeze alone never sends him to a hideout** while another place is still to be furnished.
- **A hideout never gives the shape that he last wore there,** and in time gives all that suit it.
- **The tale goes on in a hidden tab,** outside a game, for up to two minutes of each absence, and
  the rest is dropped. The page catches up in silence when it's shown, and has the latest caption.
  Hiding it lets go of any finger or button. A reload or Back starts that inn from bare paper.
- **A page that's opened in a background tab** waits with bare paper until it's first seen.
- **Hint first brings the whole sheet back into view.** The keyboard's cross stays where it was.

In hide and seek:

- If he's in the air as a round begins, he began it in the place that he's flying to.
- The breeze blows only behind the screens, so no nose fills while you're seeking.
- The best is 0 until it's beaten. One that can't be saved lasts until the page is reloaded.
- A double click on *Hide and seek* starts a game and stops it.
- The total stays for six seconds, and news that comes meanwhile waits. But starting another game
  replaces it at once, so that the first round is announced on time.
- Taps and *Hint* do nothing while a game is waiting for the GPU, but *Stop* still works.
- A tap counts at the time that the page was showing. A frame that takes over a second costs one.
- A hideout's shapes come round in a fixed order, from a start that the seed decides.

In tucking his tail in:

- **He never tucks in more than about half,** since every disguise has to leave a bit of tail
  showing. So each later find gains him less: 72% shows after three, 63% after five, and 55% after
  ten.
- The tail gets shorter but no thinner, so all its stripes still show. His true self, in midair,
  has the whole of it.
- A tap goes by the tail as it's drawn, and not by where the whole one would reach.
- If he's in the air at a Hint, he lands as he was going to, and is careless from the sneeze after.
- A Hint that a game ignores doesn't make him careless.

## Where the brief was silent

- A guest holds a sneeze in until he has settled, even as the first kettle.
- In the air, each of his strokes has the color of its place in his fur, and for a moment they fall
  together as his true self.
- His tail has a thin rim of bare paper, so that it shows against a post or anything else brown.
- While a size has run out and others haven't, the breeze's tickle passes from those guests' noses,
  even a full one. But if a grain of yours filled the nose, or found it full, that sneeze comes.
- A finger's 12 pixels are measured from his solid paint, and not from a glow or a mist around him.
  A pen taps as the mouse does.
- The scoreboard shows a new best as soon as the fifth round has scored.
- The guests and the tanuki are wet paint, and move. The scenery and the copies are finished paint.

## The rules

Most of the claims are in tale.stet, tanuki.stet, tuck.stet and world.stet, and the game's are in
game.stet, hiding.stet and visit.stet. "Where the proofs stop", below, applies to every rule.

**He's always made of the very same strokes.**

- *Proved:* Once he has been painted, every frame has all 3,000 of his strokes. At rest, the same
  200 always make his tail, and the other 2,800 take the disguise's shape and color.
- *Proved:* In every flight, each stroke leaves from just where it lay, becomes the same hair of his
  true self in midair, and lands just where it will rest.
- *Only tested:* Between those moments no stroke jumps, in 76 flights that leave and reach all 72
  shapes. A sample of strokes changes size and paint gradually, and in the air they have their own
  colors. No shape shrinks a stroke to nothing.

**Every disguise leaves a bit of tail showing.**

- *Proved:* At rest, his tail is drawn at the disguise's rump. However often he's found, he aims to
  show at least half of its length.
- *Only tested:* That it can be seen. All 72 shapes, facing either way and wagging, leave a good
  patch of it uncovered. In every place of 12 furnished inns, and some places of generated ones,
  it's on the paper and no color like its own touches its outline, whichever shape he has there.
  Both are tried with the whole tail, with eight tenths and with half. The lettering, rings, pollen
  and brush can pass in front of him, but soon clear. A game's screens cover him until they open.

**He learns from each find, from the next sneeze on, until a Hint.**

- *Proved:* A new inn starts him with nothing learned. Only a tap that catches him adds a find, and
  only once for each disguise. A find or a Hint leaves the disguise that he's wearing as it is, tail
  and all.
- *Proved:* Each new disguise has learned from all your finds so far, except that the first sneeze
  after a Hint makes him forget those for good.
- *Proved:* He aims to show his whole tail until he has learned something, and less after that.
  Learning more never makes him aim to show more.
- *Only tested:* How much less: nine tenths, eight tenths and so on. The tail is drawn to that
  length, within 2% in all 72 shapes, and keeps its colors and its twitch. The page's tests read its
  length from the picture, in a game and out of one, and after Hint, New inn, Back and a reload.
  Seventy finds change neither where he goes nor the copies.

**He changes only on a sneeze.**

- *Proved:* Every sneeze gives him a different shape and a different place, and nothing else changes
  those or starts a flight. A tap, Hint, pollen or Breeze can at most make his tail quiver.
- *Proved:* Only a guest with a full nose sneezes, and not while he's in the air, or within two
  seconds of his being painted or landing.
- *Proved:* His new shape is always of that guest's size. He takes to a hideout only when no place
  of that size is left to furnish. With two hideouts of each size, he always has somewhere to go.
- *Only tested:* That every seed has those hideouts.
- *Proved:* A hideout never gives him the shape that he last wore there.
- *Only tested:* That in time each hideout gives every shape that suits it.
- *Proved:* The advice to try another nose is due whenever he's in a hideout while some place is
  left to furnish, and at no other time. The size that it names really has no room left.
- *Only tested:* The sizes as they're drawn. A squeak's shapes are the smallest, and a roar's are
  bigger than a sniffle's. A honk's overlap the last two: the well is taller than the moon.
- *Only tested:* That sneezes do come. Pollen under a nose brings on that guest's, one that's held
  in comes two seconds after he lands, and guests who are waiting take turns.

**The breeze alone never sends him to a hideout while another place is still to be furnished.**

- *Proved:* Until you shed pollen or tap, that never happens, in any seed and however often you
  press Breeze or Hint. After that, it takes a sneeze that's counted as yours.
- *Only tested:* Which sneezes count as yours, once you've shed pollen, and that those do come. The
  inn is still signed however Breeze is pressed, and in about a quarter of an hour if it's left
  alone.

**Finished paint stays put, and each gap gets its copy.**

- *Proved:* No finished stroke is ever moved, changed or removed.
- *Proved:* Each disguise that he leaves, outside a hideout, makes a gap of its own shape. No two
  gaps or copies share a place, and he never lands in the place of one.
- *Proved:* Each copy is exactly the disguise whose gap has waited longest. From when he's painted
  until the inn is furnished, copies are the only new finished paint.
- *Only tested:* That the painter gets round to each gap, so that an inn that's left alone gets all
  60 copies and is signed. A gap is drawn until it's filled, and a copy looks like him without the
  tail. The words under the painting don't move it, at 50 widths of window.

**The tale goes on while you look away.**

- *Proved:* Catching up plays no sound and sheds no pollen of yours. All that's proved above holds
  while you're away too.
- *Only tested:* That it takes the right number of steps. After absences of many lengths, from the
  opening on, the page says what a world that stayed on show would. Two minutes took from 0.1 to
  0.25 seconds to catch up in Chromium, which was timed by hand.

**While you seek, he's at rest, and never where he began the round.**

- *Proved:* In a game he changes only as the screens meet, and then he ends up in another place.
  Until the next round he stays on the ground, and there are no gaps.
- *Proved:* Behind the screens, the tale runs ahead by three or four sneezes, and all that's proved
  above holds there too. It ends with the painter idle, and only the screens in front of him.
- *Only tested:* That running ahead comes to an end, that full noses go first, and that a fourth
  sneeze comes only when he's back. His tail has stopped quivering by then, and still twitches. The
  screens hide the whole sheet, and are open again after 3.2 seconds. Running ahead to the signature
  took 0.05 seconds in Chromium, which was timed by hand.

**A round scores once, from 0 to 40, and above 0 only if you tapped him in time.**

- *Proved:* Each round that has ended has one score in that range, which never changes. A tap on him
  while you're seeking scores the seconds left, rounded up, and nothing else raises the score. A
  total is given only after five rounds, and is their sum.
- *Proved:* In a game, your pollen and Breeze do nothing, and nor do taps and Hint unless you're
  seeking. Catching up on an absence leaves a game and its inn just as they were.
- *Only tested:* The clock and the costs, against a referee that keeps its own, and on the page at
  one and five frames a second. So are the clock's wait while the page is hidden or has no GPU, the
  ring, the zoom and the drag.

**A game counts toward your best exactly when all five rounds have scored.**

- *Proved:* The tap, Hint or step that makes the fifth score hands the page the total, and nothing
  else makes one. Stop gives the total if there are five scores, and only then. Only a higher total
  beats a best.
- *Only tested:* That the page saves that total, so that it outlasts Stop, New inn, Back and a
  reload, and that a game works when storage is full or garbled.

**You can always get to the painting, the words and the buttons.**

- *Only tested:* Fingers that are spread on any part of the page don't enlarge it. In 88 windows
  from 320 by 160 up, and at widths from 280, the painting has half of the height, and every word
  and button shows or can be scrolled to. In four short ones, each button is pressed by finger,
  mouse and keys.
- *Only tried by hand,* in Chromium: getting back from a page that the browser has enlarged.

**Where the proofs stop.** They're about the strokes and numbers that the program works out, and not
about what the GPU draws. They don't rule out a crash or a freeze. They also take on trust how each
shape is drawn, what a tap has touched, and the page around the painting. So these are only tested
too:

- A tap on him counts as one, and any other tap names the copy that's painted there. A finger's
  reach is 12 pixels on any screen at any zoom, and the mouse gets none of it.
- Each button does its job, and the caption and the scoreboard say what the rules have worked out.
- Each disguise and copy is its own shape at its own place, and a belly swells even a plain box.
- Places don't crowd each other. A seed always gives the same inn and guests, and seeds differ.
- The guests, the steam, the petals, the pollen and his tail move as smoothly as ever when their
  clocks have been run forward by a year.
- Random taps, pollen, hints and breezes don't stop the world.
- The picture shows the inn, the guests, the brush, pollen, petals, the flock, a gap, a copy, his
  tail and the signature where they should be, and comes back if the GPU is lost. The first copy
  has the same colors after 59 more.
- The keys can tap all over the paper.
- Dragging, tapping, pinching, the wheel, the right button and Hint do what's said above. A page
  test can't drag with the right button, so that one gives its events straight to hand.stet.

The tests of every shape and place look at a plain model of the picture, in eye.tests, and one page
test compares that with the GPU's.

Nobody has listened to the sound: a test only checks that the tale goes on while it's playing. No
test can hear that a return is silent, but a count by hand found that it started no tones. Nobody
has used a screen reader: a test only checks what the live caption says through a game. The page
has been drawn only by Chromium's software GPU, and touched only on Chromium's emulated screens.

## The code

It's all in site/src. Start with tale.stet, which has the rules, and world.stet, which acts them out.

| For | Read |
|-|-|
| Brushwork | routes, sketch and strokes, then ink (the shaders) and easel |
| What the seed decides | inn, cast, places and plan |
| The tanuki | tanuki, flock, likeness, belly, true_form and tuck |
| The drawings | repertoire/ for his shapes, scenery for the inn, and bodies and faces for the guests |
| Motion that repeats | rhythm, and ambience for the steam and petals |
| Hide and seek | game for the rules, visit to play them in a world, hiding, screens and best |
| The page | app, theater, controls, hand, narrator and sound |

To add a shape, give it a row in shapes.stet, a drawing in repertoire/ and a line in repertoire.stet.

Of Stet's parts, the page uses icons, storage and extra/gestures. It leaves out extra/zoomable,
which takes every drag for panning, where outside a game a drag sheds pollen. Toasts would cover the
painting, so there's one caption instead. The buttons have their words on them and need no tooltips,
and the only keys are the painting's own, so there are no shortcuts. The graphics starter comes
without the look, and the page is styled as the painting's silk mount.
