# Reviews

## 2027-01-08, at 02b7bf2

I found one small bug, and no panic, wrong score or broken proved rule.

### Bug: the breeze wastes a sneeze on a hideout

- **Input:** Open `/?seed=288`, and touch nothing for 11 minutes and 32 seconds.
- **Right answer:** He goes to one of the ten places that are still to be furnished. README says
  that "the breeze wastes no sneeze" on a hideout.
- **What it did:** At 49 of 60 copied, he went to a hideout. Until the next sneeze, 14 seconds
  later, the caption told a visitor who had chosen no nose: "There's no room for more roar-sized
  things, so try another nose." The inn is still furnished in the end.
- **How often:** I saw that one on the page. Stepping a Visit, it happens in 9 of the seeds from 1
  to 300 when they're left alone: 31, 39, 86, 109, 219, 228, 237, 260 and 288. With nothing but
  Breeze, it happens in 14 of the first 40 at a press every five seconds, and in 39 at one a second.

### For the owner to decide

I saw each of these on the page. README allows them, but a visitor could mind.

- **A short window has little or no painting.** The words and buttons take their room first, and the
  page doesn't scroll. The painting is 158 pixels tall at 667 by 331, as on a small phone that's
  held sideways. In a 1366 by 650 window it's 39 tall at 250% zoom, and gone at 300%. At 400% the
  buttons are off the screen too.
- **Stop throws away a game whose five rounds are all scored,** in the three seconds while he's
  ringed for the last time. The board said 199, I pressed Stop, and the best stayed 0.
- **A best that can't be saved is lost without warning.** With storage full, the caption says "You
  scored 199 out of 200, which beats your best!", and after a reload the best is 0.

### What I tried

- **The rules:** 30 inns of random taps, pollen, hints, breezes, starts and stops, with 196 finished
  games, against my own count of what he should have learned. The tail's length after two finds, for
  every shape in every place of 12 inns, was from 79% to 81%. In 30 furnished inns, a tap on or
  under each nose brought a sneeze, and was never taken for a tap on a copy.
- **The built page, in Chromium in real time:** odd and huge seeds; New inn three times, then Back
  and Forward; a hidden tab, in a game and out of one; a clock set back; absences up to the
  signature; a lost GPU in a round; windows from 300 by 100 to 5200 by 1500; and a drag that ends
  off the painting. A minute of panning didn't pile up memory.
- **Page tests:** Hint, Stop and a catch, each done twice; a GPU lost behind the screens during an
  absence; an unsaved best through an absence, New inn, Back and another tab's lower best; and
  random steps.
- **Not tried:** a real GPU, a phone, a screen reader, or listening to the sound.

## 2027-01-08, at fefd895

This one looked where the first didn't: touch, the keys, the sound, and many more inns. I found one
small bug, and no panic. The code hasn't changed, so all of the above still stands.

### Bug: on a phone, a pinch and a flick can lose the buttons for good

- **Input:** Open `/?seed=7` on a touch screen of 390 by 700. Spread two fingers on the words under
  the painting until they're twice the size. Then flick down from the words, to see the painting.
- **Right answer:** Some gesture brings back the caption, the buttons and the whole sheet. The words
  themselves say to "pinch to look closer", and nothing can be done about a game or a new inn
  without the buttons.
- **What it did:** The screen showed only the middle half of the painting, with no words or buttons,
  and the lantern that he was posing as was out of sight. Pinching in, dragging with one finger or
  two, a double tap, turning the phone and a reload all left it so.
- **Where:** I saw it in Chromium's emulation of a phone, and haven't tried a real one. It takes a
  flick. A slow drag leaves a strip of the words' panel on the screen, and that can be dragged back.

### For the owner to decide

I saw both of these on the page. README allows them, but a visitor could mind.

- **On a phone that's held upright, a tap has to be very exact.** At 390 pixels wide, a near miss
  counts only within 2 pixels of his paint. A tap 10 pixels below the lantern's middle missed him,
  and a squeak's shapes are smaller still. Pinching helps, but each round starts zoomed out.
- **A double click on *Hide and seek* starts a game and stops it,** since the button has become
  *Stop* by the second click. The caption says "The game is stopped, and the tale goes on."

### What I tried

- **Touch, on the built page:** five fingers, two on the same spot, a canceled touch, turning the
  phone in a drag, screens of two and three times the density, and a painting that's squeezed to
  nothing and given its room back.
- **The rest of the built page:** a game that's started and steered by the keys alone; a whole game
  with site data blocked; addresses with extra or repeated parts; and the accessibility tree in a
  game. Some 1,000 random touches, clicks, two-button drags, keys, wheel turns and absences went
  through five games with no error, though none of them caught him.
- **The sound,** rendered to samples: 75 seconds of the tale and 12 quick taps peaked at 0.44 of
  full scale. The start of a game and the return from an absence were silent.
- **More inns:** 3,200 seeds each build, with 60 places to furnish and both shapes for every place.
  In 100 more, his tail stands out in every place after 1, 4 and 10 finds. In 20, half a second's
  drag under a nose always fills that nose and no other.
- **All 72 shapes:** he matches his copy, and a tap anywhere on the solid paint of either counts.
  Hint's ring can leave out some of his tail as the mountain, the castle or the cloud, but never
  the middle of his belly.
- **Not tried:** a real GPU, phone or screen reader, any browser but Chromium, or listening.
