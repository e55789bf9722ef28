# Reviews

## 2027-01-08, at 02b7bf2

I found one small bug, and no panic, wrong score or broken proved rule.

### Bug: the breeze wastes a sneeze on a hideout

- **Input:** Open `/?seed=288`, and touch nothing for 11 minutes and 32 seconds.
- **Right answer:** He goes to one of the ten places that are still to be furnished. README says
  that "the breeze wastes no sneeze" on a hideout.
- **What it did:** At 49 of 60 copied, he went to a hideout. Until the next sneeze, 14 seconds
  later, the caption told a visitor who had chosen no nose: "There's no room for more roar-sized
  things, so try another nose." The inn is still furnished in the end.
- **How often:** I saw that one on the page. Stepping a Visit, it happens in 9 of the seeds from 1
  to 300 when they're left alone: 31, 39, 86, 109, 219, 228, 237, 260 and 288. With nothing but
  Breeze, it happens in 14 of the first 40 at a press every five seconds, and in 39 at one a second.

### For the owner to decide

I saw each of these on the page. README allows them, but a visitor could mind.

- **A short window has little or no painting.** The words and buttons take their room first, and the
  page doesn't scroll. The painting is 158 pixels tall at 667 by 331, as on a small phone that's
  held sideways. In a 1366 by 650 window it's 39 tall at 250% zoom, and gone at 300%. At 400% the
  buttons are off the screen too.
- **Stop throws away a game whose five rounds are all scored,** in the three seconds while he's
  ringed for the last time. The board said 199, I pressed Stop, and the best stayed 0.
- **A best that can't be saved is lost without warning.** With storage full, the caption says "You
  scored 199 out of 200, which beats your best!", and after a reload the best is 0.

### What I tried

- **The rules:** 30 inns of random taps, pollen, hints, breezes, starts and stops, with 196 finished
  games, against my own count of what he should have learned. The tail's length after two finds, for
  every shape in every place of 12 inns, was from 79% to 81%. In 30 furnished inns, a tap on or
  under each nose brought a sneeze, and was never taken for a tap on a copy.
- **The built page, in Chromium in real time:** odd and huge seeds; New inn three times, then Back
  and Forward; a hidden tab, in a game and out of one; a clock set back; absences up to the
  signature; a lost GPU in a round; windows from 300 by 100 to 5200 by 1500; and a drag that ends
  off the painting. A minute of panning didn't pile up memory.
- **Page tests:** Hint, Stop and a catch, each done twice; a GPU lost behind the screens during an
  absence; an unsaved best through an absence, New inn, Back and another tab's lower best; and
  random steps.
- **Not tried:** a real GPU, a phone, a screen reader, or listening to the sound.
