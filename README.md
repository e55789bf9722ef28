# The Inn of Sneezes

A brush paints a Japanese inn, six guests with spring colds, and a tanuki who is posing as a kettle.
Each sneeze scatters his 3,000 strokes like sparrows, and they land somewhere else as another of his
72 shapes. The painter fills each gap with a real one, round belly and all. After 60 copies, which
take about a quarter of an hour if you only watch, the inn is furnished and the painter signs it.

    stet run    # serves it at http://127.0.0.1:8080, for a browser that has WebGPU
    stet test   # the page's tests draw on a software GPU, and take a few minutes

- **Drag or tap** to shed pollen under a nose. The louder the guest, the bigger the shape.
- **Tap whatever has a tail** to catch him. *Hint* rings the part of the paper that he's in.
- **Scroll or pinch** to look closer, and move about with two fingers or the right button. The keys
  are `+`, `-`, `0` and the arrows, once the painting has the focus.
- *Breeze* sends pollen to someone, *Sound* lets you hear it, and *New inn* starts a fresh sheet.
  The seed is in the address, as in `/?seed=7`.

## Where the brief was silent

- When the inn is full, he goes on moving among seven hideouts, which the painter leaves empty.
- When the places of one size run out, a sneeze gets the nearest size that's left.
- A guest holds a sneeze in until he has landed and settled.
- His strokes stretch and change color to make a disguise. In the air, each has the color of its
  place in his fur, and for a moment they fall together as his true self.
- The guests and the tanuki are wet paint, and move. The scenery and the copies are finished paint.

## The rules

**Proved,** by the claims in tale.stet, tanuki.stet, painter.stet and world.stet:

- Every sneeze gives him a different shape and a different place.
- The shape is of the sneeze's size, as long as a place of that size is still to be furnished.
- Each disguise that he leaves, outside a hideout, is listed for the painter with its shape and
  place. No two of those share a place, and he's never in one of their places.
- He takes to the hideouts only when he has been everywhere else.
- A step that reports no sneeze leaves his disguise as it was, and so does a tap or a hint.
- He's drawn with exactly 3,000 strokes, at rest or in flight. No step, tap or hint changes the list
  of what each stroke is in his true form.
- A step only adds to the list of finished strokes, and a tap or a hint leaves it alone.

The proofs are about those lists and numbers. They don't cover where things are on the paper, or
what the GPU draws, and they don't rule out a panic.

**Only tested:**

- Each of his strokes flies from one disguise to the next without a jump, and in its own color.
- All 72 shapes have a tail that's joined on and isn't hidden, and a belly swells even a plain box.
- A copy is his likeness without the tail, and an inn that's left alone gets all 60 and is signed.
- Places don't crowd each other. A seed always gives the same inn and guests, and seeds differ.
- Pollen under a nose brings on that guest's sneeze, and guests who are waiting take turns.
- The picture shows the inn, the guests, the brush, pollen, the flock, a gap, a copy and his tail
  where they should be, and comes back if the GPU is lost.

Nobody has listened to the sound: a test only checks that the tale goes on while it's playing. The
page has been drawn only by Chromium's software GPU.

## The code

It's all in site/src. Start with tale.stet, which has the rules, and world.stet, which acts them out.

| For | Read |
|-|-|
| Brushwork | routes, sketch and strokes, then ink (the shaders) and easel |
| What the seed decides | inn, cast, places and plan |
| The tanuki | tanuki, flock, likeness, belly and true_form |
| The drawings | repertoire/ for his shapes, scenery for the inn, and bodies and faces for the guests |
| The page | app, theater, controls, narrator and sound |

To add a shape, give it a row in shapes.stet, a drawing in repertoire/ and a line in repertoire.stet.

Of Stet's parts, the page uses icons and extra/gestures. It leaves out extra/zoomable, which takes
every drag for panning, where here a drag sheds pollen. Toasts would cover the painting, so there's
one caption instead. The buttons have their words on them and need no tooltips, and extra/gestures
reads the only keys, so there are no shortcuts. The graphics starter comes without the look, and
the page is styled as the painting's silk mount.
