// The tanuki as he really is.
import shading { vec2 }
import ./belly { Belly }
import ./pigments { cream, fur, leaf, paper, shell, sumi, umber, vermilion }
import ./routes { curve, oval, turned }
import ./sketch { Sketch }

// A point well inside the tail's outer half.
pub const tail_middle = vec2(22, -7)

// His arms and legs are flung out, since he's only ever seen in midair.
pub fn paint(edit sketch: Sketch) -> Belly {
  sketch.on_both_sides((edit side) => {
    side.form(curve("12,-14 24,-2 35,-2 35,-11 24,-24"), umber)
    side.form(curve("20,-44 38,-52 44,-62 36,-65 17,-56"), umber)
    side.form(curve("9,-88 15,-97 23,-94 22,-80"), umber)
  })

  sketch.form(turned("16,-62 27,-46 30,-28 21,-11 0,-6"), fur)
  sketch.fill(oval(0, -31, 20, 21), cream)
  sketch.dot(0, -25, 1.3, umber)
  sketch.form(turned("0,-91 16,-87 24,-76 30,-66! 17,-56 0,-53"), fur)
  sketch.on_both_sides((edit side) => {
    side.petal(curve("3,-80 12,-82 22,-73"), 5, cream)
    side.fill(curve("4,-76 13,-79 23,-66 15,-61 6,-67 4,-76"), umber.mix(sumi, 0.6))
    side.dot(10.5, -72, 4, shell)
    side.dot(10, -72, 2, sumi)
  })

  sketch.fill(oval(0, -62, 8, 7.5), shell)
  sketch.dot(0, -66, 3, sumi)
  sketch.dot(0, -58.5, 2.4, vermilion)
  sketch.petal(curve("-6,-88 0,-96 9,-100"), 8, leaf)
  Belly(0, -30, 26)
}

// It grows from (0, 0), and points to the right.
pub fn paint_tail(edit sketch: Sketch) {
  // A rim of bare paper keeps it from being lost against a post, or anything else that's brown.
  sketch.fill(curve("-9,0 4,10 24,8.5 38,-0.5 44,-11 40.5,-24! 22.5,-22 7,-12 -9,0"), paper)
  sketch.form(curve("-9,0 5,6 22,4 34,-6 37,-20! 24,-18 10,-9 -9,0"), fur)
  sketch.fill(curve("37,-20! 26,-19! 28,-11 34,-6! 37,-20"), sumi)
  sketch.petal(curve("16,-15 19,-5 25,3"), 5.5, umber.mix(sumi, 0.5))
  sketch.petal(curve("7,-8 8,-1 12,7"), 4.5, umber.mix(sumi, 0.5))
  for root in routes.divided(curve("14,6 28,0 35,-10"), 3) {
    sketch.ink([root, root + vec2(6, -1)], weight: 0.5)
  }
}
