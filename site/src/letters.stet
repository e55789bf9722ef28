// The few Japanese letters that the painter needs.
import shading { Rgb, Vec2 }
import ./routes { curve }
import ./sketch { Sketch }
import ./strokes { Paint }

// Each letter fits in a square of this size.
pub const size: F32 = 10

// A letter's curves are in the order that they're written.
pub table Letter | curves: Str {
  ha             | "3.6,2 2.8,5.5 0.6,8.6/6,1.8 7.8,5 9.2,8.6"
  ku             | "4.2,0.6 3.2,3 1.2,5/4,2.2 8.4,2! 6.6,6.4 2.6,9.6"
  shi            | "1.8,1.2 4.2,2.8/0.8,4 3.2,5.6/1.6,9.2 6,7 9.2,2.6"
  n              | "1.2,1.8 4,3.8/1.6,9.2 6,7 9.2,2.6"
  small_yu       | "2.6,5 6.4,4.8! 5.8,8.8/1.4,9 8.6,8.8"
  small_yo       | "2.4,4.4 7,4.2! 6.9,9.4/2.8,6.7 7,6.6/2.2,9.1 7.2,9"
  small_tsu      | "2,4.8 2.9,6.8/4.4,4.4 5.2,6.4/8,4.6 6.6,7.8 3.8,9.8"
  exclamation    | "4.6,0.4 3.6,6.8/3.2,8.2 3.4,9.8"
}

// `onward` is the way from one letter to the next.
pub fn write(edit sketch: Sketch, word: [Letter], onward: Vec2, width: F32, color: Rgb) {
  for k, letter in word {
    for text in letter.curves.split('/') {
      route = curve(text).map(point => point + onward * (size * F32(k)))
      sketch.sweep(route, width, :tapered, Paint { color, strength: 1, dryness: 0.15 })
    }
  }
}
