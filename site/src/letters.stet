// The few Japanese letters that the painter needs.
import shading { Rgb, Vec2 }
import ./routes { curve }
import ./sketch { Sketch }
import ./strokes { Paint }

// Each letter fits in a square of this size.
pub const size: F32 = 10

// A letter's curves, in the order that they're written.
table curves(letter: Char) -> Str? {
  'ハ' => "3.6,2 2.8,5.5 0.6,8.6/6,1.8 7.8,5 9.2,8.6"
  'ク' => "4.2,0.6 3.2,3 1.2,5/4,2.2 8.4,2! 6.6,6.4 2.6,9.6"
  'シ' => "1.8,1.2 4.2,2.8/0.8,4 3.2,5.6/1.6,9.2 6,7 9.2,2.6"
  'ン' => "1.2,1.8 4,3.8/1.6,9.2 6,7 9.2,2.6"
  'ュ' => "2.6,5 6.4,4.8! 5.8,8.8/1.4,9 8.6,8.8"
  'ョ' => "2.4,4.4 7,4.2! 6.9,9.4/2.8,6.7 7,6.6/2.2,9.1 7.2,9"
  'ッ' => "2,4.8 2.9,6.8/4.4,4.4 5.2,6.4/8,4.6 6.6,7.8 3.8,9.8"
  '!'  => "4.6,0.4 3.6,6.8/3.2,8.2 3.4,9.8"
  'く' => "6.8,0.6 2.8,5! 7,9.6"
  'し' => "3.2,0.6 3,6.5 4.2,9.2 6.6,8.8 8.8,6.2"
  'ゃ' => "3,4.6 7,3.2 9,4.2 7,5.6/6,1.6 6.7,2.6/4.2,2.2 6,8.2"
  'み' => "2.4,1.6 5.4,1.3! 4,5.5 2.2,8.2 0.9,7 2.6,5.3 6,5.6 9.4,7.2/7.8,3.6 7.2,7 5.2,9.7"
  'の' => "5.2,2 4.4,6 2.6,8.2 1,6 2.4,3 5.4,1.8 8.4,3.4 8.6,6.8 5.6,9"
  '宿' => "5,0 5.2,1.4/1.2,1.6 0.8,3.2/1.2,1.9 9.2,1.7! 8.4,3/3.2,3.2 2.2,5.2 0.6,6.6/2.3,5.2 2.3,10/4,4 9.4,3.9/6.6,4 6,5.6/4.7,5.7 4.7,9.9/4.7,5.8 8.5,5.7! 8.5,9.9/4.8,7.6 8.4,7.6/4.8,9.5 8.4,9.5"
  else => none
}

// `onward` is the way from one letter to the next.
pub fn write(edit sketch: Sketch, word: Str, onward: Vec2, width: F32, color: Rgb) {
  var corner = Vec2.zero()
  for letter in word.chars {
    for text in (curves(letter) else panic("the painter can't write {letter}")).split('/') {
      route = curve(text).map(point => point + corner)
      sketch.sweep(route, width, :tapered, Paint { color, strength: 1, dryness: 0.15 })
    }

    corner += onward * size
  }
}
