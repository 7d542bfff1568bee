// Keeps the timeline's pins off one another. Only the browser knows how wide the timeline is, so
// this works out which pins fit at each of several widths, and player.css picks among those. Sizes
// are in rem, and have to match that file's.
import page { Rect }

// These are so close that a pin is given up no more than a few pixels before it would touch
// another.
const plot_widths = [12, 14, 16, 18, 21, 24, 28, 32, 37, 42, 48, 55, 63]
const plot_height = 5.5

// `left` and `top` say where its gap is, as percentages of the plot.
pub data GapPin { name: Text, left: F64, top: F64 }

// For each pin, lists the widths at which it gives way. The pins go from the largest pond down.
pub fn crowded_widths(pins: [GapPin]) -> List<List<Int>> {
  var crowded = List.filled(pins.size, List<Int>())
  for width in plot_widths {
    kept = clear_places(pins.map(pin => pin.box_in(F64(width))))
    for place in 0..pins.size {
      if not kept.has(place) { crowded[place].push(width) }
    }
  }

  crowded
}

// A longer name stretches a pin, and this allows for a wide font.
fn GapPin.box_in(self, plot_width: F64) -> Rect {
  width = max(1.0, 0.36 + 0.42 * F64(@name.size))
  Rect {
    x: @left * plot_width / 100.0 - width / 2.0,
    y: @top * plot_height / 100.0,
    width,
    height: 1.0,
  }
}

// The places of the boxes to draw. A box gives way to an earlier one that's drawn, and to no other.
fn clear_places(boxes: [Rect]) -> List<Int> {
  claim every place in result { 0 <= place < boxes.size }
  claim every place, box in boxes {
    result.has(place)
      == not (any earlier in result { earlier < place and boxes[earlier].overlaps(box) })
  }

  var kept = List<Int>()
  for place, box in boxes {
    if not kept.any(earlier => boxes[earlier].overlaps(box)) { kept.push(place) }
  }

  kept
}

test "a pin gives way only to a larger pond's that's drawn" {
  pins = [("1", 10.0, 50.0), ("2", 16.0, 50.0), ("3", 21.0, 50.0), ("4", 10.0, 70.0)].map(
    ((name, left, top)) => GapPin { name, left, top }
  )
  expect crowded_widths(pins) == [[], [12, 14, 16], [18], []]
}

test "a long name needs more room" {
  pins = [
    GapPin { name: "1", left: 10.0, top: 50.0 },
    GapPin { name: "123a", left: 20.0, top: 50.0 },
  ]
  expect crowded_widths(pins) == [[], [12, 14]]
}
