// Lays a lane out in rows, like the grooves of a real tray.

// A piece, or a run's missing length.
pub data Item { length: Int, min_width: Size }

// One row, whose items are the lane's from `first` on.
pub data Groove { first: Size, widths: List<Size> }

// However short an item is, it gets its minimum width. Each groove then shares out its spare
// columns by length, until it's full or its items average `usual_width`.
pub fn lay_out(items: [Item], columns: Size, usual_width: Size) -> List<Groove> {
  var grooves = List<Groove>(), first = 0
  while first < items.size {
    var end = first + 1, used = items[first].min_width
    while end < items.size and used + items[end].min_width <= columns {
      used += items[end].min_width
      end += 1
    }

    widths = stretch(items[first..end], min(columns, usual_width * (end - first)) - used)
    grooves.push(Groove { first, widths })
    first = end
  }

  grooves
}

// Gives each spare column to the item that's most squeezed.
fn stretch(items: [Item], spare: Int) -> List<Size> {
  var widths = items.map(item => item.min_width)
  for _ in 0..spare {
    var tightest = 0
    for at, item in items {
      if item.length * widths[tightest] > items[tightest].length * widths[at] { tightest = at }
    }

    widths[tightest] += 1
  }

  widths
}

test "items are drawn to scale, but a sliver still shows" {
  items = [600, 200, 1].map(length => Item { length, min_width: 8 })
  expect lay_out(items, 68, 68) == [Groove { first: 0, widths: [45, 15, 8] }]
}

test "every item is laid out once, and only one that's alone can overflow" (
  sizes: List<(u16, u8)>,
  columns: u8,
  usual_width: u8,
) {
  items = sizes.map(((length, min_width)) => Item { length, min_width })
  var next = 0
  for groove in lay_out(items, columns, usual_width) {
    expect groove.first == next and (groove.widths.size == 1 or groove.widths.sum() <= columns)
    for width in groove.widths {
      expect width >= items[next].min_width
      next += 1
    }
  }

  expect next == items.size
}
