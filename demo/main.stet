// Plans a fence, a shirt's buttons and a drum's tacks, and draws each of them.
import spacing { Layout, Limits, Opening, Request, Stretch, lay_out }

const columns = 72

// In millimeters, with a post at each end, a gatepost at 3 m and a drain to miss.
const fence = Request {
  length: 14_000,
  item_width: 100,
  gaps: Limits { min: 900, max: 2_400 },
  start_gap: Limits { min: 0, max: 0 },
  end_gap: Limits { min: 0, max: 0 },
  required: [3_000],
  forbidden: [Stretch { from: 7_100, to: 7_900 }],
}

// The top button is close to the collar, and none may be on the pocket's seam.
const shirt = Request {
  length: 640,
  item_width: 12,
  gaps: Limits { min: 50, max: 90 },
  start_gap: Limits { min: 15, max: 20 },
  end_gap: Limits { min: 100, max: 140 },
  forbidden: [Stretch { from: 205, to: 235 }],
}

// The hide is laced across the starting point, and there's a handle on one side.
const drum = Request {
  length: 1_130,
  shape: :closed,
  item_width: 10,
  gaps: Limits { min: 60, max: 150 },
  forbidden: [Stretch { from: 1_110, to: 20 }, Stretch { from: 230, to: 310 }],
  count: 10,
  is_symmetric: true,
}

fn main() {
  show("A fence", fence)
  show("The same fence, from 2,400 mm panels", Request { ..fence, standard_gap: 2_400 })
  gate = Opening { width: 3_000, from: 6_000, to: 10_000 }
  show("The same fence, with a gate over the drain", Request { ..fence, openings: [gate] })
  show("Buttons on a shirt", shirt)
  show("Tacks around a drum", drum)
  show("A gatepost in the drain", Request { ..fence, required: [7_500] })
}

fn show(title: Str, request: Request) {
  Console.print(title)
  layout = lay_out(request) catch problem {
    Console.print("  {problem}\n")
    return
  }

  Console.print("  {drawing(request, layout)}")
  Console.print("  positions {layout.positions}")
  for placed in layout.openings {
    Console.print("  opening   {layout.gaps[placed.gap_index]} from {placed.start}")
  }

  Console.print("  gaps      {layout.gaps}\n")
}

// Draws each item as an O, and each forbidden stretch as a row of x.
fn drawing(request: Request, layout: Layout) -> Text {
  var cells = List.filled(columns + 1, "-")
  for stretch in request.forbidden {
    from = column(request, stretch.from)
    to = column(request, stretch.to)
    for i in 0..=columns {
      is_inside = if stretch.from <= stretch.to { from <= i <= to } else { i >= from or i <= to }
      if is_inside { cells[i] = "x" }
    }
  }

  for at in layout.positions {
    cells[column(request, (at + request.item_width / 2) % request.length)] = "O"
  }

  cells.join("")
}

fn column(request: Request, at: Int) -> Int { (at * columns + request.length / 2) / request.length }
