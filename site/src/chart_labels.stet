// Keeps a chart's labels clear of each other. Each number is a depth, from 0 at the chart's top to
// 100 at its foot. A label's height is the most that it takes, which is on the shortest chart.

const cursor_label_height = 20.0
const line_label_height = 12.0
const debt_label_height = 11.0

// A dot that's no further than this below the line is still clear of its words.
const line_label_gap = 1.5

pub data Band { top: F64, bottom: F64 }

// Where the sentence about a far-off line is.
pub const under_the_chart = Band { top: 100.0, bottom: 130.0 }

fn Band.overlaps(self, other: Band) -> Bool { @top < other.bottom and other.top < @bottom }

// The top of the chart doesn't count, since the words "In debt" are there.
fn Band.is_on_chart(self) -> Bool { @top >= debt_label_height and @bottom <= 100.0 }

// A label that reaches up or down from a depth.
pub data Place { from: F64, is_below: Bool }

fn Place.band(self, height: F64) -> Band {
  top = if @is_below { @from } else { @from - height }
  Band { top, bottom: top + height }
}

pub fn Place.line_band(self) -> Band { @band(line_label_height) }

// Under the line, where rising curves leave most room, unless the dot or the chart's foot is there.
pub fn place_line_label(line: F64, dot: F64) -> Place {
  (under, over) = (Place { from: line, is_below: true }, Place { from: line, is_below: false })
  band = under.line_band()
  is_blocked = band.top + line_label_gap < dot < band.bottom or not band.is_on_chart()
  if is_blocked and over.line_band().is_on_chart() { over } else { under }
}

// Near the top it goes below its dot, to keep clear of the caption. If its usual place is `taken`,
// it goes to the dot's other side, or else just past what's in its way.
pub fn place_cursor_label(dot: F64, is_flipped: Bool, taken: Band?) -> Place {
  usual = Place { from: dot, is_below: is_flipped or dot < cursor_label_height }
  in_the_way = taken else return usual
  if not usual.band(cursor_label_height).overlaps(in_the_way) { return usual }
  for place in [
    Place { from: dot, is_below: not usual.is_below },
    Place { from: in_the_way.top, is_below: false },
  ] {
    band = place.band(cursor_label_height)
    if band.is_on_chart() and not band.overlaps(in_the_way) { return place }
  }

  Place { from: in_the_way.bottom, is_below: true }
}
