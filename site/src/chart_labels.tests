// £0 is at least an eighth of the way down, and no line is above that.
test "wherever the line and the dot are, the two labels are apart, and have room" {
  is_flipped = each(true, false)
  for line_halves in 25..=200 {
    for dot_halves in 0..=200 {
      (line, dot) = (F64(line_halves) / 2.0, F64(dot_halves) / 2.0)
      label = place_line_label(line, dot)
      expect label.from == line and label.line_band().is_on_chart()
      for taken in [label.line_band(), under_the_chart] {
        place = place_cursor_label(dot, is_flipped, taken)
        band = place.band(cursor_label_height)
        expect not band.overlaps(taken) and (place.from - dot).abs() <= 32.0
        expect band.is_on_chart() or place == place_cursor_label(dot, is_flipped, none)
      }
    }
  }
}

expect place_line_label(72.5, 40.0).is_below
expect place_line_label(50.0, 50.9).is_below
expect not place_line_label(72.5, 78.0).is_below
expect not place_line_label(100.0, 40.0).is_below
