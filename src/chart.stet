// Draws a series of sizes as one line of bars.

const bars: List<Text> = ["▁", "▂", "▃", "▄", "▅", "▆", "▇", "█"]
const max_columns = 48

// The lowest bar stands for the smallest size, and the highest for the largest. If several
// snapshots share a column, it shows their largest, so that no spike disappears.
pub fn draw(sizes: [Size]) -> Text {
  low = sizes.min() else return ""
  high = sizes.max() else return ""
  columns = min(sizes.size, max_columns)
  var chart = ""
  for column in 0..columns {
    shared = sizes[column * sizes.size / columns..(column + 1) * sizes.size / columns]
    size = shared.max() else panic("there are no more columns than sizes")
    chart.add(bars[(size - low) * bars.size / (high - low + 1)])
  }

  chart
}

expect draw([100, 200, 300, 400, 500, 600, 700, 800]) == "▁▂▃▄▅▆▇█"
expect draw([7, 7, 7]) == "▁▁▁"
expect draw([0, 1 << 56]) == "▁█"

test "a long series is squeezed, and keeps its spike" {
  spike = each(0..200)
  chart = draw(List<Size>.filled_by(200, at => if at == spike { 900 } else { 0 }))
  expect chart.char_count() == max_columns and chart.count("█") == 1
}
