// Says in plain words how a series of sizes grew.
import printf
import ./trend { Trend }

pub fn size_text(bytes: Int) -> Text { printf.format_size(bytes, :binary) }

// Completes a sentence that begins with the finding's place.
pub fn headline(found: Trend, snapshots: Size) -> Text {
  size = size_text(found.bytes)
  match found.shape {
    :steady => "leaks about {pace_text(found.bytes, trend.judged_intervals(snapshots))}"
    :stalled => "kept {size} after the warm-up, and then paused"
    :slowing | :slowing_after_rise => "kept {size} after the warm-up, but is slowing down"
    :recent | :recent_after_rise => "kept {size} after the warm-up, most of it lately"
    :noisy => "kept {size} after the warm-up, with setbacks"
    :stepped => "rose by {size}, in separate steps"
    :filled_in_turn => "rose by {size}, on paths that each filled once"
    :rose_once | :refilled => "rose once, by {size}"
    :spike => "spiked by {size}"
  }
}

fn pace_text(bytes: Int, intervals: Int) -> Text {
  if bytes >= intervals { return "{size_text(bytes / intervals)} per snapshot" }
  "{size_text(bytes)} in {intervals} snapshots"
}

// Returns a sentence for each line. `name_at` gives the name of the snapshot at a position.
pub fn describe(found: Trend, sizes: [Size], name_at: fn(Int) -> Text) -> List<Text> {
  reading = match found.shape {
    :steady => "What it never gave back kept climbing after the warm-up, and hasn't leveled off."
    :stalled => "It ends in its longest pause, so it may be a cache that has just filled."
    :slowing | :slowing_after_rise =>
      "It gained less in the last third than in the middle one, as a filling cache would."
    :recent | :recent_after_rise =>
      "It hasn't grown at this pace for long enough to call it a leak."
    :noisy => "It goes up and down too much to rule out chance."
    :stepped => "It's between steps now, as a leaking dict is until it next doubles its table."
    :filled_in_turn => "No path in it keeps growing, so it may be caches that filled in turn."
    :rose_once | :refilled => describe_rise(found, sizes, name_at)
    :spike => describe_spike(sizes, name_at)
  }

  [count_steps(sizes), reading]
}

fn count_steps(sizes: [Size]) -> Text {
  var rises = 0, falls = 0
  for at in 1..sizes.size {
    if sizes[at] > sizes[at - 1] { rises += 1 }
    if sizes[at] < sizes[at - 1] { falls += 1 }
  }

  falls_text = if falls == 0 { "never fell" } else { "fell in {falls}" }
  "It rose in {rises} of {sizes.size - 1} intervals, and {falls_text}."
}

fn describe_rise(found: Trend, sizes: [Size], name_at: fn(Int) -> Text) -> Text {
  at = trend.nearly_full_at(found.shape, sizes)
  if at == sizes.size - 1 {
    return "The rise ran into the last snapshot, so it's too early to say more."
  }

  "It was within a tenth of that by {name_at(at)}, and then leveled off."
}

fn describe_spike(sizes: [Size], name_at: fn(Int) -> Text) -> Text {
  at = sizes.find_max_by(size => size) else panic("a spike has a peak")
  "It peaked at {name_at(at)}, and has given back {size_text(sizes[at] - sizes[sizes.size - 1])}."
}
