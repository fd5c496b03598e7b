// Lays out the report.
import printf
import ./wording { size_text }
import ./blame { is_ranked, leaves_just_the_unlisted }
import ./chart
import ./folder { Entry, Listing }
import ./history { History }
import ./ledger { Finding }
import ./loader { Frame }
import ./outline { Block, Top }
import ./own { Prefixes }
import ./place { Place, is_place_of }
import ./trend { Tier, change }

table title(tier: Tier) -> Str {
  :leak     => "Steady leaks"
  :unclear  => "Unclear, and not accused"
  :one_time => "One-time rises and spikes, not accused"
}

pub fn write(
  listing: Listing,
  history: History,
  ranked: [Finding],
  top: Top,
  prefixes: Prefixes,
) -> Text {
  proved require is_ranked(ranked), leaves_just_the_unlisted(ranked, history)

  // It has each block of the outline, in turn, and nothing else.
  claim result == as_text(
    outline.of(listing.series().size, ranked, top)
      .flat_map(block => lines_of(block, listing, history, ranked, prefixes))
  )

  blocks = outline.of(listing.series().size, ranked, top)
  as_text(blocks.flat_map(block => lines_of(block, listing, history, ranked, prefixes)))
}

// File names come from outside, and mustn't control the terminal.
fn as_text(lines: [Text]) -> Text {
  lines.map(line => "{printf.replace_control_chars(line)}\n").join("")
}

fn lines_of(
  block: Block,
  listing: Listing,
  history: History,
  ranked: [Finding],
  prefixes: Prefixes,
) -> List<Text> {
  proved require leaves_just_the_unlisted(ranked, history)

  claim if block == :too_few { result[0].starts_with("Too few snapshots to show a trend") }

  // Whether or not there are enough snapshots, it says if any file was left out.
  claim if block is :too_few | :overview and not listing.left_out.is_empty() {
    any line in result { line.starts_with("Left out: ") }
  }

  // Whether or not there are enough snapshots, it counts those that were skipped.
  claim if block is :too_few | :overview and listing.skipped > 0 {
    result.has(skipped_note(listing.skipped, listing.series()[0].name))
  }

  // If the names disagree with the times anywhere among six or more snapshots, it names the first
  // such pair, however many are skipped.
  claim every at in 1..listing.snapshots.size {
    if block is :too_few | :overview
        and listing.order == :by_name
        and listing.snapshots.size >= 6
        and folder.first_goes_back(listing.snapshots, at) {
      result.has(order_warning(listing.snapshots[at].name, listing.snapshots[at - 1].name))
    }
  }

  // If no call path changed between the last two snapshots, it names the last.
  claim if block == :overview and history.ends_unchanged() {
    result.has(copy_warning(listing.snapshots[listing.snapshots.size - 1].name))
  }

  // A finding begins with its rank and its own place.
  claim if block is :finding(at) {
    result[1].starts_with("{at + 1}. {subject(ranked[at], history, prefixes)} ")
  }

  match block {
    :too_few => [too_few(listing.series().size)] + folder_notes(listing)
    :overview => overview(listing, history, ranked, prefixes)
    :no_leak => ["", "No steady leak was found."]
    :title(tier) => ["", "== {title(tier)} =="]
    :finding(at) => {
      finding = ranked[at]
      headline = wording.headline(finding.trend, finding.sizes.size)
      heading: List<Text> = ["", "{at + 1}. {subject(finding, history, prefixes)} {headline}"]
      heading + details(finding, history, listing.series(), prefixes).map(line => "   {line}")
    }
    :more(_, hidden) => ["", "And {hidden} more, which a larger --top shows."]
  }
}

fn too_few(count: Int) -> Text {
  needed = "at least {trend.min_snapshots} are needed"
  "Too few snapshots to show a trend: found {count}, and {needed}. Nothing is accused."
}

fn folder_notes(listing: Listing) -> List<Text> {
  claim listing.left_out.is_empty() or any line in result { line.starts_with("Left out: ") }

  skipped(listing) + left_out(listing) + out_of_order(listing)
}

fn skipped(listing: Listing) -> List<Text> {
  if listing.skipped == 0 { return [] }

  [skipped_note(listing.skipped, listing.series()[0].name)]
}

fn skipped_note(count: Int, first: Str) -> Text {
  "Skipped {count} {if count == 1 { "snapshot" } else { "snapshots" }} before {first}."
}

fn left_out(listing: Listing) -> List<Text> {
  if listing.left_out.is_empty() { return [] }

  named = listing.left_out.first_items(3)
  others = listing.left_out.size - named.size
  ["Left out: {named.join(", ")}{if others > 0 { " and {others} more" } else { "" }}."]
}

fn out_of_order(listing: Listing) -> List<Text> {
  at = listing.find_out_of_order() else return []
  [order_warning(listing.snapshots[at].name, listing.snapshots[at - 1].name)]
}

fn order_warning(early: Str, ahead: Str) -> Text {
  "{early} was saved before {ahead}. Unless the folder was copied, use --by-time."
}

fn copy_warning(last: Str) -> Text {
  advice = "If {last} is a copy, remove it: it makes leaks look paused."
  "The last two snapshots have the same sizes. {advice}"
}

// These point out a prefix that's mistyped, and code that the prefixes miss.
fn prefix_notes(history: History, prefixes: Prefixes) -> List<Text> {
  claim if prefixes.own.is_empty() { result.is_empty() }

  if prefixes.own.is_empty() { return [] }

  var notes = Set.of(prefixes.own)
    .keys()
    .filter(prefix => not history.tree.frames.any(frame => frame.file.starts_with(prefix)))
    .map(prefix => "No file in the snapshots begins with {prefix}.")
  unowned = change_without_own_line(history, prefixes)
  if unowned != 0 {
    notes.push("Call paths with no line of yours changed by {change_text(unowned)}.")
  }

  notes
}

// The path's last size less its first, or 0 if it has an own line.
spec fn unowned_change(path: Int, history: History, prefixes: Prefixes) -> Int {
  sizes = history.accounts.get(path) else return 0
  if sizes.is_empty() or prefixes.own_line(history.path_of(path)) is not none { return 0 }
  sizes[sizes.size - 1] - sizes[0]
}

fn change_without_own_line(history: History, prefixes: Prefixes) -> Int {
  claim result
    == range_list(0, history.ends.size).sum(path => unowned_change(path, history, prefixes))

  var total = 0
  for path, sizes in history.accounts {
    if history.own_line(path, prefixes) is none { total += change(sizes) }
  }

  total
}

fn overview(
  listing: Listing,
  history: History,
  ranked: [Finding],
  prefixes: Prefixes,
) -> List<Text> {
  proved require leaves_just_the_unlisted(ranked, history)

  claim every note in folder_notes(listing) { result.has(note) }

  series = listing.series()
  last = series[series.size - 1].name
  totals = history.totals
  var lines: List<Text> = [
    "{series.size} snapshots, from {series[0].name} to {last}, by {listing.order.words}.",
    "In each, the sizes by traceback add up to the totals by file.",
  ]

  lines.append(folder_notes(listing))

  if history.may_end_in_copy() { lines.push(copy_warning(last)) }

  if series.size < trend.ample_snapshots {
    lines.push("With under {trend.ample_snapshots} snapshots, noise can pass for a leak.")
  }

  if history.may_be_cut and history.depth_limit is some(limit) {
    frames = limit.with_noun("frame", "frames")
    lines.push("Call paths were cut to {frames}. Give tracemalloc.start a larger number for more.")
  }

  lines + prefix_notes(history, prefixes) + [
    "",
    "All traced memory  {chart_line(totals)}",
    "  on leaking paths   {change_text(tier_change(ranked, :leak))}",
    "  on unclear paths   {change_text(tier_change(ranked, :unclear))}",
    "  on one-time paths  {change_text(tier_change(ranked, :one_time))}",
    "  everywhere else    {change_text(change_elsewhere(ranked, history))}",
  ]
}

fn tier_change(ranked: [Finding], tier: Tier) -> Int {
  claim result == ranked.sum(finding => if finding.trend.shape.tier == tier {
    finding.sizes[finding.sizes.size - 1] - finding.sizes[0]
  } else {
    0
  })

  ranked.filter(finding => finding.trend.shape.tier == tier).sum(finding => change(finding.sizes))
}

fn change_elsewhere(ranked: [Finding], history: History) -> Int {
  proved require leaves_just_the_unlisted(ranked, history)

  // It's the change on just the paths that are in no finding, shown or not.
  spec paths = blame.unlisted(ranked, history)
  claim result
    == ledger.sum_at(history.accounts, paths, history.totals.size - 1)
      - ledger.sum_at(history.accounts, paths, 0)

  change(history.totals) - ranked.sum(finding => change(finding.sizes))
}

fn change_text(bytes: Int) -> Text {
  "{if bytes < 0 { "-" } else { "+" }}{size_text(bytes.abs())}"
}

fn chart_line(sizes: [Size]) -> Text {
  first = size_text(sizes[0])
  last = size_text(sizes[sizes.size - 1])
  peak = size_text(sizes.max() else panic("a report has snapshots"))
  note = if peak == first or peak == last { "" } else { ", with a peak of {peak}" }
  "{chart.draw(sizes)}  {first} to {last}{note}"
}

fn frame_text(frame: Frame) -> Text { "{frame.file}:{frame.line}" }

fn last_frame(path: [Frame]) -> Text { frame_text(path[path.size - 1]) }

fn subject(finding: Finding, history: History, prefixes: Prefixes) -> Text {
  // If all of the finding's paths have one own line, it's that line alone.
  claim every line: Frame {
    if is_all_at(line, finding, history, prefixes) { result == "{line.file}:{line.line}" }
  }

  // Otherwise it's the finding's place, as it is without `--mine`.
  claim (any line: Frame { is_all_at(line, finding, history, prefixes) })
    or result == place_text(finding, history)

  line = shared_own_line(finding, history, prefixes) else return place_text(finding, history)
  frame_text(line)
}

spec fn is_all_at(line: Frame, finding: Finding, history: History, prefixes: Prefixes) -> Bool {
  every path in finding.paths { prefixes.own_line(history.path_of(path)) == line }
}

fn shared_own_line(finding: Finding, history: History, prefixes: Prefixes) -> Frame? {
  claim every line: Frame {
    (result == line) == is_all_at(line, finding, history, prefixes)
  }

  line = try history.own_line(finding.paths[0], prefixes)
  if finding.paths.all(path => history.own_line(path, prefixes) == line) { line } else { none }
}

fn place_text(finding: Finding, history: History) -> Text {
  // The line that it prints is on every one of the finding's paths.
  claim if is_place_of(finding.place, finding.paths, history) {
    every path in finding.paths {
      names_a_place_on(result, finding.place, history.path_of(path))
    }
  }

  match finding.place {
    :one_path(node) => last_frame(history.tree.path(node))
    :shared_line(spread) | :one_buffer(spread) => last_frame(history.tree.path(spread.busiest))
    :own_line(_) => panic("its paths share an own line, which heads it")
    :beneath(node, _) if node == history.tree.root() => "Code with no caller in common"
    :beneath(node, _) => "Code beneath {last_frame(history.tree.path(node))}"
  }
}

spec fn names_a_place_on(text: Str, place: Place, path: [Frame]) -> Bool {
  if place is :beneath(node, _) {
    if Int(node) == 0 {
      text == "Code with no caller in common"
    } else {
      any frame in path { text == "Code beneath {frame.file}:{frame.line}" }
    }
  } else {
    path.last() is some(frame) and text == "{frame.file}:{frame.line}"
  }
}

fn details(finding: Finding, history: History, series: [Entry], prefixes: Prefixes) -> List<Text> {
  sizes = finding.sizes
  var lines: List<Text> = [chart_line(sizes)]

  // A large warm-up would flatten the growth that the finding is about.
  settled = sizes[trend.warm_up(sizes.size)..]
  if finding.trend.shape.tier != :one_time and change(settled) * 4 < change(sizes) {
    lines.push("{chart_line(settled)}, after the warm-up")
  }

  (heading, node) = match finding.place {
    :one_path(node) => ("Call path, outermost first:", node)
    :shared_line(spread) | :one_buffer(spread) | :own_line(spread) | :beneath(_, spread) =>
      ("It's the sum of {spread.paths} call paths. The busiest, outermost first:", spread.busiest)
  }

  lines
    + wording.describe(finding.trend, sizes, at => series[at].name)
    + [heading]
    + path_lines(history.tree.path(node), prefixes).map(line => "  {line}")
}

// Two or more frames between the path's own line and its last frame become one line.
fn path_lines(path: [Frame], prefixes: Prefixes) -> List<Text> {
  if prefixes.find_own_line(path) is some(at) {
    between = path.size - at - 2
    if between >= 2 {
      return path[..at + 1].map(frame_text)
        + ["... {between} frames of other code", last_frame(path)]
    }
  }

  path.map(frame_text)
}
