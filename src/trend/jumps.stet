// Tells a cache that filled at once, and then wobbled, from a leak. Taken whole, it seems to climb,
// since every size after its jump is above every size before it.
part of trend

// It rose in the interval after `foot`, past the warm-up. Each earlier size differs from the foot,
// and each later one from the top, by less than half of that rise.
spec fn jumps_at(sizes: [Size], foot: Int) -> Bool {
  sizes.size - 1 - sizes.size / 3 * 2 <= foot < sizes.size - 1 and every at, size in sizes {
    (size - sizes[if at <= foot { foot } else { foot + 1 }]).abs() * 2 < rise(sizes, foot)
  }
}

spec fn falls_after_jump(sizes: [Size], foot: Int) -> Bool {
  jumps_at(sizes, foot) and not never_falls_from(sizes, foot + 1)
}
