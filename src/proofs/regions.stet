// What follows from regions being staggered.
part of regions

// Windows that start a token apart are too close to be in different regions.
pub proof fn windows_share_a_region(regions: [Span], size: Int, start: Int, length: Int) {
  require are_staggered(regions, size), length >= size
  require every offset in 0..length - size + 1 { encloses(regions, start + offset, size) }
  decreases length - size
  claim encloses(regions, start, length)

  if length > size { windows_share_a_region(regions, size, start, length - 1) }
}

// No two regions have a window at the same position.
proof fn windows_are_few(regions: [Span], size: Int, limit: Int) {
  require are_staggered(regions, size), limit >= 0
  require every region in regions { region.end - size < limit }
  decreases regions.size
  claim regions.sum(region => max(region.end - region.start - size + 1, 0)) <= limit

  if regions.last() is some(last) {
    windows_are_few(regions[..regions.size - 1], size, min(limit, last.start))
  }
}
