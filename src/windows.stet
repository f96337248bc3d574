// A window is a block of consecutive tokens in one sequence. The windows in a list all have the
// same size, so each only keeps where it starts.

pub data Window { start: Size, fingerprint: u64 }

// Says whether a window has no paired token. Only its ends need a look, because pairs are taken
// longest first, so none is short enough to lie between them.
pub fn is_free(is_paired: [Bool], start: Size, size: Size) -> Bool {
  not is_paired[start] and not is_paired[start + size - 1]
}

// Says whether both windows exist, and are as many tokens apart as they are places in the list.
pub fn are_in_step(windows: [Window], earlier: Int, later: Int) -> Bool {
  0 <= earlier <= later < windows.size
    and windows[later].start - windows[earlier].start == later - earlier
}

// The claims are written in terms of these definitions.

pub spec fn all_fit(windows: [Window], size: Int, token_count: Int) -> Bool {
  windows.size <= token_count and every window in windows { window.start + size <= token_count }
}

pub spec fn are_in_order(windows: [Window]) -> Bool {
  every later in 0..windows.size {
    every earlier in 0..later { windows[earlier].start < windows[later].start }
  }
}

pub spec fn has_window(windows: [Window], start: Int, fingerprint: u64) -> Bool {
  any window in windows { window.start == start and window.fingerprint == fingerprint }
}
