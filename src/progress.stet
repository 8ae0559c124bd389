import ./averaging { Window }

// What the windows so far have covered and found.
pub type Progress {
  pub readonly averaged: Size,  // Every frame before this one is in a finished window.
  pub readonly bursts: List<Int>,
}
  claim @bursts.is_sorted()
  claim every burst in @bursts { 0 <= burst < @averaged }

pub fn Progress.new() -> Progress { Progress { averaged: 0, bursts: [] } }

pub fn Progress.is_followed_by(self, window: Window) -> Bool {
  @averaged == window.frames.start < window.frames.end
    and window.bursts.is_sorted()
    and window.bursts.all(burst => window.frames.has(burst))
}

pub fn Progress.add(edit self, window: Window) {
  require @is_followed_by(window)

  // No burst is forgotten.
  claim @bursts == old @bursts + window.bursts and @averaged == window.frames.end

  @bursts.extend(window.bursts)
  @averaged = window.frames.end
}
