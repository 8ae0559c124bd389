import ./averaging { Window }
import ./recipe { Recipe }
import ./recording { Recording }
import ./span { Span }

// What a reduction's windows have covered and found so far.
pub type Progress {
  pub readonly recording: Recording,
  pub readonly recipe: Recipe,
  pub readonly averaged: Size = 0,  // Every frame before this one is in a finished window.
  pub readonly bursts: List<Int> = [],
}
  claim @averaged <= @recording.frames
  claim @bursts.is_sorted()
  claim every burst in @bursts { 0 <= burst < @averaged }

pub fn Progress.new(recording: Recording, recipe: Recipe) -> Progress {
  Progress { recording, recipe }
}

pub fn Progress.is_complete(self) -> Bool { @averaged == @recording.frames }

// The frames of the next windows, as far as the recording goes.
pub fn Progress.next_frames(self, windows: Int) -> Span {
  Span { start: @averaged, end: min(@averaged + windows * @recipe.window, @recording.frames) }
}

pub fn Progress.is_followed_by(self, window: Window) -> Bool {
  @averaged == window.frames.start < window.frames.end <= @recording.frames
    and window.bursts.is_sorted()
    and window.bursts.all(burst => window.frames.has(burst))
}

// Whether `later` can come of adding windows to this.
pub spec fn Progress.leads_to(self, later: Progress) -> Bool {
  later.recording == @recording
    and later.recipe == @recipe
    and later.averaged >= @averaged
    and @bursts.is_prefix_of(later.bursts)
    and every index in @bursts.size..later.bursts.size { later.bursts[index] >= @averaged }
}

pub fn Progress.add(edit self, window: Window) {
  require @is_followed_by(window)

  // No burst is forgotten.
  claim @bursts == old @bursts + window.bursts and @averaged == window.frames.end

  @bursts.extend(window.bursts)
  @averaged = window.frames.end
}
