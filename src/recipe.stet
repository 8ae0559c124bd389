import cli
import ./recording { ChannelCount }
import ./search { Search }

pub type WindowSize = Int where 1 <= it <= 0xffff
pub type Reach = Int where 1 <= it <= 0x7fff  // Both sides' neighbors are counted in one u16.
pub type Excess = Int where 1 <= it <= 0xffff
pub type Share = Int where 1 <= it <= 100
pub type Margin = Int where 0 <= it <= 0xffff_ffff
pub type Skip = Int where 0 <= it <= 0xffff_ffff

// The operator's choices. With the raw file, they fix every byte of the reduced file.
pub data Recipe {
  window: WindowSize = 64,  // frames in each average
  neighbors: Reach = 16,    // compare a sample with N frames on each side
  threshold: Excess = 50,   // reject a sample over N percent above half its neighbors
  burst: Share = 25,        // a frame is a burst if N percent of its samples are rejected
  margin: Margin = 100,     // keep N raw frames on each side of a burst
  skip: Skip = 0,           // leave out the frames before frame N, a multiple of --window
  search: Search? = none,
} where skip % window == 0, "--skip has to be a multiple of --window"

// A command line can't have an optional record, so main fills in the search.
pub Recipe is cli.Cli { skip search }

pub fn Recipe.has_search(self) -> Bool { @search is not none }

pub fn Recipe.longest_sweep(self) -> Int { @search?.sweep else 0 }

// The lowest score with which a track hits.
pub fn Recipe.hit_score(self, channels: ChannelCount) -> u16 {
  u16((@burst * channels).ceil_div(100))
}

pub Recipe is Shown {
  fn text(self) -> LogLine {
    rejection: LogLine = "--neighbors {@neighbors} --threshold {@threshold}"
    var options: LogLine = "--window {@window} {rejection} --burst {@burst} --margin {@margin}"
    if @search is some(Search { sweep, first_mhz, last_mhz }) {
      options = "{options} --sweep {sweep} --first-mhz {first_mhz} --last-mhz {last_mhz}"
    }

    if @skip > 0 { "{options} --skip {@skip}" } else { options }
  }
}
