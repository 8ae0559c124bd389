// The commands that only read. Each prints CSV.
import io
import ./problem { Problem }
import ./pulses { Pulse }
import ./raw_file { RawFile }
import ./records { Record }
import ./reduced_file
import ./span { Span }

fn print_table(reduced_path: Path, heading: Str, print_rows: fn(Record)) {
  file = io.open(reduced_path)
  header = reduced_file.read_header(file)
  Console.print(heading)
  reduced_file.read_records(file, header, print_rows)
}

pub fn print_averages(reduced_path: Path) {
  heading = "start_frame,end_frame,channel,samples,millikelvin"
  print_table(reduced_path, heading, record => if record is :window(window) {
    Span { start, end } = window.frames
    for channel, average in window.averages {
      temperature = if average.samples == 0 { "" } else { "{average.millikelvin}" }
      Console.print("{start},{end},{channel},{average.samples},{temperature}")
    }
  })
}

pub fn print_bursts(reduced_path: Path) {
  heading = "frame"
  print_table(reduced_path, heading, record => if record is :window(window) {
    for frame in window.bursts { Console.print("{frame}") }
  })
}

pub fn print_pulses(reduced_path: Path) {
  file = io.open(reduced_path)
  header = reduced_file.read_header(file)
  if not header.recipe.has_search() { fail Problem.not_searched }

  Console.print("start_frame,end_frame,frame,sweep,score")
  var unprinted = List<Pulse>()
  reduced_file.read_records(file, header, record => if record is :window(window) {
    for arrival in window.found_arrivals() { pulses.add(edit unprinted, header.recording, arrival) }

    whole = unprinted.count(pulse => pulse.is_whole(header.recording, window.frames.end))
    for Pulse { frames, best, .. } in unprinted[..whole] {
      Console.print("{frames.start},{frames.end},{best.frame},{best.sweep},{best.score}")
    }

    unprinted.remove_range(0, whole)
  })
}

pub fn print_map(reduced_path: Path) {
  heading = "start_byte,end_byte,start_frame,end_frame"
  print_table(reduced_path, heading, record => if record is :survivor(survivor) {
    frames = if survivor.frames.is_empty() {
      ","
    } else {
      "{survivor.frames.start},{survivor.frames.end}"
    }

    Console.print("{survivor.bytes.start},{survivor.bytes.end},{frames}")
  })
}

pub fn print_frames(raw_path: Path, frames: Span) {
  raw = RawFile.open_to_read(raw_path)
  if not (0 <= frames.start < frames.end <= raw.recording.frames) {
    fail Problem.no_such_frames(raw.recording.frames)
  }

  Console.print("frame,kind,channel,power")
  for frame in frames.start..frames.end {
    kind = if raw.recording.is_calibration(frame) { "calibration" } else { "sky" }
    for channel, power in raw.read_frame(frame).at(frame) {
      Console.print("{frame},{kind},{channel},{power}")
    }
  }
}
