// Whether a run begins, resumes or is refused, by what it finds in the two files.
import glue
import server/scenarios { read_file_bytes, run_command, write_file }
import ../fixtures { FakeMedium, FakeSparse, Night, plain_header_size }
import ../medium { Medium }
import ../sparse { Sparse }
import ./helpers {
  both_files, contents, flip_bit, leave_unwritten, reduce_calmly, refusal, six_frames, small_steps,
  with_raw,
}

with scenarios, Sparse = FakeSparse {}, Medium = FakeMedium {}

test "a damaged checkpoint doesn't stop a reduction from beginning, if nothing has been freed" {
  with_raw(six_frames(), () => {
    flip_bit("raw", 4100)
    if each(true, false) { flip_bit("raw", 8196) }
    expect run_command("reduce raw out").exit_code == 0
  })
}

test "a checkpoint that's damaged and blank doesn't let a burst's surroundings be freed" {
  var night = fixtures.night_with_burst()
  night.spectra.swap(2, 13)
  with_raw(night, () => {
    expect run_command("reduce raw out --margin 14").exit_code == 0

    (blank, damaged) = each((4096, 8196), (8192, 4100))
    var stored = contents("raw")
    stored[blank..][..4096].fill(0)
    stored[damaged] ^= 1
    write_file("raw", stored)

    slip = run_command("reduce raw new --window 1 --neighbors 1 --margin 0")
    expect run_command("frames raw 5 6").exit_code == 0
    expect slip == refusal("both copies of the raw file's checkpoint are damaged")
    expect contents("raw") == stored
  })
}

test "wherever its hole is, a file with no checkpoint is refused and left alone" {
  night = fixtures.night_with_burst()
  with_raw(night, () => {
    var stored = night.raw_bytes()
    stored[4096 * each(3..stored.size / 4096)..][..4096].fill(0)
    write_file("raw", stored)

    slip = run_command("reduce raw out {small_steps}" + each("", " --start-over"))
    expect contents("raw") == stored and read_file_bytes("out") is none
    expect slip
      == refusal("the raw file has holes and has lost frames, so it may have been reduced")
  })
}

test "wherever a hole is, no skip lets a file with no checkpoint pass for new" {
  night = Night.of(2, List.filled(9, List.filled(each(300, 2042, 5000), u16(7))))
  with_raw(night, () => {
    var stored = night.raw_bytes()
    stored[4096 * each(3..stored.size / 4096)..][..4096].fill(0)
    write_file("raw", stored)

    expect run_command("reduce raw out --window 1 --neighbors 1 --skip {each(1..9)}")
      == refusal("the raw file has holes and has lost frames, so it may have been reduced")
  })
}

test "nothing begins if the file system can't be asked about holes" {
  night = fixtures.night_with_burst()
  with_raw(night, () => {
    Sparse.next_hole.answer_next(glue.LibraryError { message: "no" })
    expect run_command("reduce raw out") == refusal("can't tell whether the raw file has holes: no")
    expect contents("raw") == night.raw_bytes() and read_file_bytes("out") is none
  })
}

test "one damaged copy of the checkpoint is repaired, and two are refused" {
  with_raw(fixtures.night_with_burst(), () => {
    expect run_command("reduce raw out {small_steps}").exit_code == 0
    finished = both_files()

    flip_bit("raw", each(4100, 8196))
    expect run_command("reduce raw out {small_steps}").exit_code == 0
    expect both_files() == finished

    flip_bit("raw", 4100)
    flip_bit("raw", 8196)
    expect run_command("reduce raw out {small_steps}")
      == refusal("both copies of the raw file's checkpoint are damaged")
  })
}

test "results that were damaged or cut short aren't built on" {
  with_raw(fixtures.night_with_burst(), () => {
    expect run_command("reduce raw out {small_steps}").exit_code == 0
    if each(true, false) {
      flip_bit("out", plain_header_size + 16)
    } else {
      write_file("out", contents("out")[..plain_header_size])
    }

    expect run_command("reduce raw out {small_steps}")
      == refusal("the reduced file isn't the one that this raw file has, or it's damaged")
  })
}

test "a reduction only resumes with the search that it began with, or with none" {
  searches = [
    "",
    " --sweep 6 --first-mhz 1001 --last-mhz 1000",
    " --sweep 7 --first-mhz 1001 --last-mhz 1000",
    " --sweep 6 --first-mhz 1002 --last-mhz 1000",
    " --sweep 6 --first-mhz 1001 --last-mhz 999",
  ]

  (first, second) = each((0, 1), (1, 0), (1, 2), (1, 3), (1, 4))
  options = "--window 3 --neighbors 2 --threshold 50 --burst 45 --margin 1"
  with_raw(fixtures.night_with_pulse(), () => {
    Sparse.is_supported = false
    expect run_command("reduce raw out {options}{searches[first]}").exit_code == 1

    Sparse.is_supported = true
    before = both_files()
    expect run_command("reduce raw out {options}{searches[second]}")
      == refusal("this reduction was begun with {options}{searches[first]}")
    expect both_files() == before
    expect run_command("reduce raw out {options}{searches[first]}").exit_code == 0
  })
}

test "a reduction only resumes with the skip that it began with" {
  skips = ["", " --skip 6", " --skip 9"]
  (first, second) = each((0, 1), (1, 0), (1, 2), (2, 1))
  search = each("", " --sweep 6 --first-mhz 1001 --last-mhz 1000")
  options = "--window 3 --neighbors 2 --threshold 50 --burst 45 --margin 1{search}"
  with_raw(fixtures.night_with_pulse(), () => {
    Sparse.is_supported = false
    expect run_command("reduce raw out {options}{skips[first]}").exit_code == 1

    Sparse.is_supported = true
    before = both_files()
    expect run_command("reduce raw out {options}{skips[second]}")
      == refusal("this reduction was begun with {options}{skips[first]}")
    expect both_files() == before
    expect run_command("reduce raw out {options}{skips[first]}").exit_code == 0
  })
}

test "a reduction that had begun frees no more, if a window needs an unwritten frame" {
  with_raw(fixtures.night_with_burst(), () => {
    Sparse.is_supported = false
    expect run_command("reduce raw out {small_steps}").exit_code == 1
    Sparse.is_supported = true
    leave_unwritten(13, 1)

    before = both_files()
    expect run_command("reduce raw out {small_steps}") == refusal(
      "part of the raw file was reserved but never written, and frame 20 is not measurements"
    )
    expect both_files() == before
  })
}

test "a disk that can't punch holes is reported, and a later run catches up" {
  with_raw(fixtures.night_with_burst(), () => {
    expect run_command("simulate quiet --frames 40").exit_code == 0
    Sparse.is_supported = false
    expect run_command("reduce quiet out")
      == refusal(`can't punch a hole in the raw file: "Operation not supported"`)
    expect run_command("frames quiet 20 21").exit_code == 0

    Sparse.is_supported = true
    expect run_command("reduce quiet out").exit_code == 0
    expect run_command("frames quiet 20 21").stderr.contains("was freed")
  })
}

test "someone else's hole stops the run, which goes on once it's repaired" {
  night = fixtures.night_with_burst()
  with_raw(night, () => {
    _ = reduce_calmly(small_steps)

    (start, end) = (night.recording.offset_of(20) + 100, night.recording.offset_of(20) + 200)
    var stored = contents("raw")
    stored[start..end].fill(0)
    write_file("raw", stored)
    expect run_command("reduce raw out {small_steps}")
      == refusal("frame 20 is not measurements: it was freed or is damaged")

    stored = contents("raw")
    stored[start..end].copy_from(night.raw_bytes()[start..end])
    write_file("raw", stored)
    expect run_command("reduce raw out {small_steps}").exit_code == 0
    expect contents("out") == contents("calm.out")
  })
}
