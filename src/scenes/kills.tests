// After a kill, a power cut or a disk failure, the same command gives an undisturbed run's files.
import server/scenarios { power_loss, run_command }
import ../fixtures { FakeMedium, FakeSparse }
import ../medium { Medium }
import ../sparse { Sparse }
import ./helpers {
  contents, expect_calm_files, kill_anywhere, leave_unwritten, night_with_damaged_start,
  reduce_calmly, searching, skipping, small_steps, with_raw, with_raw_bytes,
}

with scenarios, Sparse = FakeSparse {}, Medium = FakeMedium {}

test "wherever a run was killed, the same command finishes it, with the flag or without" {
  set_time_limit(120s)
  (is_starting_over, flag) = each((false, ""), (false, "--start-over"), (true, "--start-over"))
  with_raw(fixtures.night_with_burst(), () => {
    calm = reduce_calmly(small_steps)
    if is_starting_over {
      expect run_command("reduce raw first --margin 1000").exit_code == 0
    }

    reduce = "reduce raw out {small_steps} {flag}"
    kill_anywhere(reduce)

    expect run_command(reduce) == calm
    expect_calm_files()
  })
}

test "wherever a search was killed, its pulse is safe and the same command gives the same files" {
  set_time_limit(120s)
  night = fixtures.night_with_pulse()
  (start, end) = (night.recording.offset_of(9), night.recording.offset_of(20))
  with_raw(night, () => {
    calm = reduce_calmly(searching)

    reduce = "reduce raw out {searching}"
    kill_anywhere(reduce)
    expect contents("raw")[start..end] == night.raw_bytes()[start..end]

    expect run_command(reduce) == calm
    expect_calm_files()
  })
}

test "wherever a run that skips damage was killed, the same command gives the same files" {
  set_time_limit(120s)
  options = skipping + each("", " --sweep 6 --first-mhz 1001 --last-mhz 1000")
  with_raw_bytes(night_with_damaged_start(), () => {
    calm = reduce_calmly(options)

    reduce = "reduce raw out {options}"
    kill_anywhere(reduce)

    expect run_command(reduce) == calm
    expect_calm_files()
  })
}

test "wherever a run that skips unwritten frames was killed, the same command finishes it" {
  set_time_limit(120s)
  options = "{small_steps} --skip 15"
  with_raw(fixtures.night_with_burst(), () => {
    calm = reduce_calmly(options)
    leave_unwritten(3, 4)

    reduce = "reduce raw out {options}"
    kill_anywhere(reduce)

    expect run_command(reduce) == calm
    expect_calm_files()
  })
}

test "after any kill, power cut or disk failure, a second run gives the same files" {
  with_raw(fixtures.night_with_burst(), () => {
    calm = reduce_calmly(small_steps)

    simulate(() => { _ = run_command("reduce raw out {small_steps}") })

    expect run_command("reduce raw out {small_steps}") == calm
    power_loss()
    expect_calm_files()
    expect run_command("frames raw 1 2").stderr.contains("was freed")
  })
}

test "after any power cut or disk failure, a second search gives the same files" {
  with_raw(fixtures.night_with_pulse(), () => {
    calm = reduce_calmly(searching)

    simulate(() => { _ = run_command("reduce raw out {searching}") })

    expect run_command("reduce raw out {searching}") == calm
    power_loss()
    expect_calm_files()
  })
}

test "after any power cut or disk failure, a run that skips damage gives the same files" {
  with_raw_bytes(night_with_damaged_start(), () => {
    calm = reduce_calmly(skipping)

    simulate(() => { _ = run_command("reduce raw out {skipping}") })

    expect run_command("reduce raw out {skipping}") == calm
    power_loss()
    expect_calm_files()
  })
}
