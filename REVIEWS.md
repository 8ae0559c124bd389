# Reviews

## 2027-01-08, at 94386dc
I found three bugs. None gave a wrong average, burst, pulse or map.

What I tried, on the built program and ext4:
- About 5,000 drawn nights against a separate model of README.md and FORMATS.md, with skips, searches, damaged skipped frames and `--start-over`, and with about 4,000 runs killed or failed at a write, sync, cut or punch. The reduced file, the surviving frames and the printed tables all matched, and each run that needed a damaged frame stopped.
- Each of the four tables on a searched and skipped file that was cut or changed at every byte.
- Removing, renaming, replacing and cutting either file during a run, a second run at once, odd names, links, pipes, closed outputs and the edges of `--skip`.
- Nights of up to 400 MB, from 1 to 65,535 channels, with millions of bursts and with extreme options.

I didn't try real power cuts, a really full disk or another file system.

### Bugs
**1. Running a finished reduction again silently deletes whatever was appended to its file.**

    tmp/main simulate a.raw; tmp/main simulate b.raw --seed 2
    tmp/main reduce a.raw a.red; tmp/main reduce b.raw b.red
    cat b.red >> a.red; rm b.red    # two nights in one file, of 1,936,236 bytes
    tmp/main reduce a.raw a.red

- Right: exit 1, with a.red unchanged. NOTES.md says that if "there's more than one step could have left, it stops and drops nothing", and that "running a finished reduction again changes no bytes". No step leaves anything after a finished file.
- Seen: exit 0 and the usual summary, with a.red cut to 968,118 bytes. The second night's results are gone, and its raw file is already eaten.
- Also seen: a copy that was killed after 3 of its 157 windows refuses a finished copy's reduced file, as it should. With byte 18,600 of that file changed, it cuts the other 154 windows and makes them again.

**2. With `--skip`, a preallocated night whose first frames were never written is refused once, and then reduced by the same command.**

    tmp/main simulate whole.raw
    fallocate -l 20612288 p.raw     # the recorder reserves its file, and misses frames 0 to 93
    dd if=whole.raw of=p.raw bs=4096 count=3 conv=notrunc
    dd if=whole.raw of=p.raw bs=4096 skip=50 seek=50 conv=notrunc,fsync
    tmp/main reduce p.raw p.red --skip 640
    tmp/main reduce p.raw p.red --skip 640

- Right: the same answer both times. By the ticket it's exit 0, since no window is computed from those frames, and the file has never been reduced or punched. By README.md's "A hole among the skipped frames is refused", it's exit 1.
- Seen, in four tries of four: the first run exits with 1 and "the raw file has holes and has lost frames, so it may have been reduced". The second exits with 0 and eats the file.

**3. A large `--neighbors` takes minutes where seconds would do.** That option is the only way to catch a long event, and README.md warns of its memory but not of its time.

    tmp/main simulate n.raw --frames 100000    # 206 MB
    tmp/main reduce n.raw n.red --neighbors 32767

- Right: seconds. A few lines of C on one core counted the same accepted samples in 6 to 7 s, at each of the values below.
- Seen, on four cores: 0.4 s at the default, 5 s at 1000, 27 s at 5000 and 252 s at 32767. At that rate a night of 2 GB takes over 40 minutes.

### Known gaps, for the owner to decide
README.md or NOTES.md names each of these. I saw each on the default simulated night, unless another is given.
1. **`--skip` comes too late for most damage in the junk.** With frame 208 damaged, a plain `reduce` frees some frames and stops. Then `--skip 640` is refused, with `--start-over` or without, so the night can be neither reduced nor freed. With frame 207 damaged, starting over works. This is NOTES.md's open question.
2. **One hole among the skipped frames refuses the night,** though the ticket says that such damage doesn't stop a run. A block of zeros at byte 40,960 passes with `--skip 640`, but a `cp --sparse=always` of that file is refused, even with `--start-over`.
3. **Interference in a calibration spoils the averages on both sides, with no warning.** On a steady 30 K sky, one calibration that read four times too high gave 7.7 K. No burst was reported, and that frame was freed.
4. **A long event can vanish.** On a steady sky, 490 frames at four times the power gave no burst when they began at frame 1005, and were all freed. Beginning at frame 700, only their two ends were kept.
5. **A band given backward loses the pulses.** With `--first-mhz` and `--last-mhz` swapped, README.md's swept night gave `pulses: 0` and exit 0, and both pulses were freed.
6. **A pulse that arrives just before the skip is lost whole.** On that night, `--skip 2560` missed the pulse at frame 2501, though 243 of its 303 frames aren't skipped.
7. **Damage to results during a run costs the night.** With four bytes of the first window overwritten early on, the run freed the rest and exited with 0. No window can then be printed, though all the others are intact, and there's no salvage command.
8. **Without its checkpoint, a map isn't protected.** With both copies zeroed after `--margin 10000`, a new reduction needed no flag and freed what the old map still lists. So did a partly eaten copy with its holes filled in: with `--skip 6400` it ran to the end, and freed the burst at frame 2501. With both copies damaged, an eaten file is refused for good.
9. **The map can list a damaged frame.** With frame 2420 damaged and `--skip 2496`, it lists frames 2400 to 2604 for the burst, and `frames` stops at 2420.

## 2027-01-08, at 96a659d
A second look at the same code, where the review above didn't look. I found two more bugs, and neither gave a wrong average, burst, pulse or map. I didn't repeat that review's findings.

What I tried, on the built program:
- Large numbers: a raw file of 4.9 GB, a reduced file of 4.7 GB, the last frames of a night of 4,294,967,295, and searches of up to 30 million frames.
- 300 drawn nights on a tmpfs, each with two tries at a kill. Both files matched an uninterrupted run's on ext4, and the blocks in use matched the summary.
- Five other signals, kills while the reduced file is being created, limits on file size and open files, one core, and closed standard streams.
- `simulate` at its extremes and while its name is in use, odd ways to write options, and names that are very long, aren't UTF-8 or go through /dev/fd.
- By strace's injection: a disk that reports no free space, an unreadable sector, and a disk without hard links or safe renames.

I didn't try real power cuts, a really full disk or XFS.

### Bugs
**1. `simulate` destroys a recording that's put at its name while it runs.**

    tmp/main simulate real.raw --seed 7            # stands for a real night, of 20,612,288 bytes
    tmp/main simulate n.raw --frames 300000 &      # takes a few seconds, and n.raw is empty meanwhile
    sleep 0.5; mv real.raw n.raw; wait $!

- Right: exit 1, with the real night still at n.raw. NOTES.md says that "`reduce` and `simulate` never replace a file", and rule 7 that a wrong file name destroys nothing.
- Seen, in every try: exit 0 and no message. n.raw is the 618,012,288 made-up bytes, and the real night is gone.
- The same happens if the night is written in place under the file's lock, as README.md asks of a recorder: `flock -n n.raw cp real.raw n.raw` gets the lock and succeeds.

**2. On a disk that's writable but reports no free space, `reduce` takes minutes where seconds would do.** That's what root sees on ext4 once a recording has run into the reserved 5%, and a nearly full disk is the spec's own case. I couldn't fill a disk, so I had strace give that report for the whole run: 3,000,000 blocks free, and none available to users.

    full=53ef00000000000000100000000000009de3ef0300000000c0c62d00000000000000000000000000
    tmp/main simulate n.raw --frames 1000000       # 2 GB
    strace -f --seccomp-bpf -o /dev/null -e trace=fstatfs -e inject=fstatfs:poke_exit=@arg2=$full \
      tmp/main reduce n.raw n.red --sweep 1000 --first-mhz 856 --last-mhz 1712

- Right: about the usual time, since every write succeeds and the run soon frees far more than a step's results need. The usual times below are under the same strace, without the injection.
- Seen: 120 s against 13 s, with the same bytes. With `--sweep 4096`, 206 MB took 57 s against 4 s. With no search, 2 GB of 64 channels took 89 s against 4 s, on a disk whose syncs take well under a millisecond.

### More gaps, for the owner to decide
README.md or NOTES.md names each of these but the last. I saw each on the default simulated night, unless another is given.
1. **A night that's cut short can't be reduced or even read.** With just its last frame missing, as when the recorder dies or the disk fills, both `reduce` and `frames` refuse the whole file.
2. **One damaged frame strands the rest of the night.** With frame 3000 damaged, repeated runs stop with 15.7 of 20.6 MB still on the disk, and it's then too late for `--skip`.
3. **One calibration of zeros silently costs two periods.** On a steady sky with frame 1000 all zeros, the 15 windows from frame 512 to 1472 had no average. The run freed their frames and exited with 0.
4. **A `--sweep` that's 3% too short loses the pulses.** On a night simulated with `--sweep 1000` from 856 to 1712 MHz, 980 found both. 970 gave `pulses: 0` and exit 0, and freed both.
5. **Moving the reduced file to another disk during a run costs the night.** I copied it and then removed it, as such a move does. The run stopped, but had freed frames past the copy's end, so the copy is refused for good.
6. **A damaged copy can cut results that it doesn't make again.** I killed one copy after 15 windows and damaged its frame 2100, and killed another after 31. Given the second's reduced file, the first cut it and stopped at 30 windows, and the good copy was then refused. Running the damaged copy once more put the window back.
7. **A recorder that ignores the lock can lose frames.** With a punch held up while `cp` wrote a new night over the file, 784 KB of the new night were freed before the run stopped. A full step's hole is about 32 MiB.
8. **An unreadable sector isn't passed over as damage is.** With reads at byte 12288 failing with EIO, a plain run stops before it frees anything. `--skip 640 --start-over` then fails too, with only "the system reported an error", though a first run with `--skip 640` never reads there.
