# nibble
Shrinks a radio telescope's recording on a disk that has no room for a second copy. It rejects interference, calibrates and averages the samples, and punches holes in the raw file behind it. Raw data survives only around bursts, and around dispersed pulses if you search for them. If a run is killed or the power fails, run the same command again.

**`reduce` destroys most of the raw file,** under all of its hard links. Try your options on a copy first.

## Running it
It needs Linux, and a file system that can punch holes, such as ext4 or XFS. `stet build`, with a C compiler installed, writes tmp/main and the folder tmp/main.foreign, which has to stay beside it.

    $ tmp/main simulate tmp/night.raw        # a 30 K sky, with interference and bursts
    $ tmp/main reduce tmp/night.raw tmp/night.red
    frames: 10,000, with a burst in 4
    raw bytes kept: 881,856 of 20,612,288
    reduced bytes: 968,118
    $ tmp/main averages tmp/night.red | head -3
    start_frame,end_frame,channel,samples,millikelvin
    0,64,0,63,29888
    0,64,1,63,30022
    $ tmp/main bursts tmp/night.red | head -3
    frame
    2501
    2502
    $ tmp/main map tmp/night.red | head -5   # the header, and a burst between its calibrations
    start_byte,end_byte,start_frame,end_frame
    0,12288,,
    4128768,4136960,1999,2002
    4956160,5378048,2400,2604
    6189056,6197248,2999,3002
    $ tmp/main frames tmp/night.raw 2501 2502 | head -3
    frame,kind,channel,power
    2501,sky,0,12329
    2501,sky,1,12440

A burst from space reaches high frequencies first, so no one frame has enough of it. To keep those, give `reduce` the longest sweep and the band. The same options make `simulate` sweep its bursts.

    $ search='--sweep 300 --first-mhz 856 --last-mhz 1712'
    $ tmp/main simulate tmp/far.raw $search
    $ tmp/main reduce tmp/far.raw tmp/far.red $search
    frames: 10,000, with a burst in 0
    pulses: 2
    raw bytes kept: 2,122,944 of 20,612,288
    reduced bytes: 968,542
    $ tmp/main pulses tmp/far.red            # each span, with its end excluded, and its best hit
    start_frame,end_frame,frame,sweep,score
    2500,2803,2501,299,1024
    7500,7803,7501,299,1024

On an unfinished or damaged file, `pulses` prints only those known to be whole, and fails. On a file made without a search, it prints no table and fails.

It exits with 1 if it refuses or fails, with 2 for a wrong command line, with 101 if its output can't be written, and with 141 if that's a closed pipe. FORMATS.md describes both files.

### Skipping the start
If the recorder started while the dish was still slewing, `--skip N` leaves out the frames before frame N. **A real burst or pulse among them goes unseen, and its raw data is freed.**

    $ tmp/main simulate tmp/slew.raw
    $ tmp/main reduce tmp/slew.raw tmp/slew.red --skip 3200
    frames: 10,000, with a burst in 2
    raw bytes kept: 443,584 of 20,612,288
    reduced bytes: 659,806

N is from 0, the default, to 4294967295. It has to be a multiple of `--window`, and to leave at least one frame. The first window begins at frame N, frames keep their numbers, and each window has just the averages, bursts and arrivals that it has without the option. So the last skipped frames still serve as neighbors and as a calibration. Damage in those stops the run, and damage in the other skipped frames doesn't, except as "Starting over" says.

The skipped frames go back to the disk once the first window is saved, apart from any in the margin or the calibrations of a later burst or pulse.

### Starting over
A raw file remembers its reduction in a checkpoint, and `reduce` only goes on with the same reduced file and options. While every frame is still there, as after a `--margin` that was too large, you can name a new reduced file and add `--start-over`. **That voids the earlier map:** the old reduced file is left alone, but what it lists may be freed.

Without the flag, that run exits with 1 and changes nothing. The flag never replaces a file or lifts any other refusal. Once frames have been freed it's refused, whatever `--skip` is, since the earlier results are those frames' only record. It makes no difference to a run that would begin or resume anyway, so repeat a killed command as it was. A checkpoint with no intact copy needs no flag.

If the raw file has holes among its frames, no new reduction begins until every frame has been read intact, even with no checkpoint at all. A night with no holes is read just once, unless a part that's needed was never written.

In both checks, a skipped frame that no window is computed from may be damaged, unless it's in a 4 KiB block of zeros, which may be an earlier reduction's hole. Such zeros don't stop `--start-over` if the file has no holes. So a run that damage stopped before it freed anything can be started over with a `--skip` past the damage.

### A preallocated night
Space that the recorder reserved and never wrote isn't a hole. If a window needs a frame there, every run exits with 1 before it changes anything. If it's only among skipped frames that no window is computed from, the night is reduced as usual.

## What it computes
A recording is a series of *frames*, each with a sample for every channel. At a fixed period, a frame measures a calibrator instead of the sky.

| Option of `reduce` | Default | Rule |
|-|-|-|
| `--neighbors` | 16 | A sample's neighbors are its channel's other sky samples within this many frames |
| `--threshold` | 50 | A sample is rejected if it's more than this many percent above at least half of its neighbors |
| `--burst` | 25 | A frame is a burst if at least this many percent of its samples are rejected |
| `--margin` | 100 | This many frames on each side of a burst are kept, with the calibrations that surround them |
| `--window` | 64 | Each average covers this many frames of one channel |

A sample's *gain* is interpolated linearly between the calibrations before and after it. But interference only adds power, so if either is more than 50% above the other in that channel, the lower is the gain, whatever `--threshold` is. After the last calibration, that one holds. An average is the calibrator's temperature, times the sum of the accepted samples, over the sum of their gains. It's computed exactly, and rounded once, to the nearest millikelvin, with ties to even.

### The search
It takes all of `--sweep N`, from 1 to 4096, and `--first-mhz` and `--last-mhz`, which are two different whole numbers from 1 to 65535. The channels' frequencies are evenly spaced from the first to the last, rising or falling. A search changes no average or burst.

- For a sweep of S frames, a channel of frequency f has a *delay* of S × (1/f² − 1/high²) / (1/low² − 1/high²), where high and low are the band's ends. It's computed exactly, and rounded to the nearest frame, with ties to even. A lone channel's is 0.
- A *track* has any frame as its arrival, and a sweep from 1 to N. It takes each channel's sample at the arrival plus that channel's delay.
- Its *score* is how many of those are rejected, leaving out any in a calibration, in a burst or past the end. It *hits* if that's at least `--burst` percent of the channels.
- Hits with equal or consecutive arrivals make one *pulse*. It spans from its first arrival through the greatest arrival plus sweep of its hits, as far as the recording goes. Each of those frames is kept as a burst is. Pulses may overlap each other and bursts.
- A pulse's best hit has the highest score. Ties go to the earliest arrival, and then the smallest sweep.

## How it frees space
Each step appends some windows to the reduced file and syncs it, saves a checkpoint inside the raw file, and then punches out the whole 4 KiB blocks that nothing needs any more. Steps start at one window and grow to about 32 MiB of raw data, or to `--sweep` frames if that's more, as free space allows. So at the start, the disk only needs room for the results that come before the first hole. That's a few windows, unless `--margin` or `--neighbors` is large or the night begins with bursts or pulses.

A disk may report no free space and still take writes, as it does root's once a night has run into its reserve. Steps then grow only as far as they're sure to need no more room than single windows would, which is mostly by what the run itself has freed. That takes about the usual time.

Before that, each run syncs every folder on the way to the reduced file, from the root down and through any links, so a folder that was just made is safe. A folder further up that can't be synced at all, being unreadable or on a file system that doesn't offer it, is passed over, and a power cut could still undo a recent change in it. Any other failure stops the run before it frees anything, and so does being unable to sync the folder that holds the file.

Memory is about twice a step's raw data, and more if the windows are tiny: 460 MB for one channel with `--window 1`. A step is never less than one window with its neighbors. On four cores, with the default options, 2 GB of 4,096 channels took 3.5 s, and 2.6 GB of 65,535 channels took 7 s and 93 MB. The largest window of the widest frames takes 16 GB, and would take twice that with the most neighbors.

A search reads `--sweep` frames past each step, and about doubles the memory for what's read. Its time grows with the sweep, and not with the interference. With `--sweep 1000`, 2 GB of 1,024 channels took 13 to 21 s and 135 MB, and no other width that was tried took over 35 s. With `--sweep 4096`, 2.2 GB of 65,535 channels took 70 s and 2.8 GB.

## Limits
- **The raw format is this program's own,** so the recorder has to write what FORMATS.md says.
- **Interference and bursts are only what stands out in time.** A steady transmitter, or any event much longer than `--neighbors` frames, passes as sky. Without a search, a dispersed pulse is only kept if one frame has enough of it.
- **A calibration is only judged against the sample's other one.** Interference still lowers the averages if it leaves the two within 50%, if it's in both, or if it's in the last calibration, for the frames after that. A calibration that reads far too low, but not 0, is taken as the gain for a period on each side, and so is the lower side of a real jump of over 50%. None of this is reported, and the frames are freed as usual.
- **Windows that were saved before that rule came in keep their averages.** Such a reduction still resumes, and nothing in its file says which windows those are.
- **A search may miss a pulse** that's too faint to be rejected, sweeps for longer than `--sweep` or arrives before frame 0. It may miss any if the band is wrong, and nothing in the raw file says what the band is.
- **With few channels or a low `--burst`, interference lines up by chance.** Each such pulse is kept, so little may be freed: a simulated night of 8 channels kept 98% with `--sweep 1000`.
- **While a disk reports no free space, a night that frees a little at a time, but less than its results take, is still slow.** That night of 8 channels took five times as long. And if another program takes what the run has freed, a step may not fit, so run it again.
- **A damaged frame stops the run,** since skipping it would free data that someone might still repair. Only `--skip` passes over one, and the map may then list it, if it's in a margin or shares a block with one.
- **A hole among the skipped frames is refused,** as it is anywhere else. So are whole blocks of zeros there, if a power cut tears the very first checkpoint.
- **Telling reserved space from holes takes a disk that lists a file's extents,** as ext4 and XFS do. On others, such as a tmpfs, it's refused as a hole is, even among the skipped frames. A gap that the disk doesn't show at all, being smaller than a block or filled with zeros, is ordinary damage, so the run frees data up to it.
- **There's no salvage command.** If a half-eaten recording's reduced file is lost, or both copies of its checkpoint are damaged, `reduce` refuses for good, though `frames` still prints what's left. A torn copy, a failed sync while it's repaired and then a power cut can damage both.
- **A map is only protected by an intact checkpoint, or by the holes.** If both copies are lost and every frame is still there, a new reduction begins without `--start-over`.
- **An eaten copy whose holes were filled in may pass for new,** if its checkpoint has been zeroed too. So may a file on a file system that doesn't report holes. The run then frees data up to the first lost frame. Reserving the holes again, as `fallocate` does, fills them in. With a `--skip` past them all, `--start-over` can't tell filled holes from damage either.
- **A copy that's at most one step behind has to be run to its end.** Given another copy's reduced file, it takes that step, or the map, for its own unfinished work, so it cuts it and makes it again.
- **Don't append to an unfinished reduced file.** If all that follows its checkpoint is no longer than the next step could be, it can't be told from a torn write, and is dropped.
- **Some shared folders have neither hard links nor a rename that refuses a taken name.** There a new file is renamed just after a look, so one that arrives in that instant could be replaced.
- **The recorder must take the raw file's `flock`, or write a new file.** A run stops when the header changes, but a hole that it had just begun can still land in the new recording.

## What's proved and what's tested
The numbers are those of the rules in NOTES.md. src/definition.stet restates "What it computes" for the proofs, and src/layout.stet restates FORMATS.md's records.

Proved, for every recording and every choice of options:
- **Holes (1, 2).** No hole touches the header, or a frame or a calibration that an unfinished average needs. Nor does one touch the frames, margin or calibrations of a burst or a pulse that has been found, or might yet be. None is looked for among the skipped frames.
- **Other writes (2, 7).** Apart from holes, `reduce` changes the raw file only in the 24 bytes of each copy of the checkpoint. The printing commands change no file, and `simulate` only writes to a draft, which it names by a rename that refuses a taken name.
- **Order (3).** Before a hole is punched, the reduced file is synced, and then both copies of its checkpoint are written and synced. The folders on the way to it have been synced too, or passed over as "How it frees space" says. No checkpoint is saved after a write or a sync of either file has failed. Nothing is punched if the reduced file is in memory and the raw file isn't. Finding the folders, and telling that a file is in memory, are only tested.
- **Checkpoints (3, 5).** A checkpoint is only saved if the synced reduced file has the size that it gives. The two copies are written and synced one at a time, and the first write never lands on the only intact copy. One intact copy is enough to read the checkpoint back.
- **Progress (2, 3, 5).** What may be freed, and what the checkpoint says, follow from the reduced file's bytes alone. So a run that reloads those bytes knows every burst and pulse that the run which wrote them knew.
- **Reading (4).** Neither averaging nor searching ever asks for a frame that could have been freed. A frame is accepted exactly when it has the right marker, number and CRC-32, so never if it's all zeros. A damaged frame is never used, even if it's skipped.
- **Results (5).** Each window's averages and bursts are exactly what "What it computes" gives, wherever the steps fall. No sample's gain is below the lower of its calibrations, or more than 50% above it (10). That arithmetic never wraps or overflows. Each record is appended as FORMATS.md says, and `reduce` only succeeds once the file is finished and has its checkpoint.
- **Pulses (2, 5).** Each window's arrival frames, with their best and longest sweeps and their scores, are exactly what "The search" gives, wherever the steps fall. Working them out never panics. Joining them gives the right pulses, each with its span and its best hit.
- **Skipping (9).** A window's averages, bursts and arrivals are the same with `--skip` as without, and no burst or arrival is in a skipped frame. A skipped frame counts as needed exactly when it's a neighbor or a calibration of a sky frame that isn't skipped. That a run goes on past damage in the others is only tested.
- **The map (6).** It lists exactly the bytes that the run hasn't punched, in order, with the whole frames in each stretch. Nothing is punched after it's written, and a resumed run's holes include the earlier runs'. It doesn't say that the listed frames are intact, since skipped ones may be damaged.
- **Resuming (7, 8).** A run only resumes from a reduced file that matches its checkpoint, its recording and its options. It never cuts the file if that checkpoint is of a finished reduction. Otherwise it may drop what follows the checkpoint, and it isn't proved that this was only its own unfinished work.
- **Beginning again (7).** If the raw file has any trace of a checkpoint, or a hole is reported among its frames, a new reduction only begins if every frame that it needs is intact. So must be any skipped frame in a 4 KiB block of zeros, unless you give `--start-over` and no hole is reported.
- **Unwritten frames.** No run begins or resumes until the disk has reported no reserved space from the first frame that its windows use, or every frame of those windows has been read intact.
- **Starting over (6).** Without `--start-over`, a run that finds an intact checkpoint either resumes from it, or creates no file and saves no checkpoint. "Limits" says what can happen without an intact one.

Where the proofs stop:
- Each is about one run. That the pieces add up across kills and power cuts is only tested.
- They begin after the command line, and end before the output. That a run uses the options that you typed is only tested, and so is all that's printed, including the summary's counts of bursts, pulses and bytes.
- They assume that a sync is honest, that no other program changes either file during a run, and that a file reads back as it was written. They tell the two files apart by name, after checking that the names lead to different files.
- They end at the calls to src/sparse.c and src/medium.c. Those run in the program's process, so every proof relies on them.
- They don't say that a run succeeds on good input, or that it frees all that it could.

Checked on every run:
- Each frame's number and CRC-32, before it's used. That's what catches damage, or a hole that covers part of a frame.
- That the map is exactly what the file's own bursts, pulses and options give, whenever a reduced file is printed.
- The reduced file's digest, recording and options, before a run resumes.
- That each window begins where the last one ended, and that its bursts and arrivals are in order and inside it. An arrival's sweeps and score have to be ones that the search could give.
- That the file being punched is the one that was read, even if its name has changed.
- That the raw file still has its header, after frames are read and before each checkpoint and each hole. A program that writes over it just after a check can still lose that one hole's bytes.
- That the reduced file still has its header, before each checkpoint. A change to later bytes that keeps the size isn't seen until the file is next read.

Only tested:
- That both files end up identical to an uninterrupted run's, after simulated kills, power cuts and disk failures, and after real kills, with `--skip` or without.
- That a checkpoint survives a power cut in the run after a kill or another power cut.
- That every block that can be freed is, and what the commands print, against a plain model.
- That `simulate` leaves nothing of its own when its name is taken, and that it sweeps its bursts. The search's delays are also tried against exact fractions.
- That `--skip` refuses a wrong N and changes nothing, and that no skipped frame is freed before the first window is saved.
- The time that a search takes, by slow/search.py, which the gate doesn't run.
- The layout of the headers and the checkpoint, against files built from FORMATS.md.
- That a damaged or unfinished copy of a recording can't cut another copy's results, beyond what "Limits" allows. The checks are proved to come before a cut, but that they're enough is only tested.
- That one byte more than a step could have left is refused, and that running a finished reduction again changes no bytes.
- That a hole among the frames is noticed, and that a night without one is read only once.
- That a run stops if another program cuts or writes over either file.
- That the folders found are all that lead to the reduced file, by simulated power cuts behind drawn paths and links, and by tracing real runs.
- That a disk which reports no free space needs no more room than single windows would, and costs few more steps.
- A nearly full disk, two runs at once, and the operator's other slips, all in simulation.
- src/sparse.c, which punches holes and finds them and reserved space, against the kernel's own list of holes and on drawn preallocated nights, and src/medium.c, on a real tmpfs.
