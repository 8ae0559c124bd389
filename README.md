# nibble
nibble shrinks a radio telescope's recording on a disk that has no room for a second copy. It rejects interference, calibrates and averages the samples, and saves the averages in a small *reduced file*. As it goes, it gives the *raw file*'s space back to the disk by punching holes in it. The raw data survives only around unusual events, and the reduced file ends with a *map* of what survives.

A recording is a series of *frames*. Each frame has one sample of power for every *channel*, or frequency. At a fixed period, a frame is a *calibration*, which measures a source of known temperature instead of the sky. Each average covers a *window* of consecutive frames in one channel. A *burst* is a frame in which many channels are suddenly bright, and it's kept in case it came from space.

## Reducing a night
**`reduce` destroys most of the raw file,** under all of its hard links. Try your options on a copy first.

You need Linux, a C compiler, and a file system that can punch holes, such as ext4 or XFS. Run `stet build`, which writes the program to tmp/main. The folder tmp/main.foreign has to stay beside it.

This example makes up a night with a 30 K sky, some interference and two short flashes, and then reduces it.

    $ tmp/main simulate tmp/night.raw
    $ tmp/main reduce tmp/night.raw tmp/night.red
    frames: 10,000, with a burst in 4
    raw bytes kept: 881,856 of 20,612,288
    reduced bytes: 968,118

The other commands print the averages, the bursts, the map and any surviving frames as CSV. A range includes its start and not its end.

    $ tmp/main averages tmp/night.red | head -3
    start_frame,end_frame,channel,samples,millikelvin
    0,64,0,63,29888
    0,64,1,63,30022
    $ tmp/main bursts tmp/night.red | head -3
    frame
    2501
    2502
    $ tmp/main map tmp/night.red | head -5
    start_byte,end_byte,start_frame,end_frame
    0,12288,,
    4128768,4136960,1999,2002
    4956160,5378048,2400,2604
    6189056,6197248,2999,3002
    $ tmp/main frames tmp/night.raw 2501 2502 | head -3
    frame,kind,channel,power
    2501,sky,0,12329
    2501,sky,1,12440

`reduce` works in *steps*. Each step appends some windows to the reduced file and syncs it, saves a *checkpoint* inside the raw file, and then punches out the whole 4 KiB blocks that nothing needs any more. **If a run is killed or the power fails, run the same command again.** It only goes on with the same reduced file and the same options.

The program exits with 1 if it refuses or fails, with 2 for a wrong command line, with 101 if its output can't be written, and with 141 if that's a closed pipe. FORMATS.md describes both files.

## What it computes
These options say what's rejected, what's kept and what's averaged.

| Option of `reduce` | Default | Rule |
|-|-|-|
| `--neighbors` | 16 | A sample's neighbors are its channel's other sky samples within this many frames |
| `--threshold` | 50 | A sample is rejected if it's more than this many percent above at least half of its neighbors |
| `--burst` | 25 | A frame is a burst if at least this many percent of its samples are rejected |
| `--margin` | 100 | This many frames on each side of a burst are kept, with the calibrations that surround them |
| `--window` | 64 | Each average covers this many frames of one channel |

A sample's *gain* is interpolated linearly between the calibrations before and after it. But interference only adds power, so if either is more than 50% above the other in that channel, the lower is the gain, whatever `--threshold` is. After the last calibration, that one holds. An average is the calibrator's temperature, times the sum of the accepted samples, over the sum of their gains. It's computed exactly, and rounded once, to the nearest millikelvin, with ties to even.

**A large `--neighbors` is slow.** A night of 206 MB took under a second at the default, 9 to 18 s at 5000, and 105 s at 32767.

A flash from far away reaches the high frequencies first, so no one frame has enough of it to be a burst. That's a *pulse*, and it's only kept if you ask for a search. "Rarer cases" describes that option, `--skip` and `--start-over`.

## What's proved and what's tested
The numbers are those of the rules in NOTES.md. src/definition.stet and src/layout.stet restate this page's rules and FORMATS.md's records for the proofs.

These are **proved** of one run, for every recording and every choice of options:
- **Nothing that's needed is freed (1, 2).** No hole touches the header, or what an unfinished average needs. Nor does one touch the frames, margin or calibrations of a burst or a pulse that has been found, or might yet be, though none is looked for among skipped frames. What may be freed follows from the reduced file's bytes alone, so a resumed run knows all that the earlier one found.
- **Results are safe first (3).** Before a hole is punched, the reduced file is synced, as are its folders (see "Folders"), and then both copies of its checkpoint. No checkpoint is saved after a failed write or sync, or if the synced file has the wrong size. Nothing is punched if only the reduced file is in memory.
- **A checkpoint can be read back (3, 5).** Its two copies are synced one at a time, the first write never lands on the only intact one, and one is enough.
- **A hole is never read as measurements (4).** Averaging and searching never ask for a frame that could have been freed. A frame is accepted exactly when it has the right marker, number and CRC-32, so never if it's all zeros, and a damaged frame is never used.
- **The results follow this page's rules (5, 9, 10).** That goes for the averages, the bursts and the pulses, wherever the steps fall, and a window's results are the same with `--skip` as without. No gain is below the lower of its calibrations, or more than 50% above it, and nothing overflows in working the windows out. Each record is as FORMATS.md says, and `reduce` only succeeds once the file is finished and has its checkpoint.
- **The map is true (6).** It lists exactly the bytes that the run hasn't punched, with the whole frames in each stretch, though skipped ones may be damaged. A resumed run's holes include the earlier runs', and nothing is punched after the map is written.
- **Nothing else is changed (2, 7).** Apart from holes, `reduce` only changes the raw file's checkpoint. The printing commands change no file, and `simulate` only writes to a draft, which it names by a rename that refuses a taken name.
- **A run only resumes from the right file (7, 8).** That has to match its checkpoint, recording and options. A finished one is never cut. Otherwise what follows the checkpoint may be dropped, and it isn't proved that this was only the run's own unfinished work.
- **An earlier reduction is respected (6, 7).** Without `--start-over`, a run that finds an intact checkpoint either resumes from it, or creates no file and saves no checkpoint. After any trace of a checkpoint or a reported hole, a new reduction only begins if its frames pass the check under "Starting over". No run goes ahead until the disk has reported no unwritten space among the frames that it needs, or its windows' frames have been read intact.

The proofs assume that a sync is honest, that no other program changes either file during a run, and that a file reads back as it was written. They tell the two files apart by name, after checking that the names lead to different files. They rely on src/sparse.c and src/medium.c, which run in the program's process. They don't say that a run succeeds on good input, or that it frees all that it could.

These are **checked on every run:**
- Each frame's number and CRC-32 are checked before it's used, which catches damage and partial holes.
- Each window has to follow the last one, with its bursts and search results in order, inside it and possible for the options. A resumed file's digest has to match, and a printed map has to be exactly what the file's bursts, pulses and options give.
- The file being punched has to be the one that was read, even if its name has changed.
- The raw file's header is checked after each read and before each checkpoint and hole. The reduced file's is checked before each checkpoint, but a change to its later bytes that keeps the size isn't seen until it's next read.

These are **only tested:**
- After real kills, and simulated kills, power cuts and disk failures, both files end up identical to an uninterrupted run's. A checkpoint survives even a second power cut.
- A run uses the options that you typed, frees every block that it can, and prints the right tables and summary.
- One copy of a recording can't cut another's results, beyond what "Limits" allows, and running a finished reduction again changes no bytes.
- A run copes with a nearly full disk or one that reports no space, a second run at once, the operator's other slips, and a program that cuts or writes over either file.
- A run finds every folder on the way to the reduced file, notices holes and unwritten space, tells that a file is in memory, and reads an ordinary night only once.
- `--skip` refuses a wrong N, goes on past damage that it doesn't need, and frees nothing before the first window is saved.
- The headers and the checkpoint are as FORMATS.md says.
- `simulate` sweeps its flashes, and leaves nothing of its own when its name is taken.

The whole program's tests are in src/scenes/, and the scripts in test/ run it on a real disk. slow/search.py, which the gate doesn't run, times the search.

## Rarer cases
### Searching for pulses
To keep pulses, give `reduce` the band and the longest *sweep*, which is how many frames a pulse takes to cross the band. The same options make `simulate` sweep its flashes.

    $ tmp/main simulate tmp/far.raw --sweep 300 --first-mhz 856 --last-mhz 1712
    $ tmp/main reduce tmp/far.raw tmp/far.red --sweep 300 --first-mhz 856 --last-mhz 1712
    frames: 10,000, with a burst in 0
    pulses: 2
    raw bytes kept: 2,122,944 of 20,612,288
    reduced bytes: 968,542
    $ tmp/main pulses tmp/far.red
    start_frame,end_frame,frame,sweep,score
    2500,2803,2501,299,1024
    7500,7803,7501,299,1024

Each row has a pulse's span and its best hit. On an unfinished or damaged file, `pulses` prints only those known to be whole, and fails. On a file made without a search, it prints no table and fails.

A search takes all of `--sweep N`, from 1 to 4096, and `--first-mhz` and `--last-mhz`, which are two different whole numbers from 1 to 65535. The channels' frequencies are evenly spaced from the first to the last, rising or falling. A search changes no average or burst.

- For a sweep of S frames, a channel of frequency f has a *delay* of S × (1/f² − 1/high²) / (1/low² − 1/high²), where high and low are the band's ends. It's computed exactly, and rounded to the nearest frame, with ties to even. A lone channel's is 0.
- A *track* has any frame as its arrival, and a sweep from 1 to N. It takes each channel's sample at the arrival plus that channel's delay.
- Its *score* is how many of those are rejected, leaving out any in a calibration, in a burst or past the end. It *hits* if that's at least `--burst` percent of the channels.
- Hits with equal or consecutive arrivals make one *pulse*. It spans from its first arrival through the greatest arrival plus sweep of its hits, as far as the recording goes. Each of those frames is kept as a burst is. Pulses may overlap each other and bursts.
- A pulse's best hit has the highest score. Ties go to the earliest arrival, and then the smallest sweep.

### Skipping the start
If the recorder started while the dish was still slewing, `--skip N` leaves out the frames before frame N. **A real burst or pulse among them goes unseen, and its raw data is freed.**

N is from 0, the default, to 4294967295. It has to be a multiple of `--window`, and to leave at least one frame. The first window begins at frame N, frames keep their numbers, and each window has just the averages, bursts and arrivals that it has without the option. So the skipped frames that are a neighbor or a calibration of a later sky frame are still used. Damage in those stops the run, and damage in the other skipped frames doesn't, except as "Starting over" says.

The skipped frames go back to the disk once the first window is saved, apart from any in the margin or the calibrations of a later burst or pulse.

### Starting over
While every frame is still there, as after a `--margin` that was too large, you can name a new reduced file and add `--start-over`. **That voids the earlier map:** the old reduced file is left alone, but what it lists may be freed.

Without the flag, that run exits with 1 and changes nothing. The flag never replaces a file or lifts any other refusal. Once frames have been freed it's refused, whatever `--skip` is, since the earlier results are those frames' only record. It makes no difference to a run that would begin or resume anyway, so repeat a killed command as it was. A checkpoint with no intact copy needs no flag.

If the raw file has a checkpoint, even a damaged one, or holes among its frames, no new reduction begins until every frame has been read intact. Any other night is read just once, unless a part that's needed was never written.

That check reads the skipped frames too. A skipped frame that no window is computed from may be damaged, unless it's in a 4 KiB block of zeros, which may be an earlier reduction's hole. Such zeros don't stop `--start-over` if the file has no holes. So a run that damage stopped before it freed anything can be started over with a `--skip` past the damage. **But an unreadable sector among the skipped frames stops `--start-over`,** since an error from the disk isn't passed over as damage is.

### A preallocated night
Space that the recorder reserved and never wrote isn't a hole. If a window needs a frame there, every run exits with 1 before it changes anything. If it's only among skipped frames that no window is computed from, the night is reduced as usual.

## Disk space, memory and time
Steps start at one window and grow to about 32 MiB of raw data, or to `--sweep` frames if that's more, as free space allows. So at the start, the disk only needs room for the results that come before the first hole. That's a few windows, unless `--margin` or `--neighbors` is large or the night begins with bursts or pulses.

A disk may report no free space and still take writes, as it does from root once a night has run into the disk's reserve. Steps then grow only as far as they're sure to need no more room than single windows would, which is mostly by what the run itself has freed. That takes about the usual time.

Memory is about twice a step's raw data, and more if the windows are tiny: 460 MB for one channel with `--window 1`. A step is never less than one window with its neighbors. On four cores, with the default options, 2 GB of 4,096 channels took 3.5 s, and 2.6 GB of 65,535 channels took 7 s and 93 MB. The largest window of the widest frames takes 16 GB, and would take twice that with the most neighbors.

A search reads `--sweep` frames past each step, and about doubles the memory for what's read. Its time grows with the sweep, and not with the interference. With `--sweep 1000`, 2 GB of 1,024 channels took 13 to 21 s and 135 MB, and 2 GB of one channel took 22 to 40 s. With `--sweep 4096`, 2.2 GB of 65,535 channels took 70 s and 2.8 GB.

### Folders
Before it frees anything, each run syncs every folder on the way to the reduced file, from the root down and through any links, so a folder that was just made is safe. A folder further up that can't be synced at all, being unreadable or on a file system that doesn't offer it, is passed over, and a power cut could still undo a recent change in it. Any other failure stops the run, and so does being unable to sync the folder that holds the file.

## Limits
### What may be missed or miscalibrated
- **Interference and bursts are only what stands out in time.** A steady transmitter, or any event much longer than `--neighbors` frames, passes as sky. Without a search, a dispersed pulse is only kept if one frame has enough of it.
- **A calibration is only judged against the sample's other one.** Interference still lowers the averages if it leaves the two within 50%, if it's in both, or if it's in the last calibration, for the frames after that. A calibration that reads far too low, but not 0, is taken as the gain for a period on each side, and so is the lower side of a real jump of over 50%. None of this is reported, and the frames are freed as usual.
- **Windows that were saved before that rule came in keep their averages.** Such a reduction still resumes, and nothing in its file says which windows those are.
- **A search may miss a pulse** that's too faint to be rejected, sweeps for longer than `--sweep` or arrives before frame 0. It may miss any if the band is wrong, and nothing in the raw file says what the band is.

### When little is freed, or it's slow
- **With few channels or a low `--burst`, interference lines up by chance.** Each such pulse is kept, so little may be freed: a simulated night of 8 channels kept 98% with `--sweep 1000`.
- **While a disk reports no free space, a night that frees a little at a time, but less than its results take, is still slow.** That night of 8 channels took five times as long. And if another program takes what the run has freed, a step may not fit, so run it again.

### Damage and holes
- **A damaged frame stops the run,** since skipping it would free data that someone might still repair. Only `--skip` passes over one, and the map may then list it, if it's in a margin or shares a block with one.
- **A hole among the skipped frames is refused,** as it is anywhere else. So are whole blocks of zeros there, if a power cut tears the very first checkpoint.
- **Telling reserved space from holes takes a disk that lists a file's extents,** as ext4 and XFS do. On others, such as a tmpfs, it's refused as a hole is, even among the skipped frames. A gap that the disk doesn't show at all, being smaller than a block or filled with zeros, is ordinary damage, so the run frees data up to it.
- **There's no salvage command.** If a half-eaten recording's reduced file is lost, or both copies of its checkpoint are damaged, `reduce` refuses for good, though `frames` still prints what's left. A torn copy, a failed sync while it's repaired and then a power cut can damage both.
- **A map is only protected by an intact checkpoint, or by the holes.** If both copies are lost and every frame is still there, a new reduction begins without `--start-over`.
- **An eaten copy whose holes were filled in may pass for new,** if its checkpoint has been zeroed too. So may a file on a file system that doesn't report holes. The run then frees data up to the first lost frame. Reserving the holes again, as `fallocate` does, fills them in. With a `--skip` past them all, `--start-over` can't tell filled holes from damage either.

### The recorder, copies and other programs
- **The raw format is this program's own,** so the recorder has to write what FORMATS.md says.
- **The recorder must take the raw file's `flock`, or write a new file.** A run stops when the header changes, but a hole that it had just begun can still land in the new recording.
- **A copy that's at most one step behind has to be run to its end.** Given another copy's reduced file, it takes that step, or the map, for its own unfinished work, so it cuts it and makes it again.
- **Don't append to an unfinished reduced file.** If all that follows its checkpoint is no longer than the next step could be, it can't be told from a torn write, and is dropped.
- **Some shared folders have neither hard links nor a rename that refuses a taken name.** There a new file is renamed just after a look, so one that arrives in that instant could be replaced.
