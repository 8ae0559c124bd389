# Notes

## Rules that must always hold
README.md gives their known limits.
1. No raw byte is freed while an unfinished average or its calibration still needs it.
2. No part of a burst or a pulse, its margin or their calibrations is ever freed or changed, even before it's found.
3. No raw byte is freed until the results made from it, and the way to them, would survive a power cut.
4. A hole is never read as measurements.
5. However often a run is killed, the same command gives the same reduced file, byte for byte, as a run that nobody interrupted, with or without a search or `--skip`.
6. The map tells the truth: what it lists is still there, and the rest has gone back to the disk. What it lists is never freed, unless the operator asks to start over.
7. A slip of the operator's, such as a wrong file name, other options or a second run at once, destroys nothing. Neither `reduce` nor `simulate` ever replaces a file.
8. Running a finished reduction again changes no bytes.
9. Skipping changes no later window's results.
10. A calibration more than 50% above a sample's other one is never part of that sample's gain.

## Other rules
Results:
- A sample with no neighbors is accepted. A calibration is never a burst, however high it reads.
- A sample is left out if either of its calibrations reads 0. An average of no samples prints as an empty field.
- The last window may be short.
- An average takes 6 bytes and a sample 2, so a window of under 4 frames saves no space.
- A pulse whose first arrivals are skipped begins with its first arrival that isn't.
- The map lists whole blocks, so it includes a little that no burst or pulse needs, such as the file's last partial block.

Refusing and stopping:
- A raw file whose size isn't what its header says is refused, since it may still be being recorded.
- A second run on either file is refused at once.
- If the name for a fresh start is taken by another file, the refusal says so, and doesn't suggest `--start-over`.
- A reduced file on a tmpfs or a ramfs is refused, unless the raw file is on one too. If it was new, its bare header is left there, as it is when a folder on the way fails to sync.
- If there's reserved, unwritten space from the first frame that the windows use on, any damage in the frames that they use refuses the night, even in a resumed run.
- A window isn't finished until its tracks are, so a damaged frame stops a search up to `--sweep` frames earlier.
- A run stops if its reduced file is removed.
- A failed punch stops the run. The next run punches what was missed.

Resuming:
- Either file may be moved between runs, so if the disk fills, the reduced file can go to another one.
- Before a resumed run drops what follows its checkpoint, it checks the frames that it needs to make that again. If one is damaged, or there are more bytes or intact records than one step could have left, it stops and changes nothing. The map is a step of its own, and no step follows it, so even one byte after a finished reduction is refused.

Printing and simulating:
- On an unfinished or damaged file, the printing commands print the rows up to that point, and then fail. Anything after the file's end is damage.
- A header whose skip is 0, isn't a multiple of its window or leaves no frame isn't valid.
- A pulse is known to be whole once the frame after its last arrival has been searched, or the recording has ended. Its span may reach further than that.
- `simulate`'s draft is hidden, and only gets its name once it's whole. If the name has been taken by then, `simulate` fails. A kill leaves the draft, until it's removed by hand or by the next `simulate` of that name.
