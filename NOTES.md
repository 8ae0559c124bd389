# Notes

## Open questions
None.

## Rules that must always hold
README.md gives their known limits.
1. No raw byte is freed while an unfinished average or its calibration still needs it.
2. The raw data around a burst, and the calibrations around that data, are never freed or changed.
3. No raw byte is freed until the results made from it, and the way to them, would survive a power cut.
4. A hole is never read as measurements.
5. However often a run is killed, running it again gives the same reduced file, byte for byte, as a run that nobody interrupted.
6. The map tells the truth: what it lists is still there, and the rest has gone back to the disk.
7. A slip of the operator's, such as a wrong file name, other options or a second run at once, destroys nothing.
8. What a reduction's map lists is never freed, unless the operator asks to start over.
9. No part of a pulse, its margin or its calibrations is ever freed, even before the pulse is found.
10. After any kill, the same command gives the same pulses.
11. Skipping changes no later window's results.
12. After any kill, the same command gives the same bytes, with `--skip` too.
13. A calibration more than 50% above a sample's other one is never part of that sample's gain.
14. Running a finished reduction again changes no bytes.
15. `simulate` never replaces a file.

## Other rules
- A sample with no neighbors is accepted. A calibration is never a burst, however high it reads.
- A sample is left out if either of its calibrations reads 0. An average of no samples prints as an empty field.
- The last window may be short.
- A raw file whose size isn't what its header says is refused, since it may still be being recorded.
- `reduce` never replaces a file. It writes its checkpoint into the raw file, at offsets 4096 and 8192.
- A reduction resumes only with the same options, the same `--skip`, the same search or none, and the same reduced file. Either file may be moved between runs, so if the disk fills, the reduced file can go to another one.
- A resumed run drops whatever follows its checkpoint in the reduced file, but first checks the frames that it needs to make that again. If one is damaged, or there are more bytes or intact records than one step could have left, it stops and changes nothing. The map is a step of its own, and no step follows it, so even one byte after a finished reduction is refused.
- If the name for a fresh start is taken by another file, the refusal says so, and doesn't suggest `--start-over`.
- A reduced file on a tmpfs or a ramfs is refused, unless the raw file is on one too. If it was new, its bare header is left there, as it is when a folder on the way fails to sync.
- A reduced file whose own folder can't be synced stops the run, so results can't be kept in a folder that can't be read, or on a file system that doesn't sync folders.
- A run stops if the reduced file is cut or removed, or if either file's header changes.
- A second run on either file is refused at once.
- If there's reserved, unwritten space from the first frame that the windows use on, all the frames that they use are read first, even by a resumed run. Any damage in those then refuses the night.
- A failed punch stops the run. The next run punches what was missed.
- `simulate` writes a hidden draft, which only gets its name once it's whole. If the name has been taken by then, it removes the draft and fails. A kill leaves the draft, until it's removed by hand or by the next `simulate` of that name.
- An average takes 6 bytes and a sample 2, so a window of under 4 frames saves no space.
- The map lists whole blocks, so it includes a little that no burst or pulse needs, such as the file's last partial block.
- On an unfinished or damaged file, the printing commands print the rows up to that point, and then fail. A map that isn't exactly what the file's own bursts, pulses and options give is damage, and so is anything after its end.
- A track may arrive in a calibration or a burst, though no sample there counts.
- A pulse is known to be whole once the frame after its last arrival has been searched, or the recording has ended. Its span may reach further than that.
- Arrivals that are out of order, outside their window, or that the file's own search couldn't give, are damage.
- A window isn't finished until its tracks are, so a damaged frame stops a search up to `--sweep` frames earlier.
- The windows are computed from the skipped sky frames that are neighbors of a later sky frame, and from the calibration before the first window, unless that window begins with one. Damage in any other skipped frame is passed over.
- A pulse whose first arrivals are skipped begins with its first arrival that isn't.
- A header whose skip is 0, isn't a multiple of its window or leaves no frame isn't valid.
