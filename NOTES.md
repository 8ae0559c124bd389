# Notes

## Open questions
SPEC.md is a brief, so these were decided here. Each needs the owner's word.
- **What does the recorder write?** No format is given, so the program defines one: spectra of 16-bit powers, with a calibration at a fixed period.
- **What is interference, and what is a burst?** A sample well above its neighbors in time is interference. A frame in which many channels are so at once is a burst. So a steady transmitter, or any event much longer than `--neighbors` frames, passes as sky, and a dispersed pulse is only kept if one frame has enough of it.
- **What should a damaged frame do?** It stops the run, since skipping it would free data that someone might still repair.

Each of these has been tried, and breaks one of the rules below.
- **Should there be a way to salvage a half-eaten recording?** If its reduced file is lost, or both copies of its checkpoint are damaged, `reduce` refuses for good, though `frames` still prints what's left. A torn copy, a failed sync while it's repaired and then a power cut can damage both (rule 5). A salvage would have to take the operator's word for the options.
- **Will two copies of a recording ever be reduced side by side?** A run can't tell another copy's results from its own unfinished step, if they're at most one step ahead or only add the map. It cuts them and makes them again, so it has to be run to its end (rule 7). Telling them apart would take a new format and another sync in each step.
- **Can the recorder take the raw file's `flock`, or always write a new file?** A run stops when the header changes, but a hole that it had just begun can still land in the new recording (rule 7).

## Rules that must always hold
1. No raw byte is freed while an unfinished average or its calibration still needs it.
2. The raw data around a burst, and the calibrations around that data, are never freed or changed.
3. No raw byte is freed until the results made from it, and the way to them, would survive a power cut.
4. A hole is never read as measurements.
5. However often a run is killed, running it again gives the same reduced file, byte for byte, as a run that nobody interrupted.
6. The map tells the truth: what it lists is still there, and the rest has gone back to the disk.
7. A slip of the operator's, such as a wrong file name, other options or a second run at once, destroys nothing.
8. What a reduction's map lists is never freed, unless the operator asks to start over.

## Other rules
- A sample with no neighbors is accepted. Calibration frames aren't screened for interference.
- A sample is left out if either of its calibrations reads 0. An average of no samples prints as an empty field.
- The last window may be short.
- A raw file whose size isn't what its header says is refused, since it may still be being recorded.
- `reduce` and `simulate` never replace a file. `reduce` writes its checkpoint into the raw file, at offsets 4096 and 8192.
- A reduction resumes only with the same options and the same reduced file. Either file may be moved between runs, so if the disk fills, the reduced file can go to another one.
- A resumed run drops whatever follows its checkpoint in the reduced file, but first checks the frames that it needs to make that again. If one is damaged, or there's more than one step could have left, it stops and drops nothing.
- If the name for a fresh start is taken by another file, the refusal says so, and doesn't suggest `--start-over`.
- A reduced file on a tmpfs or a ramfs is refused, unless the raw file is on one too. If it was new, its bare header is left there, as it is when a folder on the way fails to sync.
- A run stops if the reduced file is cut or removed, or if either file's header changes.
- A second run on either file is refused at once. Running a finished reduction again changes no bytes.
- A failed punch stops the run. The next run punches what was missed.
- A `simulate` that's killed leaves an empty file and a hidden draft beside it, to be removed by hand.
- An average takes 6 bytes and a sample 2, so a window of under 4 frames saves no space.
- The map lists whole blocks, so it includes a little that no burst needs, such as the file's last partial block.
- On an unfinished or damaged file, the printing commands print the rows up to that point, and then fail. A map that isn't exactly what the file's own bursts and options give is damage, and so is anything after its end.
