# Notes

## Open questions
SPEC.md is a brief, so these were decided here. Each needs the owner's word.
- **What does the recorder write?** No format is given, so the program defines one: spectra of 16-bit powers, with a calibration at a fixed period.
- **What is interference, and what is a burst?** A sample well above its neighbors in time is interference. A frame in which many channels are so at once is a burst.
- **What should a damaged frame do?** It stops the run, since skipping it would free data that someone might still repair.

## Rules that must always hold
1. No raw byte is freed while an unfinished average or its calibration still needs it.
2. The raw data around a burst, and the calibrations around that data, are never freed or changed.
3. No raw byte is freed until the results made from it would survive a power cut.
4. A hole is never read as measurements.
5. However often a run is killed, running it again gives the same reduced file, byte for byte, as a run that nobody interrupted.
6. The map tells the truth: what it lists is still there, and the rest has gone back to the disk.
7. A slip of the operator's, such as a wrong file name, other options or a second run at once, destroys nothing.
