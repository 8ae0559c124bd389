# nibble
Averages a radio telescope's recording, and frees the raw file's space as it goes. FORMATS.md describes the files.
