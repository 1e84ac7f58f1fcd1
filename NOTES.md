# Notes

## Open questions
None.

## Rules that must always hold
1. The mix has exactly the number of samples that its tempo and beat count call for. A count-in's beats are among them.
2. Every slice lands on its beat, however far its cuts were moved, and rounding never adds up to drift.
3. Left and right never trade places, in a reversal, a conversion or anywhere else.
4. Each cut uses the quietest point within its allowed distance.
5. The count sheet says what the mix plays, and when.
6. A count-in changes nothing that's heard after it, and no drum is heard during it.
7. A mix and its sheet are the same, pair for pair, as if the take had first been converted and trimmed to raw. No header is ever heard.
8. A WAV mix's header gives its true rate and exact length.
9. Once its options are read, a run leaves every byte of the recording as it was, whether it succeeds, is refused or can't save.
10. No existing file is replaced unless the recording was named first.
11. A run that fails never leaves half a mix.

## Other rules
These are the ones that neither SPEC.md nor README.md gives.

### The mix
- A beat of under one and a half pairs may leave its click no pair at all, and the sheet still lists it.
- A stretch that ends 2 ms late isn't mended by a cut. Its last slice ends with the start of the next kick, and clicks before a rest.
- After any count-in, the mix's two ends fall exactly on the beat, and not at quiet points. A player that repeats the file repeats the count-in too, and if the length had to be rounded, may play one pair twice or skip one at the join. `--loops` has no such join.
- At a faster `--tempo` a slice is cut short, at a quiet point. At a slower one it's followed by silence, or in reverse preceded by it.
- A reversed stutter reverses each of its hits, so it plays the slice's start backward.
- Speeds change only by repeating or dropping pairs. There's no filtering and there are no fades.
- A beat or a hit that falls halfway between two pairs goes to the later one.

### The recording
- A WAV begins with `RIFF`, and has `WAVE` at byte 8. RIFX, RF64 and BW64 are known by their names in place of `RIFF`, Wave64 by `riff` with `wave` at byte 24, and CAF by `caff`.
- A WAV's first format chunk and first data chunk count, and nothing after the sound is played. The outer size, the bytes a second, and an extensible header's valid bits and speaker positions are ignored. So 20 bits stored in 24 are read, and 24 stored in 32 are refused.
- In telling whether a WAV is unfinished, the byte after an odd-sized sound is always taken as its pad byte. The chunk that follows needs no pad byte of its own, and nothing after it is looked at. A header that gives no sound at all can be refused as unfinished too, and with `--to` is refused for having none.
- A raw recording that ends partway through a pair is refused, and so is a WAV whose sound is missing, short or ends partway through a block, even if the stretch ends before the damage.

### The options
- A time has no sign or unit, its seconds are under 60 if it has minutes, and a point needs a digit on each side. Once times are rounded to pairs, a `--to` past the end is refused, and so is a stretch with fewer pairs than slices.
- A pattern is refused if one of its hits would be shorter than a sample.
- `--tempo` is from 1 to 1000, with up to three decimal places. `--beats`, `--loops` and the rate, from `--rate` or a header, go from 1 to a million.

### Saving
- When the recording isn't the very first argument, even an empty file counts as an existing one. `--out` and `--sheet` are looked at once, just before the save.
- The mix is saved before its sheet. Ctrl-C, a crash or a failing disk between the two leaves a new mix beside an old sheet, and the run is seen to fail. Two runs that save to the same names at once can leave one's mix beside the other's sheet, and both exit with 0.
- A printed sheet is refused if the shell has sent it to the recording or the mix, as with `>> drums.raw`.
- The refusal of an option that's given twice is kept out of the recording, like any other message. If a failing disk can't say whether standard error is the recording, a message is kept out of any ordinary file. If the recording's name can't be followed, as with a loop of links or a folder that's denied, the message is written.
- Ctrl-C, SIGTERM or SIGHUP stops a save and removes what it had written. `kill -9`, a second Ctrl-C, a failing disk or a power cut can leave that in a hidden `.NAME.….saving~` file, until the next save to that name.
