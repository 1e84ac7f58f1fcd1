# Notes

## Open questions
- **Whose beat count is it?** SPEC.md gives the command one beat count, and also speaks of the mix's. `--beats` is taken to be the recording's, since it can't be sliced without that. The mix has as many beats as the pattern fills, times `--loops`.
- **Where does the tempo come from?** It isn't among SPEC.md's inputs, so it's the recording's own unless `--tempo` sets another.
- **Which raw samples?** They're taken to be signed 16-bit little-endian, left first. Only WAV files are recognized and refused, so an AIFF, AU, FLAC or MP3 file may be played as loud noise. Should those be refused too?
- **Are the recording's two ends cuts?** They're taken not to be, and never move. Moving one could only throw sound away, such as the attack of the first kick. But if the recording is trimmed 2 ms late, its last slice ends with the start of the next kick, and clicks before a rest. Letting the end move earlier would cure that, but `1 2 3 4` would no longer give the recording back.
- **May a cut move later than its beat?** It may, since SPEC.md asks for the quietest point within a distance. So if it's quieter just after a very short hit than before it, that hit stays with the slice before. With rim clicks over a held bass note, two cuts in seven were about 3 ms late: most of the click went missing from its own slice, and sounded after the one before, even on a rest. Only letting cuts move earlier would cure that. So does `--reach 0s`.
- **Must the mix and its sheet always match?** They're saved one after the other, mix first. Ctrl-C, a crash or a full or failing disk between the two leaves a new mix beside an old sheet, though the run is seen to fail. Two runs that save to the same names at once often leave one's mix beside the other's sheet, and both exit with 0. Closing that takes a lock and a journal, and permission to change other files in their folders.
- **May a piped recording's mix replace a file?** It may. A pipe doesn't say which file it came from, so `chop <(cat drums.raw) … --out drums.raw` replaces the drums. The alternative is to save only to new names when the recording is piped.

## Rules that must always hold
1. The mix has exactly the number of samples that its tempo and beat count call for.
2. The last bar is as tight as the first: rounding never adds up to drift.
3. Every slice lands on its beat, however far its cuts were moved.
4. Left and right never trade places, in a reversal or anywhere else.
5. Each cut uses the quietest point within its allowed distance.
6. The count sheet says what the mix plays, and when.
7. Our recording is never overwritten, and a run that fails never leaves half a mix.

## Other rules
- The mix is a loop. What spills over one of its ends is heard at the other, so those ends fall exactly on the beat and not at quiet points. If its length had to be rounded, a player that repeats the file may hear one pair twice or skip one at the join. `--loops` has no such join.
- At a faster `--tempo` a slice is cut short, at a quiet point. At a slower one it's followed by silence, or in reverse preceded by it.
- A reversed stutter reverses each of its hits, so it plays the slice's start backward.
- Speeds change only by repeating or dropping pairs. There's no filtering and there are no fades.
- Where overlapping pieces add up to more than 16 bits, the sum clips.
- A position that falls halfway between two samples goes to the later one.
- A WAV file is refused, and so is a recording that ends partway through a pair, or has fewer pairs than slices.
- The recording may come through a pipe, as with `<(sox drums.wav -t raw -)`.
- A pattern is refused if one of its hits would be shorter than a sample.
- `--tempo` is from 1 to 1000, with up to three decimal places. `--beats`, `--loops` and `--rate` go up to a million.
- `--out` and `--sheet` replace existing files, and can't be pipes. Neither may be the recording, or the other. If they only turn out to be one file once the mix is saved, as with a link to a new file, the mix is kept and the sheet is refused.
- A printed sheet is refused if the shell has sent it to the recording or the mix, as with `>> drums.raw`. That can't undo the shell's own `>`, which empties the file first, and error messages go wherever they're sent.
- Ctrl-C, SIGTERM or SIGHUP stops a save and removes what it had written. `kill -9`, a second Ctrl-C or a power cut can leave that in a hidden `.NAME.….saving~` file, until the next save to that name.
