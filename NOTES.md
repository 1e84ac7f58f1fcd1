# Notes

## Open questions
None.

## Rules that must always hold
1. The mix has exactly the number of samples that its tempo and beat count call for. A count-in's beats are among them.
2. Every slice lands on its beat, however far its cuts were moved, and rounding never adds up to drift.
3. Left and right never trade places, in a reversal, a conversion or anywhere else.
4. Each cut uses the quietest point within its allowed distance.
5. The count sheet says what the mix plays, and when.
6. A count-in changes nothing that's heard after it, and no drum is heard during it.
7. A mix and its sheet are the same, pair for pair, as if the take had first been converted and trimmed to raw. No header is ever heard.
8. A WAV mix's header gives its true rate and exact length.
9. Once its options are read, a run leaves every byte of the recording as it was, whether it succeeds, is refused or can't save.
10. No existing file is replaced unless the recording was named first.
11. A run that fails never leaves half a mix.

## Other rules
- `--beats` counts the beats of the stretch from `--from` to `--to`. The mix has as many beats as the pattern fills, times `--loops`, plus `--count-in`, at the stretch's own tempo unless `--tempo` sets another.
- `--count-in` is from 0 to 8 beats, which play once, before the pattern. Each has a click of 400 pairs that starts on the pair nearest to its exact time, and is cut short by the next beat. A beat of under one and a half pairs may leave its click no pair at all, and the sheet still lists it.
- The count-in's last beat takes up the rounding: the whole mix's length is rounded once, and the count-in gets what the pattern leaves. So the pattern may start a pair earlier or later with its length or `--loops`.
- The sheet's totals, times and samples include the count-in. Its eights, its bars and the pattern's `|` checks don't.
- The stretch's two ends aren't cuts, and never move. So if it ends 2 ms late, its last slice ends with the start of the next kick, and clicks before a rest.
- A cut may move later than its beat. If it's quieter just after a hit than before it, that hit stays with the slice before. With a large `--reach`, that can be an ordinary hi-hat. `--reach 0s` prevents it.
- After any count-in, the mix is a loop. What spills over one of that loop's ends is heard at the other, so those ends fall exactly on the beat and not at quiet points. An early first hit goes to the mix's end, even after a count-in. A player that repeats the file repeats the count-in too, and if the length had to be rounded, may hear one pair twice or skip one at the join. `--loops` has no such join.
- At a faster `--tempo` a slice is cut short, at a quiet point. At a slower one it's followed by silence, or in reverse preceded by it.
- A reversed stutter reverses each of its hits, so it plays the slice's start backward.
- Speeds change only by repeating or dropping pairs. There's no filtering and there are no fades.
- Where overlapping pieces add up to more than 16 bits, the sum clips.
- A position that falls halfway between two samples goes to the later one.
- A recording's first bytes say what it is, and its name doesn't. RIFF WAVE is read as WAV. RIFX, RF64 and BW64 with `WAVE` at byte 8 are refused by name, and so are Wave64 (`riff`, with `wave` at byte 24), CAF (`caff`), AIFF, AU, FLAC, Ogg, tagged MP3 and M4A. Anything else is raw: signed 16-bit little-endian, left first.
- A WAV has one or two channels of 16-bit or 24-bit integers or 32-bit floats, and mono plays on both sides. Samples are rounded to the nearest 16-bit value, a half upward, and clip. A float that isn't a number is 0.
- A WAV's first format chunk and first data chunk count, and nothing after the sound is played. The outer size, the bytes a second, and an extensible header's valid bits and speaker positions are ignored. So 20 bits stored in 24 are read, and 24 stored in 32 are refused.
- Without `--to`, a WAV is refused if more than 4,096 bytes follow its sound and any pad byte, unless they begin with a whole chunk. The byte after an odd-sized sound is always taken as its pad byte. The chunk needs no pad byte of its own, and nothing after it is looked at. A header that gives no sound at all gets this refusal too, and with `--to` is refused for having none.
- A data size of 0xFFFFFFFF leaves nothing off the end, which is a limit that the owner accepts. So tags after such a sound are played as sound, or refused if they end partway through a block. A pad byte after an odd number of 24-bit mono samples is refused too.
- A WAV's header gives the rate, and a `--rate` that differs is refused.
- A raw recording that ends partway through a pair is refused, and so is a WAV whose sound is missing, short or ends partway through a block, even if the stretch ends before the damage.
- A time is seconds, or minutes and two-digit seconds under 60, with up to six decimals. It has no sign or unit, and a point needs a digit on each side. Once times are rounded to pairs, a `--to` past the end is refused, and so is a stretch with fewer pairs than slices.
- An `--out` whose name ends in `.wav`, in any letter case, gets a 44-byte header, and is refused above 1,073,741,814 pairs, with its count-in. It's the name that was typed that counts, and not where a link leads.
- The recording may come through a pipe. A pipe doesn't say which file it came from, so `chop <(cat drums.raw) … --out drums.raw` replaces the drums, and `2>> drums.raw` adds any message to them.
- A file that's larger than memory stops the run, with exit code 102.
- A pattern is refused if one of its hits would be shorter than a sample.
- `--tempo` is from 1 to 1000, with up to three decimal places. `--beats`, `--loops` and the rate, from `--rate` or a header, go from 1 to a million.
- Unless the recording is the very first argument, an `--out` or `--sheet` that leads to an existing ordinary file is refused, even an empty one. They're looked at once, just before the save, so a file that another program makes during the save is replaced.
- `--out` and `--sheet` can't be pipes. Neither may be the recording, or the other. If they only turn out to be one file once the mix is saved, as with a link to a new file, the mix is kept and the sheet is refused. That's the one refusal that changes a file, and a limit that the owner accepts. No older file is lost.
- The mix is saved before its sheet. Ctrl-C, a crash or a failing disk between the two leaves a new mix beside an old sheet, and the run is seen to fail. Two runs that save to the same names at once can leave one's mix beside the other's sheet, and both exit with 0.
- A printed sheet is refused if the shell has sent it to the recording or the mix, as with `>> drums.raw`. That can't undo the shell's own `>`, which empties the file first.
- When standard error is the recording, no message is written, and the exit code is the same. That includes the refusal of an option that's given twice. If a failing disk can't say whether it is, the message is kept out of any ordinary file. If the recording's name can't be followed, as with a loop of links or a folder that's denied, the message is written.
- Ctrl-C, SIGTERM or SIGHUP stops a save and removes what it had written. `kill -9`, a second Ctrl-C or a power cut can leave that in a hidden `.NAME.….saving~` file, until the next save to that name.
