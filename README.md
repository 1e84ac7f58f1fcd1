# Dance Loop Chopper
`chop` is a command that makes practice mixes for a dance crew from its own drum recordings. You give it a drum loop, say how many beats that has, and type a pattern of reversals, stutters and speed changes. It cuts the loop into slices at quiet points, and plays them as the pattern says, with every slice on the beat. It writes the mix, and a count sheet for the dancers.

## A first mix
Run these commands in the project's folder. They build the program, make two bars of sample drums, and chop them. The later examples follow on from them.

    stet build -o tmp/chop
    python3 test/drums.py > tmp/drums.raw
    tmp/chop tmp/drums.raw --beats 8 --pattern "1 2r 3s4 4 | 1d 6h 8r" --out tmp/mix.wav

The last one saves the mix as tmp/mix.wav, and prints its count sheet:

    8 beats at 96 BPM
    0:05.000 long, 220500 sample pairs at 44100 Hz

    Eight 1
      bar  count       time     sample  sound
        1      1   0:00.000          0  slice 1
               2   0:00.625      27563  slice 2, reversed
               3   0:01.250      55125  slice 3, 4 hits
               4   0:01.875      82688  slice 4
        2      5   0:02.500     110250  slice 1, double speed, 2 hits
               6   0:03.125     137813  slice 6, half speed
               7   0:03.750     165375  (hold)
               8   0:04.375     192938  slice 8, reversed

Your own recording can be a WAV file or raw stereo. Its loop has to be a whole number of beats, starting on the first.

## Words used here
- A *pair* is a left sample and its right one. Lengths, and the sheet's `sample` column, are counted in pairs. The code calls a pair a *frame*.
- A *take* is a recorded file, which may hold more than the loop.
- A *slice* is one of the equal parts that the loop is cut into. There's one for each beat, unless you set `--slices-per-beat`.
- A *slot* is the time that one slice takes in the mix.
- A *hit* is one playing of a slice. A stutter is several hits in a row.
- A *piece* is the part of the recording that a hit plays. The code calls a piece a *clip*.

## Writing a pattern
A pattern is a list of steps, with spaces between them. Each step names a slice, counting from 1, or is a rest. It takes one slot, unless this table says otherwise.

| Step | Plays |
|-|-|
| `3` | slice 3 |
| `3r` | it reversed, swelling up to the end of the step |
| `3h` | it at half speed, an octave down, over two slots |
| `3d` | it at double speed, an octave up, twice. `3ds1` plays it once |
| `3s4` | a stutter: its start 4 times within the step (up to 64) |
| `3x4` | the whole step 4 times (up to 64) |
| `.` or `.x4` | a rest, or four |
| `\|` | nothing, but checks that you're at a bar line. A bar has four beats |

Letters combine, as in `3rhx2`. A pattern has to fill a whole number of beats.

This example slices on every half beat, and makes a slower three minutes to practice to:

    tmp/chop tmp/drums.raw --beats 8 --slices-per-beat 2 --pattern "1x2 3 . 4r 1 3s3 7d" \
      --tempo 84 --loops 63 --out tmp/mix.wav --sheet tmp/counts.txt

## Options
| Option | Sets | Default |
|-|-|-|
| `-b`, `--beats` | how many beats the recording has | required |
| `-p`, `--pattern` | the steps | required |
| `-o`, `--out` | the file for the mix, as WAV or raw by its name | required |
| `-s`, `--sheet` | the file for the count sheet | it's printed |
| `--from` | where in the file the loop starts | its start |
| `--to` | where it ends | its end |
| `-l`, `--loops` | how many times the pattern plays | 1 |
| `--count-in` | how many beats of clicks come first, 0 to 8 | 0 |
| `-t`, `--tempo` | the mix's tempo, such as 92.5. Slices are moved, not stretched, so their pitch stays | the recording's |
| `--slices-per-beat` | 1 to 4 | 1 |
| `--reach` | how far a cut may move, either way | 5ms |
| `--rate` | the recording's sample rate, which is also the mix's. It's refused if a WAV's header says otherwise | a WAV's own, or else 44100 |

An option that's given twice is refused, under either of its names, even with the same value.

The program exits with 2 if it refuses the options, the pattern or the recording, and with 3 if it can't save.

## Picking a loop out of a take
If a take holds more than the loop, pick the loop out with `--from` and `--to`. The first command here makes a take of 70 seconds to try that on. The second chops a bar from a minute into it.

    tmp/chop tmp/drums.raw --beats 8 --pattern "1 2 3 4 | 5 6 7 8" --loops 14 \
      --out tmp/take.wav --sheet /dev/null
    tmp/chop tmp/take.wav --from 1:02.5 --to 1:05 --beats 4 --pattern "1 2r 3s4 4" --out tmp/mix.wav

The loop runs from the pair at `--from`, and stops before the one at `--to`. A time is seconds, or minutes and two-digit seconds, with up to six decimals, as in `62.5` or `1:02.5`. Both times count from the start of the file's sound, and go to the nearest pair, or to the later of two that are equally near. That stretch is treated just as a recording trimmed there would be, so `--beats` counts only its beats. Wherever this page speaks of the recording's sound, ends or tempo, it means the stretch's.

## Counting the dancers in
`--count-in 4` starts the mix with a "5, 6, 7, 8". That's four beats of clicks at the mix's tempo, which play once, however many `--loops` there are. Straight after them comes the mix that you'd get without them, pair for pair. This puts two clicks before the first mix:

    tmp/chop tmp/drums.raw --beats 8 --pattern "1 2r 3s4 4 | 1d 6h 8r" --count-in 2 --out tmp/mix.wav

Its sheet begins like this:

    10 beats at 96 BPM
    0:06.250 long, 275625 sample pairs at 44100 Hz

    Count-in
      bar  count       time     sample  sound
               7   0:00.000          0  click
               8   0:00.625      27563  click

    Eight 1
      bar  count       time     sample  sound
        1      1   0:01.250      55125  slice 1

The sheet's totals, times and samples include the clicks. Eight 1, bar 1 and the pattern's `|` checks start with the pattern's first step.

Each beat has one click, whatever `--slices-per-beat` is. A click is 400 pairs, the same on both sides and at any rate: 20 at 16000, then 20 at -16000, and so on. It's cut short if the next beat comes first, and otherwise the rest of its beat is silent.

A beat is seldom a whole number of pairs. The whole mix's length is rounded once, and the count-in's last beat takes up the difference. So the pattern may start a pair earlier or later if you change its length or `--loops`.

## Files
The program tells what kind of file a recording is by its first bytes, whatever its name. The recording may come through a pipe.
- Raw stereo is signed 16-bit little-endian samples, left first, with no header.
- A WAV may have one or two channels of 16-bit or 24-bit integers or 32-bit floats, under a plain or an extensible header, which gives the rate. Mono plays on both sides. A 24-bit sample is divided by 256, and a float is multiplied by 32768. Both are rounded to the nearest whole number, with a half going upward, and are clipped to 16 bits. A float that isn't a number becomes 0.
- A WAV is made of chunks, and all but those for its format and its sound are skipped. A data size of 0xFFFFFFFF, as converters write to a pipe, means that everything up to the end is sound.
- A recorder that loses power can leave an *unfinished* WAV, whose header gives too little sound. So without `--to`, a WAV is refused if more than 4,096 bytes follow its sound and any pad byte, unless they begin with a whole chunk. That's a name of four characters from space to `~`, and a size whose body fits in the file.
- Other WAVs and damaged ones are refused, and so are RIFX, RF64, BW64, Wave64, AIFF, CAF, AU, FLAC, Ogg, M4A, and MP3 that starts with an ID3 tag.
- **Any format that isn't listed here is taken as raw, and may play as loud noise.** That includes an untagged MP3, which can't be told from raw samples.

The mix is a 16-bit stereo WAV if the name after `--out` ends in `.wav`, in any letter case, and otherwise it's raw. A WAV holds 1,073,741,814 pairs at most, which is 6 hours and 45 minutes at 44100 Hz, so a longer one is refused. That includes its count-in.

**To replace an old mix or sheet, name the recording first.** Otherwise an `--out` or `--sheet` that leads to an existing ordinary file is refused, so `chop -b 8 -p 1 -o take*.wav` can't replace one take with a mix of the next. New names and /dev/null work in any order.

## Cuts
A piece is cut out of the recording at both ends. Each cut moves to the quietest point within `--reach`, and that includes the early end of a stutter. It never moves by more than a quarter of the piece that it's cutting. Loudness is the sum of both channels' sample sizes over 32 pairs on each side, weighted from 32 beside the cut down to 1, with silence beyond the recording's ends. A tie goes to the nearer point, and then to the earlier.

Moving a cut doesn't move the drums. The sample that was on the slice's beat goes on the mix's beat, so a piece may begin a little early or late. Where pieces overlap they're added, and where they don't meet there's silence. So at its own tempo, `1 2 3 4` gives a four-beat recording back to the byte.

## Limits
These limits are about saving.
- A take can't be told from an old mix. **With the recording first, `--out` and `--sheet` replace even another take.**
- `/dev/null` is the only device that can be saved to. `--out` and `--sheet` can't be pipes, and neither may be the recording or the other.
- If `--out` and `--sheet` only turn out to be one file once the mix is saved, as with a link to a new file, the program exits with 2 and the new mix stays. No older file is lost, and no other refusal changes a file.
- When standard error is the recording, as with `2>> drums.raw`, a run that's refused or can't save writes no message, and keeps its exit code. But options that can't be read at all, and crashes, may still print there and damage it.
- A pipe doesn't say which file it came from. So if the recording comes through one, `--out` or `--sheet` can replace its file, and `2>>` can add a message to it.

These are about reading a recording.
- To use all of an unfinished WAV, its header has to be repaired first. With `--to`, you can use the sound that the header gives, but no more.
- A WAV header that's short by 4,096 bytes or fewer goes unnoticed, and makes the tempo a little fast. Any shortfall goes unnoticed if the sound that's left out happens to begin like a whole chunk.
- Nothing is left off the end of a WAV whose data size is 0xFFFFFFFF. Tags or a pad byte after its sound are played, or refused if they end partway through a block, which is one sample for each channel. If such a file was cut short, it can give a wrong tempo with no warning.
- A file that's larger than memory stops the run, with exit code 102.

These are about what you hear.
- A large `--reach` moves ordinary hits. If it's quieter just after a drum than before it, the cut goes there, and the drum stays with the slice before. On the sample drums, with `--slices-per-beat 2 -p "1 . 2 ."`, a reach of 50ms puts a hi-hat in a rest, and 30ms doesn't. `--reach 0s` keeps every cut on its beat.
- If the pattern's first hit is early, its start is heard at the mix's end, even after a count-in.

## What's proved
The compiler proves the rules below. They hold for every run that isn't refused and doesn't crash. The proofs begin with the file's bytes, and with the options and the pattern's steps once they've been read. They end with the bytes that are handed over to be saved. So reading the command line, saving and the count sheet are only tested.

- **What's chopped.** The program chops the file's sound from `--from` up to `--to`, pair for pair. A WAV's sound is the body of its first data chunk, in the format and at the rate that its header gives, so that header isn't heard. A file that's taken as raw is all sound, even if it has a header of some other kind. Left stays left, mono is on both sides, and 16-bit and 24-bit samples follow the rules above. The value that a float becomes is only tested.
- **Damaged WAVs.** No damage can crash or hang the search for a WAV's sound, even in a file that's then refused.
- **A WAV mix's header.** It gives the recording's rate and the mix's exact length, and a raw mix gets none. That it's written first is only tested.
- **Length.** The pattern fills a whole number of beats. The mix has those beats times `--loops`, plus the count-in's. It lasts as long as they take at its tempo, to the nearest pair.
- **No drift.** Every click starts within half a pair of its exact time. So does every hit, counted from the pattern's start, and no two bars differ in length by more than one pair. The pattern starts on the mix's first pair, or after a count-in less than one pair from its exact time.
- **The count-in.** It holds just the clicks and the silence that are described above, so no drum is heard during it. What follows is the mix that the same pattern and cuts give without a count-in, pair for pair and to the same length.
- **Quiet cuts.** Both cuts of every piece are at the quietest point within the allowed distance, as "Cuts" describes, except that the recording's ends stay put. That distance is the least of `--reach`, a quarter of the sound that a hit has time for, and a quarter of the shortest slice, rounded down to whole pairs. A piece always keeps at least half of its pairs. At the recording's own tempo, neighboring slices that each have one hit share the cut between them.
- **On the beat.** The steps play in order, and each is divided evenly among its hits. A slice's beat falls at the very start of its hit, or in reverse at the very end, and the whole piece is played in time with it. The cuts decide only what's heard. So a drum just before a late cut is left out of its own slice, and is heard at the end of the slice before.
- **Left and right, and nothing else.** After the count-in, each pair of the mix is the sum of what the hits play at that moment, left to left and right to right, clipped as each is added. Where none plays there's silence. That covers the SIMD shuffles for all three speeds, forward and reversed. At the pattern's start and the mix's end, you hear what you would if the pattern played on before and after.
- **What's read.** Only the recording's contents are read. Of other files, the program asks only for details such as whether they exist and which file they are. package.stet says `may read anything`, since a narrower limit would let the runtime write a denial into the recording, so it's this proof that limits the reads.
- **The recording.** The mix or the sheet goes to a file only after the system has said that the file isn't the recording. That doesn't protect a piped recording's file, or one that another program moves during the run. Nor does it stop the shell's `>` from emptying the recording.
- **Messages.** Once the options are read, a message is written only after the system has said that standard error isn't the recording, or that it can't tell. What happens when it can't tell is only tested.
- **Other files.** Unless the first argument is the recording's name, the mix or the sheet is saved only where the system has said that there's no ordinary file. That doesn't protect one that another program puts there during the save.

src/heard.stet has the definition of the mix that the renderer is proved against, and src/count_in.stet has that of the clicks.

## What's only tested
- **Options, times and patterns.** Generated command lines are run on noise. The tests compare each saved mix with a slow, separate model's, and check that a run is refused only when it should be.
- **Adding a count-in.** Generated command lines are run with and without `--count-in`, and their mixes have to differ only by the clicks.
- **Refused files.** There's a test for each kind of file and each kind of damage, and generated headers leave out up to 10,000 bytes of sound.
- **Failed runs.** The built program is made to fail at each stage, with its messages sent to the recording under each of its names. The recording has to stay as it was.
- **Floats.** Every halfway point is tried, and floats of every size are compared with a model that uses only integers.
- **Takes.** Stretches of generated WAVs are run beside a model's conversion of them, and have to give the same mix and sheet. The built program is also tried against Python's wave module, with every 24-bit sample and the longest WAV mix.
- **The count sheet.** Generated patterns are played on a recording whose slices are marked, with and without a count-in. Each row's sound is compared with what's in the mix at that row's sample, and its time, count and bar with the tempo.
- **Saving.** The bytes that are handed over reach the file, each once. A kill, a power cut or a failing disk leaves the old mix or the new one, and Ctrl-C leaves no unfinished file beside it. With `--sheet`, the sheet is whole too, and is new only if the mix is. The sheet, saved or printed, doesn't go to the mix under another name.
- **Long mixes.** Hour-long ones are run through the built program, and checked to the byte for drift and length. The longest count-in that `--tempo` allows is run too, and its sheet is checked.

It isn't proved that a run always finishes without a panic. Indexes and sums that aren't proved safe are checked as it runs.

## Speed
An hour's mix (635 MB) takes 0.05 s to render and about 0.3 s to save, in under 15 MB of memory. The whole file that's read is held in memory, and the mix isn't. Unless it's 16-bit stereo, the converted stretch is held too. Five seconds from a 4 GB take need about a second. On x86-64 with AVX2, the shuffles in src/shuffle.stet do eight pairs at a time, about ten times as fast as a plain loop.

## Working on the code
`run` in src/main.stet has the steps of a run. It decodes the recording (src/decode.stet), plans the mix (src/plan.stet), checks what would be overwritten (src/overwrites.stet), and saves (src/saves.stet). The mix is rendered by src/mix.stet, and the sheet is written by src/sheet.stet.

A module's own tests are beside it. The tests of whole runs are in src/rules/, with a file for each group of rules, and the scripts in test/ try the built program. Before a change lands, `stet prove --thorough` and `stet test --thorough --scripts` have to pass. NOTES.md has the rules that must always hold, and the smaller ones that this page leaves out.
