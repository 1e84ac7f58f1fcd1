# Reviews

## 2027-01-07, of a538bde
**No bug was found.** Everything below was run on the built program. `drums.raw` is what test/drums.py prints. All the sound was synthetic, and nobody listened to it.

### What was tried
- **17,974 random runs beside a new model in Python.** All 11,653 mixes and their sheets matched to the byte, and the rest were rightly refused for hits under a pair long. They combined raw and every accepted WAV encoding, stretches, all the pattern's letters, tempos, loops, count-ins, tied cuts and clipping.
- **Odd recordings:** cut short, given twice, a WAV inside another's chunk, chunk names inside tags, 5,000 damaged headers, and a file that was being replaced as it was read.
- **Odd outputs:** the recording or the other output reached by links, `..` or a file descriptor, odd names, a closed or full standard output, and a limit on file size. Saves were stopped by signals and run under `nohup`, and pipes stalled for 150 s on either side.
- **Edges and misspellings** of the pattern, `--count-in`, `--tempo`, `--reach` and the times. Nothing panicked.
- **The largest input:** the end of a 4.4 GB take (8 s), a million loops (7 s), 64,000 steps (5 s), and a WAV mix that only its count-in takes over the limit. The slowest was an hour typed as 5,760 steps with `--reach 1s` (17 s).

### For the owner to decide
These follow README.md and NOTES.md, but could hurt a user. The worst is first.
1. **Should more kinds of file be refused?** The drums in a big-endian CAF were taken as raw, and gave noise 13 dB louder than the drums, with exit 0. A Wave64 file's header was played as 26 pairs of sound. README.md's warning names only untagged MP3.
2. **May a refusal damage the recording?** `chop drums.raw -b 8 -p 1 -o mix >> drums.raw 2>&1` exits with 2, and its message adds 54 bytes to the drums. Later runs refuse them, as they now end partway through a pair.
3. **With a count-in, should an early first hit still go to the mix's end?** On a take whose hits are 3 ms early, `-p "2 3 4 ." --count-in 4` starts the drums without their first attack. It's heard at full level in the file's last 3 ms, after the rest. The ticket's "pair for pair" asks for this, but such a mix is less likely to be looped.
4. **May the count-in take up the rounding?** This is NOTES.md's open question. `drums.raw -b 8 -p 1 --count-in 3` starts the pattern at pair 82687. With `-l 2` it starts at 82688, and its second beat is at 110251, where the exact time is 110250. That's too little to hear, and doesn't add up.

### Limits that the owner has already accepted
Each still behaves as NOTES.md says.
- A late cut can move a whole short hit to the slice before. With clicks over a held bass, `2 . . .` has no click on count 1, and has slice 3's on count 2, where the sheet says `rest`.
- `chop <(cat drums.raw) … -o drums.raw` replaces the drums, with exit 0.
- Two runs at once to the same names left one's mix beside the other's sheet 34 times in 100, and all exited with 0.
- A WAV with a data size of 0xFFFFFFFF that's cut short gives a wrong tempo with no warning. Given twice, its second header is played.
- A stretch that ends 2 ms late clicks before a rest, an untagged MP3's header isn't refused, and a `--sheet` that turns out to be the new mix is refused after that mix is saved.

## 2027-01-07, of aa4104e
**No bug was found.** The code is the same as above, so this review looked where that one didn't. Nobody listened to the sound, and none of it was of real drums.

### What was tried
- **A failing disk under the built program.** In 2,476 runs, strace failed a system call, and in 149 more it killed the program at one. The recording was never changed, each output was old or wholly new, and exit 0 always meant that both were new. A failed `stat` or `close` can leave a temporary file behind. In 180 saves of 20 s to an hour of sound, Ctrl-C or SIGTERM kept both old files.
- **Answers that need no model,** on 600 random setups. The slices in order give the recording back, and at half speed each pair twice. Reversed and last first, they give it backward. Swapping its sides swaps the mix's, and `--loops` is the same as typing the pattern again. A WAV mix, chopped again from where its sheet ends the count-in, gives the mix without one.
- **Other builds.** On those setups, `stet release`'s program gave the same bytes. So did a scratch copy that was patched to use the shuffles for processors without AVX2.
- **Files that other programs wrote:** the 23 sound files in CPython's tests. The 16-bit and 24-bit WAVs came through exactly. All the others were refused but an HCOM file, which was taken as raw, as in question 1 above.
- **Other streams and paths:** a named pipe whose writer comes late and starts a byte at a time, a piped 4 GB take (2 s, in 4 GB of memory), and a sheet printed to a stalled non-blocking pipe, socket or terminal. No output reached the recording by a trailing slash, a missing folder, a chain of 70 links or a 4 KB path.

### For the owner to decide
None of these breaks README.md or NOTES.md, but each could hurt a user. The worst is first.
1. **May `--out` replace another take without asking?** With take1.wav and take2.wav in the folder, `chop -b 8 -p 1 -o take*.wav` leaves out the mix's name. It replaces take1.wav with a mix of take2.wav, and exits with 0. Only the recording that's being read is protected.
2. **Should a WAV be refused if its header gives too little sound?** A recorder that loses power may leave one. The 5 s of `drums.raw` under a header for 4 s, with `-b 8`, gave 120 BPM for 96, with exit 0. NOTES.md says that nothing after the sound is looked at.
3. **Should README.md warn against a large `--reach`?** The accepted limit on late cuts speaks of "a very short hit", but an ordinary hi-hat is enough. `drums.raw -b 8 --slices-per-beat 2 -p "1 . 2 ." --reach 50ms` plays slice 2's hat in the first rest, and count 2 is silent for 47 ms. At 100ms, 5 of the 16 slices lose their first 77 ms. At 5, 10, 20 and 30ms, none lost anything.
4. **Should an option that's given twice be refused?** A second `-p` silently replaces the first, so a pattern typed as one `-p` for each bar plays only its last bar.
5. **Should a file that's larger than memory get an ordinary refusal?** A 30 GB raw file with `--to 5`, on a machine with 24 GB, stops with `stopped: Memory` and exit 102. README.md says that the whole file is held in memory, but lists only exits 2 and 3.
