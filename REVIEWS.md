# Reviews

## 2027-01-09, after `peek` was added
One small bug was found. Over clean contacts, there was no wrong byte, lost save or panic. Three gaps that README.md names are listed for the owner, and two of them give a wrong answer with exit code 0.

### What was tried
All of it was on the built program, against a separate model of the boards.
- 4,000 clean boards with random, padded, unused and look-alike banks. Each got a dump, a quick dump and five peeks, and a restore after a battery change if it had a save.
- 20,000 boards with one contact open on 0.001% to 100% of cycles. Each got a dump and four peeks, and a restore if it had a save.
- 10,000 restores over two dirty contacts. All but one stopped with 1, and none changed the save. So the gap for two contacts wasn't reached.
- Peeks with up to 65,536 writes, which took under 2 s, and ones whose writes strayed onto a save that's always open.
- Odd arguments and folder names, files that were cut short or linked, a cartridge as its own DUMP, a backup inside either, four dumps into one folder at once, and a full or closed output.

### Bug: a linked file is refused, with advice that's meant for the programmer
    prober make cart --seed 1
    mv cart/rom.bin game.rom && ln -s ../game.rom cart/rom.bin
    prober peek cart 8000

**Right:** `8000  C5 10 C7 0F …`, as without the link. The file is readable, and nothing says that links are refused. If they're meant to be, it should take one plain message, since the ticket says that "a failure prints only its message".

**Seen:** exit code 2 and `prober: "cart/rom.bin": access is denied`, below a paragraph that begins `A link that points outside its folder was denied` and tells the user to edit package.stet or use `Path.any_links`. `dump` does the same. So does `restore`, with another such paragraph, if the dump's save.bin is replaced by a link to an edited save elsewhere. Nothing is changed. A link within the folder works, and so does a link to the folder.

### For the owner to decide
**1. With many writes, a slightly dirty A15 makes `peek` confirm a false hunch.** This tries 256 addresses for the register, on a board that has it elsewhere:

    mkdir sweep && seq 100000 | head -c 32768 > sweep/rom.bin
    echo '{"scheme": {"banks": 4, "fixed_bank": "last",
      "register": {"at": "A000-BFFF", "source": "data_pins", "past_end": "mirrored"}},
      "condition": {"dirt": [{"pin": "A15", "percent": 1}], "noise_seed": 3}}' > sweep/cartridge.json
    prober peek sweep 8000 $(printf '%04X=03 ' $(seq 8192 8447))

It should print bank 0's `31 0A 32 0A …`, or stop with 1. It prints bank 3's `37 0A 35 31 …`, and exits with 0. Over 1,000 noise seeds for each row:

| Writes | A15 is open on | Wrong line | Right line | Stopped with 1 |
|-|-|-|-|-|
| 1 | 1% | 0 | 58 | 942 |
| 64 | 1% | 0 | 0 | 1,000 |
| 256 | 1% | 31 | 0 | 969 |
| 1,024 | 0.3% | 282 | 0 | 718 |
| 8,192 | 0.1% | 737 | 0 | 263 |

The ticket's "must hold" has no exception for this. README.md has one, for a contact that "spoils every look at the line alike, as by staying open for over 120 cycles". That reads as a freak, but here each dropout lasts one cycle, and a wrong line can be the usual outcome. Is that accepted?

**2. A slightly dirty A15 can give a wrong dump that's called complete.**

    mkdir big && seq 100000 | head -c 262144 > big/rom.bin
    echo '{"scheme": {"banks": 32, "fixed_bank": "last",
      "register": {"at": "2000-3FFF", "source": "data_pins", "past_end": "mirrored"}},
      "condition": {"dirt": [{"pin": "A15", "percent": 1}], "noise_seed": 14504}}' > big/cartridge.json
    prober dump big -o out

It reports `Contacts all passed` and `Identical banks 0 = 20`, and exits with 0. Those banks differ, and bank 20 is missing from rom.bin. Of 40,000 noise seeds, 1,200 gave a dump, and 4 of those were wrong. README.md doesn't promise a right dump if a contact "garbles both sendings of a probe alike". Is one in 300 accepted, on such a cartridge?

**3. `restore --quick` can say `the dump is of another ROM` of the cartridge's own dump.** Take four banks that differ only in their first byte, with the first fixed, a mirrored register at A000 and a keyed save at 6000. Dump it, and restore that dump with `--quick`. It exits with 5, and the backup's rom.bin has one bank. The save is left alone, and README.md says to leave out `--quick` after a refusal. But the message is false, and could make someone discard a good dump. Should it mention `--quick`?

### Harmless
- With A15 open on 0.01% of cycles, 7 of 301 finished dumps reported 3 waits for a save that needs 2.
- A board with one bank and no save refuses `8000=01 8000=02`, since a scheme with a save still fits. That belongs with the open question in NOTES.md.

## 2027-01-09, a second look
No new bug was found. But a gap that README.md names was followed further, and **one slightly dirty contact can lose a saved game, with exit code 0.** The code hasn't changed since the review above, so its findings stand.

### What was tried
All of it was on the built program.
- 11,500 dumps over clean contacts, with each of the 3,578 schemes, and 9,300 restores after a battery change. Their output, cycle counts included, was the same as from a build from before `peek`. The report's table, checksums and identical banks agreed with the files.
- 20,000 runs of `--small-chip`, on small chips and on dead pins, with and without another dirty contact. None wrote, saved a wrong byte or left a dead pin unnamed.
- 30,000 boards with one to three contacts open on 5% to 100% of cycles. All were refused, each message named a dirty pin, and `peek`'s matched `dump`'s.
- Four sets of writes for `peek` on each scheme. No peek that succeeded took 100,000 cycles.
- With A15 open on 0.5% to 1% of cycles, 295,000 restores of a random, gated save. 17,100 got as far as writing, and none lost the old save. Then 586,000 dumps of two boards with a nearly blank save, which gave 1 and 2 below.
- 3,000 restores that were sent a signal at a random moment. The save was always the old or the new, and a backup was whole or absent.
- A save.bin that's read-only or hard-linked, a pipe for rom.bin, a byte order mark, very long and non-UTF-8 names, and the extreme seeds.

### For the owner to decide
README.md doesn't promise a right dump if a contact "garbles both sendings of a probe alike", and adds that this could cost a gated save its protection. That can happen with one dirty contact. This cartridge has an unused bank 0, and a save with one line in it:

    mkdir cart
    { head -c 8192 /dev/zero; seq 100000 | head -c 8192; } > cart/rom.bin
    { echo 'HIGH SCORE 9000'; head -c 8176 /dev/zero; } > cart/save.bin
    echo '{"scheme": {"banks": 2, "fixed_bank": "last", "save": {"at": "8000-9FFF", "gate": "register_bit"},
      "register": {"at": "2000-3FFF", "source": "data_pins", "past_end": "silent"}},
      "condition": {"dirt": [{"pin": "A15", "percent": 0.7}], "noise_seed": 12478}}' > cart/cartridge.json

Of 282,800 noise seeds, 36,538 gave a dump with exit code 0. Three of those had a wrong save.bin, as in 1, and four had none, as in 2. That's about one finished dump in 5,000, on a board that was chosen to provoke it. Start each case from a fresh copy.

**1. A restore can overwrite a save that its backup doesn't hold.**

    mkdir new && cp cart/rom.bin new && seq 5000 | head -c 8192 > new/save.bin
    prober restore cart new -o backup

It should keep the high score in backup/save.bin, or stop with 1. It reports `Contacts all passed` and `Restored the save`, and exits with 0. But backup/save.bin is all zeros, so the high score is in no file. `dump` saves the same zeros, exits with 0, and lists the right scheme and an 8 KiB save. So it passes the README's check before a battery change, which would then lose the game. README.md says that a restore can be undone, and doesn't say that the backup shares this gap. Is that accepted, for the only copy of a save?

**2. `peek` can write to a gated save.** Change the noise seed to 31127.

    prober peek cart 8000 2000=80 8000=FF

It should refuse with 5, as it does over clean contacts, or stop with 1. It prints `8000  FF 49 47 48 …` and exits with 0, so the save's first byte was overwritten. cart/save.bin is spared only because `peek` never stores the simulated chip. `dump` says `Save none found` and `One scheme fits`, of a board with no register, and exits with 0. With four banks, it also loses two of them. README.md names this risk at its end, but says earlier that "the save's safety doesn't rest on the check", and that a save behind a gate "is out of reach". Is it accepted?

**3. A quick dump can be refused as `another ROM` after the battery is changed.** This is the reverse of 3 in the review above, and needs no dirt. Take two banks that hold just `bank 1` and `bank 2` and then zeros, with the first fixed, a mirrored register at 2000 and a keyed save at 6000. `dump --quick` saves one bank and the right save, and warns that it may be incomplete. A plain `restore` of that dump exits with 5 and `the dump is of another ROM`. Here it's adding `--quick` that works, while README.md says to leave it out after a refusal. Nothing is lost. Should the message or the README say so?

### Harmless
- README.md says that the checks and the deduction usually add under 9,000 cycles. When the first bank is fixed it's read twice, so they add about 22,000, as in the README's own example.
- A peek with no WRITE took 36,126 cycles, and not about 5,000, on a ROM that's blank but for two bytes.
- A run that's interrupted can leave a hidden `.partial-tree-of-…` folder, which the next run with that output clears away. A killed restore can also leave a hidden temporary file beside the cartridge's save.bin.
