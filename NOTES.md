# Notes

## Rules that must always hold
These are about a board in the catalog. The dropouts under "What isn't promised" in README.md are accepted risks, but a run that writes has to meet rule 5 first.

1. My saved game is never disturbed, unless I ask for a restore (rules 9 to 12). A probe is sent only if it's harmless under every scheme that remains, and the writes that I give `peek` are a probe too. The one exception is a save that's always open: a write that one dropout could move onto it is still made, since a register at a lower address can't be found or loaded any other way. Each byte that's hit is put back at once, and I'm told.
2. Two banks are called identical only if every one of their bytes was read and is the same.
3. Every scheme that fits the evidence is reported, so my board's real scheme is never ruled out.
4. A byte that came too late, or over a dirty data contact, never gets into my dump.
5. Nothing is written to my cartridge until every contact has passed its check, whatever options I give. That means trying it hard enough to catch one that's open on 0.5% of cycles, in all but about one run in a billion.
6. If part of my cartridge may not have been read, I'm told.
7. If my output folder is unusable from the start, my cartridge isn't touched.
8. A dump with an unchecked contact names it, and is never called complete.
9. A restore doesn't write to my save until the old one is saved in the backup and the ROM has matched. Until then it's as harmless as a dump.
10. Each write that's meant for my save lands on it, at the right byte, under every scheme that fits.
11. A restore succeeds only if every byte of the save was read as equal to the file's, after the last write to it.
12. Once a restore has begun writing, its last bus cycle is a reset, whatever happened.
13. Each byte that `peek` prints is the one that's at that address after a reset and just my writes.

## Other rules
- When several schemes fit, rom.bin and save.bin follow the simplest: the fewest banks, then no register, then no save.
- An address pin that makes no difference in the banks that are in view at a reset counts as dirty, unless the cartridge looks small. So a wholly blank ROM is refused, even with `--small-chip`. A save that's always open isn't used to check a pin.
- A pin that passed its check, and then makes no difference when those banks are read in full, is named as dirty too.
- Any misread during the contact check keeps a cartridge from looking small, even one that can't be put down to a pin.
- The report calls banks identical only if they are under every scheme that has them. board.json gives each scheme's own groups.
- A dirty pin may get clean ones named beside it, if they'd cause the same misread. That's common on a padded ROM, and rare on a full one.
- The speed that's reported is the slower chip's, so it suits both the ROM and the save. Each is still read at its own.
- A miss is never retried at a slower speed. Once a chip has been timed, any miss in its bytes stops the dump with 1. The message gives an address if no pin can be named.
- For each write that strays onto the save, the message gives the address and the byte that was there, and says whether it was put back.
- Address pins are checked only once the data pins have passed.
- A small chip's dump and a peek with no WRITE never write, so they skip A15's further trials, and a slightly dirty A15 can pass.
- A board with no register and a save that's always open exits with 4, since a register at the save's addresses can't safely be ruled out.
- `make`, `dump` and `restore` never replace a folder, and a new one appears whole or not at all.
- Any output that a save can't begin on is refused before the first bus cycle, even one in a folder that can't be written. Wrong arguments or cartridge files are reported first. A disk that's too full for the files is noticed only at the end.
- A link counts as leading outside its folder even if its target is missing, is in another folder that the command names, or is a link back in. Nothing outside is looked at, so a path that leaves and returns has to do so by the folder's real name or the one that I gave. If it really leads to another folder of that name, and both folders have the file that it names, it's still refused with 2, but below the runtime's own advice.
- `restore` checks the cartridge's files, then DUMP's save.bin, then its rom.bin, and then BACKUP. It changes none of DUMP's files, but BACKUP may be a new folder inside DUMP.
- `restore` opens the save the way that its backup read it. If no one read was of the save under every scheme that fits, the backup may not hold the old save, so it can't tell how to reach it.
- A cartridge with no save gets `can't tell how to reach the save`, and not `no save was found`, if a scheme with one still fits. A ROM of one bank always does.
- The save is read back at the speed that's reported. It isn't timed again, since that would take a miss for a slow chip.
- However `restore` ends, the cartridge's save.bin is replaced whole if the chip's bytes have changed, even by a write that strayed during the backup. If that fails, the exit code is 6, and the message starts with any earlier failure. A run that's killed before then leaves the old save.bin, as if nothing had been written.
- `peek` checks ADDRESS, then each WRITE, then that there are at most 256, and then the cartridge's files. It quotes the first argument that's wrong.
- `peek` refuses a cartridge that looks small, even with no WRITE.
- With no WRITE, `peek` reads no bank in full. Before any write, it reads what's in view at a reset, as a dump does, since the save's protection rests on that. On a ROM of one or two banks, that can be all of it.
- `peek` then probes only until my writes are known to be safe. It reads further banks only if they look too alike for fingerprints to settle that, and it refuses only writes that it would still refuse after a whole dump.
