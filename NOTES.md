# Notes

## Rules that must always hold
These are about a board in the catalog. The cases under "Dirty contacts" in README.md are accepted risks, but a run that writes has to meet rule 5 first.

1. My saved game is never disturbed, unless I ask for a restore (rules 8 to 11). A probe is sent only if it's safe under every scheme that remains, and the writes that I give `peek` are a probe too. The one exception is a save that's always open: a write that one dropout could move onto it is still made, since a register at a lower address can't be found or loaded any other way. Each byte that's hit is put back at once, and I'm told.
2. Two banks are called identical only if every one of their bytes was read and is the same.
3. Every scheme that fits the evidence is reported, so my board's real scheme is never ruled out.
4. A byte that came too late, or over a dirty data contact, never gets into my dump.
5. Nothing is written to my cartridge until every contact has passed its check, whatever options I give. That means trying it hard enough to catch one that's open on 0.5% of cycles, in all but about one run in a billion.
6. If part of my cartridge may not have been read, I'm told. So a dump with an unchecked contact names it, and is never called complete.
7. If my output folder is unusable from the start, my cartridge isn't touched.
8. A restore doesn't write to my save until the old one is saved in the backup and the ROM has matched. Until then it's as harmless as a dump.
9. Each write that's meant for my save lands on it, at the right byte, under every scheme that fits.
10. A restore succeeds only if every byte of the save was read as equal to the file's, after the last write to it.
11. Once a restore has begun writing, its last bus cycle is a reset, whatever happened.
12. Each byte that `peek` prints is the one that's at that address after a reset and just my writes.

## Other rules
**Contacts and speed**
- Address pins are checked only once the data pins have passed. A dirty pin may get clean ones named beside it, if they'd cause the same misread, which is common on a padded ROM and rare on a full one.
- An address pin counts as dirty if it makes no difference in the banks that are in view at a reset, either in the check or when they're then read in full. A save that's always open isn't used to check a pin. So a wholly blank ROM is refused, even with `--small-chip`.
- A cartridge that looks small is the one exception, and any misread during the check keeps it from looking small, even one that can't be put down to a pin. `restore` and `peek` refuse such a cartridge with no hint, even a peek with no WRITE.
- A small chip's dump still has banks of 8 KiB, `--quick` changes nothing in it, and board.json lists its `unchecked_pins`.
- The speed that's reported is the slower chip's, and a restore reads the save back at that speed. A dump reads each chip at its own.
- Once a chip has been timed, a miss is never retried at a slower speed. It stops a dump with 1, and the message gives an address if no pin can be named.

**Schemes and the save**
- The simplest scheme is the one with the fewest banks, then no register, then no save.
- The report calls banks identical only if they are under every scheme that has them. board.json gives each scheme's own groups.
- A board with no register and a save that's always open exits with 4, since a register at the save's addresses can't safely be ruled out.
- For each write that strays onto the save, the message gives the address and the byte that was there, and says whether it was put back.
- `restore` says `can't tell how to reach the save` unless one of its backup's reads was of the save under every scheme that fits, since the backup may then not hold the old save. It says `no save was found` only if no scheme with a save fits, so never for a ROM of one bank.
- With no WRITE, `peek` reads no bank in full. With one, it first reads all that's in view at a reset, and further banks only if they look too alike for fingerprints to show whether my writes are safe.

**Arguments and files**
- Mistakes are reported in this order, and all before the first bus cycle: the arguments, the cartridge's files, DUMP's save.bin, its rom.bin, and the output folder. Of its arguments, `peek` checks ADDRESS, then each WRITE, and then their number, and it quotes the first that's wrong.
- `peek` takes hex digits in either case, and prints its line of bus cycles to standard error.
- A dump that may be incomplete exits with 4 even if its report can't be printed. A restore prints nothing until the cartridge's save.bin has been replaced.
- No command replaces a folder, and a new one appears whole or not at all. BACKUP may be a new folder inside DUMP. A disk that's too full for the files is noticed only at the end.
- `restore` replaces the cartridge's save.bin however it ends, even if the only change was a write that strayed during the backup. If it can't, the message starts with any earlier failure. A run that's killed before then leaves the old save.bin, as if nothing had been written.
- A folder may be a link, and a file may be a link within its folder. A link counts as leading outside its folder even if its target is missing, is in another folder that the command names, or is a link back in. Nothing outside is looked at, so a path that leaves and returns has to do so by the folder's real name or the one that I gave. If it really leads to another folder of that name, and both folders have the file that it names, it's still refused with 2, but below the runtime's own advice.
