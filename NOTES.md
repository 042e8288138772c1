# Notes

## Open questions
- Rule 1 can't be kept outright on one kind of board. If the save is always open, one dropout of A13 or A14 moves a write for a lower region onto it, and such writes are the only way to find or load a register there. They're still made, and a byte that's hit is put back at once, so the save is briefly changed. Should they be refused instead? Then a board with such a register would give only two banks and exit with 4, even over clean contacts.
- Are the dropouts under "What isn't promised" in README.md rare enough? Two of them on one byte can still spoil a dump that exits with 0, and two contacts in one probe can change a save without a word about it. A third read of every byte would make the first far rarer, for half as many cycles again. Longer trials of A13 to A15 would make the second rarer, for a few thousand cycles each. Neither can be ruled out.
- SPEC.md gives no console, so this project invents one, with a catalog of boards. The rules below hold for a board in that catalog. Should it have others, such as a register that's loaded a bit at a time?
- "Few slow bus cycles" pulls against "a full byte comparison": to be sure that a small ROM is mirrored, every mirror has to be read. A dump reads them all unless it's given `--quick`, since a lost bank is worse than a slow run. Is that the right default?

## Rules that must always hold
1. My saved game is never disturbed. A probe is sent only if it's harmless under every scheme that remains.
2. Two banks are called identical only if every one of their bytes was read and is the same.
3. Every scheme that fits the evidence is reported, so my board's real scheme is never ruled out.
4. A byte that came too late, or over a dirty data contact, never gets into my dump.
5. Nothing is written to my cartridge unless every contact has passed its check, whatever options I give.
6. If part of my cartridge may not have been read, I'm told.
7. If my output folder is unusable from the start, my cartridge isn't touched.
8. A dump with an unchecked contact names it, and is never called complete.

## Other rules
- When several schemes fit, rom.bin and save.bin follow the simplest: the fewest banks, then no register, then no save.
- An address pin that makes no difference in the banks that are in view at a reset counts as dirty, unless the cartridge looks small. So a wholly blank ROM is refused, even with `--small-chip`. A save that's always open isn't used to check a pin.
- Any misread during the contact check keeps a cartridge from looking small, even one that can't be put down to a pin.
- The report calls banks identical only if they are under every scheme that has them. board.json gives each scheme's own groups.
- A dirty pin may get clean ones named beside it, if they'd cause the same misread. That's common on a padded ROM, and rare on a full one.
- The speed that's reported is the slower chip's, so it suits both the ROM and the save. Each is still read at its own.
- A miss is never retried at a slower speed. Once a chip has been timed, any miss in its bytes stops the dump with 1. The message gives an address if no pin can be named.
- If a write strays onto the save, the message gives the address and the byte that was there, and says whether it was put back.
- Address pins are checked only once the data pins have passed.
- A board with no register and a save that's always open exits with 4, since a register at the save's addresses can't safely be ruled out.
- `make` and `dump` never replace a folder, and a new one appears whole or not at all.
- Any output that a save can't begin on is refused before the first bus cycle, even one in a folder that can't be written. Wrong arguments or cartridge files are reported first. A disk that's too full for the files is noticed only at the end.
