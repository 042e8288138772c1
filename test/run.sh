#!/bin/sh
# Tests the output and exit codes of the built program, $PROGRAM. It runs in an empty folder.
set -eu

# Runs a command, saves what it prints in the files out and err, and checks its exit code.
expect_exit() {
  expected_code=$1
  shift
  code=0
  "$@" > out 2> err || code=$?
  if [ "$code" != "$expected_code" ]; then
    echo "$*: expected exit code $expected_code, but got $code: $(cat err)"
    exit 1
  fi
}

expect_text() {
  grep -qF -- "$2" "$1" || { echo "expected '$2' in $1, but got: $(cat "$1")"; exit 1; }
}

"$PROGRAM" make random --seed 2
expect_exit 0 "$PROGRAM" dump random -o full
cmp random/rom.bin full/rom.bin
cmp random/save.bin full/save.bin
expect_text out '0 = 8 = 16 = 24'

expect_exit 4 "$PROGRAM" dump random -o quick --quick
cmp random/rom.bin quick/rom.bin
expect_text out 'may be incomplete'

# The largest ROM, with a slow save that appears on top of its own bank register.
mkdir largest
seq 100000 | head -c 262144 > largest/rom.bin
seq 200000 210000 | head -c 8192 > largest/save.bin
cat > largest/cartridge.json <<'END'
{"scheme": {"banks": 32, "fixed_bank": "last",
            "register": {"at": "8000-FFFF", "source": "data_pins", "past_end": "mirrored"},
            "save": {"at": "8000-9FFF", "gate": "register_bit"}},
 "condition": {"rom_waits": 2, "save_waits": 7}}
END
expect_exit 0 "$PROGRAM" dump largest -o largest-dump
cmp largest/rom.bin largest-dump/rom.bin
cmp largest/save.bin largest-dump/save.bin
expect_text out 'One scheme fits.'

# A peek's bytes can be piped, and the line of bus cycles follows only if they were printed.
expect_exit 0 "$PROGRAM" peek largest 9ff0 8000=1e
bytes=$(od -An -tx1 -j $((31 * 8192 - 16)) -N 16 largest/rom.bin | tr a-f A-F)
echo "9FF0 $bytes" | cmp - out
expect_text err 'bus cycles'
expect_exit 101 sh -c '"$PROGRAM" peek largest 8000 > /dev/full'
echo "prober: the line wasn't printed: \"standard output\": the disk is full" | cmp - err

# Its battery is changed. Every byte that's put back then closes the gate, which is the most work.
head -c 8192 /dev/zero > blank
cp blank largest/save.bin
expect_exit 0 "$PROGRAM" restore largest largest-dump -o largest-backup
expect_text out 'Restored the save, changing 8,192 bytes.'
cmp largest/save.bin largest-dump/save.bin
cmp blank largest-backup/save.bin

# A report that can't be printed doesn't keep a save from being put back.
expect_exit 101 sh -c '"$PROGRAM" restore largest largest-backup -o unreported-backup > /dev/full'
cmp blank largest/save.bin

# The smallest ROM, which leaves the most schemes.
mkdir smallest
head -c 8192 largest/rom.bin > smallest/rom.bin
echo '{"scheme": {"banks": 1, "fixed_bank": "first"}}' > smallest/cartridge.json
expect_exit 0 "$PROGRAM" dump smallest -o smallest-dump
cmp smallest/rom.bin smallest-dump/rom.bin
expect_text out '362 schemes fit.'

# The most writes, each of which is judged under all those schemes.
expect_exit 0 "$PROGRAM" peek smallest 8000 $(yes 2000=03 | head -n 256)
echo "8000 $(od -An -tx1 -N 16 smallest/rom.bin | tr a-f A-F)" | cmp - out
expect_exit 2 "$PROGRAM" peek smallest 8000 $(yes 2000=03 | head -n 5000)
echo 'prober: a peek takes at most 256 WRITEs' | cmp - err

# The largest ROM again, with its top three offset pins dead, so that it looks like a small chip.
cp -r largest dead
sed -i 's/"rom_waits": 2/"dirt": [{"pin": "A10", "percent": 100}, {"pin": "A11", "percent": 100}, {"pin": "A12", "percent": 100}]/' \
  dead/cartridge.json
expect_exit 1 "$PROGRAM" dump dead -o dead-dump
expect_text err 'try --small-chip'
expect_exit 4 "$PROGRAM" dump dead -o dead-dump --small-chip
expect_text out 'A10, A11, A12 unchecked, the rest passed'
expect_text out 'including 0 writes'

# The dump is saved even if its report can't be printed.
expect_exit 101 sh -c '"$PROGRAM" dump smallest -o unreported > /dev/full'
cmp smallest/rom.bin unreported/rom.bin

# The runtime prints advice of its own if a link is followed out of its folder.
cp -r smallest linked
mv linked/rom.bin game.rom
ln -s ../game.rom linked/rom.bin
for command in 'peek linked 8000' 'dump linked -o nothing' 'restore linked full -o nothing'; do
  expect_exit 2 "$PROGRAM" $command
  echo 'prober: "linked/rom.bin" is a link to outside its folder, so copy the file in' | cmp - err
done

expect_exit 2 "$PROGRAM" dump missing -o nothing
expect_text err 'no such file or folder'

expect_exit 0 "$PROGRAM" --help
expect_text out usage
