import server/scenarios { CommandResult, read_file_bytes, run_command }

test "a cartridge that's made can be dumped" with scenarios {
  scenarios.run(main, autostart: false, () => {
    expect run_command("make cart --seed 1") == CommandResult {}
    expect run_command("dump cart -o out").exit_code == 0
    expect read_file_bytes("out/rom.bin") == read_file_bytes("cart/rom.bin")
  })
}
