import system { FakeLog, FakeStdout }

test "the demo finds one habit at a time, and passes once both are fixed" {
  var stdout = FakeStdout.new()
  code = with Console = edit stdout, Log = FakeLog.new() { main() }
  expect code == 0
  expect stdout.out.utf8_lossy() == """
    As inherited: fails with seed 0: 0x2000000100000040 was used after call 2 moved its block
      call 2, resize(from 116 to 19), moved a block that didn't grow
        move_on_shrink: the code assumes that shrinking never moves a block
    After using the address that resize returns: fails with seed 0: no block holds the 8 bytes at 0xc7096919975b91d9
      call 5, allocate(116, alignment: 8), filled the new bytes with junk
        dirty_contents: the code assumes that fresh memory is zero
    After asking for zeroed nodes too: passed

    """
}
