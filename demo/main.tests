import system { FakeLog, FakeStdout }

test "the demo shows its plan and runs it" {
  var stdout = FakeStdout.new()
  code = with Console = edit stdout, Log = FakeLog.new() { main() }
  expect code == 0
  expect stdout.out.utf8_lossy() == """
    in order
      together
        fetch code (200ms)
        fetch pictures (300ms)
      together
        in order
          compile (550ms)
          upload program (200ms)
        in order
          build manual (500ms)
          upload manual (100ms)
      announce (100ms)

    takes 1.15s, of which the nesting adds 100ms
    compile waits 100ms for fetch pictures

    finished: fetch code
    finished: fetch pictures
    finished: build manual
    finished: compile
    finished: upload manual
    finished: upload program
    finished: announce

    """
}
