import system { FakeLog, FakeStdout }

test "the demo shows its conflicts, and each kind of outcome" {
  var stdout = FakeStdout.new()
  code = with Console = edit stdout, Log = FakeLog.new() { main() }
  expect code == 0
  expect stdout.out.utf8_lossy() == """
    interrupt and copy_text conflict, since binding 2 loses a tie to binding 3: try LCtrl+C in context 0x3
    clear_line and comment conflict, since binding 4 has to wait for binding 5: try LCtrl+K C in context 0x0
    LCtrl+C
      hands back LCtrl+C
    RCtrl+A
      runs select_all, for RCtrl+A
    LCtrl+C
      runs copy_text, for LCtrl+C
    LCtrl+K
      waits
    C
      runs comment, for LCtrl+K C
    LCtrl+K
      waits
    X
      runs clear_line, for LCtrl+K
      hands back X
    RAlt+M
      waits
    7
      runs set_mark, for RAlt+M 7
    RAlt+M
      waits
    (a second passes)
      hands back RAlt+M

    """
}
