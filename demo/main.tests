import system { FakeLog, FakeStdout }

test "the demo shows its conflicts, each kind of outcome, and a user's text" {
  var stdout = FakeStdout.new()
  code = with Console = edit stdout, Log = FakeLog.new() { main() }
  expect code == 0
  expect stdout.out.utf8_lossy() == """
    interrupt and copy_text conflict, since binding 2 loses a tie to binding 3: try LCtrl+C in context 0x3
    clear_line and comment conflict, since binding 4 has to wait for binding 5: try LCtrl+K C in context 0x0
    LCtrl+C
      hands back LCtrl+C
    RCtrl+A
      runs select_all, for RCtrl+A
    LCtrl+C
      runs copy_text, for LCtrl+C
    LCtrl+K
      waits
    C
      runs comment, for LCtrl+K C
    LCtrl+K
      waits
    X
      runs clear_line, for LCtrl+K
      hands back X
    RAlt+M
      waits
    7
      runs set_mark, for RAlt+M 7
    RAlt+M
      waits
    (a second passes)
      hands back RAlt+M
    (the user's text is loaded)
      error on line 2: there's no command named "Save"
      error on line 3: there's no key named "Slash"
    (the user's text is loaded)
      warning on line 4: "bind clear_line Ctrl+C" loses to "bind interrupt Ctrl+C when terminal": try LCtrl+C in context terminal
      warning on line 4: "bind clear_line Ctrl+C" loses to "bind copy_text Ctrl+C when selection": try LCtrl+C in context selection
      warning on line 5: this unbind removed nothing
    "bind interrupt Ctrl+C when terminal" loses a tie to "bind copy_text Ctrl+C when selection": try LCtrl+C in context selection terminal
    F2
      runs save, for F2
    unbind *
    bind save Ctrl+S
    bind select_all Ctrl+A
    bind interrupt Ctrl+C when terminal
    bind copy_text Ctrl+C when selection
    bind comment Ctrl+K Ctrl?+C
    bind set_mark RAlt+M *
    bind save F2
    bind comment Ctrl+/
    bind clear_line Ctrl+C

    """
}
