// The findings that have no file of tests to themselves.
import ./common { report }

test "ordinary use has no findings" {
  log = each(
    "",
    "0 down Shift; 1 down A mods=shift; 2 up Shift mods=shift; 3 up A mods=none",
    "0 down Alt; 1 blur; 2 focus; 3 up Alt; 4 up Tab; 5 down F mods=none",
    "0 down Alt; 1 up Alt; 2 blur; 3 focus; 4 down F mods=alt; 5 up Alt",
    "0 down Alt; 1 blur; 9000 focus",
    "0 down Ctrl; 1 down S; 2 up Ctrl; 3 shortcut Ctrl+S",
    "0 down Ctrl; 0 down S; 0 up Ctrl; 0 shortcut Ctrl+S",
    "0 down Ctrl; 1 down F; 2 focus find; 3 shortcut Ctrl+F",
    "0 down LShift; 1 down RShift; 2 up RShift; 3 down A mods=shift",
    "0 down A; 500 down A; 530 up A; 530 down A repeat; 2530 text a",
    "0 compose-start; 1 compose-end é; 2 shortcut Ctrl+S; 3 blur",
  )
  expect report(log).is_empty()
}

test "events from a key that's up" {
  expect report("0 down A; 1 up A; 2 up A; 3 down A repeat") == [
    "3 Release without a press: A was released when it was already up.",
    "4 Repeat without a press: A repeated after it was released.",
  ]
}

test "keys that arrive with no focus are reported once each time" {
  expect report("0 blur; 20 down A; 30 down B") == [
    "2 Keys without focus: A key was pressed 20 ms after the focus left, while no window had it.",
  ]
  expect report("0 blur; 20 down A; 30 focus; 40 blur; 50 down B").size == 2
}

test "keys with no focus count from the last blur" {
  expect report("0 focus A; 10 blur A; 5000 blur A; 5010 down K; 5020 up K") == [
    "4 Keys without focus: A key was pressed 10 ms after the focus left, while no window had it.",
  ]
}
