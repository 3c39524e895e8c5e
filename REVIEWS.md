# Reviews

## 2027-01-08, of 80849f1

Two bugs, both seen in the built page in Chromium. Semicolons part a log's lines.

### Bugs

**1. A modifier key that's been made an ordinary key gives a false "Stuck modifier".** Here Ctrl and
Caps Lock are swapped, and the next letter goes down before Caps Lock is let go.

    {"type":"keydown","timeStamp":0,"code":"ControlLeft","key":"CapsLock","ctrlKey":false}
    {"type":"keydown","timeStamp":30,"code":"KeyA","key":"a","ctrlKey":false}
    {"type":"keyup","timeStamp":50,"code":"ControlLeft","key":"CapsLock","ctrlKey":false}
    {"type":"keyup","timeStamp":80,"code":"KeyA","key":"a","ctrlKey":false}

- Right: no findings. Each key goes down and up once, and the log says that this one isn't Ctrl.
  README.md allows for the other half of the swap, and "Limits" doesn't list this keyboard.
- The page gives two, with no notice: "ControlLeft went down, and 30 ms later its flag was clear. No
  release came between." and "ControlLeft was released when it was already up."
- So does `"code":"AltRight","key":"HangulMode"`, the Korean input switch, both in a pasted log and
  in the recorder. The events were written by hand, and not taken from a real keyboard.

**2. An X11 repeat counts as a press if an event with a later stamp is logged between its halves.**

    0 down KeyA; 500 up KeyA; 502 text a; 500 down KeyA; 540 up KeyA

- Right: 1 press and 1 repeat. SPEC.md says that repeats never count as presses. README.md says that
  an `up` and a `down` in the same millisecond are a repeat, and this isn't among the exceptions in
  "Limits". The page does give 1 and 1 if the text is stamped 500, or comes after the `down`.
- The page gives 2 presses and 0 repeats. Its only notice is "1 event was moved to keep the log's
  order." Each such pair adds a press, and a comparison lists it as "Only A pressed KeyA."

### For the owner to decide

These look deliberate, and each could hurt a user. README.md doesn't spell out the first three.

- **An unquoted `#` silently ends a name or a text.** `0 focus Chat #general; 10 down ShiftLeft;
  30 focus Chat #random; 5000 text c` has one window, so Shift never becomes unknown, and is called
  stuck. `text see #4` types "see". README.md mentions neither comments nor when to quote.
- **A modifier whose name isn't known is an ordinary key, with no notice.** `0 down LEFT_SHIFT
  mods=shift; 100 down B mods=none; 120 up B` has no findings, where `ShiftLeft` is reported.
- **A copied list of differences leaves out the notices.** It can say "no differences" of runs whose
  only difference was on an unreadable line. The page itself shows the notice.
- **"Hide typing" leaves letters in other toolkits' key names.** `SDLK_p`, `XK_w`, `GLFW_KEY_N`,
  `Qt::Key_I` and `'p'` all reach the bug report whole, with no warning, and could spell part of a
  password. So does `shortcut p`.
- **Some hidden excerpts use KeyY,** where the ticket asks for KeyX alone, so that they still
  reproduce their finding: `0 down KeyA; 100 down KeyB; 150 up KeyB; 3000 delete 1`.
- **Other repeats count as presses,** against SPEC.md. `0 down A; 500.45 up A; 500.55 down A` gives 2,
  and a log that begins in the middle of X11's pairs counts every one. So does an unmarked repeat
  after 3 s in another window.
- **Healthy typing can be called stuck.** Examples are Shift that's held for the log's last 2.5 s
  though other keys carry its flag, `!` that comes up as `1`, JSON with only some flags, AltGr's Ctrl
  repeating in a log with no flags, and a real Ctrl that's held with AltGr.
- **A sound shortcut can be blamed:** `open-command-palette` on Meta, `Ctrl+F5 S` on Ctrl, and a
  `Ctrl+S` that's logged after Ctrl's release and the next keystroke.
- **Real faults can go unreported:** Alt's lost release 9 s before a switch, and a shortcut in a
  composition that the focus has left and come back to.
- **Comparing can mislead.** It gives "no differences" where the text went to another window, or was
  pasted after a repeat. It lists `VK_BACK` against `Backspace`, and `" "` against `Space`, as unpaired.

### What else was tried, and held

- About 90 logs by hand: limits such as 2 s, 10 s and 1,000 unpaired presses, midnight, stamps out of
  order, the largest time and count, odd names and text, and a log pasted twice.
- 6,300 random actions in the page, among opening, comparing, leading, closing, hiding and replaying.
  There was no error, no hidden key or text in a bug report, and stepping agreed with jumping.
- 31,844 findings of generated logs with long holds. Each had an excerpt, which still gave its finding
  once it was hidden and read back.
- Canceling a recording and opening it again, opening a download, a file that isn't UTF-8, comparing
  while playing, and the switch after a reload or Back.
- Logs of up to 180,000 events, with a 1 MB paste, 5,000 windows or 57,000 findings, open in about
  2 s or less. Only an unlikely one was slow: 40,000 flag emoji in a row with 20,000 deletes took 64 s.
