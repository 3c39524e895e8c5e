# Reviews

Bugs 1 to 4 and 6 have since been fixed, and so have the joined paste and `open-command-palette`. The
rest stays as built, and README.md gives it as limits.

## 2027-01-08, of 80849f1

Two bugs, both seen in the built page in Chromium. Semicolons part a log's lines.

### Bugs

**1. A modifier key that's been made an ordinary key gives a false "Stuck modifier".** Here Ctrl and
Caps Lock are swapped, and the next letter goes down before Caps Lock is let go.

    {"type":"keydown","timeStamp":0,"code":"ControlLeft","key":"CapsLock","ctrlKey":false}
    {"type":"keydown","timeStamp":30,"code":"KeyA","key":"a","ctrlKey":false}
    {"type":"keyup","timeStamp":50,"code":"ControlLeft","key":"CapsLock","ctrlKey":false}
    {"type":"keyup","timeStamp":80,"code":"KeyA","key":"a","ctrlKey":false}

- Right: no findings. Each key goes down and up once, and the log says that this one isn't Ctrl.
  README.md allows for the other half of the swap, and "Limits" doesn't list this keyboard.
- The page gives two, with no notice: "ControlLeft went down, and 30 ms later its flag was clear. No
  release came between." and "ControlLeft was released when it was already up."
- So does `"code":"AltRight","key":"HangulMode"`, the Korean input switch, both in a pasted log and
  in the recorder. The events were written by hand, and not taken from a real keyboard.

**2. An X11 repeat counts as a press if an event with a later stamp is logged between its halves.**

    0 down KeyA; 500 up KeyA; 502 text a; 500 down KeyA; 540 up KeyA

- Right: 1 press and 1 repeat. SPEC.md says that repeats never count as presses. README.md says that
  an `up` and a `down` in the same millisecond are a repeat, and this isn't among the exceptions in
  "Limits". The page does give 1 and 1 if the text is stamped 500, or comes after the `down`.
- The page gives 2 presses and 0 repeats. Its only notice is "1 event was moved to keep the log's
  order." Each such pair adds a press, and a comparison lists it as "Only A pressed KeyA."

### For the owner to decide

These look deliberate, and each could hurt a user. README.md doesn't spell out the first three.

- **An unquoted `#` silently ends a name or a text.** `0 focus Chat #general; 10 down ShiftLeft;
  30 focus Chat #random; 5000 text c` has one window, so Shift never becomes unknown, and is called
  stuck. `text see #4` types "see". README.md mentions neither comments nor when to quote.
- **A modifier whose name isn't known is an ordinary key, with no notice.** `0 down LEFT_SHIFT
  mods=shift; 100 down B mods=none; 120 up B` has no findings, where `ShiftLeft` is reported.
- **A copied list of differences leaves out the notices.** It can say "no differences" of runs whose
  only difference was on an unreadable line. The page itself shows the notice.
- **"Hide typing" leaves letters in other toolkits' key names.** `SDLK_p`, `XK_w`, `GLFW_KEY_N`,
  `Qt::Key_I` and `'p'` all reach the bug report whole, with no warning, and could spell part of a
  password. So does `shortcut p`.
- **Some hidden excerpts use KeyY,** where the ticket asks for KeyX alone, so that they still
  reproduce their finding: `0 down KeyA; 100 down KeyB; 150 up KeyB; 3000 delete 1`.
- **Other repeats count as presses,** against SPEC.md. `0 down A; 500.45 up A; 500.55 down A` gives 2,
  and a log that begins in the middle of X11's pairs counts every one. So does an unmarked repeat
  after 3 s in another window.
- **Healthy typing can be called stuck.** Examples are Shift that's held for the log's last 2.5 s
  though other keys carry its flag, `!` that comes up as `1`, JSON with only some flags, AltGr's Ctrl
  repeating in a log with no flags, and a real Ctrl that's held with AltGr.
- **A sound shortcut can be blamed:** `open-command-palette` on Meta, `Ctrl+F5 S` on Ctrl, and a
  `Ctrl+S` that's logged after Ctrl's release and the next keystroke.
- **Real faults can go unreported:** Alt's lost release 9 s before a switch, and a shortcut in a
  composition that the focus has left and come back to.
- **Comparing can mislead.** It gives "no differences" where the text went to another window, or was
  pasted after a repeat. It lists `VK_BACK` against `Backspace`, and `" "` against `Space`, as unpaired.

### What else was tried, and held

- About 90 logs by hand: limits such as 2 s, 10 s and 1,000 unpaired presses, midnight, stamps out of
  order, the largest time and count, odd names and text, and a log pasted twice.
- 6,300 random actions in the page, among opening, comparing, leading, closing, hiding and replaying.
  There was no error, no hidden key or text in a bug report, and stepping agreed with jumping.
- 31,844 findings of generated logs with long holds. Each had an excerpt, which still gave its finding
  once it was hidden and read back.
- Canceling a recording and opening it again, opening a download, a file that isn't UTF-8, comparing
  while playing, and the switch after a reload or Back.
- Logs of up to 180,000 events, with a 1 MB paste, 5,000 windows or 57,000 findings, open in about
  2 s or less. Only an unlikely one was slow: 40,000 flag emoji in a row with 20,000 deletes took 64 s.

## 2027-01-08, of 6bb9f88

A second review of the same code, which looked where the first didn't. It found six more bugs, all
seen in the built page in Chromium. Their numbers go on from the first review's, whose two are still open.

### Bugs

**3. After a long log, the next paste is dropped, and Open shows the old log.** Paste a log of over
200,000 bytes, such as 7,000 taps of KeyA, and open it. Then copy the same log with `1400000 up KeyA`
added, click "Paste a log", press Ctrl+V, and click Open.

- Right: 14,001 events and "Release without a press", or else a word that the paste wasn't taken.
- The page opens the first log again, with 14,000 events and no findings. The dialog says "This log
  is too long to edit here, but it can be opened.", just as it does when a long paste works, and
  both logs are titled "Your log". So a developer can take the last run's findings for the new one's.
- A short second log is dropped too. Clicking Clear before the paste avoids it.

**4. With no flags, a shortcut that goes on firing after its modifier's release isn't reported.**

    0 down ControlLeft; 50 down KeyZ; 51 shortcut Ctrl+Z; 300 up ControlLeft; 550 down KeyZ repeat;
    551 shortcut Ctrl+Z; 583 down KeyZ repeat; 584 shortcut Ctrl+Z; 600 up KeyZ

- Right: "Stuck modifier" on line 6. README.md counts a shortcut that uses a modifier that's up, and
  says that the keystroke is the last `down` of an ordinary key. Ctrl was seen to be up before that,
  the focus never moved, and "Limits" doesn't list this.
- The page has no findings and no notice, even when Ctrl+Z fires 152 more times over 5 s. It does
  report it if the repeat has `mods=none`, or if Z is let go and pressed again.
- One case of "a shortcut isn't blamed on a modifier that may have been on", in checks.tests, excuses
  an X11 repeat that comes 10 ms after the release. So a short grace may be wanted.

**5. A composition that's resumed is called one without a start, if the log begins with no `focus`.**
A log begins that way whenever the window already has the focus as the test starts.

    0 compose-start; 10 compose-update "に"; 20 blur Editor; 900 focus Editor;
    950 compose-update "にほ"; 1000 compose-end "日本"

- Right: only "Unfinished composition". The `blur` says which window it was in, and README.md says
  that an update resumes it and is no finding. The page agrees if `0 focus Editor` comes first, or if
  the names are left out. "Limits" says that early text stays in an unnamed window, but gives no
  warning of a false finding.
- The page adds "Composed text arrived in a window where no composition had started.", and still
  shows the draft “に” in an unnamed window at the end.
- `0 focus Editor; 10 compose-start; 20 compose-update "´"; 30 blur; 900 focus; 950 compose-end é`
  gives the same false finding, though README.md says that a name can be left out.

**6. AltGr is called stuck if its release has another `key`,** as on a layout where Shift+AltGr is Compose.

    {"type":"keydown","timeStamp":0,"code":"AltRight","key":"AltGraph"}
    {"type":"keydown","timeStamp":50,"code":"ShiftLeft","key":"Shift"}
    {"type":"keyup","timeStamp":90,"code":"AltRight","key":"Compose"}
    {"type":"keyup","timeStamp":100,"code":"ShiftLeft","key":"Shift"}
    {"type":"input","timeStamp":3000,"data":"a"}

- Right: no findings, since each `code` goes down and up once.
- The page says "AltGraph is still down when the log ends, 3.0 s after it was pressed." The recorder
  does it too. The events were written by hand, and not taken from a real keyboard.

**7. Two keys are taken for one if their letters have the same capital,** as Turkish ı and i do, and
Greek σ and ς. Each pair is two keys on its own keyboard.

    0 down ı; 40 down i; 80 up ı; 120 up i

- Right: 2 presses and no findings, since README.md lets a key have any name.
- The page gives 1 press, 1 repeat and "I was released when it was already up." Comparing
  `0 down ı; 50 up ı` with `0 down i; 50 up i` gives "1 pair, and no differences."

**8. A second `blur` makes a finding give the wrong time.**

    0 focus A; 10 blur A; 5000 blur A; 5010 down K; 5020 up K

- Right: "5.0 s after the focus left", since no window has had it from 10 ms on.
- The page says "A key was pressed 10 ms after the focus left", which points to a race that isn't there.

### For the owner to decide

- **A second short log is pasted onto the end of the first,** which the dialog keeps. With no final
  newline, the lines join and can still be read: `0 down Q; 5 text q` and then `0 down B; 5000 text b`
  types "q0 down B", and calls Q stuck, with no notice once it's open.
- **A bug report that's copied during a replay isn't about the tester's log.** Its lines are counted
  from 1, so line 1805 becomes "# line 4", and its times from 0. It also keeps an added `repeat`, but
  drops the sentence that says so. A test expects that sentence to be gone from the page.
- **A word after a shortcut's key turns its check off, with no notice.** After `down KeyS mods=none`,
  `shortcut Ctrl+S` is reported and `shortcut Ctrl+S (Save)` isn't, since it's read as a chord.
- **A commit that comes after the next window's `focus` goes to that window.** `0 focus A;
  5 compose-start; 10 compose-update "´"; 20 focus B; 21 compose-end "´"; 22 blur A` types in B, and is
  called a composition without a start. README.md's "wherever the focus is" reads as if it weren't.
- **JSON's `input` types drafts if it has neither `inputType` nor `isComposing`,** and the dialog's
  example has neither. Composing é then gives "´éé", with no notice.
- **JSON's `location` is ignored.** With `key` and no `code`, holding both Shift keys gives a false
  stuck modifier.
- **Pressing AltGraph ends another key's unmarked repeats.** If that key goes on repeating,
  it gets a second press, and is called stuck.

### What else was tried, and held

- About 60 logs by hand, mostly on focus, compositions and shortcuts with no flags. They also had
  CRLF, keys that are odd spaces, and half of a surrogate pair.
- The bars against the state, at 6,156 moments of 300 random logs: keys, focus and composition agreed.
- 400 comparisons of up to 600 presses, with many ties, against a slow pairing that was written from
  README.md. The same presses were left unpaired in each.
- Real clicks and keys: the arrows after most buttons and a dialog, clicks on bars and the ruler, and
  bad event numbers. Pictures of a comparison, 63 lanes and a phone's width were all readable.
- The recorder, when composing in the middle of a text or over a selection, and with undo.
- Excerpts of a key that's stuck for half an hour, in X11's and Qt's repeats. Logs of 180,000 events
  took up to about 5 s. Hindi, Thai and Japanese with deletes took under 1 s for 40,000 events. Only
  an unlikely log was slow: 90,000 events of one conjunct, one emoji and deletes took 25 s.
