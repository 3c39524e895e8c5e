# Keyboard Event Piano Roll

A web page that draws a log of key, focus and text events as held bars. It finds stuck modifiers,
shortcuts that fire in the middle of composing a character, and other inconsistencies, and cuts each
down to a few events that reproduce it. There's no server, and a log never leaves the browser.

It's written in Stet, whose pages are experimental, and has only been tried in Chromium.

    stet run --watch      # serves the page
    stet test             # runs the tests, many of which need Chromium
    stet test --scripts   # also runs the scripts in test/, which need Python 3.10 too
    stet prove            # proves the claims

## Using it

Open a sample, paste or drop a log, or record your own keyboard. The samples are made up, and act out
bugs that each system is known for. The recorder can open its earlier recordings again, even canceled
ones. Nothing is kept after a reload, but any log can be downloaded.

Each dialog for a log keeps its last one, to be opened again or corrected. That starts out selected, so
a paste replaces it unless the caret has been placed in it. A paste anywhere else in the dialog replaces
it too, and any paste replaces a log of over 200,000 bytes, which is too long to edit.

Click the roll, step with ← and →, or press P to play. The panel below shows the keys, the focus, the
composition and each window's text at the cursor. Drag to pan, and pinch or Ctrl+scroll to zoom.
`[` and `]` move between findings, whose excerpts can be copied or replayed by themselves. An
excerpt gives each event's line in the log, beside the event or, where there's no room, below it.

## Hiding what was typed

"Hide typing", above the findings, is off at first and after a reload. It stays as set when another
log is opened, and applies to both runs of a comparison. While it's on, an excerpt is changed in two
ways, wherever it's shown, copied or replayed, and so is the bug report, with its sentence.

- **A key whose name is one character is written as `KeyX`,** with or without a prefix that the roll
  leaves off. The prefix's case doesn't matter, so KeyP, Digit7, VK_P, Qt's Key_P and `é` all read alike.
- **Each character of a text or a draft becomes `x`,** spaces too. Characters are counted as `delete`
  counts them, here and in a key's name.

**An excerpt still has to reproduce its finding,** and some can't with one name for every key. If A is
stuck while B is tapped, B's release would free it. Just in those excerpts, the keys are told apart:
they take `KeyX`, `KeyY`, `KeyZ`, `KeyW` and so on as they first appear, but one that's blamed goes
first. The page and the bug report then say that those only stand in for the real keys.

**Only excerpts and bug reports are hidden.** The roll, the state, the event list, each finding's own
sentence on the page, the list of differences and the download still show the log as it is. So don't
publish those, or a picture of the page. An excerpt that's being replayed follows the switch at once,
in all of those places. One that has been made run A is a log like any other, and stays as it was.

**A hidden excerpt can still give away**
- keys with longer names, such as Comma, Numpad7, Space or X11's `eacute`, and letters that are spelled
  in a way that the page doesn't know, such as `SDLK_p`, `Qt::Key_I` or `'p'`, with no warning;
- a text's length, and how many characters were deleted;
- times, flags, marks and line numbers, which show the rhythm of typing and where the capitals were;
- the names of windows and shortcuts, so `Ctrl+S` tells which key came before it;
- which of its presses were of the same key, by their repeats or where the keys are told apart.

A hidden excerpt keeps its own finding, but its totals and any other findings can change. Two keys that
overlap become one that repeats or is released twice. And `shortcut S` gets the notice about unchecked
names, since its key is no longer S.

## The log

Each line has a time, in milliseconds or as `14:03:07.250`, and an event.

| Event | Meaning |
|-|-|
| `down KeyA`, `up KeyA` | A key, by any name. Modifiers are known by names such as `ShiftLeft`, `Control_R`, `VK_LWIN` and `Cmd` |
| `… mods=ctrl+shift`, `… mods=none` | The modifier flags that the key event carried |
| `… repeat`, `… fresh` | The system says that it is, or isn't, an automatic repeat |
| `focus Editor`, `blur Editor` | A window gains or loses the focus. The name can be left out |
| `text "a"`, `delete 2` | Text is added to the end of the window's, or characters are taken off it |
| `compose-start`, `compose-update "´"`, `compose-end "é"` | A composition. Its end types the text, so don't log that again |
| `shortcut Ctrl+S` | The app ran a shortcut |

A word that begins with `#` starts a comment, and other words are joined by single spaces. So a name or a
text needs quotes if one of its words begins with `#` or `"`, or if it has a tab, a line break, or a
space that's doubled or at either end. A key's name needs them for any space. What's in quotes is a JSON
string, as in `focus "Chat #general"` and `text " "`.

An edit or a composition's event belongs to the window that has the focus, or last had it.

A shortcut's modifiers are joined by `+` or `-`, and the symbols ⌃, ⌥, ⇧ and ⌘ need no joiner. The
key itself may be `+` or `-`. Only a chord's last step is checked. A step ends at a comma and a space,
or at a space after a key of one character, so `Ctrl+K S` has two steps, and `Ctrl + S` and
`Ctrl+Page Down` have one. Findings and excerpts keep the name as it was written.

A step that's joined only by hyphens shows no modifier if its first word isn't one, and its last is
longer than one character. So `open-command-palette` needs none, while `Mod-Shift-P` needs Shift and
`ctrl-pagedown` needs Ctrl. Comparing doesn't use that rule.

A name such as `save`, `C-s` or `toggle-super-user` shows no modifier that the page can read, in any of
its steps. A notice says how many of those weren't checked for a stuck modifier, and gives the first
one's name and line.
A name that's just its keystroke's key, such as `F5`, or `S` for KeyS, doesn't count. Case and spaces
don't matter there.

JSON with the DOM's own names works too, as an object on each line or as one array. `window` names or
numbers the window of a `focus` or a `blur`, and `{"type":"shortcut","name":"Ctrl+S","timeStamp":9}`
is a shortcut.

There and in the recorder, a key goes by its `code`. It goes by its `key` if it's AltGr, an ordinary key
that acts as a modifier, or a modifier whose `key` names none, as when Ctrl is made Caps Lock. A `key`
that's missing, empty, `Process`, `Dead` or `Unidentified` doesn't count. A `keyup` releases the key
that its `code` last pressed, whatever its own `key` says, and is named as a `keydown` would be if there
was none. A held key's repeats keep its name too, if they're marked or come within 2 s of each other.

Times are rounded to the millisecond and counted from the first event. A time of day that steps back
by over 2 hours is the next day's. Events keep the log's order. Where the stamps step back, a key
event keeps its time if that's later than the first event's and every earlier key event's, and the
others are moved to fit. But where a key's `up` and its next `down` have one stamp, an edit, a shortcut
or a composition event between them never moves another event, and is itself moved to fit. The page
says how many events were moved, as it does if lines were left out.

## Comparing two runs

"Compare with…" takes a second log: pasted, a file or a sample. The open log is run A, and the new one
is B, in place of any earlier B. Closing either leaves the other open alone. Opening a log ends the
comparison, but replaying an excerpt and coming back doesn't. Comparing from an excerpt makes that
excerpt run A. The sample "One test on two systems" opens both of its runs.

**Pairs.** Presses of ordinary keys are paired, as many as possible, in order in both runs. On a tie,
the first pair that differs is the one that's earlier in A, or else in B. Names match whatever their
case, their spaces, or a prefix that the roll leaves off. Return is Enter, and Esc is Escape. If over
1,000 presses of each run would be unpaired, the runs are too different, and nothing is paired or listed.

**Differences** are listed by step, and can be copied as text. A step is a paired press and the events
before the next one, or whatever precedes the first pair. Within a step, they come in this order.

1. **Modifiers** that are on at the paired press in one run, and off in the other. The press's flags
   decide. Without flags, a modifier is on if one of its keys is down, and otherwise differs from
   nothing if one is unknown. The same difference at consecutive pairs is listed once, with its count.
2. **Presses** that are unpaired: all of A's, and then all of B's.
3. **Shortcuts,** if they or their order differ. Two names are the same shortcut if each step of the
   chord has the same key and the same modifiers, in any order and spelling. A word that isn't known
   has to be in both. `CmdOrCtrl` is neither Ctrl nor Cmd.
4. **Text,** if what's typed and deleted differs, however it was split or composed. So é is the same as
   e and a combining accent, but typing `ab` and deleting one isn't the same as typing `a`. Drafts
   don't count.
5. **Findings** whose title only one run has in the step, A's first. A finding is in the step of the
   event that exposes it.

A shortcut or an edit is left out if the last key event before it was a repeat, or a release that's
marked as one. "Cmd is Ctrl" makes Cmd, Ctrl and `CmdOrCtrl` one modifier in 1 and 3. It's off in each
new comparison.

**The cursors.** One run leads: A at first, and then whichever was last clicked, dragged, zoomed or
chosen. The controls, the findings and the event list work on that one. The other's cursor is on the
partner of the last paired press that the leader has reached, or at the start. Its roll has the same
zoom, and lines the two presses up where it can. Choosing a difference goes to its first event in A, or
in B if A has none, and that run leads.

## Where the brief was silent

- **Repeats that aren't marked.** A `down` of a key that's down or unknown is a repeat if it comes
  within 2 s of that key's last event, or of the flags that settled it as down, with no ordinary key
  pressed between. A quick real press after a lost release looks just the same, and is only counted
  if it's marked `fresh`.
- **X11's repeats.** An `up` and a `down` of the same ordinary key in the same millisecond are a
  repeat, even if the key was pressed before the log began or in another window. The exception is an
  `up` that ends a press which the log shows beginning less than 150 ms earlier, since a script may
  type a double letter that way. So if a log's first event for a repeating key is a pair's unmarked
  `down`, that looks like a press, and so does each pair that follows within 150 ms of the last. And
  a script that holds a letter for longer, and then doubles it with no gap, gets a repeat. Where the
  log has no press, a run of pairs under 150 ms apart stands in for it in the rules about what was
  typed when, though it isn't counted as one.
- **What settles an unknown key.** Its own next event does. So do another key's flags, for a
  modifier, unless they leave open whether the left or the right key is held. Getting the focus back
  doesn't. A key that only flags showed to be down is unknown again if its other side's first event
  is a release or a repeat, since that key may have set them.
- **What's an inconsistency.** A release that never came; a flag or a shortcut that uses a modifier
  that's up; a shortcut that relies on one that's unknown; a release or repeat of a key that's up; a
  shortcut, a change of focus or a new start in the middle of a composition; composed text with no
  start; and keys while no window has the focus. An unknown key isn't one by itself, and nor is the
  release of a key that may have been pressed in another window.
- **A key that has gone quiet.** A key is quiet from its last event, or from the flags that settled
  it as down. When the focus leaves, one that's down is stuck if it has been quiet for over 2 s, or a
  modifier for over 10 s, since people hold those to switch windows. It then becomes unknown, and
  isn't reported again for that. At the end of a log, the limit is 2 s for any key.
- **AltGr** also sends a Ctrl key on some keyboards. A `down` of AltGraph without Ctrl's flag settles
  a Ctrl key that's down or unknown as up, but that's no finding. Nor are that key's repeats, or its
  next release, unless it has been pressed again first. Shortcuts are judged as with any other key.
- **A shortcut and its keystroke.** The keystroke is the last `down` of an ordinary key. A modifier
  that the shortcut needs is stuck if the keystroke's flags lack it, the focus hasn't moved since,
  and no event since has named its key or carried its flag. What the focus did earlier doesn't
  matter. A shortcut blames each modifier once, by its key that was seen last, or by a plain name
  such as Ctrl if the log has shown none. If the keystroke has no flags, the modifier may have been
  pressed in another window. Then it's only blamed if its key is unknown, or was seen to be up after
  the focus last moved and before the keystroke. Where that keystroke is a repeat of any kind, the key
  has to have been up before the last press of an ordinary key, or else over 100 ms before the repeat,
  since an app may log its shortcuts late. An unknown key isn't blamed if the keystroke has its flag,
  and no key is if one of the modifier's was down at the keystroke.
- **`CmdOrCtrl` and `CommandOrControl`** are met by either modifier. They give one finding, and only
  where the keystroke's flags would have both blamed. They add nothing to a shortcut that also names
  Ctrl or Meta.
- **A composition that the focus leaves** is reported, and is then unknown until that window's next
  composition event. A `compose-update` resumes it, a `compose-end` types its text, and a
  `compose-start` replaces it, and none of those is a finding, even if no window has the focus yet. A
  shortcut still cuts into it until the focus has come back, and after that it gives no findings. The
  roll has one lane for compositions. That shows the current window's, or else the unknown one that
  began last.
- **An excerpt of a long hold.** An unmarked repeat is only known by the one before it, so no 12 of
  the log's lines can show a key still repeating a minute after its press. An excerpt leaves the
  repeats out if it can. Where the finding needs one, as after a change of focus, the excerpt adds
  `repeat` to those that it keeps, and the page and the bug report say so.
- **Text** is only ever edited at its end, since a log has no caret or selection.

## Limits

In each of these the page can mislead.

- **A paste can still be joined to the kept log,** once a click or a key has placed the caret in it.
  Until then the log is selected, so typing replaces it too. Only the dialogs take a pasted log.
- **An unquoted `#` silently ends a name or a text.** `Chat #general` and `Chat #random` are one window.
- **Some repeats count as presses:** an X11 pair that rounds to two milliseconds, such as 500.45 and
  500.55, or has a key event or a change of focus with a later stamp between its halves; every pair,
  when a log begins with a `down` of a key that's already repeating; an unmarked repeat after over 2 s
  in another app; an unmarked repeat of a Ctrl key that AltGr has settled as up; and one of any key
  after AltGraph is pressed, which is also called stuck. A wider guess at pairs would lose some of a
  script's double letters.
- **`fresh` doesn't outrank a pair.** `200 up A`, `200 down A fresh` after a hold is a repeat, since a
  toolkit may not know X11's pairs.
- **Some healthy keyboards can give a false stuck key.**
  - One key of a modifier is brought back from another app, and either repeats unmarked or is still
    held when the other is used.
  - Alt and Meta are swapped.
  - Keys are named by their characters, so that `!` comes up as `1`.
  - JSON gives only some of the four flags, since the rest are then taken to be off.
  - JSON has no `code`, and both Shift keys are held, since `location` is ignored.
  - A modifier has been made an ordinary key, but its `key` is one that doesn't count, such as `Process`.
- **A key can be misread,** with no notice. A modifier whose name isn't known, such as `LEFT_SHIFT`, is
  an ordinary key. So is one that goes down with a `key` such as `GroupNext` or `Hyper`, even if it sets
  its flag. Two keys that go by one `key` are taken for one. So are two letters with the same capital,
  such as Turkish ı and i or Greek σ and ς, which can give a false finding or hide a difference.
- **Quiet is only a guess at a lost release.** A key that's really held, but doesn't repeat, is called
  stuck once it's over the limit, even if other keys carry its flag. AltGraph has an ordinary key's
  2 s. A release that's lost within the limit before a switch goes unreported.
- **A shortcut's name can be misread.** A step that ends in a longer key needs its comma, so
  `Ctrl+F5 S` is one step that needs Ctrl. `Ctrl+S (Save)` is read as a chord, and goes unchecked with
  no notice. A command that begins with a modifier's name or ends in one character, such as
  `command-palette` or `open-command-p`, is taken to need it. `Mod-Shift-Enter` is taken for a command.
  A word that isn't known is skipped, so `Mod-Shift-Z` is only checked for Shift, with no notice. And a
  plain key is in the notice if its keystroke is spelled another way, as `Esc` is for Escape.
- **A shortcut that's logged late can be blamed,** if its modifier has been let go and another keystroke
  has come. With no flags, that's a new press, or a repeat over 100 ms after the release. Firing at an
  earlier repeat goes unreported there, and so does any `CmdOrCtrl`. A release in the millisecond that
  the focus comes back counts as after it.
- **An unknown composition may really be going on.** Once the focus is back, a shortcut that cuts into
  it before its next event isn't reported.
- **A composition can be falsely said to have no start,** if it's resumed under another window's name.
  That happens when it began before the log's first `focus`, or only some `focus` lines have the name.
  A commit that comes after the next window's `focus` gets the same finding, and types in that window.
- **"Keys without focus" counts from the last `blur`,** so a second one makes the gap look too short.
- **AltGr is only known by a `down` of `AltGraph` that has flags.** Its Ctrl key can still be blamed if
  that came in another app, or if Ctrl repeats with no repeat of AltGraph after it. A real Ctrl key
  that's held with AltGr is settled as up too, so its flag may then be called stuck, and a lost
  release of it is missed.
- **Text is rebuilt loosely.** `delete` takes a letter with all its marks, where an app may take one
  mark. Text always goes to the window that has the focus, whatever a JSON event's `window` says, and
  text from before the first `focus` stays in an unnamed window. A JSON `input` with neither
  `inputType` nor `isComposing` is typed even if it's a draft, so composing é can give "´éé".
- **A bug report that's copied during a replay is about the excerpt.** It has the excerpt's own lines
  and times, and doesn't say if `repeat` was added.

Comparing has those limits, since it goes by the same presses and findings, and these as well.

- **Only the five kinds are compared.** Times, releases, repeats and what they type, drafts, the focus,
  the window that text goes to, and a modifier that's tapped between two pairs give no difference,
  unless they cause a finding. Findings go by their titles alone, so two stuck keys in a step match.
- **Other names for a key don't match,** such as `VK_BACK` and `Backspace`, `.` and `Period`, `" "` and
  `Space`, or `!` and `Digit1`. Their presses are listed as unpaired. The same goes for `Ctrl+Plus` and
  `Ctrl++`. AltGraph and CapsLock are ordinary keys.
- **Pairs go by names and order alone.** If one of a double letter is missing, the second is blamed,
  and a press may be paired with one that's far from where the test meant it. A run that stops early
  leaves all the rest of the other in its last step. Since ties go to the earlier press, one that
  starts late has its first presses paired here and there in the part that it missed.
- **What comes late is in a later step.** Text or a shortcut that one app logs after the next paired
  press gives two differences. So can a finding that the two runs expose at different events, and an
  input method that commits at another key.
- **An edit after a repeat is always left out,** even if something else caused it, such as a paste.
- **A copied list of differences leaves out the notices,** so it can say "no differences" of runs that
  only differ on an unreadable line.

A log that deletes thousands of times from one unbroken run of flag emoji or conjuncts can take a minute
to open.

## The rules, and how they're checked

The proofs are about calls that return, and about a log's events once they've been read and put in
order. Three gaps are shared by all the rules below.

- **Reading a log is only tested.** That includes which names are modifiers, which modifiers a
  shortcut's name needs, and that a `keyup` releases the key that its `code` pressed.
- **Putting events in order can change what counts as a repeat.** It's proved to change only times, and
  to leave a log that's in order alone (`log/order.stet`). Otherwise a key event is only sure to keep
  its time if that's later than the first event's and every earlier key event's. A key's `up` and its
  next `down` with one stamp are proved to keep one time, unless a key event or a change of focus between
  them is stamped later. So no edit, shortcut or composition event parts an X11 pair. That those don't
  move the pair's `down` to another day, and leave every count as it would be, is only tested.
- **What's on the screen is only tested,** including the bars, the totals, the typed text, and that the
  ruler's times never overlap. So is that a paste in a dialog is never dropped, with real keys
  (`test/pasting.py`). The recorder is tested with Chromium's simulated input method and with remapped
  keys that are made up (`test/recorder.py`), and not with real ones.

**The state at an event is the same by stepping as by jumping.** Proved for any moves over any log
(`replay/player.stet`). It's also proved that the clock keeps in step: a step or a jump sets it to
that event's time, and moving to a time passes just the events up to it. That the controls ask for
the right move, and that the cursor and the roll have the same log, is only tested.

**Automatic repeats never count as new presses.** Proved for a hold of any length, with any mix of
marked repeats, unmarked ones at most 2 s apart, and X11's pairs from 150 ms after the first `down`
(`replay/promises/repeats.stet`). Other events may come in between, even a change of focus. But unmarked repeats
aren't covered once another key is typed, or the held modifier's flag is cleared. An X11 pair is also
proved to be a repeat if its key was up or never seen, or has just repeated that way.
Other pairs are only tested. Some repeats do count: see "Limits" and above.

**Real presses aren't lost to that rule.** A `down` that isn't marked as a repeat is proved to count
once if it's the key's first event, or comes after its release: a millisecond or more later for an
ordinary key, and at any time for a modifier. A quick double letter is proved to count twice. A
second press with no release is only tested.

**A shortcut is reported if it uses a modifier that its keystroke's flags say was off.** Proved of the
list of findings, for any log, as long as no event between the two is a `focus` or a `blur`, or has
that modifier's key or flag (`findings/promises/`). That includes `CmdOrCtrl`, when both were off.
It's also proved that a shortcut is never blamed on a modifier that's shown as down, or was at its
keystroke. That it's reported after a keystroke or a repeat with no flags, a late `blur` or a second
`focus` is only tested, and so is the notice about unchecked names.

**A shortcut in the middle of a composition is reported.** Proved of the same list, as long as there
has been no `focus` since the composition's last event. It's also proved that this is never reported
when there's no composition, or once the focus has come back to an unknown one. When a composition
becomes unknown, and its other findings, are only tested.

**A key that's down when the focus leaves is unknown until another event settles it.** Proved of the
state (`replay/promises/unknown_keys.stet`). The key becomes unknown, and its own next event settles it. Nothing
else does, except that another key's flags can settle a modifier. Shift is then up if they lack it,
and down if they have it and the other Shift key is up. The other Shift key's own flags settle
nothing. The same goes for Ctrl, Alt and Meta.

**A key that has been quiet for too long when the focus leaves is reported.** It's proved that a change
of focus which ends such a key's hold reports it, leaves it unknown, and blames no other key
(`findings/promises/`). Working out when the key went quiet is only tested.

**AltGr's Ctrl key isn't blamed.** Proved where the Ctrl key is down, and AltGraph goes down with flags
that lack Ctrl. That event doesn't blame Ctrl, and nor does Ctrl's repeat or release if it comes
straight after (`findings/promises/`). The proof doesn't cover a Ctrl key that's unknown. Other
events in between are only tested, and so is that a second release is still reported. "Limits" says
when Ctrl can be blamed.

**What counts as an inconsistency** is otherwise only tested, by hand and against a model desktop
that logs four kinds of repeats, with and without flags (`findings/desktop.tests`). A healthy run may
only report keys that were held quietly for too long before a switch. With any of 14 faults planted,
it has to report that one too, at the right line and with the time of its cause. The model leaves out
the healthy keyboards in "Limits", and those whose keys are remapped, which `log/browser_keys.tests` draws.

**Each inconsistency has an excerpt of at most 12 events that reproduces it.** The size and the finding
are checked on every call, and it's proved that no excerpt gets past that check. It's also proved that
an excerpt has the log's own events in order, changed only by adding `repeat` to a repeat
(`findings/excerpt.stet`). Only tested are that one is always found, and that it works when it's
pasted back. If none were found, the page would say so. In a tangled log, or with typing hidden, an
excerpt may show other findings as well.

**With "Hide typing" on, no excerpt or bug report tells which one-character key was pressed or what
text was typed,** except by a shortcut's name. This goes by a key's name, so `SDLK_p`, `XK_p` and
`GLFW_KEY_P` aren't hidden.

- Proved of an excerpt and its finding: each such key becomes `KeyX`, each character of text becomes
  `x`, and nothing else changes (`findings/promises/hiding.stet`). So the same excerpt with other
  keys, and other text of the same length, is hidden to the very same events.
- The exception is where `KeyX` alone would lose the finding. There it's proved that each such key gets
  a stand-in, and that the blamed one's is `KeyX`. That the other stand-ins don't give the real keys
  away is only tested.
- Checked on every call: the hidden excerpt still gives its finding.
- Only tested: that this check never fails, which names are one character, and that the page and the
  bug report use the hidden excerpt.

**"Hide typing" never changes the open log's findings, totals or state.** Only tested. An excerpt
that's being replayed isn't the open log, and does change.

**Unless two runs are too different, each press of an ordinary key is paired once or listed as
unpaired.** Proved for any two logs. The pairs are in order in both runs, and each is two presses of
the same key (`compare/comparison.stet`). Nothing else is listed as unpaired
(`compare/differences.stet`), and a repeat or a modifier is never paired (`compare/run.stet`). Only
tested are that as many as possible are paired, how ties go, when runs are too different, and which
names are the same key.

**A run has no differences from itself,** and is never too different from itself. Proved for any log,
with "Cmd is Ctrl" on or off. For two different runs, the differences in modifiers, shortcuts, text
and findings are only tested, and so are their order and wording.

**Comparing changes neither run, and both cursors are the same by stepping as by jumping.** It's
proved that each run keeps its events, findings and totals. It's also proved that the last pair that
the leader has reached is found, and that the other cursor lands on that pair's press in the same
state, wherever it was before. That the page gives each cursor its own run and that pair, and keeps
it in view, is only tested. `test/long_runs.py` checks that comparing the hour-long sample takes at
most 5 s longer than opening the two logs.

**A log never leaves the browser, and nothing is kept.** package.stet forbids requests, links,
storage, cookies and messages, which the compiler checks. Copy and Download are the only ways out.

## The code

In site/src, `log/` reads and writes events, `replay/` rebuilds the state, `findings/` checks it,
`compare/` compares two runs, `roll/` lays a log out and `samples/` acts out the samples. None of those
has a var or a view. `session/` holds what's open, and `ui/` draws it. The `proofs/` folders there
hold lemmas.

The page uses Stet's look, data_table, code_view, gestures, uploads, icons, dialogs, menus, tabs,
toasts, tooltips and shortcuts. It leaves out zoomable, which scales both ways where the roll zooms
only in time; panes, since the lists go below the roll on a narrow screen; and range_slider, whose
thumbs would be far wider than ten seconds of an hour's overview. Comparing leaves out diff_view, which
draws lines of text and not steps, and std's diff, which has no rule for ties and may not be the
shortest past 500 changes.
