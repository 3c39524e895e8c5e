# Keyboard Event Piano Roll

This web page is for developers of desktop apps who are chasing a key that sticks. You paste a log
of the key, focus and text events from a test run, and the page draws each held key as a bar, like a
note on a piano roll. It points out what doesn't add up, such as a stuck modifier, or a shortcut
that fired in the middle of composing a character. It calls each of those a *finding*, and cuts the
log down to an *excerpt* of a few events that reproduce it. There's no server.

## Finding a stuck key

The page is written in Stet, whose pages are experimental, and it has only been tried in Chromium.
Run this in the project's folder, and open the address that it prints.

    stet run --watch

Click **Paste a log**, paste these lines, and click **Open**. Each has a time in milliseconds and an
event. Alt is held as the window loses the focus, so the app never hears its release. Later F is
typed with no modifiers, and the app takes it for Alt+F.

```
0    focus Editor
100  down AltLeft mods=alt
300  blur Editor
2000 focus Editor
2500 down KeyF mods=none
2501 shortcut Alt+F
2560 up KeyF mods=none
```

Alt's bar turns hatched when the focus leaves, since the log can't tell whether the key is still
down. The list beside the roll has one finding, "Stuck modifier" at 0:02.501. Click
**Copy a bug report** under it, and you have this Markdown to paste into an issue.

````
**Stuck modifier**

Alt+F fired while AltLeft was up. The app seems to have missed its release.

```
100 down AltLeft mods=alt # line 2
300 blur Editor           # line 3
2000 focus Editor         # line 4
2500 down KeyF mods=none  # line 5
2501 shortcut Alt+F       # line 6
```
````

To look around, click the roll, step with ← and →, or press P to play. The panel below shows the
keys, the focus, the composition and each window's text at the cursor. Drag to pan, and pinch or
Ctrl+scroll to zoom. The ruler's times never overlap at any zoom. `[` and `]` move between findings.
You can also [hide what was typed](#hiding-what-was-typed) before you publish a report, or
[compare two runs](#comparing-two-runs) of one test.

## What's proved, and what's only tested

The proofs are about calls that return, and most begin once a log has been read and put in order. So
**reading a log is only tested,** including how keys are named, which of them are modifiers, and
what a shortcut's name needs. **What's on the screen is only tested** too, including the bars, the
totals, the text, the notices and what the controls do. The files named here are in site/src.

**A log never leaves the browser, except by Copy and Download, and nothing is kept after a reload.**
package.stet forbids requests, links, storage, cookies and messages, and the compiler checks that.

**The state at an event is the same whether you step or jump to it.** That's proved for any moves
over any log, and so is that the clock keeps in step with the cursor (`replay/player.stet`). That
the cursor and the roll have the same log is only tested.

**Automatic repeats don't count as presses,** apart from the
[known exceptions](#presses-and-repeats). That's proved for a hold of any length, with any mix of
marked repeats, unmarked ones at most 2 s apart, and X11's pairs from 150 ms after the first `down`
(`replay/promises/repeats.stet`). Any events may come between, but unmarked repeats aren't covered
once another key is typed or the held modifier's flag is cleared. A pair is also proved to be a
repeat if its key was up or never seen, or has just repeated that way. Other pairs are only tested.

**Real presses do count.** The same file proves that of a `down` that isn't marked as a repeat, if
it's the key's first event or follows its release, by at least a millisecond for an ordinary key. It
proves that a quick double letter counts twice. A second press with no release is only tested.

**Putting events in order changes only their times.** It's proved to leave an ordered log alone, and
to keep the time of a key event that's later than the first event and every earlier key event. The
halves of an X11 pair are proved to keep one time, unless a key event or a change of focus between
them is stamped later (`log/order.stet`). Midnights are only tested, and so is that what the app
logs inside a pair changes no count.

**A key that's down when the focus leaves is unknown until another event settles it.** It's proved
that it becomes unknown, and just what settles it (`replay/promises/unknown_keys.stet`).

**These findings are proved to be listed, or not to be** (`findings/promises/`).

- A shortcut is reported if it needs a modifier that was off in the flags of its keystroke, which is
  the key-down that fired it. So is one that needs `CmdOrCtrl` when both were off. That's as long as
  no event between the two is a `focus` or a `blur`, or has that modifier's key or flag. A keystroke
  with no flags, a late `blur` and a second `focus` are only tested.
- A shortcut is never blamed on a modifier that's shown as down, or that was down at its keystroke.
- A shortcut in a composition is reported, if there's been no `focus` since the composition's last
  event. It never is when there's no composition, or once the focus is back at an unknown one. When
  a composition becomes unknown is only tested.
- A change of focus that ends the hold of a key that has been quiet for too long reports it, leaves
  it unknown and blames no other key. Working out when the key went quiet is only tested.
- If a Ctrl key is down and AltGraph goes down without Ctrl's flag, Ctrl isn't blamed, and nor is
  its repeat or release if that comes next. An unknown Ctrl key isn't covered, and events in between
  and a second release are only tested.

**All other findings are only tested,** by hand and against a model desktop that logs four kinds of
repeats, with and without flags (`findings/desktop.tests`). A healthy run may only report keys that
were held quietly for too long before a switch. A run with any of 14 faults planted has to report
that one too, at the right line and with the time of its cause. The model leaves out the healthy
keyboards that the limits below name, and remapped ones, which `log/browser_keys.tests` covers.

**An excerpt has at most 12 events, and reproduces its finding.** That's checked on every call, and
it's proved that no excerpt gets past the check. It's proved to have the log's own events in order,
changed only by adding `repeat` to a repeat (`findings/excerpt.stet`). That one is always found, and
that it works when it's pasted back, are only tested.

**"Hide typing" replaces each key whose name is one character, and each character of text.** It's
proved to change nothing else in an excerpt or its finding, so other keys and text of the same length
are hidden to the very same events (`findings/promises/hiding.stet`). Where keys have to be told
apart, it's only proved that each gets a stand-in, and that the blamed one's is `KeyX`. That a
hidden excerpt still gives its finding is checked on every call. It's only tested that this check
never fails, which names are one character, that the other stand-ins give nothing away, that the
page and the bug report use the hidden excerpt, and that the open log's findings, totals and state
don't change.

**A comparison pairs each press of an ordinary key once, or lists it as unpaired,** unless the runs
are too different. It's proved that the pairs are in order and of the same key, that nothing else is
paired or listed that way, and that neither run changes (`compare/`). A run is proved to have no
differences from itself, and never to be too different from itself. The other run's cursor is proved
to land on the last pair that the leading run has reached, in the same state wherever it was before. It's
only tested that as many as possible are paired, how ties go, when runs are too different, which
names match, what the other kinds of difference are, and that the page gives each cursor its own run
and that pair.

## The rules and their limits

A *limit* is a case in which the page can mislead you. An *ordinary* key is one that isn't Ctrl,
Alt, Shift or Meta, so AltGraph and CapsLock are ordinary.

### Opening a log

You can paste or drop a log, record your own keyboard, or open a sample. The samples are made up,
and act out bugs that each system is known for. The recorder can open its earlier recordings again,
even canceled ones, and any log can be downloaded. A notice says how many unreadable lines were left
out.

Only the dialogs take a pasted log, and each keeps its last one to be corrected or opened again.
That starts out selected, so pasting or typing replaces it. A paste outside its field replaces it
too, and any paste replaces a log of over 200,000 bytes, which is too long to edit.

Limits:

- Once a click or a key has placed the caret in the kept log, a paste is joined to it.
- A log that deletes thousands of times from one unbroken run of flag emoji or conjuncts can take a
  minute to open.

### Writing a log

Each line has a time, in milliseconds or as `14:03:07.250`, and one of these events.

| Event | Meaning |
|-|-|
| `down KeyA`, `up KeyA` | A key, by any name. Modifiers are known by names such as `ShiftLeft`, `Control_R`, `VK_LWIN` and `Cmd` |
| `… mods=ctrl+shift`, `… mods=none` | The modifier *flags* that the key event carried |
| `… repeat`, `… fresh` | A *mark*, by which the system says that it is, or isn't, an automatic repeat |
| `focus Editor`, `blur Editor` | A window gains or loses the focus. The name can be left out |
| `text "a"`, `delete 2` | An *edit*, which adds text or takes characters off |
| `compose-start`, `compose-update "´"`, `compose-end "é"` | A *composition*, and its *draft* so far. Its end types the text, so don't log that again |
| `shortcut Ctrl+S` | The app ran a shortcut |

A word that begins with `#` starts a comment, and other words are joined by single spaces. So a name
or a text needs quotes if one of its words begins with `#` or `"`, or if it has a tab, a line break,
or a space that's doubled or at either end. A key's name needs them for any space. What's in quotes
is a JSON string, as in `focus "Chat #general"` and `text " "`.

JSON with the DOM's own names works too, as an object on each line or as one array. `window` names
or numbers the window of a `focus` or a `blur`, and
`{"type":"shortcut","name":"Ctrl+S","timeStamp":9}` is a shortcut.

Limits:

- There's no warning of an unquoted `#`, so `Chat #general` and `Chat #random` are one window.
- If JSON gives only some of the four flags, the rest are taken to be off, and a held key is called
  stuck.

### Times

Times are rounded to the millisecond and counted from the first event. A time of day that steps back
by over 2 hours is the next day's.

Events keep the log's order. Where the stamps step back, a key event keeps its time if that's later
than the first event's and every earlier key event's. The others are moved to fit, and a notice says
how many were. Where a key's `up` and its next `down` have one stamp, an edit, a shortcut or a
composition event between them never moves another event, and is itself moved to fit.

### Keys' names

In JSON and in the recorder, a key goes by its `code`. It goes by its `key` if it's AltGr, an
ordinary key that acts as a modifier, or a modifier whose `key` names none, as when Ctrl is made
Caps Lock. A `key` that's missing, empty, `Process`, `Dead` or `Unidentified` doesn't count.

A `keyup` releases the key that its `code` last pressed, whatever its own `key` says, and is named
as a `keydown` would be if there was none. A held key's repeats keep its name too, if they're marked
or come within 2 s of each other.

Limits:

- A modifier whose name isn't known, such as `LEFT_SHIFT`, is an ordinary key, with no notice. So is
  one that goes down with a `key` such as `GroupNext` or `Hyper`, even if it sets its flag.
- Two keys that go by one `key` are taken for one. So are two letters with the same capital, such as
  Turkish ı and i or Greek σ and ς, which can give a false finding or hide a difference.
- A healthy key can be called stuck if Alt and Meta are swapped, or if keys are named by their
  characters, so that `!` comes up as `1`. So can a modifier that has been made an ordinary key, if
  its `key` doesn't count. JSON's `location` is ignored, so holding both Shift keys does it if
  there's no `code`.

### Presses and repeats

A `down` is a repeat in three cases, and is otherwise a press.

1. **It's marked `repeat`.**
2. **It's unmarked, and its key is down or unknown.** It has to come within 2 s of when the key was
   last *heard of*, with no ordinary key pressed between. A key is heard of at each of its own
   events, and when flags settle it as down.
3. **It's the second half of X11's pair,** which is an `up` and a `down` of one ordinary key in the
   same millisecond. The key may have been pressed before the log began, or in another window. But
   an `up` begins no pair if it ends a press that the log shows less than 150 ms earlier, since a
   script may type a double letter that way.

Where the log has no press, a run of pairs under 150 ms apart stands in for it in the rules about
what was typed when, though it isn't counted as one.

Limits:

- A quick real press after a lost release looks like an unmarked repeat, unless it's marked `fresh`.
- A script that holds a letter for 150 ms and then doubles it with no gap gets a repeat. Even
  `fresh` doesn't outrank a pair, since a toolkit may not know X11's pairs.
- A pair counts as a press if it rounds to two milliseconds, such as 500.45 and 500.55, or has a key
  event or a change of focus with a later stamp between its halves.
- If a log's first event for a repeating key is a pair's unmarked `down`, that counts as a press,
  and so does each pair that follows within 150 ms of the last.
- An unmarked repeat counts as a press after over 2 s in another app, or if it's of a Ctrl key that
  AltGr has settled as up. So does one of any key after AltGraph is pressed, and that key is called
  stuck.

### Unknown keys

A key that's down when the focus leaves is *unknown*, which isn't a finding by itself. Its own next
event settles it, and getting the focus back doesn't.

Other keys' flags settle a modifier too. Shift is up if they lack it, and down if they have it and
the other Shift key is up. The other Shift key's own flags settle nothing. A key that only flags
showed to be down is unknown again if its other side's first event is a release or a repeat, since
that key may have set them. The same goes for Ctrl, Alt and Meta.

### Stuck keys

The page reports a release that never came, a flag that's set for a modifier that's up, a release or
a repeat of a key that's up, and keys that are pressed while no window has the focus. It doesn't
report the release of a key that may have been pressed in another window.

A key is *quiet* from when it was last heard of. When the focus leaves, one that's down is stuck if
it has been quiet for over 2 s, or a modifier for over 10 s, since people hold those to switch
windows. It's reported just once for that. At the end of a log, 2 s is enough for any key.

AltGr also sends a Ctrl key on some keyboards. So a `down` of AltGraph without Ctrl's flag settles a
Ctrl key that's down or unknown as up, with no finding. Nor are that key's repeats or its next
release reported, unless it has been pressed again first. That excuses no shortcut.

Limits:

- Quiet is only a guess at a lost release. A key that's really held, but doesn't repeat, is called
  stuck even if other keys carry its flag. A release that's lost shortly before a switch goes
  unreported.
- A modifier can be called stuck if one of its keys is brought back from another app, and either
  repeats unmarked or is still held when the other is used.
- AltGr is only known by a `down` of `AltGraph` that has flags. Its Ctrl key can still be blamed if
  that came in another app, or if Ctrl repeats with no repeat of AltGraph after it.
- A real Ctrl key that's held with AltGr is settled as up too. So its flag may then be called stuck,
  and a lost release of it is missed.
- "Keys without focus" counts from the last `blur`, so a second one makes the gap look too short.

### Shortcuts' names

A shortcut's modifiers are joined by `+` or `-`, and the symbols ⌃, ⌥, ⇧ and ⌘ need no joiner. The
key itself may be `+` or `-`. Findings and excerpts keep the name as it was written.

Only a chord's last step is checked. A step ends at a comma and a space, or at a space after a key
of one character, so `Ctrl+K S` has two steps, and `Ctrl + S` and `Ctrl+Page Down` have one.

A step that's joined only by hyphens is taken for a command, and needs no modifier, if its first
word isn't one and its last is longer than one character. So `open-command-palette` needs none,
while `Mod-Shift-P` needs Shift and `ctrl-pagedown` needs Ctrl.

A name such as `save` or `C-s` shows no modifier in any of its steps. A notice says how many of
those weren't checked, and gives the first one's name and line. It leaves out a name that's just its
keystroke's key, such as `F5`, or `S` for KeyS, whatever its case and spaces.

Limits:

- A step that ends in a longer key needs its comma, so `Ctrl+F5 S` is one step that needs Ctrl.
- `Ctrl+S (Save)` is read as a chord, and goes unchecked with no notice.
- `command-palette` and `open-command-p` are taken to need Cmd, and `Mod-Shift-Enter` for a command.
- A word that isn't known is skipped, so `Mod-Shift-Z` is only checked for Shift, with no notice.
- A plain key is in the notice if its keystroke is spelled another way, as `Esc` is for Escape.

### Shortcuts with a stuck modifier

A shortcut is judged by its *keystroke*, which is the last `down` of an ordinary key. It blames each
modifier once, by its key that was seen last, or by a plain name such as Ctrl if the log has shown
none. No modifier is blamed if one of its keys was down at the keystroke.

- **If the keystroke's flags lack the modifier,** it's stuck, as long as the focus hasn't moved
  since and no event since has named its key or carried its flag.
- **If the keystroke has no flags,** the modifier may have been pressed in another window. So it's
  only stuck if its key was seen to be up after the focus last moved and before the keystroke. Where
  the keystroke is a repeat, the key has to have been up before the last press of an ordinary key,
  or else over 100 ms before the repeat, since an app may log its shortcuts late.
- **If the modifier's key is unknown,** it may be stuck, and is reported unless the keystroke has
  its flag.

`CmdOrCtrl` and `CommandOrControl` are met by either modifier. They give one finding, and only where
the keystroke's flags would have both blamed. They add nothing to a shortcut that also names Ctrl or
Meta.

Limits:

- A shortcut that's logged late can be blamed, if its modifier has been let go and another keystroke
  has come.
- With no flags, one that wrongly fires at a repeat within 100 ms of the release goes unreported.
- A release in the millisecond that the focus comes back counts as after it.

### Text and compositions

An edit or a composition's event belongs to the window that has the focus, or last had it. Text is
only ever edited at its end, since a log has no caret or selection.

The page reports a shortcut, a change of focus or a new start in the middle of a composition, and
composed text that had no start.

A composition that the focus leaves is unknown until that window's next composition event. A
`compose-update` resumes it, a `compose-end` types its text, and a `compose-start` replaces it. None
of those is a finding, even if no window has the focus yet. A shortcut still cuts into it until the
focus has come back. The roll's one lane for compositions shows the current window's, or else the
unknown one that began last.

Limits:

- Once the focus is back, an unknown composition may really be going on, but a shortcut that cuts
  into it before its next event isn't reported.
- A composition is falsely said to have no start if it's resumed under another window's name. That
  happens when it began before the log's first `focus`, or only some `focus` lines have the name. An
  end that comes after the next window's `focus` gets the same finding, and types in that window.
- Text from before the first `focus` stays in an unnamed window, and so does a draft. A JSON event's
  `window` doesn't say where its text goes.
- `delete` takes a letter with all its marks, where an app may take one mark.
- A JSON `input` with neither `inputType` nor `isComposing` is typed even if it's a draft, so
  composing é can give "´éé".

### Excerpts

An excerpt can be copied, or replayed by itself, and gives each event's line in the log, beside the
event or, where there's no room, below it. In a tangled log it may show other findings as well as
its own. If none were found, the page would say so.

An unmarked repeat is only known by the one before it, so no 12 lines can show a key still repeating
a minute after its press. An excerpt leaves the repeats out if it can. Where the finding needs one,
as after a change of focus, it adds `repeat` to those that it keeps, and the page and the bug report
say so.

Limit: a bug report that's copied during a replay is about the excerpt. It has the excerpt's own
lines and times, and doesn't say if `repeat` was added.

### Hiding what was typed

"Hide typing", above the findings, is off at first. It stays as set when another log is opened, and
applies to both runs of a comparison. While it's on, an excerpt is changed in two ways wherever it's
shown, copied or replayed, and so is the bug report, with its sentence.

- **A key whose name is one character is written as `KeyX`.** It may have a prefix that the roll
  leaves off, in any case, so KeyP, Digit7, VK_P, Qt's Key_P and `é` all read alike.
- **Each character of a text or a draft becomes `x`,** spaces too. Characters are counted as
  `delete` counts them, here and in a key's name.

Some excerpts can't reproduce their finding with one name for every key. If A is stuck while B is
tapped, B's release would free it. Just in those, the keys take `KeyX`, `KeyY`, `KeyZ`, `KeyW` and
so on as they first appear, but one that's blamed goes first. The page and the bug report then say
that those only stand in for the real keys.

An excerpt that's being replayed follows the switch at once, all over the page. One that has been
made run A of a comparison is a log like any other, and stays as it was.

Limits:

- **Only excerpts and bug reports are hidden.** The roll, the state, the event list, a finding's
  sentence on the page, the list of differences and the download show the log as it is. So don't
  publish those, or a picture of the page.
- Longer names aren't hidden, and there's no warning. That includes Comma, Numpad7, Space and X11's
  `eacute`, and letters that are spelled as `SDLK_p`, `XK_p`, `GLFW_KEY_P`, `Qt::Key_I` or `'p'`.
- The names of windows and shortcuts are kept, so `Ctrl+S` tells which key came before it.
- Times, flags, marks, line numbers, a text's length and the counts of deletes are kept. They show
  the rhythm of typing and where the capitals were. Repeats and stand-ins show which presses were of
  one key.
- A hidden excerpt's totals and other findings can change. Two keys that overlap become one that
  repeats or is released twice, and `shortcut S` gets the notice about unchecked names.

### Comparing two runs

"Compare with…" takes a second log: pasted, a file or a sample. The open log or excerpt is run A,
and the new one is B, in place of any earlier B. The sample "One test on two systems" opens both of
its runs. Closing either leaves the other open alone. Opening a log ends the comparison, but
replaying an excerpt and coming back doesn't.

**Pairs.** Presses of ordinary keys are paired, as many as possible, in order in both runs. On a
tie, the first pair that differs is the one that's earlier in A, or else in B. Names match whatever
their case, their spaces, or a prefix that the roll leaves off. Return is Enter, and Esc is Escape.
If over 1,000 presses of each run would be unpaired, the runs are too different, and nothing is
paired or listed.

**Differences** are listed by step, and can be copied as text. A step is a paired press and the
events before the next one, or whatever precedes the first pair. Within a step, they come in this
order.

1. **Modifiers** that are on at the paired press in one run, and off in the other. The press's flags
   decide. Without flags, a modifier is on if one of its keys is down, and otherwise differs from
   nothing if one is unknown. The same difference at consecutive pairs is listed once, with its
   count.
2. **Presses** that are unpaired: all of A's, and then all of B's.
3. **Shortcuts,** if they or their order differ. Two names are the same shortcut if each step of the
   chord has the same key and the same modifiers, in any order and spelling. No name is taken for a
   command here. A word that isn't known has to be in both, and `CmdOrCtrl` is neither Ctrl nor Cmd.
4. **Text,** if what's typed and deleted differs, however it was split or composed. So é is the same
   as e and a combining accent, but typing `ab` and deleting one isn't the same as typing `a`.
5. **Findings** whose title only one run has in the step, A's first. A finding is in the step of the
   event that exposes it.

A shortcut or an edit is left out if the last key event before it was a repeat, or a release that's
marked as one. "Cmd is Ctrl" makes Cmd, Ctrl and `CmdOrCtrl` one modifier in 1 and 3. It's off in
each new comparison.

**The cursors.** One run leads: A at first, and then whichever was last clicked, dragged, zoomed or
chosen. The controls, the findings and the event list work on that one. The other's cursor is on the
partner of the last paired press that the leader has reached, or at the start. Its roll has the same
zoom, keeps that cursor in view, and lines the two presses up where it can. Choosing a difference
goes to its first event in A, or in B if A has none, and that run leads.

Limits, besides those of the presses and findings that it goes by:

- Times, releases, repeats, drafts, the focus, the window that text goes to, and a modifier that's
  tapped between two pairs give no difference, unless they cause a finding. Nor does a paste after a
  repeat.
- Findings go by their titles alone, so two different stuck keys in a step match.
- Other names for a key don't match, such as `VK_BACK` and `Backspace`, `.` and `Period`, `" "` and
  `Space`, or `!` and `Digit1`. The same goes for `Ctrl+Plus` and `Ctrl++`.
- Pairs go by names and order alone. If one of a double letter is missing, the second is blamed, and
  a press may be paired with one that's far from where the test meant it. A run that stops early
  leaves all the rest of the other in its last step. One that starts late has its first presses
  paired here and there in the part that it missed.
- Text or a shortcut that one app logs after the next paired press gives two differences. So can a
  finding that the runs expose at different events, and an input method that commits at another key.
- A copied list leaves out the notices, so it can say "no differences" of runs that only differ on
  an unreadable line.

## Working on the code

    stet test             # runs the tests, many of which need Chromium
    stet test --scripts   # also runs the scripts in test/, which need Python 3.10 too
    stet prove            # proves the claims

In site/src, `log/` reads and writes events, `replay/` rebuilds the state, `findings/` checks it,
`compare/` compares two runs, `roll/` lays a log out and `samples/` acts out the samples. None of
those has a var or a view. `session/` holds what's open, and `ui/` draws it. A `promises/` folder
says what's proved of the code beside it, and a `proofs/` folder has the lemmas and invariants.

The scripts drive the built page. `test/pasting.py` checks with real keys that a paste in a dialog
is never dropped. `test/long_runs.py` checks that comparing the hour-long sample takes at most 5 s
longer than opening the two logs. `test/recorder.py` uses Chromium's simulated input method and
made-up remapped keys, and the recorder hasn't been tested with real ones.

The page uses Stet's look, data_table, code_view, gestures, uploads, icons, dialogs, menus, tabs,
toasts, tooltips and shortcuts. It leaves out zoomable, which scales both ways where the roll zooms
only in time; panes, since the lists go below the roll on a narrow screen; and range_slider, whose
thumbs would be far wider than ten seconds of an hour's overview. Comparing leaves out diff_view,
which draws lines of text and not steps, and std's diff, which has no rule for ties and may not be
the shortest past 500 changes.
