// The findings, and the excerpt of the one that's chosen.
import icons { Icon }
import extra/code_view
import ../findings/bug_report { caveat_on_keys, caveat_on_repeats, write_excerpt, write_report }
import ../findings/excerpt { Reproduction, excerpt_of, short_enough }
import ../findings/finding { Finding }
import ../log/times { clock }
import ../session/cursor
import ../session/excerpts
import ./copying { copy_as }
import ./following { follow_row }

pub view FindingList() {
  task follow_choice {
    restart on cursor.chosen

    if cursor.chosen is some(index) { follow_row("findings", "{index}") }
  }

  <label class="hiding">
    <input
      type="checkbox"
      role="switch"
      checked={excerpts.is_typing_hidden}
      on.change={excerpts.set_typing_hidden(checked)}
    />
    "Hide typing"
  </label>
  if cursor.recording.findings.is_empty() {
    <div class="all-clear">
      <Icon name={icons.circle_check}/>
      <strong>"No inconsistencies found"</strong>
      <p class="muted">
        "A hatched bar isn't a fault. It only means that the log can't say whether the key is still down."
      </p>
    </div>
  }
  <ol id="findings">
    for index, finding in cursor.recording.findings key index row_height 96 {
      <Card index={index} finding={finding}/>
    }
  </ol>
}

view Card(index: Size, finding: Finding) {
  live is_chosen = cursor.chosen == index

  <li class="finding" class.chosen={@is_chosen}>
    <button class="plain heading" aria-expanded={@is_chosen} on.click={cursor.choose(index)}>
      <span class="ordinal">"{index + 1}"</span>
      <strong>{finding.title()}</strong>
      <span class="when">{clock(finding.time)}</span>
      <span class="explanation">{finding.explanation()}</span>
    </button>
    if @is_chosen { <Excerpt index={index} finding={finding}/> }
  </li>
}

view Excerpt(index: Size, finding: Finding) {
  live found = excerpt_of(cursor.recording.events, finding, Set.of(cursor.recording.findings))

  if @found is some(events) {
    <Listing index={index} logged={Reproduction { events, finding }}/>
  } else {
    <p class="excerpt muted">"No excerpt of {short_enough} events or fewer was found for this."</p>
  }
}

view Listing(index: Size, logged: Reproduction) {
  live shown = excerpts.as_shown(logged)
  live text = write_excerpt(@shown.events)
  live about_repeats = caveat_on_repeats(logged.events, cursor.recording.events)
  live caveats = [@about_repeats, caveat_on_keys(@shown)].filter_map(caveat => caveat)
  live marked = @shown.events.count(event => event.line <= @shown.finding.line)

  action copy_report() {
    skip if running

    await copy_as("Markdown", write_report(@shown.finding, @text, @caveats))
  }

  <div class="excerpt">
    <code_view.Code
      text={@text}
      title="Reproduced in {@shown.events.size.with_noun("event", "events")}"
      language="shell"
      line_numbers={false}
      wrap={true}
      marked={(Int(@marked), Int(@marked))}
    />
    for caveat in @caveats { <p class="muted">{caveat}</p> }
    <div class="row">
      if not excerpts.is_replaying {
        <button class="small" on.click={excerpts.start_replay(index, logged)}>
          <Icon name={icons.scissors}/>"Replay the excerpt"
        </button>
      }
      <button class="small ghost" on.click={copy_report()}>
        <Icon name={icons.bug}/>"Copy a bug report"
      </button>
    </div>
  </div>
}
