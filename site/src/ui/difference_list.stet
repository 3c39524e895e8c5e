// What two runs did differently.
import icons { Icon }
import ../compare/comparison { Comparison, Side }
import ../compare/differences { Difference }
import ../compare/report { lines_for, sentence_for, write_report }
import ../session/comparing
import ./copying { copy_as }

// A step can have thousands of unpaired presses, which are only all shown once it's chosen.
const longest_heading = 160

pub view DifferenceList(comparison: Comparison) {
  action copy_list() {
    skip if running

    await copy_as("text", write_report(comparison, comparing.differences, comparing.is_cmd_ctrl))
  }

  <div class="tools">
    <button class="small ghost" on.click={copy_list()}>
      <Icon name={icons.clipboard_copy}/>"Copy the list"
    </button>
  </div>
  if comparison.is_too_different {
    <p class="empty">"The runs are too different, so nothing is paired or listed."</p>
  } else if comparing.differences.is_empty() {
    <div class="empty">
      <strong>"No differences"</strong>
      <p>"Times aren't compared, and nor are repeats or what they type."</p>
    </div>
  }
  <ol id="differences">
    for index, difference in comparing.differences key index row_height 84 {
      <Card index={index} difference={difference} comparison={comparison}/>
    }
  </ol>
}

view Card(index: Size, difference: Difference, comparison: Comparison) {
  live is_chosen = comparing.chosen_difference == index
  live sentence = sentence_for(difference, comparison)
  live is_long = @sentence.size > longest_heading

  <li class="difference" class.chosen={@is_chosen}>
    <button
      class="plain heading"
      aria-current={if @is_chosen { some("true") } else { none }}
      on.click={comparing.choose_difference(index)}
    >
      <span class="ordinal">"{index + 1}"</span>
      <strong>
        {@sentence.first_bytes(longest_heading)} if @is_long { "…" }
      </strong>
      for side in Side.all {
        <span class="lines">"{side.label}: {lines_for(difference, comparison, side)}"</span>
      }
    </button>
    if @is_chosen and @is_long { <p class="whole">{@sentence}</p> }
  </li>
}
