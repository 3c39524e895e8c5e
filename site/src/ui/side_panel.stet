// The lists beside the roll.
import widgets/tabs
import ../session/comparing
import ../session/cursor
import ./difference_list { DifferenceList }
import ./event_table { EventTable }
import ./finding_list { FindingList }
import ./legend { Legend }

type Tab = differences | findings | events

pub view SidePanel() {
  var chosen = Tab.findings
  live shown_tabs = Tab.all.filter(tab => tab != :differences or comparing.on_screen is not none)
  live shown = if @shown_tabs.has(@chosen) { @chosen } else { Tab.findings }

  task show_new_differences {
    restart on comparing.times_begun

    if comparing.on_screen is not none { @chosen = :differences }
  }

  <aside>
    <tabs.Tabs
      id="side"
      class="choices"
      aria-label="Lists"
      items={@shown_tabs}
      selected={@shown}
      on.select={@chosen = value}
    >
      view label(item) {
        match item {
          :differences => "Differences ({comparing.differences.size.with_commas()})"
          :findings => "Findings ({cursor.recording.findings.size.with_commas()})"
          :events => "All events"
        }
      }
    </tabs.Tabs>
    <tabs.Panel id="side" class="contents">
      if comparing.on_screen is not none and @shown != :differences {
        <p class="muted whose">"Run {comparing.leader.label}: {cursor.recording.title}"</p>
      }
      match @shown {
        :differences => if comparing.on_screen is some(comparison) {
          <DifferenceList key={comparing.times_begun} comparison={comparison}/>
        }
        :findings => <FindingList/>
        :events => <EventTable/>
      }
    </tabs.Panel>
    <Legend/>
  </aside>
}
