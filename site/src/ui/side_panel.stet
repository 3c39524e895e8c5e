// The lists beside the roll.
import widgets/tabs
import ../session
import ./event_table { EventTable }
import ./finding_list { FindingList }
import ./legend { Legend }

type Side = findings | events

pub view SidePanel() {
  var side = Side.findings

  <aside>
    <tabs.Tabs
      id="side"
      class="choices"
      aria-label="Lists"
      items={Side.all}
      selected={@side}
      on.select={@side = value}
    >
      view label(item) {
        match item {
          :findings => "Findings ({session.recording.findings.size.with_commas()})"
          :events => "All events"
        }
      }
    </tabs.Tabs>
    <tabs.Panel id="side" class="contents">
      match @side {
        :findings => <FindingList/>
        :events => <EventTable/>
      }
    </tabs.Panel>
    <Legend/>
  </aside>
}
