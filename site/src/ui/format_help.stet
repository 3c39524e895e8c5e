// The two formats, each taught by an example that can be opened.
import extra/code_view
import widgets/tabs

const plain_example = """
  0    focus Editor
  100  down KeyA mods=none
  102  text "a"
  600  down KeyA repeat
  602  text "a"
  640  up KeyA
  700  delete 1
  900  compose-start
  902  compose-update "´"
  1100 down ControlLeft
  1250 shortcut Ctrl+S  # too soon
  1400 compose-end "é"
  1600 blur Editor
  """

const json_example = [
  `{"type":"focus","timeStamp":0,"window":"Editor"}`,
  `{"type":"keydown","timeStamp":90,"code":"AltLeft"}`,
  `{"type":"shortcut","timeStamp":200,"name":"Alt+F"}`,
  `{"type":"keydown","timeStamp":900,"code":"KeyA","altKey":false,"repeat":false}`,
  `{"type":"input","timeStamp":902,"data":"a"}`,
  `{"type":"keyup","timeStamp":990,"code":"KeyA"}`,
].join("\n")

table Format | title: Str    | example: Str {
  plain      | "Plain lines" | plain_example
  json       | "JSON"        | json_example
}

pub view FormatHelp(can_fill: Bool, on.fill: Text) {
  var format = Format.plain

  <div style.min-width="0">
    <tabs.Tabs
      id="formats"
      aria-label="Formats"
      items={Format.all}
      selected={@format}
      on.select={@format = value}
    >
      view label(each_format) { {each_format.title} }
    </tabs.Tabs>
    <tabs.Panel id="formats" class="stack" style.padding-top="0.6rem">
      <p class="muted">
        match @format {
          :plain => {
            "Each line has a time, in milliseconds or as 14:03:07.250, and an event. Keys can have any names. "
            <code>"mods=ctrl+shift"</code> " gives an event's modifier flags. "
            <code>"repeat"</code>
            " marks an automatic repeat, and "
            <code>"fresh"</code>
            " a real press."
          }
          :json => "An object on each line, or one array, with the DOM's own names for key, focus, input and composition events. An array's items are numbered as lines."
        }
      </p>
      <code_view.Lines
        text={@format.example}
        language={@format.name}
        line_numbers={false}
        wrap={true}
      />
      if can_fill {
        <div>
          <button class="small" on.click={on.fill(@format.example)}>"Use this example"</button>
        </div>
      }
    </tabs.Panel>
  </div>
}
