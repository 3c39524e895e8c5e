// A strip that reports where it's pressed or dragged, as a share of its width.

pub view Scrubber(children: view(), on.scrub: F64, ...div) {
  var is_held = false

  <div
    style.cursor="ew-resize"
    style.touch-action="none"
    on.pointerdown={
      @is_held = event.button == 0
      if @is_held { on.scrub(event.x / event.width) }
    }
    on.pointermove={if @is_held { on.scrub(event.x / event.width) }}
    on.pointerup={@is_held = false}
    on.pointercancel={@is_held = false}
    ...
  >
    children()
  </div>
}
