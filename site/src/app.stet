// The page: a canvas that fills the window, with a few controls over it.
import browser
import extra/gestures
import extra/zoomable/buttons
import widgets/toasts
import widgets/tooltips
import ./page/heading { Heading }
import ./page/help
import ./page/session
import ./page/toolbar { Toolbar }

view Page() {
  <main class="dark" on.keydown={help.press(event)}>
    <Cutaway/>
    if session.has_gpu == false {
      <p class="panel no-gpu">"This page needs WebGPU."</p>
    } else {
      <Heading report={session.report}/>
      <Toolbar/>
      <div class="zoom wide-only">
        <buttons.Buttons
          can_zoom_in={session.lens.can_zoom_in()}
          can_zoom_out={session.lens.zoom() > 1.001}
          on.zoom={session.zoom_by(value)}
        />
      </div>
    }
    <help.Help/>
    <toasts.ToastList/>
    <tooltips.Tooltips/>
  </main>
}

// A click uses the tool, and a drag moves the view. With the keyboard, the arrows move a mark, and
// Enter uses the tool there.
view Cutaway() {
  var pointers = gestures.Pointers.new()

  // Once a second finger has landed, a touch is a pinch until every finger has lifted.
  var has_pinched = false
  live is_pinching = @has_pinched and @pointers.count() > 0

  <canvas
    role="img"
    aria-label="A cutaway of desert ground, where mole rats dig tunnels."
    tabindex="0"
    on.mount={session.draw_on(element)}
    on.pointerdown={
      if event.button != 0 { return }
      @pointers.press(event)
      @has_pinched = @pointers.count() > 1
    }
    on.pointermove={
      motion = @pointers.move(event) else return
      if @is_pinching { session.zoom_view(motion) } else { session.drag_view(motion) }
    }
    on.pointerup={if @pointers.lift(event) { session.use_tool(event.x, event.y) }}
    on.pointercancel={@pointers.cancel(event)}
    on.wheel.prevent={session.zoom_view(gestures.wheel(event, always_zooms: true))}
    on.keydown={
      if @is_pinching { return }
      (width, height) = (session.lens.width, session.lens.height)
      if event.key == "Enter" { session.use_tool_at_aim() }
      if gestures.key(event, width, height) is some(motion) { session.steer_view(motion) }
    }
  ></canvas>
  <div class="aim" style.left="{session.lens.aim_x}px" style.top="{session.lens.aim_y}px"></div>
}
