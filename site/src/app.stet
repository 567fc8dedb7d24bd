// The page: a canvas that fills the window, with a few controls over it.
import browser
import extra/gestures
import extra/zoomable/buttons
import widgets/toasts
import widgets/tooltips
import ./page/gesture { Touch }
import ./page/heading { Heading }
import ./page/help
import ./page/session
import ./page/toolbar { Toolbar }

view Page() {
  <main class="dark" on.keydown={help.press(event)}>
    <Cutaway/>
    if session.has_gpu == false {
      <p class="panel no-gpu">"This page needs WebGPU."</p>
    } else {
      <Heading news={session.news.text()} figures={session.figures}/>
      <Toolbar/>
      <div class="zoom wide-only">
        <buttons.Buttons
          can_zoom_in={session.lens.can_zoom_in()}
          can_zoom_out={session.lens.zoom() > 1.001}
          on.zoom={session.zoom_by(value)}
        />
      </div>
    }
    <help.Help/>
    <toasts.ToastList/>
    <tooltips.Tooltips/>
  </main>
}

// A click uses the tool, and a drag moves the view. With the keyboard, the arrows move a mark, and
// Enter uses the tool there.
view Cutaway() {
  var touch = Touch.new()

  <canvas
    role="img"
    aria-label="A cutaway of desert ground, where mole rats dig tunnels."
    tabindex="0"
    on.mount={session.draw_on(element)}
    on.pointerdown={if event.button == 0 { @touch.press(event) }}
    on.pointermove={
      if @touch.move(event) is some((kind, motion)) { session.move_view(kind, motion) }
    }
    on.pointerup={if @touch.lift(event) { session.use_tool(event.x, event.y) }}
    on.pointercancel={@touch.cancel(event)}
    on.wheel.prevent={session.move_view(:scroll, gestures.wheel(event, always_zooms: true))}
    on.keydown={
      if @touch.is_pinch() { return }
      if event.key == "Enter" { session.use_tool_at_aim() }
      motion = gestures.key(event, session.lens.width, session.lens.height) else return
      session.move_view(gesture.of_key(event), motion)
    }
  ></canvas>
  <div class="aim" style.left="{session.lens.aim_x}px" style.top="{session.lens.aim_y}px"></div>
}
