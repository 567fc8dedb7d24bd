// The page: a canvas that fills the window, with a few controls over it.
import browser
import widgets/toasts
import widgets/tooltips
import ./page/session
import ./page/toolbar { Toolbar }

view Page() {
  <main class="dark">
    <Cutaway/>
    if session.has_gpu == false {
      <p class="panel no-gpu">"This page needs WebGPU."</p>
    } else {
      <Toolbar/>
    }
    <toasts.ToastList/>
    <tooltips.Tooltips/>
  </main>
}

view Cutaway() {
  <canvas
    role="img"
    aria-label="A cutaway of desert ground, where mole rats dig tunnels."
    on.mount={session.draw_on(element)}
    on.click={session.use_tool(event.x, event.y)}
  ></canvas>
}
