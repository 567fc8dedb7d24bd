// The buttons along the bottom of the window.
import icons { Icon }
import ./help
import ./session { Pace }
import ./story { Portrait }
import ./tools { Tool }

table tool_icon(tool: Tool) -> icons.Drawing {
  :bury  => icons.sprout
  :rain  => icons.cloud_rain
  :tap   => icons.radio
  :watch => icons.eye
}

table pace_icon(pace: Pace) -> icons.Drawing {
  :paused => icons.pause
  :normal => icons.play
  :fast   => icons.fast_forward
}

pub view Toolbar() {
  <footer class="toolbar">
    if session.watch is some(watch) {
      <Watching portrait={watch.portrait}/>
    } else {
      <p class="hint">{session.tool.hint}</p>
    }
    <div class="panel row">
      <div class="segmented" role="group" aria-label="Tool">
        for tool in Tool.all {
          <button aria-pressed={session.tool == tool} on.click={session.pick(tool)}>
            <Icon name={tool_icon(tool)}/>{tool.label}
          </button>
        }
      </div>
      <div class="segmented" role="group" aria-label="Speed">
        for pace in Pace.all {
          <button
            aria-label={pace.label}
            data-tip={pace.label}
            aria-pressed={session.pace == pace}
            on.click={session.set_pace(pace)}
          >
            <Icon name={pace_icon(pace)}/>
          </button>
        }
      </div>
      <button
        class="ghost icon"
        aria-label="New desert"
        data-tip="New desert"
        on.click={session.start_over()}
      >
        <Icon name={icons.rotate_ccw}/>
      </button>
      <button class="ghost icon" aria-label="Help" data-tip="How it works" on.click={help.open()}>
        <Icon name={icons.circle_help}/>
      </button>
    </div>
  </footer>
}

view Watching(portrait: Portrait) {
  <aside class="panel portrait">
    <div>
      <h2>{portrait.name} " " <small>{portrait.family}</small></h2>
      <p>{portrait.doing}</p>
    </div>
    <button class="ghost icon" aria-label="Stop watching" on.click={session.stop_watching()}>
      <Icon name={icons.x}/>
    </button>
    <div class="send">
      // A button keeps its place, and so the focus, when a move changes the nests on offer.
      for k, to in portrait.relatives key k {
        <button class="small" on.click={session.send(portrait.id, to)}>
          "Send to the {story.families[to]} nest"
        </button>
      }
    </div>
  </aside>
}
