// The keyboard shortcuts, and a dialog that says what the picture means.
import widgets/dialog
import widgets/shortcuts { Command }
import ./session
import ./tools { Tool }

type Shortcut = pick(Tool) | pause | hurry | help

const commands: List<Command<Shortcut>> = [
  Command { id: :pick(:bury), label: "Bury tubers", keys: "1" },
  Command { id: :pick(:rain), label: "Make rain", keys: "2" },
  Command { id: :pick(:tap), label: "Tap the ground", keys: "3" },
  Command { id: :pick(:watch), label: "Watch an animal", keys: "4" },
  Command { id: :pause, label: "Pause or play", keys: "p" },
  Command { id: :hurry, label: "Fast or slow", keys: "f" },
  Command { id: :help, label: "This help", keys: "?" },
]

var listener = shortcuts.Listener()
var is_open = false

pub fn open() { @is_open = true }

pub fn press(key: KeyEvent) {
  match @listener.press(key, commands) else return {
    :pick(tool) => session.pick(tool)
    :pause => session.set_pace(if session.pace == :paused { :normal } else { :paused })
    :hurry => session.set_pace(if session.pace == :fast { :normal } else { :fast })
    :help => open()
  }
}

pub view Help() {
  if not @is_open { return }
  <dialog.Dialog class="help" aria-label="How it works" on.close={@is_open = false}>
    // With the focus on Close, it would open scrolled to its end.
    <h2 tabindex="-1" autofocus>"How it works"</h2>
    <p>
      "You can see the tubers, but the mole rats can't. A digger has only the feel of the soil, "
      "its family's past finds, and the thumps of its relatives. Pale hardpan is slow to dig, and "
      "every bite of it has to be paid for with food."
    </p>
    <p>
      "A year is three minutes of green season, and then two of drought. In a drought no rain falls "
      "but yours, no wild tuber comes up, and dry soil takes twice as long to dig. Soaked soil is as "
      "quick as ever."
    </p>
    <p>
      "Every animal eats a bite a year from its family's store. A family with none is hungry, and is "
      "marked in red. If its foragers can reach no tuber, they fetch from relatives who have more "
      "than ten bites, once their burrows have met."
    </p>
    <p>
      "For every twenty seconds on end that a family goes hungry in a drought, a worker leaves for "
      "good, until ten remain. Bury tubers by their tunnels to keep them, and with food to spare "
      "they'll grow back to 24. The figures count those here, those born and those who have left."
    </p>
    <p>
      "You can also send a worker to live with relatives. Watch one that's off duty or in a chain, "
      "and choose a nest on its card. It eats from its new family's store at once, takes no food "
      "along, and walks there once it has handed on any scoop. There has to be a tunnel to that "
      "nest, a family has from 10 to 24 members, and a chain always keeps a hand."
    </p>
    <p>"The dots in front of a digger show what it has in mind."</p>
    <ul>
      <li><b class="prospect">"White"</b>" is a straight drive, or a new shaft to the surface."</li>
      <li><b class="search">"Yellow"</b>" is a short branch near a find."</li>
      <li><b class="answer">"Blue"</b>" leads to a thump, which may be one of yours."</li>
    </ul>
    <p>
      "With no mouse, Tab to the picture. The arrows aim, + and - zoom, and Enter uses the tool."
    </p>
    <shortcuts.Sheet commands={commands}/>
    <footer><button class="primary" on.click={@is_open = false}>"Close"</button></footer>
  </dialog.Dialog>
}
