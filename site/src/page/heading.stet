// The title, the news and the figures along the top of the window.
import ./report { Report }

pub view Heading(report: Report) {
  <header class="heading">
    <hgroup>
      <h1>"Tunnels That Meet"</h1>
      <p class="news">{report.news}</p>
    </hgroup>
    <section class="panel figures" aria-label="The colony">
      <Scoops report={report}/>
      <dl>
        <Figure label="mole rats" count={report.rats}/>
        <Figure label="tubers" count={report.tubers}/>
        <Figure label="meetings" count={report.meetings}/>
        <Figure label="fooled" count={report.fooled}/>
        <Figure
          label={if report.is_hungry { "hungry!" } else { "in store" }}
          count={report.larder}
        />
      </dl>
    </section>
  </header>
}

view Scoops(report: Report) {
  live ledger = report.ledger

  <p class="sum">
    "{@ledger.dug.with_commas()} scoops dug = "
    <span class="carried">"{@ledger.carried} carried"</span>
    " + "
    <span class="packed">"{@ledger.packed.with_commas()} packed"</span>
    " + "
    <span class="piled">"{@ledger.piled.with_commas()} piled"</span>
  </p>
  <div class="shares" aria-hidden="true">
    <div class="carried" style.flex-grow={@ledger.carried}></div>
    <div class="packed" style.flex-grow={@ledger.packed}></div>
    <div class="piled" style.flex-grow={@ledger.piled}></div>
  </div>
}

view Figure(label: Str, count: Int) {
  <div><dt>{label}</dt><dd>{count}</dd></div>
}
