// The title, the news and the figures along the top of the window.
import ../rules/earth { Ledger }
import ../rules/season { Season }
import ./figures { Calendar, Figures, Household }
import ./story

pub view Heading(news: Str, figures: Figures) {
  <header class="heading">
    <hgroup class="panel">
      <h1>"Tunnels That Meet"</h1>
      <p class="news">{news}</p>
    </hgroup>
    <section class="panel figures" aria-label="The colony">
      <div>
        <Date calendar={figures.calendar}/>
        <ul class="families">
          for k, household in figures.households key k {
            <Family name={story.families[k]} household={household}/>
          }
        </ul>
      </div>
      <div>
        <Scoops ledger={figures.ledger}/>
        <dl>
          <Figure label="mole rats" count={figures.census.here}/>
          <Figure label="born" count={figures.born}/>
          <Figure label="have left" count={figures.census.left}/>
          <Figure label="tubers" count={figures.tubers}/>
          <Figure label="meetings" count={figures.meetings}/>
          <Figure label="fooled" count={figures.fooled}/>
        </dl>
      </div>
    </section>
  </header>
}

table season_name(season: Season) -> Str {
  :green   => "green season"
  :drought => "drought"
}

view Date(calendar: Calendar) {
  live left = calendar.seconds_left

  <p class="date">
    "Year {calendar.year}, "
    <b class={calendar.season.name}>{season_name(calendar.season)}</b>
    ", {@left / 60}:{(@left % 60).zero_pad(2)} left"
  </p>
}

view Family(name: Str, household: Household) {
  <li class.hungry={household.is_hungry}>
    <b>
      {name} if household.is_hungry { ": hungry" }
    </b>
    <span>"{household.members} members"</span>
    <span>"{household.bites.with_noun("bite", "bites")} in store"</span>
  </li>
}

view Scoops(ledger: Ledger) {
  <p class="sum">
    "{ledger.dug.with_commas()} scoops dug = "
    <span class="carried">"{ledger.carried} carried"</span>
    " + "
    <span class="packed">"{ledger.packed.with_commas()} packed"</span>
    " + "
    <span class="piled">"{ledger.piled.with_commas()} piled"</span>
  </p>
  <div class="shares" aria-hidden="true">
    <div class="carried" style.flex-grow={ledger.carried}></div>
    <div class="packed" style.flex-grow={ledger.packed}></div>
    <div class="piled" style.flex-grow={ledger.piled}></div>
  </div>
}

view Figure(label: Str, count: Int) {
  <div><dt>{label}</dt><dd>{count}</dd></div>
}
