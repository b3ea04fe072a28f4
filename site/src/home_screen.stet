// The first screen, which lists the competitions.
import icons { Icon }
import locale
import router
import ../../share/heights { metres }
import ../../share/words
import ../../src/account
import ../../src/card { Stage }
import ../../src/competitions { Group, Listed }
import ../../src/sample
import ./layout { Shell }

// `only` and `after` are for a later page of one group.
view HomeScreen(only: Stage? = none, after: Text? = none) at "/" in Shell {
  live groups = await Server.competitions.list(only, after)
  live profile = await Server.account.profile()
  live is_official = @profile?.is_official == true

  <header>
    <hgroup>
      <h1>"Competitions"</h1>
      <p>"Every clearance, miss and pass as it happens, and why each athlete is where they are."</p>
    </hgroup>
    if @is_official {
      <div class="row">
        <button
          class="ghost"
          on.click={
            id = await Server.sample.load()
            router.push("/competitions/{id}")
          }
        >
          "Load a practice competition"
        </button>
        <a class="button primary" href="/new"><Icon name={icons.plus}/>"New competition"</a>
      </div>
    }
  </header>
  if @groups.is_empty() and only is not none {
    <p class="empty">"There are no more competitions here."</p>
  } else if @groups.is_empty() {
    <div class="empty">
      <Icon name={icons.trophy}/>
      <h2>"No competitions yet"</h2>
      <p>
        if @is_official {
          "Create one, or load a practice competition to try the scoring."
        } else {
          "They'll be listed here as soon as an official creates one."
        }
      </p>
    </div>
  }
  for group in @groups { <Section group={group}/> }
  if only is not none {
    <nav class="row"><a href="/">"See all competitions"</a></nav>
  }
}

table heading(stage: Stage) -> Str {
  :live     => "Live now"
  :upcoming => "Coming up"
  :finished => "Results"
}

table next_label(stage: Stage) -> Str {
  :live     => "More live competitions"
  :upcoming => "Later competitions"
  :finished => "Earlier results"
}

view Section(group: Group) {
  <section>
    <h2>{heading(group.stage)}</h2>
    <ul class="competitions">
      for listed in group.competitions { <li><Tile listed={listed}/></li> }
    </ul>
    if group.next is some(next) {
      <nav class="row" aria-label={heading(group.stage)}>
        <a href="/?only={group.stage.name}&after={next}" class="end">{next_label(group.stage)}</a>
      </nav>
    }
  </section>
}

view Tile(listed: Listed) {
  <a class="card tile" class.live={listed.stage is :live} href="/competitions/{listed.id}">
    <h3>{listed.title}</h3>
    <p class="when">
      <time>{locale.date(listed.date)}</time>
      if not listed.venue.is_blank() { " · {listed.venue}" }
    </p>
    <p class="summary">{summary(listed)}</p>
    <div class="row">
      if listed.stage is :live and listed.round is some(round) {
        <span class="badge primary">"Jump-off · Round {round}"</span>
      }
      if listed.viewer.is_official { <span class="badge">"You're the official"</span> }
      if listed.viewer.athlete_id is not none {
        <span class="badge">"You're entered"</span>
      } else if listed.stage is :upcoming and listed.viewer.takes_entries {
        <span class="badge success">"Open for entries"</span>
      }
    </div>
  </a>
}

fn summary(listed: Listed) -> Text {
  bar = listed.bar else return listed.athlete_count.with_noun("athlete", "athletes")
  count = listed.leaders.size
  leaders: Text = if count > 3 { "{count} athletes" } else { words.listed(listed.leaders) }
  match (listed.stage, listed.result) {
    (:finished, none) => "Nobody cleared a height"
    (:finished, some(height)) => "{leaders} won with {metres(height)}"
    (_, none) => "Bar at {metres(bar)}"
    (_, some(height)) => "Bar at {metres(bar)} · {leaders} {if count == 1 { "leads" } else { "lead" }} with {metres(height)}"
  }
}
