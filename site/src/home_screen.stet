// The first screen, which lists the competitions.
import icons { Icon }
import locale
import router
import ../../share/heights { metres }
import ../../share/words
import ../../src/account
import ../../src/card { Stage }
import ../../src/competitions { Group, Overview }
import ../../src/sample
import ./layout { Shell }

// `only` and `after` are for a later page of one group.
view HomeScreen(only: Stage? = none, after: Text? = none) at "/" in Shell {
  live groups = await Server.competitions.list(only, after)
  live profile = await Server.account.profile()
  live is_official = @profile?.is_official == true

  <header>
    <hgroup>
      <h1>"Competitions"</h1>
      <p>"Every clearance, miss and pass as it happens, and why each athlete is where they are."</p>
    </hgroup>
    if @is_official {
      <div class="row">
        <button
          class="ghost"
          on.click={
            id = await Server.sample.load()
            router.push("/competitions/{id}")
          }
        >
          "Load a practice competition"
        </button>
        <a class="button primary" href="/new"><Icon name={icons.plus}/>"New competition"</a>
      </div>
    }
  </header>
  if @groups.is_empty() and only is not none {
    <p class="empty">"There are no more competitions here."</p>
  } else if @groups.is_empty() {
    <div class="empty">
      <Icon name={icons.trophy}/>
      <h2>"No competitions yet"</h2>
      <p>
        if @is_official {
          "Create one, or load a practice competition to try the scoring."
        } else {
          "They'll be listed here as soon as an official creates one."
        }
      </p>
    </div>
  }
  for group in @groups { <Section group={group}/> }
  if only is not none {
    <nav class="row"><a href="/">"See all competitions"</a></nav>
  }
}

table heading(stage: Stage) -> Str {
  :live     => "Live now"
  :upcoming => "Coming up"
  :finished => "Results"
}

table next_label(stage: Stage) -> Str {
  :live     => "More live competitions"
  :upcoming => "Later competitions"
  :finished => "Earlier results"
}

view Section(group: Group) {
  <section>
    <h2>{heading(group.stage)}</h2>
    <ul class="competitions">
      for overview in group.competitions { <li><Tile overview={overview}/></li> }
    </ul>
    if group.next is some(next) {
      <nav class="row" aria-label={heading(group.stage)}>
        <a href="/?only={group.stage.name}&after={next}" class="end">{next_label(group.stage)}</a>
      </nav>
    }
  </section>
}

view Tile(overview: Overview) {
  <a class="card tile" class.live={overview.stage is :live} href="/competitions/{overview.id}">
    <h3>{overview.title}</h3>
    <p class="when">
      <time>{locale.date(overview.date)}</time>
      if not overview.venue.is_blank() { " · {overview.venue}" }
    </p>
    <p class="summary">{summary(overview)}</p>
    <div class="row">
      if overview.stage is :live and overview.round is some(round) {
        <span class="badge primary">"Jump-off · Round {round}"</span>
      }
      if overview.viewer.is_official { <span class="badge">"You're the official"</span> }
      if overview.viewer.athlete_id is not none {
        <span class="badge">"You're entered"</span>
      } else if overview.stage is :upcoming and overview.viewer.takes_entries {
        <span class="badge success">"Open for entries"</span>
      }
    </div>
  </a>
}

fn summary(overview: Overview) -> Text {
  bar = overview.bar else return overview.athlete_count.with_noun("athlete", "athletes")
  count = overview.leaders.size
  leaders: Text = if count > 3 { "{count} athletes" } else { words.listed(overview.leaders) }
  match (overview.stage, overview.result) {
    (:finished, none) => "Nobody cleared a height"
    (:finished, some(height)) => "{leaders} won with {metres(height)}"
    (_, none) => "Bar at {metres(bar)}"
    (_, some(height)) => "Bar at {metres(bar)} · {leaders} {if count == 1 { "leads" } else { "lead" }} with {metres(height)}"
  }
}
