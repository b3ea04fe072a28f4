// The first screen, which lists the competitions.
import locale
import ../../src/competitions
import ./layout { Shell }

view HomeScreen(before: Text? = none) at "/" in Shell {
  live page = await Server.competitions.list(before)

  <h1>"Competitions"</h1>
  if @page.competitions.is_empty() { <p class="empty">"There are no competitions yet."</p> }
  <ul class="list">
    for listed in @page.competitions {
      <li>{listed.details.title} <small>{locale.date(listed.details.date)}</small></li>
    }
  </ul>
  if @page.next is some(next) { <a href="/?before={next}">"Earlier competitions"</a> }
}
