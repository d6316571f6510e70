// The first screen, which lists the competitions.
import ../../src/competitions
import ./layout { Shell }

view HomeScreen() at "/" in Shell {
  live all = await Server.competitions.list()

  <h1>"The Poetry Chair"</h1>
  if @all.is_empty() { <p class="empty">"No competition has been opened yet."</p> }
  <ul class="list">
    for summary in @all { <li>{summary.terms.title}</li> }
  </ul>
}
