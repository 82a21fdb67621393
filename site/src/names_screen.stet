// The whole list.
import ../../src/places
import ./layout { Shell }

view NamesScreen() at "/" in Shell {
  live names = await Server.places.list()

  <title>"Names"</title>
  <h1>"Names"</h1>
  <ul class="list">
    for listed in @names { <li lang="cy">{listed.entry.spelling}</li> }
  </ul>
}
