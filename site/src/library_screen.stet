// Every game that the club has invented.
import ../../src/rulebooks
import ./layout { Club }

view LibraryScreen() at "/" in Club {
  live library = await Server.rulebooks.list()

  <title>"Library"</title>
  <h1>"Library"</h1>
  if @library.is_empty() { <p class="empty">"No games have been published yet."</p> }
  <ul class="list">
    for rulebook in @library { <li>{rulebook.design.name}</li> }
  </ul>
}
