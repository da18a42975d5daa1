// Every game that the club has invented.
import icons { Icon }
import router
import widgets/menus
import ../../share/design { Design }
import ../../share/rules { Rules }
import ../../share/samples
import ../../src/account
import ../../src/rulebooks { Rulebook, Stage }
import ./boards { Thumbnail }
import ./layout { Club }

view LibraryScreen() at "/library" in Club {
  live library = await Server.rulebooks.list()
  live is_organizer = await Server.account.is_organizer()

  <title>"Library"</title>
  <header>
    <hgroup><h1>"Library"</h1><p>"The games that this club has invented."</p></hgroup>
    if @is_organizer { <InventMenu/> }
  </header>
  if @library.is_empty() {
    <p class="empty">
      "No games have been published yet."
      if @is_organizer { " Invent one from scratch, or start from a sample." }
    </p>
  }
  <ul class="tiles">
    for rulebook in @library.sorted_by(it => Int(it.stage)) { <RulebookTile rulebook={rulebook}/> }
  </ul>
}

view RulebookTile(rulebook: Rulebook) {
  Design { name, story, rules } = rulebook.design

  <li class="card tile">
    <Thumbnail rules={rules} board={rules.setup}/>
    <div>
      <h2><a href="/library/{rulebook.id}">{name}</a></h2>
      <StageBadge stage={rulebook.stage}/>
      <p class="excerpt">{story}</p>
      <small class="muted">{dimensions(rules)}</small>
    </div>
  </li>
}

pub fn dimensions(rules: Rules) -> Text {
  "{rules.files} × {rules.ranks} board, {rules.kinds.size.with_noun("kind", "kinds")} of piece"
}

pub view StageBadge(stage: Stage) {
  if stage is :draft { <span class="badge warning">"Draft"</span> }
  if stage is :retired { <span class="badge">"Retired"</span> }
}

view InventMenu() {
  <menus.Menu class="primary">
    view label() { <Icon name={icons.plus}/>"Invent a game" }
    <menus.MenuItem on.click={start_draft(samples.blank())}>"From scratch"</menus.MenuItem>
    for sample in samples.all() key sample.name {
      <menus.MenuItem on.click={start_draft(sample)}>
        "From the sample {sample.name}"
      </menus.MenuItem>
    }
  </menus.Menu>
}

pub action start_draft(first: Design) {
  skip if running

  id = await Server.rulebooks.add(first)
  router.push("/library/{id}/edit")
}
