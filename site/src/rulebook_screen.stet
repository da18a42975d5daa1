// One invented game: its setup, its pieces, and what an organizer can do with it.
import calls
import router
import widgets/dialog
import ../../share/design
import ../../src/account
import ../../src/rulebooks { Rulebook }
import ./challenge_views { ChallengeButton }
import ./layout { Club }
import ./library_screen { StageBadge, dimensions }
import ./piece_guide { PieceGuide }
import ./practice { Practice }

view RulebookScreen(id: Text) at "/library/{id}" in Club {
  live rulebook = await Server.rulebooks.get(id)
  live is_organizer = await Server.account.is_organizer()
  live rules = @rulebook.design.rules
  live problems = design.problems(@rules)

  <title>{@rulebook.design.name}</title>
  <header>
    <hgroup>
      <h1>{@rulebook.design.name}</h1>
      <p>
        "{dimensions(@rules)}. Invented by {@rulebook.inventor}. "
        <StageBadge stage={@rulebook.stage}/>
      </p>
    </hgroup>
    if @is_organizer { <OrganizerButtons rulebook={@rulebook}/> }
    if @rulebook.stage is :published { <ChallengeButton label="Play this game" rulebook_id={id}/> }
  </header>
  if not @rulebook.design.story.is_blank() { <p class="story">{@rulebook.design.story}</p> }

  // One that an earlier release published can be played, whatever its pieces are called.
  if @rulebook.stage is not :published { <Problems problems={@problems}/> }
  <Practice rules={@rules}/>
  <PieceGuide rules={@rules}/>
}

pub view Problems(problems: [Text]) {
  if problems.is_empty() { return }
  <p class="alert warning" role="status">"This can't be played yet. {problems.join(" ")}"</p>
}

view OrganizerButtons(rulebook: Rulebook) {
  live decision = calls.deciding_on(rulebook)
  live name = rulebook.design.name

  fn publish() {
    detail = "Members can then play it, and it can no longer be edited."
    if await dialog.confirm("Publish {@name}?", detail: detail, accept: "Publish it") {
      await Server.rulebooks.publish(@decision.seen)
    }
  }

  fn retire() {
    detail = "Its challenges will be withdrawn. Games that have begun will go on."
    if await dialog.confirm("Retire {@name}?", detail: detail, accept: "Retire it") {
      await Server.rulebooks.retire(rulebook.id)
    }
  }

  fn delete() {
    if await dialog.confirm("Delete {@name}?", accept: "Delete it", is_destructive: true) {
      await Server.rulebooks.delete(@decision.seen)
      router.replace("/library")
    }
  }

  <button class="ghost" on.click={library_screen.start_draft(rulebook.design)}>
    "Make a copy"
  </button>
  match rulebook.stage {
    :draft => {
      <button class="ghost" on.click={await delete()}>"Delete"</button>
      <a class="button" href="/library/{rulebook.id}/edit">"Edit"</a>
      <button class="primary" on.click={await publish()}>"Publish"</button>
    }
    :published => <button class="ghost" on.click={await retire()}>"Retire"</button>
    :retired => <button on.click={await Server.rulebooks.publish(@decision.seen)}>
      "Bring back"
    </button>
  }
}
