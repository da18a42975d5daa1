// Where an organizer invents a game. Its parts are in editor/.
import editing { Draft }
import router
import widgets/tabs
import ../../share/design { Design }
import ../../src/rulebooks
import ./editor/pieces { PiecesEditor }
import ./editor/setup { SetupEditor }
import ./layout { Club, Field }
import ./practice { Practice }
import ./rulebook_screen { Problems }

table Part | label: Str {
  pieces   | "Pieces"
  setup    | "Board and setup"
  trial    | "Try it"
}

view EditorScreen(id: Text) at "/library/{id}/edit" in Club {
  live found = await Server.rulebooks.get_draft(id)

  // The editor stays open even if another organizer publishes or deletes the draft.
  var last_found: Design? = @found

  task remember {
    restart on @found

    if @found is not none { @last_found = @found }
  }

  if (if @found is none { @last_found } else { @found }) is some(saved) {
    <Editor id={id} saved={saved} is_gone={@found is none}/>
  } else {
    <h1>"This draft has been published or deleted."</h1>
    <a href="/library">"Back to the library"</a>
  }
}

view Editor(id: Str, saved: Design, is_gone: Bool) {
  var draft = Draft.of(saved)
  var shown = Part.pieces
  live rules = @draft.rules.value() else saved.rules
  live problems = design.problems(@rules)

  task guard_unsaved_rules {
    run while @rules != saved.rules

    await router.ask_before_leaving("Leave without saving your draft?")
  }

  <title>"Edit {saved.name}"</title>
  <form
    class="editor"
    edits={edit @draft}
    key={id}
    on.submit={
      if is_gone {
        // allow(unchecked-edit): This saves a copy, and replaces nothing.
        new_id = await Server.rulebooks.add(form)
        router.push("/library/{new_id}")
      } else {
        await Server.rulebooks.save(id, form)
        router.push("/library/{id}")
      }
    }
  >
    <header class="row">
      <h1>"Invent a game"</h1>
      <div class="row end">
        <button type="button" class="ghost" on.click={router.push("/library/{id}")}>
          "Cancel"
        </button>
        <button class="primary">
          if is_gone { "Save as a new draft" } else { "Save draft" }
        </button>
      </div>
    </header>
    if is_gone {
      <p class="alert warning" role="status">
        "This draft has been published or deleted since you opened it."
      </p>
    }
    <div class="workbench">
      <Field label="Game's name" value={edit @draft.name} required/>
      <div>
        <label>"Description" <textarea rows="1" value={edit @draft.story}></textarea></label>
      </div>
    </div>
    <tabs.Tabs
      id="parts"
      aria-label="Parts of the game"
      items={Part.all}
      selected={@shown}
      on.select={@shown = value}
    >
      view label(tab) { {tab.label} }
    </tabs.Tabs>
    <tabs.Panel id="parts">
      match @shown {
        :pieces => <PiecesEditor rules={@rules} on.change={@draft.rules.set(value)}/>
        :setup => <SetupEditor rules={@rules} on.change={@draft.rules.set(value)}/>
        :trial => <Practice rules={@rules}/>
      }
    </tabs.Panel>
    <Problems problems={@problems}/>
  </form>
}
