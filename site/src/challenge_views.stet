// Sending a challenge, and answering one.
import icons { Icon }
import router
import text_search
import widgets/combobox
import widgets/dialog
import widgets/relative_time { RelativeTime }
import widgets/toasts
import ../../share/game { paces }
import ../../src/challenges { Challenge }
import ../../src/rulebooks { Rulebook }
import ./game_words { pace_label }

pub view ChallengeButton(label: Str, rulebook_id: Text? = none) {
  var is_open = false

  <button class="primary" on.click={@is_open = true}><Icon name={icons.send}/>{label}</button>
  if @is_open {
    <ChallengeDialog rulebook_id={rulebook_id} on.close={@is_open = false}/>
  }
}

view ChallengeDialog(rulebook_id: Text?, on.close) {
  live library = Server.rulebooks.list()

  <dialog.Dialog aria-label="Send a challenge" on.close={on.close()}>
    <h2>"Send a challenge"</h2>
    if @library is some(library) {
      playable = library.filter(it => it.stage is :published)
      if playable.first() is some(newest) {
        <ChallengeForm
          playable={playable}
          first_id={rulebook_id else newest.id}
          on.close={on.close()}
        />
      } else {
        <p>"There's nothing to play until an organizer publishes a game."</p>
        <button on.click={on.close()}>"Close"</button>
      }
    }
  </dialog.Dialog>
}

view ChallengeForm(playable: [Rulebook], first_id: Str, on.close) {
  // This doesn't follow `first_id`, or the field would switch games when the library changed.
  var suggested_id = Text(first_id)
  var typed = ""
  live opponents = Server.challenges.opponents()
  live matches = (@opponents else [])
    .filter(it => text_search.contains(it.name, @typed))
    .map(it => combobox.Option { value: it.id, label: it.name })

  // allow(unchecked-edit): This only adds a challenge, and its game is just a suggestion.
  <form
    on.submit={
      _ = await Server.challenges.send(form)
      toasts.show("Your challenge is in the post.", kind: :success)
      router.push("/")
      on.close()
    }
  >
    <label>
      "Game"
      <select name="rulebook_id" value={@suggested_id}>
        for rulebook in playable {
          <option value={rulebook.id}>{rulebook.design.name}</option>
        }
      </select>
    </label>
    <div class="stack" style.gap=".35rem">
      <label for="opponent">"Opponent"</label>
      <combobox.SearchableSelect
        id="opponent"
        style.width="100%"
        name="invitee_id"
        placeholder="Anyone in the club"
        options={@matches}
        no_options="No member has that name."
        on.search={@typed = value}
      />
    </div>
    <label>
      "Your side"
      <select name="side" value="white">
        <option value="white">"White, who moves first"</option>
        <option value="black">"Black"</option>
      </select>
    </label>
    <label>
      "Pace"
      <select name="pace" value="7">
        for days in paces {
          <option value="{days}">{pace_label(days)}</option>
        }
        <option value="">{pace_label(none)}</option>
      </select>
    </label>
    <footer>
      <button type="button" on.click={on.close()}>"Cancel"</button>
      <button class="primary">"Send challenge"</button>
    </footer>
  </form>
}

pub view ChallengeRow(challenge: Challenge) {
  Challenge { id, title, author, author_side, invitee, pace, is_mine, .. } = challenge
  my_side = if is_mine { author_side } else { author_side.other() }

  <li>
    <div>
      <span>
        "{opening_words(challenge)} " <a href="/library/{challenge.rulebook_id}">{title}</a>
      </span>
      <small>
        "{pace_label(pace)}. You'd have {my_side.label}. Sent "
        <RelativeTime at={challenge.sent_at} is_past={true}/> "."
      </small>
    </div>
    if is_mine or invitee is not none {
      verb = if is_mine { "Withdraw" } else { "Decline" }
      <button
        class="ghost"
        aria-label="{verb} {title} from {author}"
        on.click={await Server.challenges.remove(id)}
      >
        {verb}
      </button>
    }
    if not is_mine {
      <button
        aria-label="Accept {title} from {author}"
        on.click={
          await Server.challenges.accept(id, pace)
          router.push("/games/{id}")
        }
      >
        "Accept"
      </button>
    }
  </li>
}

fn opening_words(challenge: Challenge) -> Text {
  match (challenge.is_mine, challenge.invitee) {
    (true, invitee) => "You challenged {invitee else "the whole club"} to"
    (false, some(_)) => "{challenge.author} challenges you to"
    (false, none) => "{challenge.author} will play anyone at"
  }
}
