// The first screen has a member's games, and the challenges that concern them.
import icons { Icon }
import ../../src/challenges
import ../../src/games { Game }
import ../../src/leave
import ./challenge_views { ChallengeButton, ChallengeRow }
import ./game_tile { GameTile }
import ./game_words { is_my_turn }
import ./layout { Club }
import ./leave_card

view DeskScreen() at "/" in Club {
  live playing = await Server.games.mine()
  live finished = await Server.games.my_latest_results()
  live offers = await Server.challenges.list()
  live own_leave = await Server.leave.mine()
  live to_answer = @playing
    .filter(game => is_my_turn(game))
    .sorted_by(game => (game.prospects.deadline is none, game.prospects.deadline else game.since))
  live waiting = @playing.filter(game => not is_my_turn(game))

  <title>
    {if @to_answer.is_empty() { "Your desk" } else { "({@to_answer.size}) Your desk" }}
  </title>
  <header>
    <hgroup>
      <h1>"Your desk"</h1>
      <p>"{leave_card.summary(@own_leave)} " <a href="/account">"Manage leave"</a></p>
    </hgroup>
    <ChallengeButton label="New challenge"/>
  </header>
  if @playing.is_empty() {
    <div class="empty">
      <Icon name={icons.mail_open}/>
      <p>
        "You have no games going. Take up a challenge, or "
        <a href="/library">"find a game in the library"</a> "."
      </p>
    </div>
  }
  <GameSection title="Your move" listed={@to_answer} id="to-answer"/>
  <GameSection title="Waiting for an answer" listed={@waiting} id="waiting"/>
  <section>
    <h2>"Challenges"</h2>
    if @offers.is_empty() {
      <p class="muted">"Nobody is looking for a game right now."</p>
    }
    <ul class="list" tabindex="-1">
      for challenge in @offers { <ChallengeRow challenge={challenge}/> }
    </ul>
  </section>
  <GameSection title="Latest results" listed={@finished} id="finished"/>
}

view GameSection(title: Str, listed: [Game], ...section) {
  if listed.is_empty() { return }
  <section ...>
    <h2>{title}</h2>
    <ul class="tiles">
      for game in listed { <GameTile game={game}/> }
    </ul>
  </section>
}
