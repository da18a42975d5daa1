// What a visitor sees, at any address.
import ../../share/samples
import ./boards { Thumbnail }
import ./sign_in { SignInForm }

pub view Welcome() {
  live rules = samples.last_post().rules

  <div class="welcome">
    <div class="stack">
      <h1>"Board Games by Post"</h1>
      <p class="story">
        "Invented games, played at your own pace. Send a move, and seal a reply with it that plays itself if your opponent answers as you expect."
      </p>
      <SignInForm/>
    </div>
    <div class="postcard wide-only"><Thumbnail rules={@rules} board={@rules.setup}/></div>
  </div>
}
