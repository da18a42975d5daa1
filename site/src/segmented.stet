// A row of buttons, one of which is chosen.
pub view Segmented<T: Copy + Equal + Owned>(
  choices: [T],
  label: fn(T) -> Text,
  edit chosen: T,
  ...div,
) {
  <div class="segmented" role="group" ...>
    for index, choice in choices key index {
      <button type="button" aria-pressed={choice == @chosen} on.click={@chosen = choice}>
        {label(choice)}
      </button>
    }
  </div>
}
