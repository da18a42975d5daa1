// An invented game, as its organizer writes it.

pub type Title = Text
  where not it.is_blank() and it.char_count() <= 40, "Name the game, in up to 40 characters."

pub type Story = Text where it.char_count() <= 400, "Keep the description to 400 characters."

pub data Design { name: Title, story: Story }
