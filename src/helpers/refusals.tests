// Sending a call to see whether it's refused.
import calls { CallErrorKind, ExportCall }
import server/scenarios { TestClient }

// Returns what the member is told, or none if the call is accepted. Any other kind of failure fails
// the test, so a broken rule or a panic never passes for a refusal.
pub fn refusal<T: Owned>(
  member: TestClient,
  call: ExportCall<T>,
  kind: CallErrorKind = :invalid,
) -> Text? {
  _ = member.send(call) catch error {
    expect error.kind == kind
    return error.message
  }

  none
}

// ## Refusals that several files expect

pub const no_such_game = "There's no such game, or else its players haven't finished it."
pub const moved_on = "A move has been made since you looked. Check the board, and try again."
pub const offer_gone = "That offer of a draw is gone."
pub const not_yet = "Your opponent's time hasn't run out."

pub const title_taken =
  "Another published game has that title. Use another title, or retire the other game."

pub const title_unreadable = "That title has characters that don't show. Use another title."
