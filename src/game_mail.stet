// What the two kinds of mail about games have in common. Each has a queue, with its own way of
// trying again: notices are in notice_queue.stet, and reminders in reminders.stet.
import error
import smtp
import server/jobs
import ../share/board { Side }
import ./account { name_of }
import ./mail_settings { Mailer }
import ./notices { wants_mail }
import ./rows { Game }
import ./state { State, database }

// Returns none if the member isn't to be mailed.
pub fn compose(mailer: Mailer, member_id: Str, subject: Str) -> smtp.Mail? {
  member = try database.members().get(member_id)
  if member.disabled or not wants_mail(database.state(), member.id) { return none }
  address =
    smtp.Address.parse_international(member.name) else fail jobs.give_up(error.other("bad address"))

  (desk, settings): (Href, Href) = ("{mailer.site_url}/", "{mailer.site_url}/account")
  smtp.Mail {
    sender: smtp.Mailbox { name: "Board Games by Post", address: mailer.sender },
    to: [smtp.Mailbox { name: "", address }],
    subject: subject.words().list().join(" "),
    text: "{subject}.\n\nIt's on your desk: {desk}\n\nTo stop these emails, go to {settings}\n",
  }
}

// What a mail calls a game, to the player on this side.
pub fn game_name(db: State, game: Game, side: Side) -> Text {
  "{db.design_of(game.rulebook_id).name} with {name_of(db, game.player(side.other()))}"
}
