# Notes

A *rulebook* is a game that an organizer has invented. A *game* is two members playing one. A *reply* is a move that a player stores for one *answer* by their opponent. A game's *pace* is its days a move, and a day is 24 hours.

## Rules that must always hold
An indented line gives today's details of the rule above it. A ticket may change those.

### Playing
- Every move is one that the rulebook allows, and is made by the player whose turn it is. It never leaves their protected piece open to capture, even if it's a stored reply. They may pick any such move.
- Each side has exactly one protected piece from start to finish, and it's never captured.
- A player with no legal move loses, whether or not their protected piece is under attack.
- The board changes only by the moves on record. A recorded move or a finished game never changes.
- Nobody is put in a game that they didn't ask for or accept. A challenge never changes once it's sent. Whoever accepts one has been shown its pace, and the game keeps that pace.
- Nobody resigns for someone else.
- A game is drawn only by both players' agreement, or by a player's claim that its recorded moves bear out. An offer of a draw lapses at the next move.
  - Two players who both press "Offer a draw" in one position have agreed.
  - Either player may claim a draw if the present position has stood three times, with the same pieces on the same squares and the same side to move, or if the last 100 moves had no capture or promotion. The starting position counts, and so do replies that were played and the positions that they answered. If both grounds hold, the game is drawn by repetition.
- "Agree" either draws the game on the opponent's standing offer, or changes nothing.
  - If the offer was withdrawn or has lapsed, the player is told that it's gone.
- Only the player who has been kept waiting for 30 days can call a game off. Nothing but a move starts that wait again. In a paced game, the silent player's leave doesn't count towards it, but other time that they spend disabled does.
- A claim is refused if the game has moved on since the player looked. A refusal changes nothing.

### Clocks and leave
- Nobody loses on time unless their own clock has run for the whole agreed pace in one turn, and their opponent claims it.
  - The win can be claimed from the deadline on. Until it is, the late player may still do all that they could before.
- A clock starts from nothing with each turn, also one that a stored reply begins. Only its player's leave, their being disabled or an outage stops it. None rescues a game whose deadline had come by the time that it's reckoned to begin.
  - Time in which several of those overlap stops the clock once. Leave that's under way runs on through the others, and is charged.
- Only a member can take their own leave or end it early. Nobody is charged over 30 days for one calendar year (UTC).
  - Leave is taken in whole days, starts at once, and can't be taken while on leave. All of it is charged to the year in which it begins. Ending it early gives back the days not yet begun, and the first day always has.
  - A member on leave may still move, and their replies still play. Being disabled costs no leave.
- No clock runs during an outage of two hours or more, and one under an hour stops none. An outage is reckoned to begin up to an hour early, and never late. It costs no leave.
  - An outage is only a time when the server isn't running, or can't start. It's reckoned from when the server last noted being up, which it does every 15 minutes, and counts if that comes to 90 minutes.
  - It counts towards the 30 days before a game can be called off.
- A turn's reminder is repeated only while it isn't known to have been accepted by the mail relay.
  - A player is reminded by mail when their running clock has 24 hours left, so whatever moves the deadline moves an unsent reminder. It names the deadline, in UTC.
  - If it may have got through, as after a dropped call, a stall or a crash, it's tried again an hour later. If the relay surely didn't take it, being down or busy, it's tried each minute.
  - It's given up once the relay refuses it with a 5xx, the turn is over, the deadline has come, or the player is disabled or has mail turned off. A refusal of the server's own login doesn't stop it.

### Stored replies
- A reply stays hidden from everyone but its author until it's played. Nobody else can even tell that there is one, so nothing that they're shown depends on it, and nor does the order of a list, a clock, a reminder or a claim.
- A reply is played only in exactly the position that it was written for: the same game, pieces, squares and move number.
- A reply is always played when its answer is given, even if a draw or a win could be claimed.
- Only its author can write a reply, or take it away before the opponent answers or the game ends.
  - A player's replies in one game are each for a different answer. They're sent with the move, and can be added or taken back until the opponent answers. Once one has been played, its author can leave more.
  - Those that weren't played are thrown away when the opponent answers or the game ends, and are never shown.

### Members
- Nobody is given another member's name, however it's spaced or padded with characters that don't show, since opponents are picked by name. Nor is a rulebook published under a title that another published one has.
  - Members' names, titles and pieces' names count as the same if they differ only in case or in blanks, and one with nothing but blanks is refused. The blanks are spaces, control and format characters, those that Unicode says to ignore by default, U+2800, U+FFFC, U+1D159, and the private U+10FE80 to U+10FEFF.
  - A member's name or a published title can't have a line break, a control character or a mark that changes the direction of text. Drafts and retired rulebooks hold no title against anyone.
  - An admin who is added by ADMIN_EMAIL is called "Admin", or "Admin 2" and so on if that's taken.
- When a member was last active is given only to their opponents in unfinished games, who get the time, and never what was done or in which game. Nothing that someone else does makes a member look active, and nor does a stored reply being added, taken back or played. Being active elsewhere changes no deadline, nor the day when a game can be called off.
  - A member is active when they move, offer, withdraw or decline a draw, or end a game in any way, whoever's turn it is. They also are when they send, accept, withdraw or decline a challenge, or take or end leave. Nothing else counts: not signing in, reading, account settings, an organizer's work, or anything that's refused.
  - An unfinished game's page gives that time by the opponent's name, and keeps up without a reload. The line is left out if there's no time on record.

### Rulebooks
- Only an organizer can write, publish or retire a rulebook.
- A rulebook is published only if it's playable, and then its rules never change. One that an earlier release published stays in the library and can be played, even if its title or its pieces' names would now be refused.
  - To be playable, it needs one protected piece on each side, neither under attack, and a first move for each side. Every piece has to be on the board, and of a kind that's in the game.
  - Bringing a retired rulebook back counts as publishing it, so one whose title or pieces' names are refused has to be copied to get others.

### Who may see and do what
| Who | Sees | Does |
|-|-|-|
| A visitor | The sign-in page | Joins, signs in, resets a password |
| A member | Members' names, published rulebooks, finished games, the standings, open challenges, and their own challenges, games and replies | Challenges, accepts, moves, leaves replies, ends their own games, takes leave |
| An organizer | Drafts and email addresses too, but nobody else's replies or unfinished games | Also invents games, and invites or disables members |
| An admin | The same as an organizer | Also gives out roles |

## Other rules
### Inventing a game
- A board has 3 to 8 files and 3 to 8 ranks. A rulebook has up to 8 kinds of piece, each with its own name and emblem.
- A step goes up to 3 squares each way. A leap takes it once, over anything between. A slide repeats it until it meets a piece or the edge. Either may be only for moving, or only for capturing.
- White moves first. Black's steps are White's, seen from the other side of the table.
- A piece may turn into another when it moves to the far rank. The protected piece never does, and nothing turns into it.
- When a board changes size, each side's pieces keep their places from its own corner. If that would cost any, because they don't fit or two would share a square, the editor asks first and says how many. That can happen as a board grows, too. Canceling changes nothing.
- The editor opens with the first piece chosen. If the chosen piece is removed, here or by another organizer's save, none is chosen until the organizer picks one. No press removes any other.
- If a draft is published or deleted while an organizer is editing it, they can save their work as a new draft.

### Challenges and games
- A member may have 10 challenges waiting at once. The form for one starts at 7 days a move.
- Retiring a rulebook removes its challenges and stops new ones. Its games go on.
- Disabling a member removes the challenges from and to them, and leaves their games.
- A move may carry a note of up to 200 characters, which the club can read once the game is over.
- A win is worth one point in the standings, and a draw half.
- A member is mailed about a personal challenge, their turn, or a game's end, however it came. That includes a turn or an end that a stored reply brings about as soon as they move. The mail waits five minutes, and isn't sent if they've answered or ended the game by then, or have turned mail off. If the relay fails, it's tried again for three days, unless the relay says that the address or the message is bad.

### Screens
- A game's page and its desk card give the pace and the deadline, supposing that any leave runs its full length, or say that a disabled player's clock is stopped. They show when the opponent's leave ends, in a game with no clock too, and when a claim can be made. A card also says what last happened, and whether that was a stored reply.
- Each row in a game's list of moves has the day on which it was played, and a stored reply's is marked as one.
- "Your move" lists the soonest deadline first, and then games with no clock, from the one that has waited longest.
