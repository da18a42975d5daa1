# Notes

A *rulebook* is a game that an organizer has invented. A *game* is two members playing one. A *reply* is a move that a player stores for one *answer* by their opponent. A game's *pace* is its days a move, and a day is 24 hours.

## Open questions
Neither holds anything up, and each says what the program does today.
- **Is it an outage if the server keeps running, but nobody can use it?** It isn't, so clocks run while its network is cut, its disk is full or its machine is asleep. The ticket speaks of a server that's stopped or killed.
- **Should a relay that's down or busy be tried only once an hour too?** It's still tried each minute, since that can't send a reminder twice, and gets it there sooner.

## Rules that must always hold
### Playing
- No move leaves the mover's protected piece open to capture. That goes for a stored reply too.
- Each side has exactly one protected piece from start to finish, and it's never captured.
- Every move is one that the rulebook allows, and is made by the player whose turn it is. They may pick any such move that leaves their protected piece safe.
- A player with no legal move loses, whether or not their protected piece is under attack.
- The board changes only by the moves on record. A recorded move or a finished game never changes.
- Nobody is put in a game that they didn't ask for or accept. A challenge never changes once it's sent. Whoever accepts one has been shown its pace, and the game keeps that pace.
- Nobody resigns for someone else.
- A game is drawn only by both players' agreement, or by a player's claim that its recorded moves bear out. An offer of a draw lapses at the next move.
- "Agree" either draws the game on the opponent's standing offer, or changes nothing.
- Only the player who has been kept waiting for 30 days can call a game off. Nothing but a move starts that wait again. In a paced game, the silent player's leave doesn't count towards it, but other time that they spend disabled does.
- A claim is refused if the game has moved on since the player looked. A refusal changes nothing.

### Clocks and leave
- Nobody loses on time unless their own clock has run for the whole agreed pace in one turn, and their opponent claims it.
- A clock starts from nothing with each turn, also one that a stored reply begins. Only its player's leave, their being disabled or an outage stops it. None rescues a game whose deadline had come by the time that it's reckoned to begin.
- No clock runs during an outage of two hours or more, and one under an hour stops none. An outage is reckoned to begin up to an hour early, and never late.
- Only a member can take their own leave or end it early. An outage costs no leave. Nobody is charged over 30 days for one calendar year (UTC).
- A turn's reminder is repeated only while it isn't known to have been accepted.

### Stored replies
- A reply stays hidden from everyone but its author until it's played. Nobody else can even tell that there is one.
- Nothing that another member is shown, or the order that it's in, depends on a reply that hasn't been played. No clock, reminder, claim or time of last activity gives one away.
- A reply is played only in exactly the position that it was written for: the same game, pieces, squares and move number.
- A reply is always played when its answer is given, even if a draw or a win could be claimed.
- Only its author can write a reply, or take it away before the opponent answers or the game ends.

### Last active
- When a member was last active is given only to their opponents in unfinished games. They get only the time, and never what was done or in which game.
- Nothing that someone else does makes a member look active. Nor does adding a stored reply or taking one back.
- Being active elsewhere changes no deadline, and doesn't put off the day when a game can be called off.

### Rulebooks
- Only an organizer can write, publish or retire a rulebook.
- A rulebook is published only if it's playable, and then its rules never change. One that's published stays playable, even if an earlier release let its pieces have names that are now refused.
- No rulebook is published under a title that another published one has. Those that were published before this rule stay published, whatever their titles.

### Members
- Nobody is given another member's name, however it's spaced or padded with characters that don't show, since opponents are picked by name. Names that were given before this rule stay.

### Who may see and do what
| Who | Sees | Does |
|-|-|-|
| A visitor | The sign-in page | Joins, signs in, resets a password |
| A member | Members' names, published rulebooks, finished games, the standings, open challenges, their own challenges, games and replies, and when their opponents in unfinished games were last active | Challenges, accepts, moves, leaves replies, ends their own games, takes leave |
| An organizer | Drafts and email addresses too, but nobody else's replies or unfinished games | Also invents games, and invites or disables members |
| An admin | The same as an organizer | Also gives out roles |

## Other rules
- A board has 3 to 8 files and 3 to 8 ranks. A rulebook has up to 8 kinds of piece, each with its own name and emblem.
- A step goes up to 3 squares each way. A leap takes it once, over anything between. A slide repeats it until it meets a piece or the edge. Either may be only for moving, or only for capturing.
- White moves first. Black's steps are White's, seen from the other side of the table.
- A piece may turn into another when it moves to the far rank. The protected piece never does, and nothing turns into it.
- To be published, a rulebook needs one protected piece on each side, neither under attack, and a first move for each side. Every piece has to be on the board, and of a kind that's in the game.
- Titles are compared as members' names are, and one that couldn't be read as a name can't be published. Drafts and retired rulebooks hold no title against anyone. Bringing a rulebook back counts as publishing it, so one whose title or pieces' names are refused has to be copied to get others.
- When a board changes size, each side's pieces keep their places from its own corner. If that would cost any, because they don't fit or two would share a square, the editor asks first and says how many. That can happen as a board grows, too. Canceling changes nothing.
- The editor opens with the first piece chosen. If the chosen piece is removed, here or by another organizer's save, none is chosen until the organizer picks one. No press removes any other.
- If a draft is published or deleted while an organizer is editing it, they can save their work as a new draft.
- Retiring a rulebook removes its challenges and stops new ones. Its games go on.
- A member may have 10 challenges waiting at once. Disabling a member removes the challenges from and to them, and leaves their games.
- A reply is one move deep. Once it has been played, its author can leave more.
- A player may have 5 replies in a game at once, each for a different answer. They're sent with the move, and can be added or taken back until the opponent answers.
- Replies that weren't played are thrown away when the opponent answers or the game ends, and are never shown. One that was played is marked as a reply.
- A move may carry a note of up to 200 characters, which the club can read once the game is over.
- A player can also end a game by resigning, by agreeing to a draw, or by calling it off. A game that's called off counts for nobody.
- A challenge names 3, 7 or 14 days a move, or no clock, and its form starts at 7. Games and challenges from before there were paces have no clock.
- From the deadline on, the waiting player may claim the win. Until they do, the late player may still do all that they could before.
- Leave is taken in whole days, starts at once, and can't be taken while on leave. All of it is charged to the year in which it begins. Ending it early gives back the days not yet begun, and the first day always has.
- A member on leave may still move, and their replies still play. Being disabled costs no leave, but leave that they're already on runs on and is charged. Time that's both stops their clock once.
- An outage is a time when the server isn't running, or can't start. It's reckoned from the last time that the server noted being up, which it does every 15 minutes, and counts if that comes to 90 minutes. The first start on data from before this rule counts none.
- Deadlines and unsent reminders move by an outage. A reminder that was accepted before it isn't sent again. Leave runs on meanwhile and is charged, and time that's both stops a clock once. An outage counts towards the 30 days before a game can be called off.
- Either player may claim a draw if the present position has stood three times, with the same pieces on the same squares and the same side to move, or if the last 100 moves had no capture or promotion. The starting position counts, and so do replies that were played and the positions that they answered. If both grounds hold, the game is drawn by repetition.
- An accepted claim ends the game as resigning does, with the same mail.
- A game's page and its desk card give the pace and the deadline, supposing that any leave runs its full length, or say that a disabled player's clock is stopped. They show when the opponent's leave ends, in a game with no clock too, and when a claim can be made. A card also says what last happened, and whether that was a stored reply.
- An unfinished game's page says, by the opponent's name, when they were last active, and keeps up without a reload. The line is left out for a member who hasn't been active since the club began to record that. It causes no mail.
- A member is active when they move, offer, withdraw or decline a draw, or end a game in any way, whoever's turn it is. They also are when they send, accept, withdraw or decline a challenge, or take or end leave. Nothing else counts: not signing in, reading, account settings, an organizer's work, anything that's refused, or a stored reply being added, taken back or played.
- Each row in a game's list of moves has the day on which it was played, and a stored reply's has its mark too.
- "Your move" lists the soonest deadline first, and then games with no clock, from the one that has waited longest.
- If the opponent has no offer standing, whether it was withdrawn or has lapsed, "Agree" is refused and the player is told that the offer is gone. Two players who both press "Offer a draw" in one position draw.
- A win is worth one point in the standings, and a draw half.
- A member is mailed about a personal challenge, their turn, or a game's end. That includes one that a stored reply brings about as soon as they move. The mail waits five minutes, and isn't sent if they've answered or ended the game by then, or have turned mail off.
- A player is reminded by mail when their running clock has 24 hours left, unless they've turned mail off. It names the deadline, in UTC.
- A reminder that may or may not have got through, as after a dropped call, a stall or a crash, is tried again an hour later. One that the relay surely didn't take, being down or busy, is tried each minute. That stops once the relay accepts it or refuses it with a 5xx, or the turn is over, the deadline has come, or the player is disabled or turns mail off. A refusal of the server's own login doesn't stop it.
- Names that differ only in case or in blanks count as the same, for members and for pieces, and one with nothing but blanks is refused. The blanks are spaces, control and format characters, those that Unicode says to ignore by default, U+2800, U+FFFC, U+1D159, and the private U+10FE80 to U+10FEFF. Letters of different alphabets are different, however alike they look. A member's name can't have a line break, a control character or a mark that changes the direction of text.
- An admin who is added by ADMIN_EMAIL is called "Admin", or "Admin 2" and so on if that's taken.
