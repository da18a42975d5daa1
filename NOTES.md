# Notes

A *rulebook* is a game that an organizer has invented. A *game* is two members playing one. A *reply* is a move that a player stores for one *answer* by their opponent.

## Open questions
- **May the club watch a game that's still going?** The brief only opens finished games to the club, so for now nobody but the two players can see one, not even an organizer.
- **How does a game end if nobody can win it?** The brief has one ending, but two lone protected pieces could walk about for ever, and an opponent may vanish. So players can also resign, agree to a draw, or call off a game after 30 days of silence.
- **May a reply have replies of its own?** For now it's one move deep. Once it has been played, its author can leave more.
- **Who is in the club?** For now, anyone who confirms an email address. share/joining.stet makes it by invitation only.
- **Should a player who stops answering lose?** For now the game counts for nobody, so anyone can dodge a loss by going silent. An organizer can also disable their own opponent, and call the game off 30 days later.
- **Should there be a limit on one member's games, or the mail that they cause?** For now only waiting challenges are limited. Two accounts can finish tens of thousands of games in a minute, which fill the archive and the standings for good, since no game can be removed. The archive is sent whole, at about 200 bytes a game.
- **Should replies be hidden from whoever runs the server?** For now that person is trusted, even if they play. The data has the replies, and the log shows when one is added.
- **What should "Agree" do if the offer of a draw has just been withdrawn?** For now it becomes the player's own offer, which the opponent may accept until it's withdrawn or lapses. It could be refused instead.
- **Should more names be refused?** For now "Ann" with a Cyrillic А is a different name from "Ann". Two published rulebooks may also share a title, as a copy does at first, and the challenge dialog then lists them alike.
- **Should the editor ask before it shrinks a board?** For now pieces that don't fit are dropped, Black's stays if two land on one square, and there's no undo but to leave without saving.

## Rules that must always hold
### Playing
- No move leaves the mover's protected piece open to capture. That goes for a stored reply too.
- Each side has exactly one protected piece from start to finish, and it's never captured.
- Every move is one that the rulebook allows, and is made by the player whose turn it is. They may pick any such move that leaves their protected piece safe.
- A player with no legal move loses, whether or not their protected piece is under attack.
- The board changes only by the moves on record. A recorded move or a finished game never changes.
- Nobody is put in a game that they didn't ask for or accept. A challenge never changes once it's sent.
- Nobody resigns for someone else, and a draw takes both players. An offer of one lapses at the next move.
- Only the player who has been kept waiting for 30 days can call a game off. Nothing but a move starts that wait again.

### Stored replies
- A reply stays hidden from everyone but its author until it's played. Nobody else can even tell that there is one.
- A reply is played only in exactly the position that it was written for: the same game, pieces, squares and move number.
- A reply is always played when its answer is given.
- Only its author can write a reply, or take it away before the opponent answers or the game ends.

### Rulebooks
- Only an organizer can write, publish or retire a rulebook.
- A rulebook is published only if it's playable, and then its rules never change.

### Members
- Nobody is given a name that another member has, since opponents are picked by name.

### Who may see and do what
| Who | Sees | Does |
|-|-|-|
| A visitor | The sign-in page | Joins, signs in, resets a password |
| A member | Members' names, published rulebooks, finished games, the standings, open challenges, and their own challenges, games and replies | Challenges, accepts, moves, leaves replies, ends their own games |
| An organizer | Drafts and email addresses too, but nobody else's replies or unfinished games | Also invents games, and invites or disables members |
| An admin | The same as an organizer | Also gives out roles |

## Other rules
- A board has 3 to 8 files and 3 to 8 ranks. A rulebook has up to 8 kinds of piece, each with its own name and emblem.
- A step goes up to 3 squares each way. A leap takes it once, over anything between. A slide repeats it until it meets a piece or the edge. Either may be only for moving, or only for capturing.
- White moves first. Black's steps are White's, seen from the other side of the table.
- A piece may turn into another when it moves to the far rank. The protected piece never does, and nothing turns into it.
- To be published, a rulebook needs one protected piece on each side, neither under attack, and a first move for each side. Every piece has to be on the board, and of a kind that's in the game.
- If a draft is published or deleted while an organizer is editing it, they can save their work as a new draft.
- Retiring a rulebook removes its challenges and stops new ones. Its games go on.
- A member may have 10 challenges waiting at once. Disabling a member removes the challenges from and to them, and leaves their games.
- A player may have 5 replies in a game at once, each for a different answer. They're sent with the move, and can be added or taken back until the opponent answers.
- Replies that weren't played are thrown away when the opponent answers or the game ends, and are never shown. One that was played is marked as a reply.
- A move may carry a note of up to 200 characters, which the club can read once the game is over.
- A game that's called off counts for nobody.
- A win is worth one point in the standings, and a draw half.
- A member is mailed about a personal challenge, their turn, or a game's end. That includes one that a stored reply brings about as soon as they move. The mail waits five minutes, and isn't sent if they've answered or ended the game by then, or have turned mail off.
- Names that differ only in case, in spacing or in characters that don't show count as the same, for members and for pieces. A member's name has to show, and can't have a line break, a control character or a mark that changes the direction of text.
- An admin who is added by ADMIN_EMAIL is called "Admin", or "Admin 2" and so on if that's taken.
