# Board Games by Post

This is a web app for a club that plays invented board games by correspondence. Organizers draw how each piece leaps or slides, and choose which one must be protected. Members challenge each other to play at 3, 7 or 14 days a move, or with no clock, and have 30 days of leave a year.

With each move a player can store up to five replies. A reply stays hidden, and plays itself if the opponent answers as expected. A player with no legal move loses. Players can also resign, agree to a draw, or claim a win on time or a draw that the moves bear out. Finished games go to an archive that the club can step through. NOTES.md has the club's rules in full.

## A first game
The app is written in Stet, and its tests and `stet run --watch` need Node 22.15 or later. Start it in this folder:

    ADMIN_EMAIL=you@example.com ADMIN_PASSWORD=a-long-password stet run --watch

1. **Sign in.** Open http://127.0.0.1:8081, and sign in with that address and password. You're the club's first member, and are called Admin.
2. **Publish a game.** Press **Library**, **Invent a game** and **From the sample Harbor Lights**. Then press **Save draft**, **Publish** and **Publish it**.
3. **Add a second member.** Open the same address in a private window, and press **Create an account**. Enter bo@example.com, the name Bo and a password, and press **Join**. Mail is printed in the terminal instead of being sent, so copy the code from there, and press **Join** again.
4. **Start a game.** As Admin, press **Play this game** and **Send challenge**, which offers it to anyone and gives you White. As Bo, press **Accept**. Admin's desk now has the game, so open **Harbor Lights with Bo** there.
5. **Move, and leave a reply.** As Admin, press the squares c1 and d3 to move your Gull. Press **Leave a reply**, then b5 and a3 for the answer that you expect, and then d3 and c5 for your reply to it. Press **Send move**.
6. **Watch it play itself.** Bo's page shows the move, but no sign of the reply. As Bo, press b5, a3 and **Send move**. His page says "Admin's stored reply played Gull d3×c5.", and it's his move again.

To let someone else invent games, an admin makes them an organizer under **People**, on the admin's account page. Admins can demote or disable each other.

These commands are for working on the code:

    stet test --scripts   # runs the tests, a few of them in Chromium
    stet prove            # proves the claims
    stet accept           # records the saved types, after they change

## Limits that a club should know
- **Anyone who confirms an email address may join,** and nothing limits a member's games or the mail that they cause. Two accounts can finish tens of thousands of games in a minute, and those stay in the archive and the standings for good. The archive is sent whole, at about 200 bytes a game. If you fear abuse, go by invitation, by setting `anyone_may_join` to false in share/joining.stet, and disable offenders under **People**.
- **With no clock, a player can still dodge a loss by going silent.** After 30 days the waiting player can call the game off, and it counts for nobody. Every game from before there were paces is like that.
- **Clocks stop for an outage of two hours or more, but only if the server itself was down.** They run while it's up and out of reach, or its machine is asleep, so stop it if that will last. Restoring a backup counts the time since it was made as an outage.
- **A reminder may come more than once.** It's sent again each hour until the mail relay is known to have accepted it. It's lost if the relay refuses it for good, as some do when they're over a sending limit.
- **Organizers are trusted not to disable their opponents,** which would let them call those games off. Nor should they disable a friend, whose clocks would stop.
- **Whoever runs the server is trusted with the replies,** even if they play. They can read them in its data, and its log shows who added one to which game.
- **Only its two players see an unfinished game.** Not even an organizer can watch one.
- **A member who only adds or takes back stored replies looks idle,** since "Last active" would otherwise give the replies away.
- **Two organizers who change one draft's pieces or setup at once must choose one version.** Their changes aren't merged.
- **Times such as "2 days ago" go by the reader's own clock,** so they're wrong on a device whose clock is. Deadlines go by the server's.
- **A reply is one move deep,** and can't have replies of its own.
- **A font may leave other characters blank** than those that NOTES.md lists, and a name that's padded with one can then pass for another. Names and titles that an earlier release let through stay as they are, even if they now count as the same.
- **Letters of different alphabets are different,** however alike they look. "Ann" with a Cyrillic А is another name than "Ann", and the same goes for titles.

## What's proved, and what's only tested
A proof covers every input, where a test only tries some. What's proved below is proved of the server, for calls that return. The proofs trust Stet's libraries to store the rows and to say who is signed in. What they say of saved data holds for every change, including any that's added later. What they say is accepted or shown holds for today's routes.

Three things are only tested, wherever they come into a rule:
- Nothing is proved of the page, so only tests check what it shows, and that its buttons send what the member picked.
- Accounts and mail are only tested, and that includes who is made an organizer.
- Only tests check which names and titles count as the same, or as unreadable. They try every Unicode character.

Each list below is what's proved, and the paragraph after it says where the proofs stop.

### Moves
- A move is legal exactly when the piece's leaps and slides allow it and it leaves the mover's protected piece safe.
- It moves that piece alone, and promotes it as the rulebook says.
- The list of moves has every legal move, and no other.

The proofs follow the laws in share/laws.stet, and it's only tested that those mean what NOTES.md does. The tests compare moves with a separate model on random games, and with the known move counts of Los Alamos chess.

### Games
- Every saved move is legal, replies included, and the board changes only by those moves.
- A player's legal move is accepted on their turn, with up to five legal replies to different answers.
- Each side always has exactly one protected piece, which can't be captured.
- A game keeps its pace, and never changes once it's over.

It's only tested that players are sent the board and the moves as they were saved.

### Stored replies
- Nobody's move is made for them, unless it's a reply that they stored for exactly that position.
- A reply is played when its answer is given, and for no other.
- The waiting player can add any legal reply, up to five. Only its author can write one or take it back.
- Those that aren't played are thrown away when the opponent answers or the game ends.

For a reply that's sent with a move and set off at once, the proof covers only today's route for moves.

### Keeping replies secret
- A member is sent the same game, desk, challenges, library, archive, standings and leave, in the same order, whether or not someone else has left replies.
- Apart from playing a move and checking the club's rules, replies are only fetched for the player who is waiting. That proof doesn't cover src/vault.stet, which holds their table.
- Adding a reply or taking it back changes nothing else in the club's tables.
- A move that sets off no reply saves the same game, moves, reminder and "Last active" as if neither player had any.
- No move is refused once the opponent's replies have been looked at, so nobody can try answers for free.

It's only tested that replies make no difference to any other route, to the opponent's mail, or to what Stet's libraries send, and that one which is played gives none of the others away. Tests also check that looking at a game, offering a draw, taking leave or being refused uses no more memory if the opponent has replies. How long a call takes isn't tested, and nor is the work of a move or an ending.

### Challenges
- A game begins only when a challenge is accepted, and has that challenge's rulebook, sides and pace.
- Only its invitee can accept a personal challenge, and whoever accepts one has to name the pace.
- Nobody sends a challenge in another's name, or edits one.
- Only its sender, its invitee, whoever accepts it or an organizer can remove it.

It's only tested that a valid challenge can be sent and accepted, and that it's saved with the rulebook, opponent, side and pace that its sender chose. The same goes for the limit of ten, and for which challenges go when a rulebook is retired or a member is disabled.

### Endings
- A player loses for want of a move exactly when they have none, and nobody resigns for another.
- A draw needs both players, or a valid claim. An offer lapses at the next move.
- Agreeing draws the game if the opponent's offer stands, and otherwise changes nothing.
- Either player's claim of a draw is accepted exactly when the position has stood three times, or the last 100 moves had no capture or promotion. It's refused if the game has moved on since they looked, and a refusal changes nothing.
- Only the waiting player can call a game off, once they've waited 30 days for a move. In a paced game, the opponent's leave doesn't count towards those.
- A player who may end a game isn't refused.

Naming the winner and adding up the standings are only tested. So is fetching a game's moves, in order, to judge a claim by.

### Clocks
- Nobody loses on time unless their clock has run for the whole pace in one turn, and their opponent claims the win.
- A clock doesn't run during its player's leave, while they're on record as disabled, or in any outage on record.
- Once it has run for the pace, the claim is accepted, unless the game has moved on. A refusal changes nothing.
- An outage only goes on record as lasting an hour or more, from when the server last noted being up until that moment.
- A reminder is only created as a turn begins.

It's only tested that disabling and enabling a member are put on record. It's also only tested that every outage of two hours is recorded, from at most an hour early, and that none under an hour is. Only tests check when a reminder is mailed, and that it's tried again until it's accepted, refused for good or of no use, and never after. They also compare clocks, leave, outages and reminders with a model that ticks.

### Leave
- Nobody takes or ends another member's leave.
- A member who isn't on leave is granted any whole number of the days that they have left, and no more.
- Neither leave nor disabling is ever backdated.

Counting what's left of the year's 30 days is only tested, across a new year too. So is showing opponents when a member's leave ends.

### When a member was last active
- Only a member's own call sets their time, to that moment, and it's never removed.
- Only the code for moves, draws, endings, challenges and leave can set it.
- Apart from checking the first of these rules, it's only fetched for their opponent in an unfinished game, who is sent it as it's saved.
- It changes no deadline, nor the day when a game can be called off.

The proofs of which code may set or fetch the time don't cover src/state.stet, which holds its table. It's only tested that each of those actions does count, that a refused one doesn't, that opponents learn nothing of what was done, and that the time outlasts a restart.

### Rulebooks
- Only organizers change rulebooks.
- One is only published or brought back if it's playable, as NOTES.md has it, and its rules then never change.
- None is published or brought back under a title that's unreadable, or that another published one has.
- A playable one with a readable, free title is published when an organizer asks, unless it has changed since they looked.
- The editor's list of problems is empty exactly when the rulebook is playable.

The wording of each problem is only tested. It's also only tested that rulebooks which an earlier release published can still be played, whatever they and their pieces are called.

### Who sees and sets what
- Only its players can open an unfinished game, or have it on their desk.
- The archive is made from a list that has only finished games.
- The library gives drafts only to organizers, and a personal challenge is listed only for its two members.
- Nobody can turn another member's mail on or off.

It's only tested that those lists leave nothing out, that no other route gives such things away, and who sees email addresses. It isn't proved that only an organizer sets someone else's name, or that a new name is readable and isn't another member's. Both are tested, and are checked as each change is saved.

### Other checks
The rules in `State.rules` are also checked as each change is saved. When a new release starts on older data, it checks each game's protected pieces, and that its replies are the waiting player's. The tests include random games against a plain model, races, lost requests, restarts and failing disks.

## A guide to the code
- share/ has the board and the moves, which both the page and the server use. Start at moves.stet. laws.stet says what it's proved to do.
- src/ is the server. state.stet has its tables, and the five files that end in _rules.stet say how those may change. access.stet says who may see what, and turns.stet plays moves and replies.
- In src/, clocks.stet works out deadlines, and clock_laws.stet says what it's proved to do. outages.stet finds when the server was down. soundness.stet and secrecy.stet have the proofs that span several files.
- Mail about games goes through two queues, in notice_queue.stet and reminders.stet. game_mail.stet writes the mail for both, and notices.stet has a member's switch for it.
- site/src/ is the page, and src/scenes/ tests it against the real server. src/helpers/ has what the tests share, and src/upgrades.tests starts the server on earlier releases' data.

NOTES.md explains rulebook, game, reply, answer and pace. The code has these words too:

| Word | What it means |
|-|-|
| ward | A ward is a side's protected piece. |
| design | A design is what an organizer writes in a rulebook: its title, its story and its rules. |
| kind, emblem | A kind is one sort of piece, such as the Gull. It's identified by its emblem, which is the picture on it. |
| ply | A ply is one move by one side. A position's `ply` counts the moves that led to it. |
| turn | A `Turn` is one move on record, and a position's `turn` is the side to move. |
| plan | A plan is an answer and the reply to it, as the player picked them. It's saved with the position that it was written for. |
| envelope | An envelope holds one player's replies in one game. It's *sealed* so that only code which acts for that player can read it. |
| vault | The vault is the table of envelopes, which only a few functions may look in. |
| pencil | The pencil holds the move and the replies that a player has picked on the page, but hasn't sent. |
| prospects | A game's prospects are its deadline and what may be claimed, as the page is told them. |
| ground | A ground is a reason to claim a draw, which is repetition or 50 quiet moves each. |
| patience | Patience is the 30 days that a player waits before they may call a game off. |
| absences | A member's absences are their leave and the times when they were disabled. |
| pulse | The pulse is the server's regular note that it's up. |
| notice | A notice is the mail about a challenge, a turn or a game's end. The mail about a deadline is a *reminder*. |
| staff | Staff are organizers and admins. |
| law | A law says what the code should do, for the proofs. It's kept apart from that code on purpose. |
| sound | The rows are sound if every game has its two wards, and every envelope is the waiting player's. |
| scene | A scene is a test that runs the real server, on a simulated clock, disk and network. |

The page uses Stet's look, icons, data table, dialog, tabs, menus, toasts, tooltips, shortcuts, relative time and combobox. The boards are its own, since no part draws one. A game's moves are a plain list and not a data table, since they have only one order, and People is the starter's list.

## Putting it online
Stet's pages are experimental, and `stet doc KNOWN.pages` lists their known bugs.

For a hosting service, run `stet release --verify --target x86_64-linux-gnu` and then `stet deploy docker`, which adds a Dockerfile and out/backup. Ship everything in out/, and give it these settings. `stet doc DEPLOY BACKUPS` has the rest.
- HOST=0.0.0.0 serves other machines, and PORT is 8080 by default. HOSTS lists the names that people call it by, separated by commas, such as notes.example.com or a router's nas.lan or nas.fritz.box. The server refuses any other, apart from an address or a local name such as localhost.
- STET_BEHIND_PROXY=https says that a proxy in front of it handles TLS. With no proxy, as on a local network, set it to `none`. Passwords and cookies then travel unencrypted.
- DATA is the folder that it saves in, which has to be on a disk that lasts. After the first start, set DATA_THERE=1, so that it won't start empty if that disk is missing. Back it up with `out/backup --from FOLDER --to NEW_FOLDER`, and never with cp.
- ADMIN_EMAIL and ADMIN_PASSWORD add an admin. Use an address that's yours, since its mail can reset the password. If no admin can sign in, a new address adds another.
- SMTP is the mail relay's HOST:PORT, and SMTP_LOGIN is user:password@HOST if it needs a login. MAIL_FROM is the sender's address, and SITE_URL is where a mail's links lead.

A tab that's open during an upgrade keeps its old page until it's reloaded. In one from before "Agree" had a call of its own, that button can still make an offer. One from before there were paces sends challenges with no clock, and is told to reload if it accepts one that has a pace.

Back up before upgrading. A release from before outages were recorded won't start once this one has run, and the time that the server is down for an upgrade from one doesn't count as an outage.

The log says that the `notices` queue is falling behind whenever a mail has waited two minutes. Each is meant to wait five, so only a longer wait is a fault. It says the same of `reminders` while one waits to be sent again.
