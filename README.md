# Board Games by Post

A correspondence club for board games with invented pieces. Organizers draw how each piece leaps or slides, and choose which one must be protected. Members challenge each other to play at 3, 7 or 14 days a move, or with no clock, and have 30 days of leave a year. A player can claim a win on time, or a draw that the moves bear out, and sees when their opponent was last active. With each move they can store up to five replies, which play themselves if the opponent answers as expected. Finished games go to an archive that the club can step through. NOTES.md has the club's rules.

## Starting it
It's written in Stet, and its tests and `stet run --watch` need Node 22.15 or later.

    ADMIN_EMAIL=you@example.com ADMIN_PASSWORD=a-long-password stet run --watch

Open http://127.0.0.1:8081 and sign in. In the Library, choose **Invent a game**, start from scratch or from one of three samples, and publish it. Others join with a mailed code, which `stet run` prints. Admins appoint organizers under **People**, on their account's page, and can demote or disable each other.

    stet test --scripts   # runs the tests, a few of them in Chromium
    stet prove            # proves the claims
    stet accept           # records the saved types, after they change

## Limits that a club should know
- **Anyone who confirms an email address may join,** and nothing limits a member's games or the mail that they cause. Two accounts can finish tens of thousands of games in a minute, and those stay in the archive and the standings for good. The archive is sent whole, at about 200 bytes a game. If you fear abuse, go by invitation, by setting `anyone_may_join` to false in share/joining.stet, and disable offenders under **People**.
- **With no clock, a player can still dodge a loss by going silent.** After 30 days the waiting player can call the game off, and it counts for nobody. Every game from before there were paces is like that.
- **Clocks stop for an outage of two hours or more, but only if the server itself was down.** They run while it's up and out of reach, or its machine is asleep, so stop it if that will last. Restoring a backup counts the time since it was made as an outage.
- **A reminder may come more than once.** It's sent again each hour until the mail relay is known to have accepted it. It's lost if the relay refuses it for good, as some do when they're over a sending limit.
- **Organizers are trusted not to disable their opponents,** which would let them call those games off. Nor should they disable a friend, whose clocks would stop.
- **Whoever runs the server is trusted with the replies,** even if they play. They can read them in its data, and its log shows who added one to which game.
- **Only its two players see an unfinished game.** Not even an organizer can watch one.
- **A member who only adds or takes back stored replies looks idle,** since "Last active" would otherwise give the replies away.
- **Two organizers who change one draft's pieces or setup at once must choose one version.** Their changes aren't merged.
- **Times such as "2 days ago" go by the reader's own clock,** so they're wrong on a device whose clock is. Deadlines go by the server's.
- **A reply is one move deep,** and can't have replies of its own.
- **A font may leave other characters blank** than those that NOTES.md lists, and a name that's padded with one can then pass for another. Names and titles that an earlier release let through stay as they are, even if they now count as the same.
- **Letters of different alphabets are different,** however alike they look. "Ann" with a Cyrillic А is another name than "Ann", and the same goes for titles.

## What's proved, and what's tested
The left column is proved of the server, for calls that return. The proofs trust Stet's libraries to store the rows and to say who is signed in. What they say of saved data holds for every change, including any that's added later. What they say is accepted or shown holds for today's routes.

These are only tested, wherever they come into a rule:
- **The page:** what it shows, and that its buttons send what the member picked.
- **Accounts and mail,** including who is made an organizer.
- **Which names and titles count as the same, or as unreadable.** Every Unicode character is tried.

| Proved | Only tested |
|-|-|
| **Moves.** A move is legal exactly when the piece's leaps and slides allow it and it leaves the mover's protected piece safe. It moves that piece alone, and promotes it as the rulebook says. The list of moves has every legal move, and no other | That the laws which the proofs follow, in share/laws.stet, mean what NOTES.md does. Moves are compared with a separate model on random games, and with the known move counts of Los Alamos chess |
| **Games.** Every saved move is legal, replies included, and the board changes only by those moves. A player's legal move is accepted on their turn, with up to five legal replies to different answers. Each side always has exactly one protected piece, which can't be captured. A game keeps its pace, and never changes once it's over | That players are sent the board and the moves as they were saved |
| **Challenges.** A game begins only when a challenge is accepted, with that challenge's rulebook, sides and pace. Only its invitee can accept a personal one, and whoever accepts has to name the pace. Nobody sends one in another's name, or edits one. Only its sender, its invitee, whoever accepts it or an organizer can remove it | That a challenge is saved with the rulebook, opponent, side and pace that its sender chose. That a valid one can be sent and accepted, the limit of ten, and which ones go when a rulebook is retired or a member is disabled |
| **Endings.** A player loses for want of a move exactly when they have none. Nobody resigns for another. A draw needs both players, or a valid claim, and an offer lapses at the next move. Agreeing draws the game if the opponent's offer stands, and otherwise changes nothing. Only the waiting player can call a game off, once they've waited 30 days for a move. In a paced game, the opponent's leave doesn't count towards those. A player who may end a game isn't refused | Who is named as the winner, and the standings |
| **Claimed draws.** Either player's claim is accepted exactly when the position has stood three times, or the last 100 moves had no capture or promotion. It's refused if the game has moved on since they looked, and a refusal changes nothing | Fetching the game's moves, in order, to judge the claim by |
| **Clocks.** Nobody loses on time unless their clock has run for the whole pace in one turn, and their opponent claims the win. Their leave doesn't count, nor time that they're on record as disabled, nor any outage on record. From then on the claim is accepted, unless the game has moved on, and a refusal changes nothing. An outage only goes on record as lasting an hour or more, from when the server last noted being up until that moment | That disabling and enabling a member are put on record. That every outage of two hours is, from at most an hour early, and none under an hour. Clocks, leave, outages and reminders are also compared with a model that ticks |
| **Leave.** Nobody takes or ends another member's leave. A member who isn't on leave is granted any whole number of the days that they have left, and no more. Neither leave nor disabling is ever backdated | Counting what's left of the year's 30 days, across a new year too. That opponents see when leave ends |
| **Reminders.** A reminder is only created as a turn begins | When it's mailed, and that it's tried again until it's accepted, refused for good or of no use, and never after |
| **Last active.** Only a member's own call sets their time, to that moment, and it's never removed. Only the code for moves, draws, endings, challenges and leave can set it. It's only fetched for their opponent in an unfinished game, who is sent it as it's saved. It changes no deadline, nor the day when a game can be called off | That each of those actions does count, and that a refused one doesn't. That opponents learn nothing of what was done. That the time outlasts a restart |
| **Replies.** Nobody's move is made for them, unless it's a reply that they stored for exactly that position. A reply is played when its answer is given, and for no other. The waiting player can add any legal one, up to five. Only its author can write one or take it back. Those that aren't played are thrown away when the opponent answers or the game ends | |
| **Secrecy.** A member is sent the same game, desk, challenges, library, archive, standings and leave, in the same order, whether or not someone else has left replies. Apart from playing a move and checking the club's rules, replies are only fetched for the player who is waiting. Adding one or taking it back changes nothing else in the club's tables. A move that sets off no reply saves the same game, moves, reminder and "Last active" as if neither player had any. No move is refused once the opponent's replies have been looked at, so nobody can try answers for free | That replies make no difference to any other route, to the opponent's mail, or to what Stet's libraries send. That a reply which is played gives none of the others away. That looking at a game, offering a draw, taking leave or being refused uses no more memory if the opponent has replies. How long a call takes isn't tested, and nor is the work of a move or an ending |
| **Rulebooks.** Only organizers change them. One is only published or brought back if it's playable, as NOTES.md has it, and its rules then never change. None is published or brought back under a title that's unreadable, or that another published one has. A playable one with a readable, free title is published when an organizer asks, unless it has changed since they looked. The editor's list of problems is empty exactly when it's playable | The wording of each problem. That rulebooks which an earlier release published can still be played, whatever they and their pieces are called |
| **Who sees what.** Only its players can open an unfinished game, or have it on their desk. The archive is made from a list that has only finished games. The library gives drafts only to organizers. A personal challenge is listed only for its two members | That those lists leave nothing out, and that no other route gives such things away. Who sees email addresses |
| **Settings.** Nobody can turn another member's mail on or off | That only an organizer sets someone else's name, and that a new name is readable and isn't another member's. Both are also checked as each change is saved |

The proofs of which code may fetch replies don't cover src/vault.stet, which holds their table. Those of which code may set or fetch "Last active" don't cover src/state.stet, which holds that one. The proof of a reply that's sent with a move and set off at once covers only today's route for moves.

The rules in `State.rules` are also checked as each change is saved. When a new release starts on older data, it checks each game's protected pieces, and that its replies are the waiting player's. The tests include random games against a plain model, races, lost requests, restarts and failing disks.

## Finding your way
- share/ has the board and the moves, which both the page and the server use. Start at moves.stet. laws.stet says what it's proved to do.
- src/ is the server. state.stet lists the rules, access.stet says who may see what, and turns.stet plays moves and replies. clocks.stet works out deadlines, and clock_laws.stet says what it's proved to do. outages.stet finds when the server was down. soundness.stet and secrecy.stet have the proofs that span several files.
- site/src/ is the page, and src/scenes/ tests it against the real server.

The page uses Stet's look, icons, data table, dialog, tabs, menus, toasts, tooltips, shortcuts, relative time and combobox. The boards are its own, since no part draws one. A game's moves are a plain list and not a data table, since they have only one order, and People is the starter's list.

## Putting it online
Stet's pages are experimental, and `stet doc KNOWN.pages` lists their known bugs.

For a hosting service, run `stet release --verify --target x86_64-linux-gnu` and then `stet deploy docker`, which adds a Dockerfile and out/backup. Ship everything in out/, and give it these settings. `stet doc DEPLOY BACKUPS` has the rest.
- HOST=0.0.0.0 serves other machines, and PORT is 8080 by default. HOSTS lists the names that people call it by, separated by commas, such as notes.example.com or a router's nas.lan or nas.fritz.box. The server refuses any other, apart from an address or a local name such as localhost.
- STET_BEHIND_PROXY=https says that a proxy in front of it handles TLS. With no proxy, as on a local network, set it to `none`. Passwords and cookies then travel unencrypted.
- DATA is the folder that it saves in, which has to be on a disk that lasts. After the first start, set DATA_THERE=1, so that it won't start empty if that disk is missing. Back it up with `out/backup --from FOLDER --to NEW_FOLDER`, and never with cp.
- ADMIN_EMAIL and ADMIN_PASSWORD add an admin. Use an address that's yours, since its mail can reset the password. If no admin can sign in, a new address adds another.
- SMTP is the mail relay's HOST:PORT, and SMTP_LOGIN is user:password@HOST if it needs a login. MAIL_FROM is the sender's address, and SITE_URL is where a mail's links lead.

A tab that's open during an upgrade keeps its old page until it's reloaded. In one from before "Agree" had a call of its own, that button can still make an offer. One from before there were paces sends challenges with no clock, and is told to reload if it accepts one that has a pace. An earlier release won't start once this one has run, so back up before upgrading. The time that the server is down for the upgrade to this release doesn't count as an outage.

The log says that the `notices` queue is falling behind whenever a mail has waited two minutes. Each is meant to wait five, so only a longer wait is a fault. It says the same of `reminders` while one waits to be sent again.
