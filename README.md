# Board Games by Post

A correspondence club for board games with invented pieces. Organizers draw how each piece leaps or slides, and choose which one must be protected. Members challenge each other to play at 3, 7 or 14 days a move, or with no clock, and have 30 days of leave a year. A player can claim a win on time, or a draw that the moves bear out, and sees when their opponent was last active. With each move they can store up to five replies, which play themselves if the opponent answers as expected. Finished games go to an archive that the club can step through. NOTES.md has the club's rules.

## Starting it
It's written in Stet, and its tests and `stet run --watch` need Node 22.15 or later.

    ADMIN_EMAIL=you@example.com ADMIN_PASSWORD=a-long-password stet run --watch

Open http://127.0.0.1:8081 and sign in. In the Library, choose **Invent a game**, start from scratch or from one of three samples, and publish it. Others join with a mailed code, which `stet run` prints. Admins appoint organizers under **People**, on their account's page, and can demote or disable each other.

    stet test --scripts   # runs the tests, a few of them in Chromium
    stet prove            # proves the claims
    stet accept           # records the saved types, after they change

## Limits that a club should know
- **Anyone who confirms an email address may join,** and nothing limits a member's games or the mail that they cause. Two accounts can finish tens of thousands of games in a minute, and those stay in the archive and the standings for good. The archive is sent whole, at about 200 bytes a game. If you fear abuse, go by invitation, by setting `anyone_may_join` to false in share/joining.stet, and disable offenders under **People**.
- **With no clock, a player can still dodge a loss by going silent.** After 30 days the waiting player can call the game off, and it counts for nobody. Every game from before there were paces is like that.
- **Clocks run while the server is down.** Only leave and disabling stop one.
- **A reminder is lost rather than sent twice.** It's tried again while the mail relay is down or busy, but not if it may have got through, or if the relay refuses it.
- **Organizers are trusted not to disable their opponents,** which would let them call those games off. Nor should they disable a friend, whose clocks would stop.
- **Whoever runs the server is trusted with the replies,** even if they play. They can read them in its data, and its log shows who added one to which game.
- **Only its two players see an unfinished game.** Not even an organizer can watch one.
- **A member who only adds or takes back stored replies looks idle,** since "Last active" would otherwise give the replies away.
- **A reply is one move deep,** and can't have replies of its own.
- **Letters of different alphabets are different,** however alike they look. "Ann" with a Cyrillic А is another name than "Ann", and the same goes for titles.

## What's proved, and what's tested
Each sentence on the left is proved of the server, for calls that return. The proofs trust Stet's libraries to store the rows and to say who is signed in.

| Proved | Only tested |
|-|-|
| **Moves.** A move is legal exactly when the piece's leaps and slides allow it and it leaves the mover's protected piece safe. It moves that piece alone, and promotes it as the rulebook says. The list of moves has every legal move, and no other | That share/laws.stet, which those claims follow, means what NOTES.md does. Moves are compared with a separate model on random games, and with the known move counts of Los Alamos chess. That the page draws the list |
| **Games.** Every saved move is legal, replies included, and the board changes only by those moves. A player's legal move is accepted on their turn, with up to five legal replies to different answers. Each side always has exactly one protected piece, which can't be captured. A game begins as both players agreed, keeps their pace, and never changes once it's over | That a game's page shows its board and moves as they were saved |
| **Endings.** A player loses for want of a move just when they have none. Nobody resigns for another. A draw takes both, or a claim that the record bears out, and an offer lapses at the next move. Agreeing either draws the game on the opponent's standing offer, or is refused and changes nothing. The waiting player alone can call a game off, after exactly 30 days, which in a paced game leave out the silent player's leave. Only a move starts those again. A player who may end a game isn't refused | Who is named as the winner, and the standings. That the "Agree" button makes that call, and says when the offer is gone |
| **Claimed draws.** Either player's claim is accepted just when the present position has stood three times in the record, or its last 100 moves had no capture or promotion, and the game hasn't moved on. A refused one changes nothing | Fetching a game's record in order. That the page shows when a claim can be made, and words the ending |
| **Clocks.** Nobody loses on time unless their opponent claims it, and their clock has run for the whole pace in this turn, leaving out their leave and the time that they're on record as disabled. From then on the claim is accepted, unless the game has moved on. A refused one changes nothing | That disabling and enabling a member are put on record. The deadline, the buttons and the order that the page shows. Clocks, leave and reminders are also compared with a model that ticks |
| **Leave.** Only a member takes their own or ends it, and never for more days than they have left, or while on leave. Any whole number of those days is granted. Leave and disabling begin and end at the moment that they're saved, and are never backdated | Counting the days that are left, across a new year too. That opponents see when leave ends |
| **Reminders.** One is only set as a turn begins | When it's mailed, and that it's mailed once at most |
| **Last active.** A member's time is only set by a call of their own, to that call's moment, and is never removed. Only a move, a call about a draw or an ending, or one about a challenge or leave can set it. It's only fetched for their opponent in an unfinished game, so no deadline or wait depends on it, and that game's query gives it as it's saved. What may set and fetch it covers all the code outside src/state.stet, which holds the table | That each of those calls does set it, and that a refused one doesn't. That opponents learn nothing else of what was done. That it outlasts a restart, and that the page shows it and keeps up |
| **Replies.** Nobody's move is made by someone else, unless it's a reply that they stored for exactly that position. A reply is played when its answer is given, and for no other, even if it's sent with a move and set off at once. The waiting player can add any legal one, up to five. Only its author can write one, or remove it before the game moves on. The rest are then thrown away | That the page sends the replies that were picked |
| **Secrecy.** The queries for a game, the desk, the challenges, the library, the archive, the standings and leave give the same answers at any one time, in the same order, whether or not someone else has left replies. Apart from sending a move and checking the rules that src/main.stet lists, replies are only fetched for the player who is waiting. That covers all the code outside src/vault.stet, which holds the table and nothing else. Adding one or taking it back changes no other table of the club's. A move that sets none off saves the same game, record, reminder and times of activity as if neither player had any, and is never refused after the opponent's have been looked for | That no other route sends anything different, to an outsider with one game or two. That a reply which is played gives none of the others away. That leaving one doesn't affect the opponent's mail, or what Stet's libraries send. That looking at a game, offering a draw, taking leave or being refused takes no more work if the opponent has replies, judged by the memory that's used. Real time isn't tested, and nor is the work of a move or an ending, which uses the replies up |
| **Rulebooks.** Only organizers change them. One that's published is playable, as NOTES.md has it, and its rules never change. None is published or brought back under a title that's unreadable, or that another published one has. A playable one with a readable, free title is published when an organizer asks, unless it has changed since they looked. The editor's list of problems is empty exactly when it's playable | Which titles count as the same or as unreadable, and the wording of each problem. That rulebooks which an earlier release published under one title can still be played. That the editor asks before a new size costs pieces, and how it counts them |
| **Challenges.** Nobody sends one in another's name, or edits one. It's only accepted by a call that names its pace. Only its sender, its invitee, whoever accepts it or an organizer can remove it | That a valid one can be sent and accepted, that the page shows its pace, the limit of ten, and which ones go when a rulebook is retired or a member is disabled |
| **Who sees what.** A game's query, the desk and the archive give an unfinished game only to its players. The library gives drafts only to organizers. A personal challenge is listed only for its two members | That those lists leave nothing out, and that no other route gives such rows away. Who sees email addresses |

What the table says of saved data is proved for every mutation, including any that's added later. What it says is accepted or shown is proved of today's routes, and so is a reply that's set off at once. The rules in `State.rules` are also checked as each change is saved. Two of them are checked but not proved: that only an organizer sets someone else's name, and that a new name can be read and isn't another member's. Which names count as the same, for members and for pieces, is only tested. When a new release starts on older data, it checks each game's protected pieces, and that its replies are the waiting player's.

Only a member can turn their own mail on or off, which is proved. Otherwise accounts, mail and everything on the page are only tested. The tests include random games against a plain model, races, lost requests, restarts and failing disks.

## Finding your way
- share/ has the board and the moves, which both the page and the server use. Start at moves.stet. laws.stet says what it's proved to do.
- src/ is the server. state.stet lists the rules, access.stet says who may see what, and turns.stet plays moves and replies. clocks.stet works out deadlines, and clock_laws.stet says what it's proved to do. soundness.stet and secrecy.stet have the proofs that span several files.
- site/src/ is the page, and src/scenes/ tests it against the real server.

The page uses Stet's look, icons, data table, dialog, tabs, menus, toasts, tooltips, shortcuts, relative time and combobox. The boards are its own, since no part draws one. A game's moves are a plain list and not a data table, since they have only one order, and People is the starter's list.

## Putting it online
Stet's pages are experimental, and `stet doc KNOWN.pages` lists their known bugs.

For a hosting service, run `stet release --verify --target x86_64-linux-gnu` and then `stet deploy docker`, which adds a Dockerfile and out/backup. Ship everything in out/, and give it these settings. `stet doc DEPLOY BACKUPS` has the rest.
- HOST=0.0.0.0 serves other machines, and PORT is 8080 by default. HOSTS lists the names that people call it by, separated by commas, such as notes.example.com or a router's nas.lan or nas.fritz.box. The server refuses any other, apart from an address or a local name such as localhost.
- STET_BEHIND_PROXY=https says that a proxy in front of it handles TLS. With no proxy, as on a local network, set it to `none`. Passwords and cookies then travel unencrypted.
- DATA is the folder that it saves in, which has to be on a disk that lasts. After the first start, set DATA_THERE=1, so that it won't start empty if that disk is missing. Back it up with `out/backup --from FOLDER --to NEW_FOLDER`, and never with cp.
- ADMIN_EMAIL and ADMIN_PASSWORD add an admin. Use an address that's yours, since its mail can reset the password. If no admin can sign in, a new address adds another.
- SMTP is the mail relay's HOST:PORT, and SMTP_LOGIN is user:password@HOST if it needs a login. MAIL_FROM is the sender's address, and SITE_URL is where a mail's links lead.

A tab that's open during an upgrade keeps its old page until it's reloaded. In one from before "Agree" had a call of its own, that button can still make an offer. One from before there were paces sends challenges with no clock, and is told to reload if it accepts one that has a pace. An earlier release won't start once this one has saved a pace, leave, a disabling, a claimed draw or anyone's activity, so back up before upgrading.

The log says that the `notices` queue is falling behind whenever a mail has waited two minutes. Each is meant to wait five, so only a longer wait is a fault.
