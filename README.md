# Board Games by Post

A correspondence club for board games with invented pieces. Organizers draw how each piece leaps or slides, and choose which one must be protected. Members challenge each other and play at their own pace. With each move they can store up to five replies, which play themselves if the opponent answers as expected. Finished games go to an archive that the club can step through. NOTES.md has the club's rules.

## Starting it
It's written in Stet, and its tests and `stet run --watch` need Node 22.15 or later.

    ADMIN_EMAIL=you@example.com ADMIN_PASSWORD=a-long-password stet run --watch

Open http://127.0.0.1:8081 and sign in. In the Library, choose **Invent a game**, start from scratch or from one of three samples, and publish it. Others join with a mailed code, which `stet run` prints. Admins appoint organizers under **People**, on their account's page, and can demote or disable each other.

    stet test --scripts   # runs the tests, a few of them in Chromium
    stet prove            # proves the claims
    stet accept           # records the saved types, after they change

## What's proved, and what's tested
The first five rows are proved for every mutation, and are also checked as each change is saved.

| Proved | Only tested |
|-|-|
| Every saved move is legal, replies included, and the board changes only by those moves | Where a piece can leap or slide, and what it's promoted to. The first is compared with a separate model on random games, and with the known move counts of Los Alamos chess |
| Nobody's move is made by someone else, unless it's a reply that they stored for exactly that position. Only its author writes a reply | That a reply which is due does get played, and that the rest are thrown away. That a reply sent with a move, and set off at once by the opponent's, is the right one |
| A player loses for want of a move just when they have none. Nobody resigns for another, a draw takes both, and calling off takes a wait | That the wait is 30 days |
| A game begins as both players agreed, and never changes once it's over | Who can see, withdraw or decline a challenge |
| Only organizers change rulebooks. One that's published had no listed problem, and its rules never change | That the list of problems is right |
| After a legal move, no piece can reach the mover's protected one. The list of moves has every legal move, and no other | That the page draws that list |
| A game's query gives the same answer whether or not someone else has left replies, and no query can look inside someone else's. A move is never refused after the opponent's have been opened | That no route shows even that a reply exists. The time that a request takes isn't checked at all |
| Asking for an unfinished game by its id works only for its players | That the desk and the archive list the right games |

Accounts, mail, the standings and everything on the page are only tested. The tests include races, lost requests, restarts and failing disks.

## Finding your way
- share/ has the board and the moves, which both the page and the server use. Start at moves.stet.
- src/ is the server. state.stet lists the rules, access.stet says who may see what, and turns.stet plays moves and replies.
- site/src/ is the page, and src/scenes/ tests it against the real server.

The page uses Stet's look, icons, data table, dialog, tabs, menus, toasts, tooltips, shortcuts and combobox. The boards are its own, since no part draws one. A game's moves are a plain list and not a data table, since they have only one order, and People is the starter's list.

## Putting it online
Stet's pages are experimental, and `stet doc KNOWN.pages` lists their known bugs.

For a hosting service, run `stet release --verify --target x86_64-linux-gnu` and then `stet deploy docker`, which adds a Dockerfile and out/backup. Ship everything in out/, and give it these settings. `stet doc DEPLOY BACKUPS` has the rest.
- HOST=0.0.0.0 serves other machines, and PORT is 8080 by default. HOSTS lists the names that people call it by, separated by commas, such as notes.example.com or a router's nas.lan or nas.fritz.box. The server refuses any other, apart from an address or a local name such as localhost.
- STET_BEHIND_PROXY=https says that a proxy in front of it handles TLS. With no proxy, as on a local network, set it to `none`. Passwords and cookies then travel unencrypted.
- DATA is the folder that it saves in, which has to be on a disk that lasts. After the first start, set DATA_THERE=1, so that it won't start empty if that disk is missing. Back it up with `out/backup --from FOLDER --to NEW_FOLDER`, and never with cp.
- ADMIN_EMAIL and ADMIN_PASSWORD add an admin. Use an address that's yours, since its mail can reset the password. If no admin can sign in, a new address adds another.
- SMTP is the mail relay's HOST:PORT, and SMTP_LOGIN is user:password@HOST if it needs a login. MAIL_FROM is the sender's address, and SITE_URL is where a mail's links lead.
