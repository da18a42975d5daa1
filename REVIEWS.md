# Reviews

## 2027-01-08, at 7f8d4ff
I found one bug. I found none in moves, replies, clocks or "Last active".

### Bug: a character that doesn't show gets a member another's name, or no name
- **Input.** Ann is a member. On his account's page, Bo changes his name to "Ann" followed by U+FFF9, or by U+FFFC, or by U+2800 (the blank Braille pattern). He then changes it to U+2800 alone.
- **The right answer** is to refuse all four, as it does "Ann" followed by U+200B. NOTES.md says that nobody is given a name that another member has, that names which differ only "in characters that don't show count as the same", and that a name "has to show".
- **What it did.** It accepted all four, and such names can be used to join too. With a member under each, the challenge form in Chromium listed four opponents who all read "Ann", so a challenge that's meant for her can go to someone else. With U+FFF9 or U+FFFC, an open challenge read "Ann will play anyone at Harbor Lights", just like hers. With U+2800 alone, it had a blank for its sender.
- **Titles and pieces are the same.** While "Harbor Lights" was published, so were "Harbor Lights" followed by U+FFF9 or U+2800, and U+2800 alone. So was a rulebook with pieces called "Gull", "Gull" followed by U+2800, and U+2800 alone.

### For the owner to decide
The first is a question of wording. README.md or NOTES.md names the rest, and each could hurt a member.
1. **Is "CyLee" the same name as "Cy Lee"?** NOTES.md says that names which differ only in spacing are. Extra spaces are ignored, but a missing one isn't, so both were accepted, and so was "HarborLights" as a title.
2. **An outage can cost a game, with no warning.** At 3 days a move, the server was down for 4 days from the start of Bo's turn. He was sent no reminder, and Ann's claim of the win was accepted once it was back.
3. **An organizer can wipe out a game that they're losing.** Ann disabled Bo on his turn, and called their game off on day 30. Its page says that he "stopped answering".
4. **With no clock, going silent avoids a loss.** After 31 days Ann could call the game off, and it counted for nobody.
5. **Two accounts can fill the standings.** A script gave one of them 15,000 wins, and nobody can remove those.
6. **"Ann" with a Cyrillic А is accepted beside "Ann".** Mending the bug above would still leave that way to pass for her.
7. **A member who only tends their replies looks idle.** This is the open question in NOTES.md. Her time stayed the same through 160 such changes.
8. **The server's log shows who added a reply to which game.** That matters if whoever runs it also plays.

### What I tried
- **Moves and replies, on the built server in Chromium.** I played 14 random rulebooks against a model of my own. All 124 lists of moves and their boards matched, as did 50 stored replies and the 38 that those set off.
- **Secrecy.** An opponent's open page was sent nothing when a reply was added or taken back. Fetching the game took no longer with replies, as far as 8,000 calls could show. A bystander, an admin and a visitor were refused every call about an unfinished game.
- **Repeats and races.** A repeated call, eight requests for leave at once, two members accepting one challenge, and a reply taken back as its answer came.
- **Restarts and data.** Nothing was lost when the server was killed, or with its data behind a link. It refused to start on a file cut in half, or beside another server.
- **Clocks, in scenes.** Leave across a new year, disabling, leave while a reminder was held up, and "Last active" after up to two months.
- **The page.** Double clicks, a move that arrives during "Resign", a move sent while offline, an opponent who is typed but not picked, two organizers editing one draft, a reload in the editor, and the longest name at 320 pixels.
- **Mail, through a relay.** Long and odd names and addresses, a full mailbox and a refused one among good ones, and a restart while mail waited.
- **Size.** A game of 3,000 moves and an archive of 15,000 games each opened in under 4 seconds.

## 2027-01-08, a second look, at 6d8b793
No code has changed since the review above, so its bug and its questions still stand. I looked where it didn't, and found one small bug, in the editor.

### Bug: a double click on "Remove it" removes two kinds of piece
- **Input.** In Chromium, an organizer chooses **Invent a game**, then **From the sample Harbor Lights**, and then the Tug. They double-click **Remove it**.
- **The right answer** is that the Tug goes, and the Beacon, Gull and Herring stay. They never chose the Gull. A double click on **Add a piece** adds just one.
- **What it did.** It removed the Gull too, with its steps and its places on the board, and gave no question or notice. Ctrl+Z brought nothing back, and **Save draft** saved a game of just Beacons and Herring. So a piece that hasn't been saved has to be drawn again. It happened every time, with the clicks 0.1 to 0.4 seconds apart. Double-clicking for the Gull cost the Herring in the same way.

### For the owner to decide
README.md names the first two.
1. **A relay that hangs can cost a player their only warning.** When Bo's reminder was due, the relay dropped the call, stalled or refused the mail. It was well again an hour later, but he wasn't reminded, and lost on time. After a relay that was only down or busy, he was reminded.
2. **An organizer can give a friend free time.** Bo was disabled with 25 hours left on his clock, and enabled 20 days later. His deadline moved by 20 days, he kept all 30 days of leave, and Ann's claim was refused.
3. **Two organizers can't work on different pieces of one draft at once.** One changed the Tug and saved, while the other changed the Gull. The second was told "Rules kinds: This changed while you were editing", and had to choose **Keep mine** or **Use theirs** for all the pieces, without being shown what had changed. The setup is the same.
4. **Two names that are written from right to left change places in the archive.** With דנה as White against יוסי, the column "White – Black" had Black's name on the left. With one such name, White's is on the left.
5. **"Last active" goes by the reader's own clock.** On a device that was 5 days fast, an opponent who had just moved was "Last active 5 days ago". The deadline was still right.

### What I tried
All of it was on the built server, with Chromium for the page, apart from what's said to be in scenes.
- **Accounts.** Inviting someone twice, inviting a member, joining while invited, used and withdrawn links, changing a password, and ADMIN_EMAIL set to a member's address. An organizer couldn't change an admin or an admin's invitation. Open tabs stopped showing drafts and games once their member was demoted or disabled.
- **Secrecy.** New ids, response headers and the page's long poll gave no sign of a reply, even when the poll was forged. After Ann signed out, neither Back nor her other tab showed her replies. Nor did Bo see them when he signed in over her ended session.
- **Upgrading.** I started this release on data from a25fe16, before paces, with tabs still open. Games, notes, a stored reply, a challenge and an unsent move all came through. Going back was refused, and lost nothing.
- **Playing.** Double clicks and double taps on moves and answers sent nothing, even where **Send move** came under the pointer. I also tried Back during "Resign", jumping between two games with a move unsent, signing in again with one unsent, and nine tabs at once.
- **Forms.** Changing or clearing an opponent after picking one, picking one who is then disabled, odd numbers of days of leave, the mail switch while offline, and a draft that changes during "Publish".
- **The archive and the standings.** The standings matched my own count of 71 games. I sorted and searched the archive, and tried markup in names, titles and notes, and two far time zones.
- **The server's clock, in scenes.** Setting it back during leave, and ten days forward and back, left the deadlines sound.
- **Size.** A desk with 200 of the largest games and 600 challenges opened in 9 seconds, and so did a library of 200 rulebooks. People, with 1,061 accounts, took 1.
- **Not tried: backing up and restoring.** `stet deploy docker` needs a tool that isn't installed here, so there was no out/backup.
