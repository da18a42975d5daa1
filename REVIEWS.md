# Reviews

## 2027-01-08, at 7f8d4ff
I found one bug. I found none in moves, replies, clocks or "Last active".

### Bug: a character that doesn't show gets a member another's name, or no name
- **Input.** Ann is a member. On his account's page, Bo changes his name to "Ann" followed by U+FFF9, or by U+FFFC, or by U+2800 (the blank Braille pattern). He then changes it to U+2800 alone.
- **The right answer** is to refuse all four, as it does "Ann" followed by U+200B. NOTES.md says that nobody is given a name that another member has, that names which differ only "in characters that don't show count as the same", and that a name "has to show".
- **What it did.** It accepted all four, and such names can be used to join too. With a member under each, the challenge form in Chromium listed four opponents who all read "Ann", so a challenge that's meant for her can go to someone else. With U+FFF9 or U+FFFC, an open challenge read "Ann will play anyone at Harbor Lights", just like hers. With U+2800 alone, it had a blank for its sender.
- **Titles and pieces are the same.** While "Harbor Lights" was published, so were "Harbor Lights" followed by U+FFF9 or U+2800, and U+2800 alone. So was a rulebook with pieces called "Gull", "Gull" followed by U+2800, and U+2800 alone.

### For the owner to decide
The first is a question of wording. README.md or NOTES.md names the rest, and each could hurt a member.
1. **Is "CyLee" the same name as "Cy Lee"?** NOTES.md says that names which differ only in spacing are. Extra spaces are ignored, but a missing one isn't, so both were accepted, and so was "HarborLights" as a title.
2. **An outage can cost a game, with no warning.** At 3 days a move, the server was down for 4 days from the start of Bo's turn. He was sent no reminder, and Ann's claim of the win was accepted once it was back.
3. **An organizer can wipe out a game that they're losing.** Ann disabled Bo on his turn, and called their game off on day 30. Its page says that he "stopped answering".
4. **With no clock, going silent avoids a loss.** After 31 days Ann could call the game off, and it counted for nobody.
5. **Two accounts can fill the standings.** A script gave one of them 15,000 wins, and nobody can remove those.
6. **"Ann" with a Cyrillic А is accepted beside "Ann".** Mending the bug above would still leave that way to pass for her.
7. **A member who only tends their replies looks idle.** This is the open question in NOTES.md. Her time stayed the same through 160 such changes.
8. **The server's log shows who added a reply to which game.** That matters if whoever runs it also plays.

### What I tried
- **Moves and replies, on the built server in Chromium.** I played 14 random rulebooks against a model of my own. All 124 lists of moves and their boards matched, as did 50 stored replies and the 38 that those set off.
- **Secrecy.** An opponent's open page was sent nothing when a reply was added or taken back. Fetching the game took no longer with replies, as far as 8,000 calls could show. A bystander, an admin and a visitor were refused every call about an unfinished game.
- **Repeats and races.** A repeated call, eight requests for leave at once, two members accepting one challenge, and a reply taken back as its answer came.
- **Restarts and data.** Nothing was lost when the server was killed, or with its data behind a link. It refused to start on a file cut in half, or beside another server.
- **Clocks, in scenes.** Leave across a new year, disabling, leave while a reminder was held up, and "Last active" after up to two months.
- **The page.** Double clicks, a move that arrives during "Resign", a move sent while offline, an opponent who is typed but not picked, two organizers editing one draft, a reload in the editor, and the longest name at 320 pixels.
- **Mail, through a relay.** Long and odd names and addresses, a full mailbox and a refused one among good ones, and a restart while mail waited.
- **Size.** A game of 3,000 moves and an archive of 15,000 games each opened in under 4 seconds.
