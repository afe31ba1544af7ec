# The County Picnic Blanket

This is a placement game for two to six friends, who play it in their browsers. The host dots a county with villages that each want one food. In every round, each player sets a dish on a tiny blanket. Whoever is in last place then unfolds it, which mirrors every dish across the fold. A dish that lands on a village that wants it scores a point, and the game ends when the blanket can't open any further.

Friends join by a link, and computer guests can fill any seats. A picnic is either one game or a match, which has a game for each seat. The app also has a chat, replays, rematches and your record against each rival.

## Play your first game
You need the Stet toolchain, and Node 22.15 or later. Start the server from this folder:

    stet run

It's ready when it prints `ready 8080`. It saves everything in data/, and Ctrl-C stops it.

1. Open http://127.0.0.1:8080 and press **Create an account**. Enter `ann@example.com` as the email, `Ann` as the name and `pie on a blanket` as the password, and press **Join**.
2. This server prints its mail instead of sending it, so look in the terminal for "Your code to join". The next line has a code such as `3ci6-2wgi-iafc`. Enter yours, and press **Join** again.
3. Name your picnic `Sunday lunch`, and press **Host a picnic**. You get a county of scattered villages, with the folded blanket in the middle.
4. Press **Add a computer guest**, and Aunt Mabel sits down. Then press **Start the picnic**.
5. Click the blanket's top left square, which is G7. Rings show where a dish's copies could land from there. Choose **pie**, and press **Set pie on G7**.
6. Aunt Mabel sets her dish. Neither of you has scored, and a tie for last place goes to whoever set their dish latest, so she unfolds the blanket. She then leads round 2.
7. Set a dish in each round. When you're in last place, pick an edge to see what it would score, and press **Unfold**.
8. After four rounds the blanket has no more room, and the page says who has won. Press **Play again** for a rematch, or open **Results** to see your record.

To play with friends, press **Copy invitation** before you start, and send them the link. They have to be able to reach your server, so see [Putting it online](#putting-it-online). If a guest's turn has waited ten minutes, the host can give that seat to the computer, so that the others can finish.

## Accounts and limits
Anyone can join, unless you turn that off in share/joining.stet, and no admin is needed to play. Staff can invite and disable members. Admins give roles, and can demote or disable each other.

- A county is 15, 21 or 27 squares across. A title has up to 60 characters, and a name up to 100.
- A picnic's chat keeps its latest 100 lines, each of up to 300 characters.
- Nobody can host more than 20 unfinished picnics, where a match counts as one.
- Someone who hosted 50 or more picnics that finished in the last 24 hours can't host another, where a match counts as its number of games. That's for each account and not for the server, so someone with many accounts can add that many for each.
- Finished picnics never expire, and are kept in memory. Removing one from your Results doesn't delete it.
- People who share a name are numbered at a picnic, as in "Ann (2)", whatever stray spaces they typed. That doesn't catch a difference of case, a look-alike letter, most invisible characters, or a name that copies a label, such as "Ann (left)".

## What's proved, and what's only tested
A proof holds for every input, while a test tries some. NOTES.md has the rules in full.

**The game.** It's proved that a move is accepted exactly when the rules allow it, and that a refused one changes nothing. Only the player in last place unfolds, once all the dishes are set. Each copy lands on its mirror square with the same owner and food, and no village scores twice. The game ends exactly when the blanket can't open, and until then there's a legal move. Any move that the computer chooses is legal. The counties' sizes, the starting blankets' exact shapes, the hints, and how well and how promptly the computer plays are only tested.

**Seats and turns.** It's proved that only the host arranges, starts or calls off a picnic, that people only seat themselves, and that nobody has two seats. A saved move was made by the player whose turn it was, and is never taken back. Once play has begun, a guest only loses their seat by leaving, or by the host's choice after their turn has waited ten minutes. No two seats in a guest list have the same name. How names are compared, and that the right one goes with each seat, are only tested.

**Invitations and rematches.** It's proved that a link only seats someone at the picnic whose current link it is. Asking to play again never starts a second rematch, and never gets anyone a new seat at one whose link has changed. A host who has reached the daily limit adds no picnic. It's only tested that a good link works, that a new one differs from the old, how a rematch is set up and offered, and how picnics are counted towards the limits.

**Matches.** It's proved that each seat leads one game of a finished match, and that only a seated person begins the next game. Each later map has villages on the same squares, with as many that want each food. A game that's over keeps its map, moves and scores while its picnic lasts. The function that ranks the seats is proved to go by total, and then by games won. That the shuffle is fair, and that nobody is sent a map early, are only tested.

**Results.** It's proved that a finished picnic keeps its true scores, that nobody else can remove it from your Results, and that a removal is never undone. Each line's "Villages fed" is the sum of your saved scores, and no picnic counts twice on one line of Rivals. That Results leaves nothing out, its places and totals, and who beat whom are only tested.

**Chat.** It's proved that only a picnic's players speak at it, each in their own name, and that no line is edited. A chat doesn't grow past 100 lines, and keeps its latest 100 until its picnic is called off.

**Privacy.** It's proved that someone with no seat, even an admin, is refused by each call that takes a picnic's id, just as if that picnic didn't exist. Those eighteen calls are listed by hand in src/privacy.stet, so a new one isn't covered until it's added. A guest list is proved to have account ids only for the host, before the start. That no other reply gives away an id, an email address, or another picnic's moves or chat is only tested.

**Everything that the page shows is only tested,** as are accounts, races, lost replies, crashes, restarts and memory use. Random games, matches, waits, rematches and removals are also compared with slow, plain models.

**Some things are checked as the server runs.** The rules about saved picnics are checked again before each change is saved, and so is the rule that only staff set someone else's name. A request is refused if its text is blank or too long, or its village is outside the county. Results checks on every call that it lists nothing that you've removed.

**The proofs have limits.** They trust Stet's store, the server's clock, and that sign-in names the right user. They end at what a query returns. They're about calls that return, so most don't rule out a panic, or a request that's stopped for its time or memory. They cover this build's changes, so an older build's picnics are only checked, for their seats, stage and scores, when the server starts.

## Working on it
    stet run --watch    # serves it at http://127.0.0.1:8081, and reloads as you edit
    stet test           # add --scripts to try the built server too
    stet prove

Some tests need Chromium, and one script needs Python 3. To try the built server without a mail relay, run `stet build` and then `SMTP=log tmp/main`.

- share/ is the game, which both the server and the page use. Start at share/game.stet.
- src/ is the server, with its tests. Start at src/picnic.stet, which is what's saved. src/state_rules.stet says how that may change, and src/access.stet says who may see it.
- site/ is the page, which starts in site/src/app.stet.
- NOTES.md has the rules, and AGENTS.md says what to look out for in a change.

A game is saved as its moves, and replayed to find the position. So a change to the rules of play, the county sizes or the starting blankets has to keep old games replaying as they did. A build with such a change won't start if a saved move is no longer legal, or a result comes out differently. It wouldn't notice a move that's now credited to another player, or different scores in a game that's still in play.

### Stet's page parts
The page uses the starter's look, data_table, zoomable, dialog, tabs, toasts, tooltips, relative_time, avatar and icons. Tips let clicks through to the map, so the pointer can't rest on one. The map's arrow keys are written by hand, since widgets/list_keys moves along one axis and widgets/shortcuts is for commands. The scoreboard is a plain list and not a data_table, since it's also the map's key and stays in seat order.

## Putting it online
For a hosting service, run `stet release --verify --target x86_64-linux-gnu` and then `stet deploy docker`, which adds a Dockerfile and out/backup. Ship everything in out/, and give it these settings. `stet doc DEPLOY BACKUPS` has the rest. A release from before the host could give a seat to the computer won't start on what this one saves, so take a backup before you upgrade from one.
- HOST=0.0.0.0 serves other machines, and PORT is 8080 by default. HOSTS lists the names that people call it by, separated by commas, such as notes.example.com or a router's nas.lan or nas.fritz.box. The server refuses any other, apart from an address or a local name such as localhost.
- STET_BEHIND_PROXY=https says that a proxy in front of it handles TLS. With no proxy, as on a local network, set it to `none`. Passwords and cookies then travel unencrypted.
- DATA is the folder that it saves in, which has to be on a disk that lasts. After the first start, set DATA_THERE=1, so that it won't start empty if that disk is missing. Back it up with `out/backup --from FOLDER --to NEW_FOLDER`, and never with cp.
- ADMIN_EMAIL and ADMIN_PASSWORD add an admin. Use an address that's yours, since its mail can reset the password. If no admin can sign in, a new address adds another.
- SMTP is the mail relay's HOST:PORT, and SMTP_LOGIN is user:password@HOST if it needs a login. MAIL_FROM is the sender's address, and SITE_URL is where a mail's links lead.
