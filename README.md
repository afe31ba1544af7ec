# The County Picnic Blanket

A placement game for two to six friends, as a web app written in Stet. The host dots a county with villages that each want one food. Every round, each player sets a dish on a tiny blanket, and whoever is in last place unfolds it, which mirrors every dish across the fold. Dishes that land on a village that wants them score.

Friends join by a link, and computer guests can fill any seats. The page shows where a dish's copies could land and what each edge would score, and has a chat, a replay, rematches and your record against each rival.

    stet run --watch    # serves it at http://127.0.0.1:8081, and prints the code that you need to join
    stet test           # add --scripts to try the built server too
    stet prove

It needs Node 22.15 or later. Some tests need Chromium, and one script needs Python 3. To try the built server without a mail relay, run `stet build` and then `SMTP=log tmp/main`.

## Where things are
- share/ is the game, which both the server and the page use. Start at share/game.stet.
- src/ is the server. src/picnic_rules.stet says how a saved picnic may change, and src/access.stet who may see what.
- site/ is the page, which starts in site/src/app.stet.
- NOTES.md has the rules, and the choices that were made where SPEC.md is silent.

A game is saved as its moves, and replayed to find the position. So a change to the rules of play, the county sizes or the starting blankets has to keep old games replaying as they did.

## What's proved
About the game, for every county and every move:
- A dish is accepted exactly when it's that player's turn and the square is a free one on the blanket. Each player sets one before anyone can unfold.
- Whoever unfolds has no more points than any other player.
- Unfolding doubles the blanket and leaves every dish where it was. Each gets one copy, with the same owner and food, as far beyond the fold as it lies before it.
- A player's score is the number of villages that have their dish of the right food, so none counts twice. No move takes a village from whoever fed it.
- The blanket never leaves the county, and always has more squares than its dishes and those still to be set in the round.
- The game is over exactly when no edge has room.

About the server, for every mutation and job:
- A saved move is a legal one, made by the person whose turn it was, or by the server for a computer guest. Moves are never changed or taken back.
- Only the host changes the county, seats or removes others, starts a picnic or calls it off.
- Once play has begun the county and seats are fixed, except that a player can give their own seat to the computer.
- A picnic is only marked finished when its game is over, with that game's scores, and it then keeps them.

The server's proofs take the position from replaying the saved moves, and that replay is only tested. They also don't show that a fair request is accepted, or that the move that's saved is the one that was sent, which are tested.

## What's checked on every call
- The computer's choice of move is checked before it's saved.
- Only a picnic's players speak at it, each in their own name.

## What's only tested
- Turn order, the tie for last place, the winners, the hints, the computer's play and the results. Whole random games are compared with a model that turns rows of cloth over.
- Who can see what. Picnics and their chat are private to one module, and tests call every route as a stranger and as an admin.
- Races, out-of-date screens, lost replies, crashes and restarts.
- Everything that the page shows.

## Stet's page parts
The page uses the starter's look, data_table, zoomable, dialog, toasts, tooltips, relative_time, avatar and icons. The map's arrow keys are written by hand, since widgets/list_keys moves along one axis and widgets/shortcuts is for commands. The scoreboard is a plain list and not a data_table, since it's also the map's key and stays in seat order.

## Accounts
Anyone can join, with a code that's mailed to them, unless share/joining.stet says otherwise. No admin is needed to play. Staff can invite and disable members, and admins give roles, and can demote or disable each other.

## Putting it online
For a hosting service, run `stet release --verify --target x86_64-linux-gnu` and then `stet deploy docker`, which adds a Dockerfile and out/backup. Ship everything in out/, and give it these settings. `stet doc DEPLOY BACKUPS` has the rest.
- HOST=0.0.0.0 serves other machines, and PORT is 8080 by default. HOSTS lists the names that people call it by, separated by commas, such as notes.example.com or a router's nas.lan or nas.fritz.box. The server refuses any other, apart from an address or a local name such as localhost.
- STET_BEHIND_PROXY=https says that a proxy in front of it handles TLS. With no proxy, as on a local network, set it to `none`. Passwords and cookies then travel unencrypted.
- DATA is the folder that it saves in, which has to be on a disk that lasts. After the first start, set DATA_THERE=1, so that it won't start empty if that disk is missing. Back it up with `out/backup --from FOLDER --to NEW_FOLDER`, and never with cp.
- ADMIN_EMAIL and ADMIN_PASSWORD add an admin. Use an address that's yours, since its mail can reset the password. If no admin can sign in, a new address adds another.
- SMTP is the mail relay's HOST:PORT, and SMTP_LOGIN is user:password@HOST if it needs a login. MAIL_FROM is the sender's address, and SITE_URL is where a mail's links lead.
