# The County Picnic Blanket

A placement game for two to six friends, as a web app written in Stet. The host dots a county with villages that each want one food. Every round, each player sets a dish on a tiny blanket, and whoever is in last place unfolds it, which mirrors every dish across the fold. Dishes that land on a village that wants them score.

A picnic is one game or a match. A match has a game for each seat, so everyone leads one, with the foods shuffled between games and a table of totals.

Friends join by a link, and computer guests can fill any seats. The page shows where a dish's copies could land and what each edge would score, and has a chat, a replay, rematches and your record against each rival. You can remove a finished picnic from your own Results, and its other players keep it.

If a guest's turn has waited ten minutes, the host can give their seat to the computer, so that the others can finish.

    stet run --watch    # serves it at http://127.0.0.1:8081, and prints the code that you need to join
    stet test           # add --scripts to try the built server too
    stet prove

It needs Node 22.15 or later. Some tests need Chromium, and one script needs Python 3. To try the built server without a mail relay, run `stet build` and then `SMTP=log tmp/main`.

## Where things are
- share/ is the game, which both the server and the page use. Start at share/game.stet.
- src/ is the server. src/picnic_rules.stet says what a saved picnic may be and how it may change, and src/access.stet who may see what.
- site/ is the page, which starts in site/src/app.stet.
- NOTES.md has the rules, and the choices that were made where SPEC.md is silent.

A game is saved as its moves, and replayed to find the position. Its place in its match says which seat led it. So a change to the rules of play, the county sizes or the starting blankets has to keep old games replaying as they did. A build with such a change replays them when it first starts, and won't serve if a move is no longer legal or a result comes out differently. That's all that it checks: it wouldn't notice a move that's now credited to another player, or different scores in a game that's still in play.

## What's proved
About the game, for every county and every move:
- A dish is accepted exactly when it's that player's turn and the square is a free one on the blanket. It goes on that square as theirs, and no other square changes.
- Each player sets one dish before anyone can unfold. They go in seat order, from whichever seat leads the game, and the lead passes on by one seat each round.
- An unfolding is accepted exactly when all the dishes are set, the edge has room, and that player is in last place. If last place is tied, it's whichever of those players set their dish latest.
- Unfolding doubles the blanket and leaves every dish where it was. Each gets one copy, with the same owner and food, as far beyond the fold as it lies before it.
- A refused move changes nothing, and no move can crash the game.
- A player's score is the number of villages that have their dish of the right food, so none counts twice. No move takes a village from whoever fed it. The winners are those whom nobody outscored.
- The blanket never leaves the county, and the game is over exactly when every unfolding would put a square outside it. Until then there's always a legal move, and any move that the computer chooses is legal.
- A replay begins with an empty blanket, and makes each move by these rules, for the player whose turn it was. It fails exactly when one of them is refused.

About saved picnics, whatever changes them:
- A saved move is a legal one, made by the person whose turn it was. No signed-in user can move for a computer guest. Moves are never changed or taken back.
- Only the host changes the county, the title or the invitation, chooses one game or a match, seats computer guests, removes others, starts a picnic or calls it off. Before the start, a guest can only take the next seat or give up their own.
- A person only gets a seat by taking it themselves.
- A rematch stays tied to the picnic before it for as long as it lasts. Once a picnic's link has changed, it's marked so for good.
- A host who has reached the daily limit can't add a picnic. Counting their picnics towards that limit is only tested.
- The host has the first seat, and nobody has two. A picnic that has started has at least two players and a village.
- Once play has begun the seats and the choice of a match are fixed, except that a guest's seat can go to the computer. Only that guest can do that, or the host once it's that guest's turn and it has waited ten minutes. The county only changes as a match's next game begins.
- That wait starts afresh with each turn and whenever a seat goes to the computer, and at no other time.
- A picnic is marked finished exactly when its last game is over, with that game's scores. It then keeps them, and can't be called off.
- Only a picnic's players speak at it. Each line is saved as its speaker's, and is never edited.
- A chat doesn't grow past 100 lines, and never loses one of its latest 100 until the picnic is called off. Then it's all deleted.

About matches, whose games keep all the rules above:
- A finished match has one game for each seat, in which that seat set the first dish. Each game's saved scores are those that its moves give.
- Only a seated person begins the next game, and only once the last is over. It has no moves yet, its villages are on the same squares, and as many want each food. That the shuffle is fair is only tested.
- While a picnic lasts, a game that's over keeps its map, its moves, its scores and who had each seat when it ended.
- A seat's total is the sum of its scores, and it has won each game that's over in which nobody outscored it. Its place is one more than the number of seats that have a higher total, or the same total and more wins. So nobody is first if another has a higher total.

About Results:
- You can remove a picnic exactly when it has finished and you have a seat at it. A refusal or a second removal changes nothing.
- Nobody can remove one for you, and a removal is never undone. It changes nothing else about that picnic or any other, so the other players keep their results.
- A picnic that you've removed isn't on your first screen, and no invitation lets you back in.
- A picnic is saved as one of your Results exactly when it has finished, you have a seat and you haven't removed it. That Results then lists them all is only tested.
- On each line, "Villages fed" is the sum of your saved scores at that picnic. The places, the four totals at the top and who beat whom are only tested.
- No picnic counts more than once on any line in Rivals. Which line a rival goes on is only tested.

About requests:
- A move is accepted exactly when the picnic is in play, the sender's screen is at the same game and move, and the rules allow it for their seat. The move that's saved is the one that was sent, and no other picnic changes.
- "Next game" begins a game exactly when it's pressed by a seated person, on the screen of the game that has just ended, and that wasn't the last. Any other press leaves the picnic as it was.
- Choosing one game or a match is accepted exactly when it's the host, before the start.
- Hosting a picnic with a valid title and county, other than a rematch, is only refused for the daily limit or the limit on unfinished ones. Neither limit stops a start or a move.
- The host can always start a picnic that has two players and a village, or call off an unfinished one. A guest can always leave an unfinished one, and then has no seat.
- Giving a seat to the computer is accepted exactly when it's the host, that's the seat of the guest whose turn it is, and the turn has waited ten minutes. The host is told of a seat exactly then. The other seats, the game and every other picnic stay as they were. That the stand-in is named as a leaver's would be is only tested.
- If a picnic has a rematch, asking to play again never starts another. If it's accepted, it leads to that rematch, and once the link has changed it's only accepted from someone who has a seat there. That it's accepted whenever it should be, and what the earlier picnic says, are only tested.
- Removing a guest unseats no person but the one whom the host was shown, even if another has their name. That this guest does go, and that the link changes, are only tested.
- An invitation only gives a seat at the picnic whose current link it is. Any other link shows nothing.
- Asking for a new link is accepted exactly when it's the host, before the start. Everyone keeps their seat. That the link really is a different one is only tested.
- A player who opens a picnic is sent its saved stage, each game's county and moves, the final scores so far, and their own seat. The first screen lists only picnics at which they have a seat.
- In the guest lists of a picnic, an invitation and the first screen, no two seats have the same name, as names are compared under Accounts, below. Two can still look the same. That the comparison ignores just what it should, and that the right name goes with each seat, each line of chat and each game that's over, are only tested.
- Only the host is sent account ids in those lists, and only before the start. That no other reply has a player's id is only tested.
- Someone with no seat, even an admin, is refused by each of the eighteen calls that take a picnic's id, just as if it didn't exist. So is someone who has removed it, except that they can remove it again.

### Where the proofs stop
- They trust Stet's store, the server's clock, and that sign-in names the right user. They end at what a query returns, so they don't cover what the page draws or sends, such as a match's table.
- The rules about saved picnics and Results say who may make a change, and mostly not which request makes it. So nobody else can remove your result, but it isn't proved that "Remove" is the only request of yours that does.
- They're about calls that return, and so not one that's stopped for its time or memory, or by a full server. Playing a move, replaying a game and adding a move to a picnic are also proved not to panic, but the rest of a request isn't, and nor is the computer's search.
- They cover this build's changes. That an older picnic has sound seats and the right stage is checked, as below.
- A starting blanket is proved to cover the county's middle square, and to have two squares for each player. Its exact shape and the counties' sizes are only tested.
- The eighteen calls are listed by hand in src/privacy.stet, so a new one isn't covered until it's added. An export that gets a picnic by its id won't compile until it's listed in src/main.stet, which is the reminder. That proof says nothing of how long a refusal takes, or of what an invitation or the results show.

## What's checked at run time
- The rules about saved picnics are checked again before each change is saved.
- Picnics that were saved under other rules are checked when the server starts, for their seats, their stage and their scores.
- Results has no picnic that its reader has removed. That's checked for each line, on every call.
- Only staff set someone else's name.
- A full chat's new line sorts after the one that it replaces. Lines are ordered by Stet's ids, which are trusted to go up.
- A request is refused if a village is outside its county, or a name, a title or a remark is blank or too long. No picnic is saved with more than six seats.

## What's only tested
- The hints, how well the computer plays and that it moves on time, how a rematch is set up, the limit on unfinished picnics, and the results screen.
- That the totals and the rivals' records come from exactly the picnics that Results lists, and that a removed picnic still counts towards the daily limit.
- That a good invitation works and a replaced one doesn't, that a player may speak, that the host's edits are saved as sent, and that the first screen leaves no picnic out.
- The rest of who can see what. Tests call the routes as a stranger, an admin and a fellow player, and fail if a reply depends on another picnic's moves or chat, on someone's email address, or on which account a guest has.
- That nobody is sent a game's map before it begins. It isn't drawn until then, by a seed from the system's random numbers.
- That a long history of finished picnics doesn't use up a request's memory.
- Races, lost replies, crashes and restarts.
- Everything that the page shows, and that the map ends the same on a slow network as on a fast one.

Whole random games are also compared with a model that turns rows of cloth over, random matches with a score sheet, random removals with each person's diary, random waits with a stopwatch, random rematches with their host's notes, and random comings and goings with a plain guest list.

## Stet's page parts
The page uses the starter's look, data_table, zoomable, dialog, tabs, toasts, tooltips, relative_time, avatar and icons. Tips let clicks through to the map, so the pointer can't rest on one. The map's arrow keys are written by hand, since widgets/list_keys moves along one axis and widgets/shortcuts is for commands. The scoreboard is a plain list and not a data_table, since it's also the map's key and stays in seat order.

## Accounts
Anyone can join, with a code that's mailed to them, unless share/joining.stet says otherwise. No admin is needed to play. Staff can invite and disable members, and admins give roles, and can demote or disable each other.

People may share a name, and at a picnic the later ones are numbered, as in "Ann (2)". When names are compared, the invisible characters U+200B to U+200D, U+2060 and U+FEFF are ignored. So is white space at either end, and any run of it inside counts as one space, no-break spaces included. Nothing more is caught: not a difference of case, a look-alike letter or any other invisible character. Nor is a name that copies one of the page's labels, such as "Ann (left)" or "Aunt Mabel (computer)".

Each account has a daily limit. One that hosted 50 or more picnics that finished in the last 24 hours can't host another, but can still play those it has, and join other people's. A match counts as its number of games. Finished picnics never expire, and are kept in memory. Removing one from Results doesn't delete it, and it still counts. The limit is for each account and not for the server, so someone with many accounts can add that many for each.

## Putting it online
For a hosting service, run `stet release --verify --target x86_64-linux-gnu` and then `stet deploy docker`, which adds a Dockerfile and out/backup. Ship everything in out/, and give it these settings. `stet doc DEPLOY BACKUPS` has the rest. A release from before the host could give a seat to the computer won't start on what this one saves, so take a backup before you upgrade from one.
- HOST=0.0.0.0 serves other machines, and PORT is 8080 by default. HOSTS lists the names that people call it by, separated by commas, such as notes.example.com or a router's nas.lan or nas.fritz.box. The server refuses any other, apart from an address or a local name such as localhost.
- STET_BEHIND_PROXY=https says that a proxy in front of it handles TLS. With no proxy, as on a local network, set it to `none`. Passwords and cookies then travel unencrypted.
- DATA is the folder that it saves in, which has to be on a disk that lasts. After the first start, set DATA_THERE=1, so that it won't start empty if that disk is missing. Back it up with `out/backup --from FOLDER --to NEW_FOLDER`, and never with cp.
- ADMIN_EMAIL and ADMIN_PASSWORD add an admin. Use an address that's yours, since its mail can reset the password. If no admin can sign in, a new address adds another.
- SMTP is the mail relay's HOST:PORT, and SMTP_LOGIN is user:password@HOST if it needs a login. MAIL_FROM is the sender's address, and SITE_URL is where a mail's links lead.
