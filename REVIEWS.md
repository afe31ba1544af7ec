# Reviews

## 2027-01-08, at b65d7aa
One small bug, and none in the rules of play, the scores, removing a result or who can see what.

### What I tried
- **The built server, against a model of my own:** 45 random games and matches, for two to six players on every county, with moves out of turn, three removals at once and kills in between. Every score, place, rival and first screen agreed.
- **The page, in Chromium:** a whole match of three by clicks, with each dish and score compared with that model. Also double presses, a slow and a dead network, a restart, Back while looking back, Undo from another screen, and Results from 320 to 1280 wide.
- **Odd and large input:** blank, invisible, right-to-left and longest names and titles, extreme move numbers, 250 lines of chat from eight callers, and the largest matches up to the daily limit.
- **Stored data:** after a kill with the computer playing in 100 picnics, they all carried on. A journal that was cut short was refused, with the reason.

### Bugs
1. **One picnic can count twice against one rival in Results.** It takes two leavers with the same name.
   - Input: Zed starts a match with two people who are both called Bo. Both leave during the last game. Zed finishes first, and opens Results.
   - Right answer: no line in Rivals adds up to more than 1. NOTES.md says that a match "counts once in Picnics, in Wins and against each rival", and the two Bos would have had a line each if they'd stayed.
   - What it did: Picnics is 1, and Rivals has the one line "Bo's stand-in (computer)", with "You beat them" at 2. A single game does the same.

### For the owner to decide
README.md or NOTES.md names each of these, and I saw each happen.
1. **A space after a name gets round the numbering.** The form for joining keeps the space in "Ann ", which a phone's keyboard can add by itself. Beside another Ann, the scoreboard reads "Ann" twice, though rule 16 says that no two seats show the same name. Should such spaces be ignored?
2. **A player who is losing can keep the loss out of the winner's record.** They leave before the last move, and the other player's Rivals then lists only their stand-in. Removing a result never changes another's record, but this does. Should the stand-in's result count against them?
3. **A new link can split a rematch in two.** Ann hosts the rematch, Bo joins it, and Ann presses "New link". The earlier picnic then offers Bo "Play again", which starts a second rematch, although he has a seat at the first. It does so even after he has removed the first from his Results, when NOTES.md says that there's no second rematch. Should it lead those who are seated to the first?
4. **A picnic that everyone has removed is still stored, with its chat.** I found a line of it in the data folder, and nobody can delete it. This is NOTES.md's open question.

### Noticed, and not counted as bugs
- On a phone that's held sideways (844 wide), a 59-character title puts "Remove" out of view, until the table is scrolled across.
- With 300 ms of delay, 80 quick clicks on the map held up "Start the picnic" for 17 seconds. None was lost.

## 2027-01-08, second review, at 68d01c5
No new bug. The code is as it was for the review above, so this one looked where that didn't.

### What I tried
- **Accounts:** joining with a wrong code, a weak password or an address that's taken or invited, staff acting on an admin's invitation, disabling a player and resetting a password in mid-game, and two accounts in one browser.
- **Mail:** a relay that's busy, hangs or refuses one address, and a kill with a code still to send.
- **Upgrades:** data from four earlier builds, back to the first, opened by this one with a tab left open. The picnics, chat and Results were the same, and play carried on. Each earlier build then refused the newer data, as README.md says.
- **The hints, against a model of my own:** the rings, "in reach" and each edge's points in 39 rounds, on every county with each starting blanket. All agreed.
- **The page, in Chromium:** a dish set by keyboard, a match by touch, dragging a zoomed map, the slider while moves arrive, typing in the chat on a slow network, Back with a question open, Undo after the start, sorting Results and odd addresses.
- **Size:** 4,500 picnics in one player's Results, 100 on one first screen, and 1,100 accounts. The slowest thing was drawing that first screen, in 2.5 seconds.
- **The clock:** in a scene, a full chat kept its order when the clock was set back an hour, with and without a restart.
- **Not tried:** the Dockerfile and backups, since this copy of Stet can't run `stet deploy docker`.

### For the owner to decide
README.md or NOTES.md names each of these, and I saw each happen.
1. **A host who is losing can wipe out the result for everyone.** With one move left in a match's third and last game, the host called it off. The two games that were over went too, and the guest's Results stayed empty. Should games that are over still count?
2. **One absent guest costs the others their picnic.** Cy's account was disabled on her turn, so she could neither move nor leave. The others were only told "Cy is setting a dish", and the host couldn't remove her. They can only leave or call it off, with no result. Should the host be able to give such a seat to the computer?
3. **A guest can still pass for the host.** "Ann" with an invisible space, and "Аnn" with a Cyrillic А, both sit beside the host Ann with no number. In the chat, only the small plate tells them apart. A person called "Aunt Mabel (computer)" reads just as the computer guest does. Should such names be numbered too?
4. **One mailbox is enough to get round the daily limit.** Addresses such as one+1@ and one+2@ gave me 100 accounts, which finished 4,500 picnics in 30 seconds. One account's 50 picnics, with full maps and chats, took about 14 MB of memory, and they never expire. Should the server have a limit of its own?

### Noticed, and not counted as bugs
- If the mouse rests on a dish, its tooltip covers the square below, and the first click there only closes the tooltip.
- If Bo wins game 1 and then leaves, its scoreboard gives "Won this game" to "Bo's stand-in (computer)", while that game's headline and moves say "Bo (left)".
- If the mail relay hangs, that person's code isn't tried again for five minutes. Other people's still go out.
