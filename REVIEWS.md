# Reviews

## 2027-01-08, at b65d7aa
One small bug, and none in the rules of play, the scores, removing a result or who can see what.

### What I tried
- **The built server, against a model of my own:** 45 random games and matches, for two to six players on every county, with moves out of turn, three removals at once and kills in between. Every score, place, rival and first screen agreed.
- **The page, in Chromium:** a whole match of three by clicks, with each dish and score compared with that model. Also double presses, a slow and a dead network, a restart, Back while looking back, Undo from another screen, and Results from 320 to 1280 wide.
- **Odd and large input:** blank, invisible, right-to-left and longest names and titles, extreme move numbers, 250 lines of chat from eight callers, and the largest matches up to the daily limit.
- **Stored data:** after a kill with the computer playing in 100 picnics, they all carried on. A journal that was cut short was refused, with the reason.

### Bugs
1. **One picnic can count twice against one rival in Results.** It takes two leavers with the same name.
   - Input: Zed starts a match with two people who are both called Bo. Both leave during the last game. Zed finishes first, and opens Results.
   - Right answer: no line in Rivals adds up to more than 1. NOTES.md says that a match "counts once in Picnics, in Wins and against each rival", and the two Bos would have had a line each if they'd stayed.
   - What it did: Picnics is 1, and Rivals has the one line "Bo's stand-in (computer)", with "You beat them" at 2. A single game does the same.

### For the owner to decide
README.md or NOTES.md names each of these, and I saw each happen.
1. **A space after a name gets round the numbering.** The form for joining keeps the space in "Ann ", which a phone's keyboard can add by itself. Beside another Ann, the scoreboard reads "Ann" twice, though rule 16 says that no two seats show the same name. Should such spaces be ignored?
2. **A player who is losing can keep the loss out of the winner's record.** They leave before the last move, and the other player's Rivals then lists only their stand-in. Removing a result never changes another's record, but this does. Should the stand-in's result count against them?
3. **A new link can split a rematch in two.** Ann hosts the rematch, Bo joins it, and Ann presses "New link". The earlier picnic then offers Bo "Play again", which starts a second rematch, although he has a seat at the first. It does so even after he has removed the first from his Results, when NOTES.md says that there's no second rematch. Should it lead those who are seated to the first?
4. **A picnic that everyone has removed is still stored, with its chat.** I found a line of it in the data folder, and nobody can delete it. This is NOTES.md's open question.

### Noticed, and not counted as bugs
- On a phone that's held sideways (844 wide), a 59-character title puts "Remove" out of view, until the table is scrolled across.
- With 300 ms of delay, 80 quick clicks on the map held up "Start the picnic" for 17 seconds. None was lost.
