# Notes

## Open questions about the spec
None.

## Rules that must always hold

### The game
These hold in every game of a match too.

1. In each round, each player sets exactly one dish, on a free square of the blanket. There's always one, since the blanket starts with at least two squares for each player.
2. Only the player in last place may unfold, and only after everyone has set their dish. If last place is tied, it's whichever of those players set their dish latest in the round. **A change to that tie-break should only apply to new picnics:** moves are saved without their player, so old games would credit some unfoldings to someone else.
3. Unfolding doubles the blanket across one edge, never takes it outside the county, and copies every dish. A copy lands exactly as far beyond the fold as its original lies before it, and keeps its owner and its food.
4. A dish never moves, and no square ever has two. So a dish of the wrong food covers a village for good.
5. A village is fed by a dish of the food that it wants, on its own square, whether that was set or copied there. It's fed only once, and gives one point to that dish's owner, which counts at once towards who is last.
6. Play ends when the blanket can't open further, and not before. The last unfolding ends the game, with no more dishes.

### Seats
7. The host has the first seat and never loses it, and nobody has two. A picnic that has started has at least two players and a village.
8. Only the host lays out the county, changes the title or the invitation, chooses one game or a match, starts the picnic or calls it off. Before the start, a guest can only take the next seat or give up their own. Nobody seats another person.
9. Once play has begun, the county, the seats and the choice of one game or a match are fixed. The only exceptions are that a guest's seat goes to the computer, and that a match's foods are shuffled between games.
10. A guest's seat only goes to the computer if they leave, or if the host gives it away while it's their turn and that turn has waited ten minutes by the server's clock. The effect is the same either way. The wait starts afresh with each turn, even if it's the same player's, and whenever a seat goes to the computer. Nothing else affects it, not even chat or a restart. Between games it's nobody's turn.
11. Nobody makes a move for another person, and a move is never taken back. Nothing happens by itself, however long a turn waits.
12. No two seats at a picnic show the same name, computer guests included. The earliest keeps it, and each later one gets the lowest number, from 2, that gives a name nobody there has, as in "Ann (2)". When names are compared, U+200B to U+200D, U+2060 and U+FEFF are ignored. Then so is white space at either end, and any run of it inside counts as one space, no-break spaces included.
13. Once the link is changed, the old one shows nothing and seats nobody, and anyone who has no seat needs the new one. That goes for a rematch too, even for someone who had a seat at it and left. Whatever happens to its link, a picnic has one rematch, unless that's called off.
14. Someone who hosted 50 or more picnics that finished in the last 24 hours can't host another, by rematch or otherwise. A finished match counts as its number of games, and a picnic that they've removed from their Results still counts. That never stops them starting or finishing one that they have, or joining someone else's.

### A match
15. A match has one game for each seat, computers included. The first seat leads game 1, the second game 2, and so on. So in a finished match every seat has led exactly one game.
16. Every game starts with the empty, folded blanket and no points. Last place goes by that game's scores alone, and its own order of play.
17. Game 1 uses the host's map. Each later game has villages on the same squares, and as many that want each food.
18. Once a game is over, no move is accepted until a seated person presses "Next game". A computer never does. Two presses begin one game, with no error, and a move or a press from an earlier game's screen changes nothing.
19. While a picnic lasts, a game that's over keeps its map, its moves, who made them and its scores.
20. A seat's total is the sum of its true scores. The higher total ranks first, and then more games won, where a shared win counts for each. Seats that are still level share the higher place.

### Results
21. A picnic is finished as soon as its last game is over. It then keeps its true scores, and is never deleted, even if every player removes it from their Results.
22. Nothing leaves someone's Results unless they remove it. So removing a picnic changes nothing for its other players, even if the host does it.
23. Only a finished picnic can be removed, by someone who has a seat at it, and a match goes whole. It never comes back to their Results or their first screen. Removing it again changes nothing, and gets no error.
24. Someone's totals and their rivals' records come from exactly the picnics that their Results lists. No picnic counts more than once on any line in Rivals.

### Chat
25. Nobody speaks in another's name, or at a picnic that they aren't at. No line of chat that players can read is deleted while its picnic lasts.

### Who may see what
- **A visitor** sees the rules, and can make an account.
- **Anyone who is signed in** can host a picnic. With an invitation's link, they see that picnic's name, who is coming and whether it's a match, and can take a seat until it starts.
- **A player** sees everything about their own picnics, and nothing about any other. At the address of one that they've removed, they're told just what they would be if it had been called off. Nobody is sent a game's map before it begins. Players see each other's names, and never their email addresses. Nobody is sent another person's account id, except the host before the start, for removals.
- **Staff and admins** look after accounts, so the People screen has each one's address and id. They see no more of a picnic than anyone else does.

## Other rules

### Setting up
- Scattering puts a village on about one square in four, and leaves the middle clear, but the host may put one anywhere.
- The host sees each change to the map at once, and the map ends the same on a slow network as on a fast one. A change that can't be saved is taken off again, with a notice.
- Replacing the map can be undone for ten seconds. After several replacements in a row, Undo goes back to the map from before the first.
- The blanket starts as 3 by 2 for two players, 3 by 3 for three or four, and 4 by 3 for five or six.
- A new picnic is one game, unless it's a match's rematch.
- Any player can pass on the invitation. Until the start, the host can change it with "New link", even when the seats are full, and everyone keeps their seat. Removing a person changes it too, but leaving doesn't.
- A picnic that's called off is deleted with its chat and all its games, and has no result. The host can do that between games too.

### Playing
- Players set their dishes in seat order. The host leads the first round of a single game, and the lead passes on by one seat each round.
- There are four foods, and a player may set any of them in any round.
- A tie for first place is a win for each of those players.
- A move is refused if any other has been made since its screen was drawn.
- A computer guest moves a second and a half after its turn comes.
- A match's later map is a fair shuffle, so it needn't differ from the earlier ones.
- A match's table includes the points of the game in play, but a game only counts as won once it's over. It lists the seats by place, and stays in the present while a player looks back. Between games, a line above "Next game" says who is first in it, with their total, even if that's a stand-in.

### Leaving
- Within about two seconds of rule 10's wait being up, and with no reload, the host is offered "Give Cy's seat to the computer". It asks first, and is refused if the rule no longer allows it by then.
- Someone who leaves can no longer see that picnic, and gets no result from it. It's their stand-in's, in the others' Rivals too. In a match, their stand-in keeps their points and plays the remaining games.
- What a leaver said, and their moves in each game that was already over, are shown as "Bo (left)", unless they come back before the start. A game that they leave partway through names the stand-in throughout.

### Names
- A picnic shows a name without its stray spaces, so "Ann " leaves "Ann's stand-in". Invisible characters inside a word are kept, as they may join an emoji.
- Rule 12's numbers follow who is seated now, so they can change when someone comes or goes. Someone who has gone has none, in the chat or in their stand-in's name.
- Rivals has no such numbers. There, stand-ins whose names are the same by rule 12 share lines across picnics: a picnic's first, in seat order, goes on the first line, and its second on the second.

### Rematches
- The first player to ask for a rematch hosts it, on a new map with the same computer guests. The others get a seat when they ask too, until it's full or has started.
- The earlier picnic leads those who have a seat to the rematch, whatever has happened to its link. Anyone whom only rule 13 keeps out is told "Ask the rematch's host for its link."

### Results
- Results lists a match once, with its place and its total. It counts once in Picnics, in Wins and against each rival. "Best score" is the best single game, in a match or not.
- "Remove" in Results names the picnic and asks first. Someone who has removed a picnic is told so by its invitation, and by the picnic that it's a rematch of. Neither lets them back in.
- The first screen shows the last three finished picnics that the player hasn't removed, and Results has all of those.

### The page
- In an edge's preview, a copy that would score has a white plate and a "+1". Only a village that has been fed has a gold plate and a star.
- Dishes and villages have tips. No tip takes a click, which goes to whatever is under it.
- On a phone, a picnic's screen shows at most two lines of its title, to leave room for the buttons.
