# Notes

## Open questions about the spec
Each has the answer that the app gives today.

- **Does "send no one another person's id" cover staff?** No, it's taken to be about picnics. The People screen still sends staff and admins each member's id, which they need to disable an account or change its role.

## Rules that must always hold

### The game
1. In each round, each player sets exactly one dish, on a free square of the blanket. There's always one, since the blanket starts with at least two squares for each player.
2. Only the player in last place may unfold, and only after everyone has set their dish.
3. If last place is tied, it's whichever of those players set their dish latest in the round. **A change to this rule should only apply to new picnics:** moves are saved without their player, so old games would credit some unfoldings to someone else.
4. Unfolding doubles the blanket across one edge, and never takes it outside the county.
5. Unfolding copies every dish. A copy lands exactly as far beyond the fold as its original lies before it, and keeps its owner and its food.
6. A dish never moves, and no square ever has two.
7. A village is fed by a dish of the food that it wants, on its own square. It's fed only once, and gives one point to that dish's owner, so a dish scores at most once too.
8. A dish that's set straight onto a village scores as a copy does, and that point counts when last place is worked out.
9. Play ends when the blanket can't open further, and not before. The last unfolding ends the game, with no more dishes.

### Who may do what
10. Nobody makes a move for another person, and a move is never taken back. There's no clock, so if the player who has to move never comes back, the others can leave, or the host can call the picnic off.
11. Only the host lays out the county, changes the title or the invitation, starts the picnic or calls it off. Before the start, a guest can only take the next seat or give up their own. Nobody seats another person.
12. Once play has begun, the county and the seats are fixed, except that someone who leaves gives their own seat to the computer.
13. A picnic is finished as soon as its game is over. It then keeps its true scores, and is never removed.
14. Nobody speaks in another's name, or at a picnic that they aren't at. No line of chat that players can read is deleted while its picnic lasts.
15. The host has the first seat, and nobody has two. A picnic that has started has at least two players and a village.
16. No two seats at a picnic show the same name.
17. Once the link is changed, the old one shows nothing and seats nobody.
18. Someone who hosted 50 or more picnics that finished in the last 24 hours can't host another, by rematch or otherwise. That never stops them starting or finishing one that they have, or joining someone else's.

### Who may see what
- **A visitor** sees the rules, and can make an account.
- **Anyone who is signed in** can host a picnic. With an invitation's link, they see that picnic's name and who is coming, and can take a seat until it starts.
- **A player** sees everything about their own picnics, and nothing about any other. Players see each other's names, and never their email addresses. Nobody is sent another person's account id, except the host before the start, for removals.
- **Staff and admins** look after accounts, so their list of people has each one's address and id. They see no more of a picnic than anyone else does.

## Other rules
- Players set their dishes in seat order. The host leads the first round, and the lead passes on by one seat each round.
- There are four foods, and a player may set any of them in any round.
- A county is 15, 21 or 27 squares across. Scattering puts a village on about one square in four, and leaves the middle clear, but the host may put one anywhere.
- The host sees each change to the map at once, and the map ends the same on a slow network as on a fast one. A change that can't be saved is taken off again, with a notice.
- Replacing the map can be undone for ten seconds. After several replacements in a row, Undo goes back to the map from before the first.
- The blanket starts as 3 by 2 for two players, 3 by 3 for three or four, and 4 by 3 for five or six.
- The host always plays, and can't leave.
- A dish of the wrong food covers a village for good.
- A tie for first place is a win for each of those players.
- A move is refused if any other has been made since its screen was drawn.
- A computer guest moves a second and a half after its turn comes.
- Someone who leaves can no longer see that picnic, and gets no result from it. What they said stays, with "(left)" after their name unless they come back.
- Of the seats that have the same name, computer guests included, the earliest keeps it. Each later one gets the lowest number, from 2, that gives a name nobody there has, as in "Ann (2)".
- The numbers follow who is seated now, so they can change when someone comes or goes. Someone who has gone has none, in the chat or in their stand-in's name. Results lists rivals from many picnics, and doesn't number them.
- Any player can pass on the invitation. Until the start, the host can change it with "New link", even when the seats are full, and everyone keeps their seat. Removing a person changes it too, but leaving doesn't.
- A picnic that's called off is deleted with its chat, and has no result.
- The first player to ask for a rematch hosts it, on a new map with the same computer guests. The others get a seat when they ask too, until it's full or has started. Once its link has been changed, they need that link, and asking again starts another rematch.
- Nobody can host more than 20 unfinished picnics.
- The chat keeps its latest 100 lines, each of up to 300 characters. Older ones are deleted.
- The first screen shows the last three finished picnics, and Results has them all.
