# Notes

## Open questions about the spec
- It doesn't say how many people play. One person races three computer carters, since a secret
  forecast can't be kept on a shared terminal.
- It doesn't say what a load is worth. A load counts for the logs that reach the mill, and thin snow
  spills logs, so that a road's depth matters before it's bare.
- Should every large shift in the talk be told? Only a rise in the likeliest side is, so a bluff that
  lifts the south from 13% to 49%, behind the east at 51%, passes in silence. The alternative is to
  tell of any side that rises, even one that the rivals still doubt.
- How far ahead should rivals think? They weigh the next two nights' winds, so they use or read a later
  secret only as a wind that won't blow sooner. Heaping snow on a south road on day 1 can thus start
  talk of a south wind on night 5. The alternative is to plan for that night too, which is slower.
- Must the four woodlots be equally good? Rivals settle equal moves by a fixed order of the roads,
  and that favors some. With a computer in every seat, Rut won or shared 36% of 3,000 games, you and
  Oskar 30% each, and Marit 25%. The alternative is to draw lots, which changes every seed's game.

## Rules that must always hold
1. A sled never travels a bare road.
2. Shoveling moves snow without creating or losing any.
3. Each night's melt follows the forecast that was fixed at the start, and the night that I was told
   about comes true. Any order of the winds is as likely as another.
4. My rivals know only their own forecast, and what they can infer from moves. They act on both, and
   I learn their secrets only from their moves.
5. Only logs that were delivered to the mill count.
6. A mistyped or refused move costs me nothing, and everyone gets the same number of turns.

## Other rules
- You move first on day 1, and each day the next carter does.
- The four secrets are nights 2 to 5, dealt at random. Everyone knows who holds which. Nobody is told
  night 1 or night 6, and there's no night after day 7.
- Every woodlot starts with one road 9 deep and one 7 deep, open to different winds. The mill's roads
  start 9 deep.
- Sleds don't block each other or wear the snow, and woodlots never run out. Coming home tops up a
  part load.
- A bare road can't be packed. Snow may be shoveled onto a bare road, which opens it, or onto a packed
  one, which stays packed.
- If every road at your place is bare, your turns pass by themselves until a rival shovels one open.
- A haul is called a detour if another road would reach the sled's goal sooner, or as soon over deeper
  snow. The goal is the mill for a sled with logs, and home for an empty one.
- The percentage in "the talk" uses only what everyone saw. Each rival adds its own secret to that.
- You hear the talk only after your own move, and about your own night, if the move raised the chance
  of the side that's now likeliest by 8 points or more.
- A night's news says that packing saved a road only if the road lay open to that wind.
- Carters who tie for the most logs share the win.
- Commands ignore case, and any word may be cut short. An empty line shows the board again.
- The end of the input quits. The seed is shown only at the end, since it gives away the forecast.
  A fresh one has up to 19 digits, so that it can't be worked out from the board.
