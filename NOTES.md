# Notes

## Rules that must always hold
1. A sled never travels a bare road.
2. Shoveling moves snow without creating or losing any.
3. Each night's melt follows the forecast that was fixed at the start, and the night that I was told
   about comes true. Any order of the winds is as likely as another.
4. Each carter knows only their own secret and what everyone saw. My rivals act on both, and all that
   I'm shown rests on nothing else, so I learn their secrets only from their moves.
5. Everyone gets the same number of turns, and only logs that were delivered to the mill count.
6. The same seed and moves give the same race, whatever else I type. A question, a mistyped or refused
   move, or a move that I took back costs me no time and tells my rivals nothing.
7. If nobody touches the snow again that day, the morning's roads are just as `dawn` gave them for the
   wind that blew. That wind is never one that was shown at 0% or left out.
8. No turn of mine passes by itself until I've been shown that I'm stranded, and have rested.
9. A rival with no way over snow to the mill doesn't rest if, as the snow lies, hauling and shoveling
   could still get a log there that day.

## Other rules
The race:
- I move first on day 1, and each day the next carter does.
- The four secrets are nights 2 to 5, dealt at random. Everyone knows who holds which.
- Every woodlot starts with one road 9 deep and one 7 deep, open to different winds. The mill's roads
  start 9 deep.
- Sleds don't block each other or wear the snow, and woodlots never run out. Coming home tops up a
  part load.
- Snow may be shoveled onto a packed road, which stays packed.
- Being stranded is judged only on my own turns. A road that opens and goes bare again between two of
  them brings no new stop.
- Turns that passed by themselves aren't moves of mine, so they're taken back with the `rest` before.
- Carters who tie for the most logs share the win.

The rivals:
- Rivals weigh the next two nights' winds, so they use or read a later secret only as a wind that won't
  blow sooner. They settle equal moves by a fixed order of the roads.
- A rival who would rest against rule 9 begins a *breakout*: the hauls and shovels that bring the most
  logs to the mill that day. It keeps to that, and works it out afresh each hour, until it has delivered
  or no breakout is left. Between those that bring as many logs, it takes the move that it values most,
  and then the quickest. The talk reads these moves like any other.

What I'm shown:
- A haul is called a detour if another road would reach the sled's goal sooner, or as soon over deeper
  snow. The goal is the mill for a sled with logs, and home for an empty one.
- Percentages from 1 to 99 are rounded to the nearest whole one in that range. They needn't add up to 100.
- A move turns heads, or is a hint, if it raises the talk's chance of the side that's now likeliest on
  its own carter's night by 8 points or more.
- A hint is ruled out just when my odds give both of its side's winds 0% on that night.
- `dawn` has a row for each road with snow, and a column for each wind that my odds allow tonight. Its
  chance of being cut off counts a way that's already lost, but never the place where I stand.
- Day 7 has no warning, and `weather` and `dawn` give the line about the thaw in place of their tables.
- A night's news says that packing saved a road only if the road lay open to that wind.

What I type:
- Commands ignore case, and any word but `quit` may be cut short. An empty line shows the board again.
- A mistyped or refused move after `dawn` gets the answer that it would get alone, even on day 7. Any
  other command there gets `Write it as: dawn [MOVE]`, whatever words follow it.
- The seed is shown only at the end, since it gives away the forecast. Ctrl-C ends the program without it.
