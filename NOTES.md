# Notes

## Open questions about the spec
- Should a rival who has set out to dig a way keep to it? The ticket says that its "other choices are
  made as they are now", but by those Marit would pack in the last hour of day 4 with seed 250, and
  deliver the next morning. The ticket's case has her deliver that day, so for now a rival keeps to it.

## Rules that must always hold
1. A sled never travels a bare road.
2. Shoveling moves snow without creating or losing any.
3. Each night's melt follows the forecast that was fixed at the start, and the night that I was told
   about comes true. Any order of the winds is as likely as another.
4. My rivals know only their own forecast, and what they can infer from moves. They act on both, and
   I learn their secrets only from their moves.
5. Only logs that were delivered to the mill count.
6. A mistyped or refused move costs me nothing, and everyone gets the same number of turns.
7. If nobody touches the snow again that day, the morning's roads are just as `dawn` gave them for the
   wind that blew. That wind is never one that was shown at 0% or left out.
8. `weather`, `dawn` and the warning rest only on my own secret and on what everyone saw.
9. Asking takes no time and tells my rivals nothing. The same seed and moves give the same race,
   whatever I ask.
10. Once a move is taken back, the race goes on just as if I had never made it.
11. With the same seed and moves, and a `rest` at each stop for being stranded, a race without `undo` is
    the same as before there was one, until a rival would have given up.
12. No turn of mine passes by itself until I've been shown that I'm stranded, and have rested.
13. A rival with no way over snow to the mill doesn't rest if, as the snow lies, hauling and shoveling
    could still get a log there that day.

## Other rules
- You move first on day 1, and each day the next carter does.
- The four secrets are nights 2 to 5, dealt at random. Everyone knows who holds which. Nobody is told
  night 1 or night 6, and there's no night after day 7.
- Every woodlot starts with one road 9 deep and one 7 deep, open to different winds. The mill's roads
  start 9 deep.
- Sleds don't block each other or wear the snow, and woodlots never run out. Coming home tops up a
  part load.
- A bare road can't be packed. Snow may be shoveled onto a bare road, which opens it, or onto a packed
  one, which stays packed.
- Being stranded is judged only on your own turns. A road that opens and goes bare again between two of
  them brings no new stop.
- A haul is called a detour if another road would reach the sled's goal sooner, or as soon over deeper
  snow. The goal is the mill for a sled with logs, and home for an empty one.
- Rivals weigh the next two nights' winds, so they use or read a later secret only as a wind that won't
  blow sooner. They settle equal moves by a fixed order of the roads.
- A rival who would rest against rule 13 sets out on the way that brings the most logs that day. It works
  that way out afresh each hour, until it has delivered or no way is left. Between ways that bring as
  many, it takes the move that it values most, and then the quickest. The talk reads these moves like
  any other.
- The percentage in "the talk" uses only what everyone saw. Each rival adds its own secret to that, and
  your odds add yours.
- Percentages are rounded to the nearest whole one, but 0% is only for the impossible and 100% only for
  the certain. They needn't add up to 100.
- You hear the talk only after your own move, and about your own night, if the move raised the chance
  of the side that's now likeliest by 8 points or more.
- A rival's hint is a move that passes the same test for that rival's night. `weather` shows the last
  one until that night has passed, and adds `which is ruled out` just when your odds give both of that
  side's winds 0% on that night.
- `dawn` has a row for each road with snow, and a column for each wind that your odds allow tonight.
  You're cut off from a place if no way over snow leads there from your sled, even if that way is
  already lost. You're never cut off from the place where you stand.
- A mistyped or refused move after `dawn` gets the answer that it would get alone, even on day 7. Any
  other command there gets `Write it as: dawn [MOVE]`, whatever words follow it.
- Day 7 has no warning, and `weather` and `dawn` give the line about the thaw in place of their tables.
- A night's news says that packing saved a road only if the road lay open to that wind.
- `undo` goes back over a night only if you were already sure of its wind: your own night, and night 6,
  which has the one wind that's left. Any other night's wind is a rival's secret, or on night 1 narrows
  their secrets down. After one of those, `undo` gets
  `You can't take back that move, since you've seen a wind that you didn't know.`
- Nothing asks you before a night falls whose wind you don't know.
- Turns that passed by themselves aren't moves of yours. `undo` takes them back with the `rest` before.
- The rivals' moves that you saw before an `undo` are yours to remember, but leave the talk and the hints.
- Carters who tie for the most logs share the win.
- Commands ignore case, and any word but `quit` may be cut short. `q`, `qu` or `qui` alone gets
  `To give up the race, type quit in full.` An empty line shows the board again.
- The end of the input quits. The seed is shown only at the end, since it gives away the forecast.
  Ctrl-C ends the program without it. A fresh seed has up to 19 digits, so that it can't be worked out
  from the board.
