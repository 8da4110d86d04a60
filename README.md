# Last Sleds Before the Thaw

A hauling race over melting roads, played in the terminal a line at a time. You and three computer
carters have seven days, of four moves each, to sled logs to the mill. Each night a warm wind melts
the roads, and each carter has been told one night's wind.

    stet build
    tmp/main             # a new week
    tmp/main --seed 5    # the same valley and weather every time

That last one begins with the rules, and then this:

```
Day 1 of 7, hour 1 of 4

 Aspen[Y] -- 7s ---- Kirk ---- 9s -- Birch[M]           Delivered  Sled  Knows
     |                 |                 |       You            0     5  night 3
    9e                9e                7e       Marit          0     5  night 2
     |                 |                 |       Oskar          0     5  night 5
    Inn ---- 9w ---- Mill ---- 9s ---- Ford      Rut            0     5  night 4
     |                 |                 |
    9s                9e                9e
     |                 |                 |
  Elm[R] --- 7e ---- Tarn ---- 7s -- Cedar[O]

Gales to come: west, south, east. Breezes to come: west, south, east.
Your secret: west breeze on night 3, after day 3.
You're at Aspen with 5 logs, next to Kirk, Inn. Your move?
```

`7s` is a road with snow 7 deep that lies open to the south. Packed roads are drawn with `=` or `#`,
bare ones with dots, and carters by their initials. Name a road by the place at its far end.

| Type | Or | To |
|-|-|-|
| `haul kirk` | `k` | Drive to Kirk. Your sled takes on 5 logs at Aspen, and unloads at the mill. Snow bears one log for each unit of depth, and the rest are lost. |
| `pack kirk` | `p k` | Keep that road from melting tonight, and from being dug. |
| `shovel inn kirk` | `s i k` | Move up to 3 snow from the road to Inn onto the road to Kirk. |
| `rest` | `r` | Let the hour pass. |
| `undo` | `u` | Take back your last move, and all that followed from it. Type it again for the move before. |
| `weather` | `w` | See your odds of each wind on each night to come, and each rival's last hint. |
| `dawn` | `d` | See tomorrow's roads after each wind that may blow, if nobody moves again today. |
| `dawn pack kirk` | `d p k` | See the same as if you had made that move, without making it. |
| `look`, `help` | `l`, `?` | See the board or the rules. |
| `quit` | | Give up the race. It has to be typed in full. |

Only hauling, packing, shoveling and resting take time.

`undo` is free, and there's no redo. It can't go back over a night whose wind you didn't know, since
you'd then play that day knowing it. That leaves your own night, and night 6, which has the one wind
that's left. So on any other day, take care in the last hour. A move also stands if the race ends
before you're asked again.

You're *stranded* if every road at your place is bare. On the first such turn the game stops and shows
the board, where `rest` is the only move, but `undo` and the other commands work as usual. Once you've
rested, your turns pass by themselves until a road opens.

A breeze melts 3 and a gale 5 from the roads that lie open to it, and either melts 1 from the rest.
A breeze and a gale each blow once from the west, the south and the east.

Watch what the carter who knows tonight's wind packs. Your rivals watch you too: after each detour or
other move, they ask which wind would have made it sensible. You're told when that makes their best
guess much likelier, so you can see a bluff take hold.

What anyone could work out that way is *the talk*, and *your odds* are the talk with your own secret
added. `weather` shows your odds, and what the talk alone makes of your night. For each rival
whose night is still to come, it also repeats their last *hint*: a move that made the best guess at
their night much likelier. It says so if your odds rule that hint out.

`dawn` ends with the chance, by your odds, that you wake *cut off*: that no way over snow leads from
your sled to Aspen, or to the mill. The board warns you with that line whenever either chance is
above 0%. Both suppose that nobody touches the snow. A rival may dig up your last road, and the board
can't warn you of that.

## What's proved
The race:
- A sled only moves when its own carter hauls, along one road that has snow. A road with snow is
  always open to a sled at its end.
- A move is allowed just when its roads are within reach, a haul's road has snow, and a road to be
  packed or dug has loose snow. A shovel needs two different roads.
- No move changes the total of snow, and no night adds to it. A shovel moves exactly 3, or what's
  left, and changes no other road.
- Only packing makes a road packed. It then stays packed until morning, and loses no snow till then.
- The forecast has each wind once, and never changes. Each night has the wind that was forecast, which
  is the one that its carter was told, and melts each road by the amounts above.
- Logs only come aboard at the carter's own woodlot. A score only grows at the mill, by the logs that
  the snow bore there, and the winners are those with the highest score.
- Everyone starts at home with 5 logs and no score. Nobody gets two turns ahead, and the race ends
  just when all have had 28.

A whole session, whatever you type (src/history.stet spells it out):
- The game changes only by those moves and nights, or by `undo`. It's finished just when you type the
  whole word `quit`, or the race ends.
- The talk starts blank, and is built only by reading each move and each wind that hasn't been taken
  back. So a secret can reach it early only through its carter's moves.
- Each rival's move is legal, and is chosen from only the talk, that rival's own last choice and their
  *view*: the roads, the sleds, the winds that have blown and their own secret.
- A line that's read as a legal move is played, for your carter. Any other line but `undo`, such as
  `weather` or `dawn`, changes nothing in the game or the talk.
- Your turn only passes by itself if you're stranded, and your last move was a rest while you were
  stranded. Until the race ends, every move is answered with the board on which you're asked again, and
  a stranded player's board ends by saying so.
- The board and the answers to `weather` and `dawn` rest only on your own view, who knows which night,
  the talk and the hints. The line that tells of a move depends on nothing hidden, and the news of a
  night only on the wind that blew.
- A rival's last hint has the day and hour of their latest move that counted as a hint, and the
  direction of the wind that it pointed to. Which moves count is only tested.

Taking back a move (src/hindsight.stet and `Session.answer` spell it out):
- `undo` puts all back as it was when you typed your last move: the race, the talk, the hints and the
  moves that are left to take back. So the race goes on as if you had never made it.
- At any "Your move?", `undo` works if you have a move to take back, and no night has passed since
  then but your own or night 6. Otherwise it changes nothing.
- `undo` only takes back a wind that you could already be sure of. You do still remember how your
  rivals moved, and that can all but give away their secrets.

Your odds and the talk:
- 0% is for the impossible, and 100% for the certain. It's proved that a wind at 0% never blows that
  night, and that one at 100% always does. That every impossible wind gets 0%, and every certain one
  100%, is only tested. So is adding your secret to your odds.

Tomorrow's roads, if nobody packs or shovels again that day (src/foresight.stet spells it out):
- `dawn` works out the roads for the wind that does blow, and they're just the ones that you wake to.
- If you stay put, you don't wake cut off after a chance of 0% or when no warning is due, and you do
  after a chance of 100%. Finding a way over the snow is only tested.

## Where the proofs stop
- They say what a rival is given, and not that it makes good use of it.
- They don't cover reading what you type, apart from `quit`, or putting the answers into words and
  tables. What a move reports is proved to be what happened, but the sentence that tells of it is only
  tested.
- They hold for any deal, so they don't say that the weather is hard to guess. Anyone who has the seed
  can know it all.
- They cover calls that return. They don't show that the program never panics, or that the rivals
  finish thinking.

## What's only tested
- That the deal is fair. Over 14,400 seeds, every order of the winds and every sharing of the secrets
  comes up about as often, and neither that sharing nor any one road hints at a night's wind. Each
  woodlot starts with the same snow.
- That a fresh week can't be found by trying seeds. Its seed has 63 random bits, and each has a say in
  the weather.
- That the rest of what's printed, such as rumors and refusals, keeps secrets too. The tests swap a
  hidden wind and compare whole sessions, with a player who rests and one who packs, hauls and shovels.
- How the rivals choose moves and read hints, that their hints beat a blind guess, and that a bluff
  can change a move.
- That a rival who's cut off from the mill doesn't rest while hauling and shoveling could get a log there
  that day, and then brings in the most that it can. The tests draw thin weeks, and use a plain model.
- Which hauls are detours, and which moves are hints, against plain models. That a hint is marked as
  ruled out just when the table says so.
- Whether a way leads to Aspen or the mill, against a plain model, for every set of bare roads.
- The percentages from 1 to 99, and that each chance is printed where it belongs.
- That the printed `dawn` comes true, that `dawn MOVE` prints what `dawn` does after that move, and that
  the board has the warning just when it's due. The tests read what's printed over whole races.
- That `undo` is refused over a night only if `weather` hadn't given its wind as 100%, and that a race
  without `undo` is the same as before, with a `rest` at each stop, unless a rival would have given up.
  The tests have the scores of three old races.
- That you aren't asked again while you stay stranded.
- Who goes first after day 1, which reason a refusal gives, reading commands, and the words that are
  printed.
- That the program plays one session to its end, gives it each line and prints each answer, and that the
  end of the input quits.

## What's checked at run time
A call panics if a move comes at dusk, if a night comes early or after the last day, if a forecast
lacks a wind, or if a wind blows that the talk had ruled out. No test of a session gets there.
