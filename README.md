# Last Sleds Before the Thaw

This is a hauling race over melting roads, which you play in the terminal by typing a line at a time.
You and three computer carters have seven days, of four moves each, to sled logs from your woodlots to
the mill. Whoever delivers the most logs wins.

Each night a warm wind melts the roads, and no sled can cross a bare one. You can pack a road to make it
last, or shovel its snow onto another. Each carter has been told one night's wind in secret, so watch
what your rivals do. They're watching you too.

## A first few moves
The game is written in Stet. Build it, and then start it:

    stet build
    tmp/main --seed 5

A seed gives the same valley and weather every time. Leave it out to race a new week.

The game prints its rules, and then the board:

```
Day 1 of 7, hour 1 of 4

 Aspen[Y] -- 7s ---- Kirk ---- 9s -- Birch[M]           Delivered  Sled  Knows
     |                 |                 |       You            0     5  night 3
    9e                9e                7e       Marit          0     5  night 2
     |                 |                 |       Oskar          0     5  night 5
    Inn ---- 9w ---- Mill ---- 9s ---- Ford      Rut            0     5  night 4
     |                 |                 |
    9s                9e                9e
     |                 |                 |
  Elm[R] --- 7e ---- Tarn ---- 7s -- Cedar[O]

Gales to come: west, south, east. Breezes to come: west, south, east.
Your secret: west breeze on night 3, after day 3.
You're at Aspen with 5 logs, next to Kirk, Inn. Your move?
```

You're the `Y` at Aspen, and your rivals are shown by their initials too. `7s` is a road whose snow is
7 deep, and which lies open to the south.

Type `inn` to haul your logs to Inn. Each rival then moves, and you're shown the board again. Your
rivals wonder why you went that way, and here they guess your secret wrongly:

```
You haul to Inn.
  Heads turn. The talk is of an east wind on night 3 (54%).
Marit shovels 3 from Birch-Ford (east) onto Birch-Kirk (south).
Oskar packs Cedar-Ford (east).
Rut shovels 3 from Elm-Inn (south) onto Elm-Tarn (east).
```

Now type `mill`, to deliver the logs:

```
You haul to Mill, delivering 5 logs.
Marit packs Birch-Kirk (south).
Oskar hauls to Ford.
Rut hauls to Tarn.

Day 1 of 7, hour 3 of 4

   Aspen --- 7s ---- Kirk ==== 12s = Birch[M]           Delivered  Sled  Knows
     |                 |                 |       You            5     0  night 3
    9e                9e                4e       Marit          0     5  night 2
     |                 |                 |       Oskar          0     5  night 5
    Inn ---- 9w --- Mill[Y] -- 9s --- Ford[O]    Rut            0     5  night 4
     |                 |                 #
    6s                9e                9e
     |                 |                 #
    Elm ---- 10e -- Tarn[R] -- 7s ---- Cedar

Gales to come: west, south, east. Breezes to come: west, south, east.
Your secret: west breeze on night 3, after day 3.
You're at Mill with an empty sled, next to Kirk, Ford, Tarn, Inn. Your move?
```

Packed roads are drawn with `=` or `#`, and bare ones with dots. Marit knows night 2, and has packed a
road that lies open to the south. Type `weather` to see what that suggests:

```
                     West          South          East
Night  Told to  breeze  gale  breeze  gale  breeze  gale
    1  nobody       0%   27%     18%    8%     24%   24%
    2  Marit        0%    9%     23%   61%      4%    2%
    3  You        100%    0%      0%    0%      0%    0%
    4  Rut          0%    9%     16%    3%     31%   41%
    5  Oskar        0%   28%     25%   20%     17%    9%
    6  nobody       0%   27%     18%    8%     24%   24%
The talk of your night 3: west 12%, south 24%, east 64%.
Marit's last hint, on day 1 at hour 2, was of a south wind:
Marit packs Birch-Kirk (south).
Oskar's last hint, on day 1 at hour 1, was of a south wind:
Oskar packs Cedar-Ford (east).
Rut's last hint, on day 1 at hour 1, was of an east wind:
Rut shovels 3 from Elm-Inn (south) onto Elm-Tarn (east).
```

Type `inn` and then `aspen` to fetch another load, and the first night falls.

## How to play
Name a road by the place at its far end. Hauling, packing, shoveling and resting are *moves*, and take an
hour each. The other commands take no time.

| Type | Or | To |
|-|-|-|
| `haul kirk` | `k` | Drive to Kirk. |
| `pack kirk` | `p k` | Keep the road to Kirk from melting tonight, and from being dug. |
| `shovel inn kirk` | `s i k` | Move up to 3 snow from the road to Inn onto the road to Kirk. |
| `rest` | `r` | Let the hour pass. |
| `undo` | `u` | Take back your last move, and all that followed from it. |
| `weather` | `w` | See your odds of each wind on each night to come, and each rival's last hint. |
| `dawn` | `d` | See tomorrow's roads after each wind that may blow, if nobody moves again today. |
| `dawn pack kirk` | `d p k` | See the same as if you had made that move, without making it. |
| `look`, `help` | `l`, `?` | See the board or the rules. |
| `quit` | | Give up the race. You have to type it in full, or end the input. |

**Logs.** Your sled takes on 5 logs at Aspen, and unloads at the mill. Snow bears one log for each unit
of its depth, and the rest of the load is lost on the way.

**Winds.** A breeze and a gale each blow once from the west, the south and the east. A breeze melts 3
and a gale 5 from the roads that lie open to it, and either melts 1 from the rest. A bare road can't be
traveled, packed or dug until snow is shoveled onto it.

**Reading the others.** After each move, your rivals ask which wind would have made it sensible. What
anyone could work out that way is *the talk*, and *your odds* are the talk with your own secret added.
When your move makes the best guess at your night much likelier, you're told that heads turn, so you can
see a bluff take hold. A rival's move that does the same for their night is a *hint*.

`weather` shows your odds, with 0% only for the impossible and 100% only for the certain, and what the
talk alone makes of your night. It repeats each rival's last hint until that rival's night has passed, and
says if your odds rule it out.

**Being cut off.** You're *cut off* if no way over snow leads from your sled to Aspen, or to the mill.
`dawn` ends with the chance, by your odds, that you wake like that, and the board warns you whenever it's
above 0%. Both suppose that nobody touches the snow. A rival may dig up your last road, and the board
can't warn you of that.

**Being stranded.** You're *stranded* if every road at your place is bare. On the first such turn the
game stops and shows the board. You can only `rest` there, though the commands that take no time work as
usual. Once you've rested, your turns pass by themselves until a road opens.

**Taking back a move.** Type `undo` again to take back the move before. There's no redo. You can't go back
over a night whose wind you didn't know, since you'd then play that day knowing it. That leaves your own
night, and night 6, which has the one wind that's left. So on any other day, take care in the last hour.
A move also stands if the race ends before you're asked again.

## What's proved
Stet's compiler proves these for every week, whatever you type.

- **The race keeps its rules.** A move is allowed just when the rules allow it, and does just what they
  say. No sled crosses a bare road, no move creates or loses snow, and only delivered logs count.
  Everyone starts with 5 logs and no score, and has 28 turns unless you quit.
- **The weather is fixed at the start.** Each wind blows once, each secret comes true, and each night
  melts the roads by the amounts above.
- **Nobody peeks.** A rival's move is legal, and rests only on what everyone saw, its own secret and its
  own last choice. The talk and the hints are built only from the moves and winds that everyone saw. The
  board, `weather` and `dawn` rest on no secret but yours, and the news of a move or a night rests on
  nothing that's still hidden.
- **Questions and refused moves cost nothing.** A line that's read as a legal move is played, and any
  other line but `undo` leaves the race as it was. Only the whole word `quit` is read as quitting. Your
  turn passes by itself only while you're stranded, after you've been shown that and have rested.
- **`undo` leaves no trace.** It works just when the rules above say, and puts everything back as it
  was. It only takes back a wind that you could already be sure of. You do still remember how your
  rivals moved, and that can all but give away their secrets.
- **What's called certain comes true.** A wind at 0% never blows that night, and one at 100% always
  does. If nobody touches the snow again that day, you wake to the roads that `dawn` worked out for the
  wind that blew. If you also stay put, you aren't cut off after a chance of 0% or when no warning is
  due, and you are after a chance of 100%. Finding a way over the snow is only tested.

The proofs don't show that the program never crashes, or that the rivals finish thinking. It also checks
a few things as it runs, and would stop if, say, a move came after dusk.

## What's only tested
- **The words.** Tests check how your lines are read, apart from `quit`, and how the answers are put
  into sentences and tables. They read what's printed over whole races, to see that `dawn` comes true,
  that warnings come when they're due, and that rumors and refusals keep secrets too.
- **The deal.** Over 14,400 seeds, every order of the winds comes up about as often, and no road gives
  away a night's wind. A new week's seed has 63 random bits, which is too many to guess, but anyone who
  has the seed can know it all.
- **The rivals' judgment.** Tests show that they act on secrets and hints, that a bluff can fool them,
  and that one who's cut off from the mill digs a way through rather than give up the day.
- **The reckoning.** Finding a way over the snow, and telling which hauls are detours and which moves
  are hints, are compared with simpler versions. It's also only tested that your secret is added to your
  odds, that every impossible wind gets 0% and every certain one 100%, and that the percentages in
  between are right.
- **The rest of a sitting.** Tests cover who goes first each day, that you aren't asked again while you
  stay stranded, and that the program reads each line and prints each answer.

To check all this yourself, run `stet prove --thorough` and then `stet test --thorough --scripts`.
`stet prove --list-claims` lists exactly what's proved. NOTES.md has the finer rules, and AGENTS.md has a
map of the code.
