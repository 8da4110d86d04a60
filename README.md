# Last Sleds Before the Thaw

A hauling race over melting roads, played in the terminal a line at a time. You and three computer
carters have seven days, of four moves each, to sled logs to the mill. Each night a warm wind melts
the roads, and each carter has been told one night's wind.

    stet build
    tmp/main             # a new week
    tmp/main --seed 5    # the same valley and weather every time

That last one begins with the rules, and then this:

```
Day 1 of 7, hour 1 of 4

 Aspen[Y] -- 7s ---- Kirk ---- 9s -- Birch[M]           Delivered  Sled  Knows
     |                 |                 |       You            0     5  night 3
    9e                9e                7e       Marit          0     5  night 2
     |                 |                 |       Oskar          0     5  night 5
    Inn ---- 9w ---- Mill ---- 9s ---- Ford      Rut            0     5  night 4
     |                 |                 |
    9s                9e                9e
     |                 |                 |
  Elm[R] --- 7e ---- Tarn ---- 7s -- Cedar[O]

Gales to come: west, south, east. Breezes to come: west, south, east.
Your secret: west breeze on night 3, after day 3.
You're at Aspen with 5 logs, next to Kirk, Inn. Your move?
```

`7s` is a road with snow 7 deep that lies open to the south. Packed roads are drawn with `=` or `#`,
bare ones with dots, and carters by their initials. Name a road by the place at its far end.

| Type | Or | To |
|-|-|-|
| `haul kirk` | `k` | Drive to Kirk. Your sled takes on 5 logs at Aspen, and unloads at the mill. Snow bears one log for each unit of depth, and the rest are lost. |
| `pack kirk` | `p k` | Keep that road from melting tonight, and from being dug. |
| `shovel inn kirk` | `s i k` | Move up to 3 snow from the road to Inn onto the road to Kirk. |
| `rest` | `r` | Let the hour pass. |
| `look`, `help`, `quit` | `l`, `?`, `q` | These take no time. |

A breeze melts 3 and a gale 5 from the roads that lie open to it, and either melts 1 from the rest.
A breeze and a gale each blow once from the west, the south and the east.

Watch what the carter who knows tonight's wind packs. Your rivals watch you too: after each detour or
other move, they ask which wind would have made it sensible. You're told when that sets them talking,
so you can see a bluff take hold.

## What's proved
- A sled only moves on its own carter's turn, along one road that has snow. A road with snow is always
  open to a sled at its end.
- No move changes the total of snow, and no night adds to it. A shovel moves exactly 3, or what's left.
- The forecast never changes. Each night has the wind that was forecast, which is the one that its
  carter was told, and melts each road by the amounts above.
- What a carter is shown is the same whatever the winds that they weren't told and that haven't blown.
- Logs only come aboard at the carter's own woodlot. A score only grows at the mill, by the logs that
  the snow bore there, and the winners are those with the highest score.
- A refused move changes nothing in the game.

## What's only tested
- That each rival is handed its own view and no other, and that the shared talk comes from moves
  alone. The tests swap a hidden wind and compare whole sessions.
- How the rivals choose moves and read hints, and that their hints beat a blind guess.
- That everyone gets 28 turns, that the valley starts fair, and when packing and shoveling are allowed.
- Reading commands, and all that's printed.

That moves and nights come in the right order is checked on every call.
