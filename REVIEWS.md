# Reviews

## 2027-01-09, after `undo` was added
Commas separate the lines that are typed.

**What I tried.** I played 1,500 races of random moves and plain hauling, with `undo` mixed in, against a
separate model that reads only what's printed. It checked every board, move, night, `dawn` table,
warning, 0%, 100% and score, and that each race ends as it does without the moves that were taken
back. All agreed, no line was over 80 columns, and no answer took over 0.12 s. I also tried odd text
(CRLF, a byte-order mark, bad UTF-8, NUL, no last newline, cut and doubled commands), odd and extreme
seeds, and a closed input.

### Bug: a slip that strands you for good can't be taken back, though you knew every wind
**Input.** With `--seed 482`, type `i, m, i, a` four times and then `i, m, i`. It's the last hour of
day 5, your own night comes next, and you lead by 6. Type `a`, which is `p a` without its `p`, and
then `u`.

**Right answer.** `You take back your last move.` and the board of day 5, hour 4. README.md says that
`undo` goes back over your own night and night 6, and to take care in the last hour only "on any other
day". NOTES.md says that turns which passed by themselves are taken back with the move before. Those
are the only two nights that pass here. The one other exception is "the race's last move", which a
player wouldn't take to mean a move on day 5, with eight of their turns to come.

**What it did.** It passed those eight turns, printed `Rut wins!` and the seed, and exited without
reading `u`. With `p a, a, p i, i, m, i, a, i, m` in place of the slip, you win by 28 to 25.

It isn't rare for a player who ignores the warning, as mine did. In the 1,500 races, 210 moves in the
last hour of your own day or of day 6 left you stranded until the race had ended or an unknown wind
had blown. So did 32 moves earlier in a day.
Where an unknown wind blew, refusing is by the rules, but you get no chance to `undo` before it blows.
With `--seed 34`, `k, m, k, a` three times ends the race from day 3, which is your own.

### Gaps for the owner to decide
None of these breaks a written rule.
- **A slip in the last hour stands on four days of the first six.** With `--seed 5`, `i, m, i, e, u` is
  refused. NOTES.md already asks about this, and about the race's last move.
- **`q` ends the race at once,** with no question and no `undo`, and shows the seed. It's next to `a` and
  `w` on the keyboard, which are typed all the time. With `--seed 5`, try `i, m, i, q`.
- **`undo` lets you read a rival's secret for free.** With `--seed 39`, after `i, m, i, a`, `weather` gives
  tonight's west gale 29%. After `r, r, r` it gives 98%, and `u, u, u` then returns all three hours. So
  refusing to go back over an unknown night protects less than it seems to.
- **A rival can strand you for the week with no warning.** With `--seed 22`, after
  `k, m, k, a, k, m, i, a, k, m, i`, the board has no warning and `d a` gives 0%. After `a`, Rut digs up
  your last road the next morning, and the race runs to its end.

## 2027-01-09, a second look: the rivals, the odds and the terminal
**I found no new bug.** The bug above is still there.

**What I tried.** I read the code, and played 2,000 races of plain hauling, resting and random moves, asking for
`weather` at every turn.
- All 135,647 hauls were called detours just when a separate model said so, and each hint quoted the
  move that was made at its day and hour.
- The odds from 1% to 99% are honest. In a day's last hour, winds given 10-19% blew 10% of the time,
  50-59% blew 55%, 70-79% blew 79%, and 90-99% blew 99%. Four hints in five named the right side.
- Your seat is fair. In 4,000 more races I typed the moves that a rival would choose in your place.
  You won or shared 30%, Marit 25%, Oskar 30% and Rut 36%.
- I also tried a real terminal (an arrow key, backspace, Ctrl-D in mid-line, Ctrl-C), a folder as
  input, a line of 100 MB, the game piped into itself, and 3,000 undos, over which memory didn't grow.

### Gaps for the owner to decide
None of these breaks a written rule.
- **A rival can give up for the week while it could still deliver.** With `--seed 250`, type `i, m, i, a`
  three times and then `r` eight times. On day 4 Marit is level with you, at Birch with 5 logs. She could
  haul to Kirk, shovel twice onto Kirk-Mill and deliver 4 that day, but she rests for all 16 turns
  that are left. In 18 of the 2,000 races, a rival rested to the end from a morning when, as the snow lay,
  it could have delivered that day.
- **`weather` repeats a hint that can't be true, and doesn't say so.** With `--seed 154`, after
  `i, m, i, a, w`, Rut's hint from this same hour is of a west wind, while the table gives both west winds 0%
  on Rut's night. NOTES.md allows it. It was so for 128 of 13,379 hints when they were first shown.
- **Ctrl-C loses a fresh week for good.** It ends the game without showing the seed, so that week can't be
  raced again. `quit` and Ctrl-D both show it.
