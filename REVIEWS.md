# Reviews

## 2027-01-09, after `undo` was added
Commas separate the lines that are typed.

**What I tried.** I played 1,500 races of random moves and plain hauling, with `undo` mixed in, against a
separate model that reads only what's printed. It checked every board, move, night, `dawn` table,
warning, 0%, 100% and score, and that each race ends as it does without the moves that were taken
back. All agreed, no line was over 80 columns, and no answer took over 0.12 s. I also tried odd text
(CRLF, a byte-order mark, bad UTF-8, NUL, no last newline, cut and doubled commands), odd and extreme
seeds, and a closed input.

### Bug: a slip that strands you for good can't be taken back, though you knew every wind
**Input.** With `--seed 482`, type `i, m, i, a` four times and then `i, m, i`. It's the last hour of
day 5, your own night comes next, and you lead by 6. Type `a`, which is `p a` without its `p`, and
then `u`.

**Right answer.** `You take back your last move.` and the board of day 5, hour 4. README.md says that
`undo` goes back over your own night and night 6, and to take care in the last hour only "on any other
day". NOTES.md says that turns which passed by themselves are taken back with the move before. Those
are the only two nights that pass here. The one other exception is "the race's last move", which a
player wouldn't take to mean a move on day 5, with eight of their turns to come.

**What it did.** It passed those eight turns, printed `Rut wins!` and the seed, and exited without
reading `u`. With `p a, a, p i, i, m, i, a, i, m` in place of the slip, you win by 28 to 25.

It isn't rare for a player who ignores the warning, as mine did. In the 1,500 races, 210 moves in the
last hour of your own day or of day 6 left you stranded until the race had ended or an unknown wind
had blown. So did 32 moves earlier in a day.
Where an unknown wind blew, refusing is by the rules, but you get no chance to `undo` before it blows.
With `--seed 34`, `k, m, k, a` three times ends the race from day 3, which is your own.

### Gaps for the owner to decide
None of these breaks a written rule.
- **A slip in the last hour stands on four days of the first six.** With `--seed 5`, `i, m, i, e, u` is
  refused. NOTES.md already asks about this, and about the race's last move.
- **`q` ends the race at once,** with no question and no `undo`, and shows the seed. It's next to `a` and
  `w` on the keyboard, which are typed all the time. With `--seed 5`, try `i, m, i, q`.
- **`undo` lets you read a rival's secret for free.** With `--seed 39`, after `i, m, i, a`, `weather` gives
  tonight's west gale 29%. After `r, r, r` it gives 98%, and `u, u, u` then returns all three hours. So
  refusing to go back over an unknown night protects less than it seems to.
- **A rival can strand you for the week with no warning.** With `--seed 22`, after
  `k, m, k, a, k, m, i, a, k, m, i`, the board has no warning and `d a` gives 0%. After `a`, Rut digs up
  your last road the next morning, and the race runs to its end.
