# Notes

## Open questions about the spec
- It doesn't say how many people play. One person races three computer carters, since a secret
  forecast can't be kept on a shared terminal.
- It doesn't say what a load is worth. A load counts for the logs that reach the mill, and thin snow
  spills logs, so that a road's depth matters before it's bare.

## Rules that must always hold
1. A sled never travels a bare road.
2. Shoveling moves snow without creating or losing any.
3. Each night's melt follows the forecast that was fixed at the start, and the night that I was told
   about comes true.
4. My rivals know only their own forecast, and what they can infer from moves.
5. Only logs that were delivered to the mill count.
6. A mistyped or refused move costs me nothing, and everyone gets the same number of turns.
