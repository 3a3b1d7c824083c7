# Notes

## Open questions
SPEC.md is a brief, so these were decided without the owner.

- **What does the crew's table look like?** Here it's rows of pulley size, tension and whole wear points for one bend. A bend costs the most of the rows that apply, so a heavier load or a smaller pulley never costs less, even if the table says so. The direction and angle of a bend aren't counted.
- **What is paid-out length measured from?** Here it's the rope between the drum and the working end. So the winch's counter has to be set again after a cut at that end.
- **Do pulleys move?** Here each stays at one distance from the drum, along the rope, until the next layout. A carriage's own sheaves aren't modelled.
- **Can a rope be cut in the middle and spliced?** Here it can only be cut from an end.
- **Can a mistaken entry be taken back?** Not here, since wear never decreases and a flag stays. That includes a cut or a failed inspection with the wrong figures.
- **Who may post?** Here there's one crew, with tokens for its foremen and its winches.

## Rules that must always hold
1. Wear stays with the same physical piece of rope through every cut and reversal.
2. No piece's wear ever goes down.
3. The rope that's left and the lengths that were cut off add up exactly to the original.
4. A stretch that failed inspection stays flagged, whatever its wear, and whatever later inspections find.
5. A haul wears just the pieces that ran over a pulley, by what the crew's table says.
6. A haul that was acknowledged is never lost, and one that's sent twice counts once.
7. Only a foreman changes the rope or its rigging. Asking "what if" changes nothing.
