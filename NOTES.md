# Notes

## Open questions
The brief leaves these open. Each says what the program does until the owner decides otherwise.

- **Over how much ore is the blend measured?** The crusher is taken to have a well-mixed bin, whose
  size the controller gives. Each tipped load is stirred in, and as much is drawn off.
- **What is the blend before the first load?** The bin starts full, at a grade that the controller
  gives, or else in the middle of the range. With an empty bin, a mine whose shovels dig 58% and 66%
  could never start on a range of 61% to 63%. The shift report counts only real loads.
- **Is a load "on its way" before it has been dug?** The blend rule has to pass both ways: counting
  only the loaded trucks bound for the crusher, and counting the empty ones planned for it too.
- **Does a load that carries the blend past the range "move toward it"?** Only if the blend ends up
  nearer to the range than it was.
- **How much waste should be moved?** No target is given, so the crusher comes first. Trucks go to
  waste when feeding the crusher would mean queuing, or isn't possible.
- **When are the shifts?** From 06:00 and 18:00 in Western Australia (UTC+8).
- **Is grade only iron, and is there only one crusher?** Yes to both. Ore isn't reclaimed from
  stockpiles.

## Rules that must always hold
1. Waste rock is never sent to the crusher.
2. A load goes to the crusher only if the projected blend, counting loads on their way, stays in
   range or moves toward it.
3. Every tonne loaded is on a truck or at a recorded destination, and a recorded load never changes.
4. No truck is left heading for a shovel or a destination that has broken down.
5. Only controllers change the mine, and a truck speaks only for itself.
