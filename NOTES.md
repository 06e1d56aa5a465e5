# Notes

## Rules that must always hold
1. Waste rock is never sent to the crusher or let in there, even if it's a load that was corrected to
   waste on its way.
2. A load, dug or reclaimed, goes to the crusher only if the projected blend, counting loads on their
   way, stays in range or moves toward it.
3. Every tonne loaded is on a truck or at a recorded destination. A recorded load never changes, and
   only a controller's correction alters one on board, except that removing a place drops it as the
   load's destination.
4. No truck is left heading for, or queued at, a place that has broken down or that a broken truck holds.
5. Only controllers change the mine, and a truck speaks only for itself.
6. No truck is told to begin at a place where another is loading or tipping, and one that's queued at
   a free, working place is let in.
7. A truck's next step, the report of a breakdown and a valid repair within the mine's limits are
   never refused.
8. No working truck is left waiting while it could make a trip to a stockpile or a dump, or because
   its only trip is a long one.
9. No truck is let in to load at a stockpile that holds less than its payload, and none is left
   heading there to load except for the crusher.
10. Only a tip, a loading or a survey changes a stockpile's stock, which is never negative.
11. No load leaves the destination that it was given at its shovel for a quicker trip or a nearer band.
12. Ore with the destination `crusher` is sent there just when ore with no destination would be.
13. No loaded truck is diverted from the crusher for a load that hasn't been dug or reclaimed yet.

## Other rules

### The blend
- Grade is only iron, and there's only one crusher.
- The bin starts at the grade that the controller gives, or else in the middle of the range. Entering
  the crusher again keeps its bin's grade, unless `bin_grade` is sent. The shift report counts only real
  loads, and not what the bin started with.
- A loaded truck that's for the crusher isn't judged by the plans, or by the bin that's predicted for its
  arrival, even when it's corrected, asks again from another place, or aborts its tip.
- A long queue at the crusher doesn't divert a load.
- After every change, a load or a plan that no longer fits the blend is diverted: a load that has
  just been corrected first, then empty trucks, and then the furthest. That includes one that the
  change's own new assignments have displaced. It's judged once the trucks that need an assignment
  have one, so their loads count too.
- A load on board that no longer fits is tried again once the others that don't have been turned
  away, and keeps the crusher if it then passes the rule without the plans.
- A truck that's queued is further than one that's being loaded. Among those driving, the furthest is
  the last that's due. Among those that joined a queue in the same millisecond, it's the last by name.
- Trucks that lose the crusher or their plan during a change are offered the crusher from the nearest:
  loaded ones before any other load, and empty ones before any empty truck that was already waiting.
- A change that has had to divert loads three times over sends no more to the crusher. A truck that
  has nowhere else to go then waits for the next change.
- A load on its way to a stockpile isn't called back by a repair, a new range or a correction to better
  ore. One that moves to a nearer band isn't offered to the crusher first, even if that's its shovel's
  destination.
- An empty truck's plan isn't called back either when the blend gains room. It's made again when the
  truck's payload changes, or its shovel's material, grade or destination, even to or from `crusher`.

### Choosing a trip
- There's no target for waste, and the crusher comes first. Trucks go to waste when feeding the
  crusher, from a shovel or a stockpile, isn't possible, or would mean queuing and cost no less.
- Cost chooses where a truck loads, and not among the dumps or stockpiles where it might tip.
- In a trip's cost, the waiting is taken to the nearest second. How far a trip leaves the blend from
  the middle half of the range is taken to 0.01 of a point.
- A load that has been diverted from its shovel's destination still has it, and goes there if it can
  whenever it's next reassigned.
- A truck with nowhere to go waits, keeping its load, and is assigned by the first change that allows
  it. An empty truck isn't sent to dig what has nowhere to go.
- A drive takes the quickest way over the entered roads, through other places if need be. A diverted
  truck's drive is timed from the last place that it reported. One that a change leaves for the same
  place keeps its `due` time, even if its road's time has changed. A wait is counted once.

### Loading, tipping and breakdowns
- Once a place is free, any truck queued there may begin, whichever came first.
- A truck that has begun loading or tipping is never sent elsewhere, even by a breakdown. A tip is
  always of the whole load.
- A dug load has the grade of its shovel when loading ends. It's waste if the shovel was in waste at any
  time during the loading. Entering a shovel relabels no load that's already dug.
- A broken truck keeps its load, which stops counting toward the blend unless it's being tipped. It's
  reassigned when a controller reports its repair.
- While a broken truck holds a place, other trucks are dispatched exactly as if the place had broken
  down. One that breaks down while driving or queued holds nothing.
- Entering a broken place again doesn't repair it.

### Stockpiles
- A stock's grade is shown to 0.01 of a point, but kept more finely, so many small tips do move a large
  stock. Tips may take a stock past the 10,000,000 t that a survey can send.
- A stockpile with no band is as near as any to every grade.
- A truck that's sent to reclaim loses the crusher just when one sent to a shovel would. So the bin
  that's predicted for its arrival counts when it's sent, and again when its load or the stock's grade
  changes.
- When stock is short, it's promised to trucks from the nearest, and each that what's left doesn't
  cover is reassigned. So a later truck stays in place of an earlier one only if it's smaller.
- A loading that outlasts its stockpile's loader is predicted to take as long as a tip there.
- A load stays `reclaimed` whatever it's corrected to, and whatever becomes of its stockpile.

### Limits and older data
- A truck can't be removed with a load or while loading, nor a place that a working or broken truck
  last reported from. Records of what was tipped are kept for good.
- A mine has at most 100 places and 500 trucks. A name is 1 to 40 letters, digits or hyphens, and case
  matters. A load is at most 1,000 t, the bin is 100 t to 100,000 t, and a time is 1 s to a day.
- Changing a token takes a restart.
- Older data may have trucks heading for a place that a broken truck holds. They're reassigned at the
  next change.
- Older data may have two trucks being served at one place. Both may finish, and no third begins
  until they have. `held_by` is the first by name, and `is_blocked` is true if either is broken.
