# Reviews

## 2027-01-09, of a4a2974

One small bug. No lost tonne, panic, waste at the crusher or breach of access was found.

**Tried,** all over HTTP on the built program:
- 500,000 random requests to small mines, with kills and restarts. They were checked against separate
  books of the blend rule, the bin, stocks, destinations, drive times, tonnes and the pages of tips.
- Odd numbers, names, fields and dates. A stranger, a truck that speaks for another, repeats across a
  kill, and 20 trucks that ask to begin at once.
- 100 places and 500 trucks with 40-letter names, through mass breakdowns and repairs. No change took
  over 0.3 s. The report of a shift with 30,000 loads took 0.02 s.

Data from older builds, a wait across a handover and a clock that goes back weren't tried.

The cases below start from this mine. The crusher takes 61% to 63%, has a bin of 4,000 t at 62%, and
tips in 60 s. The stockpiles rom and lean and the dump west tip in 45 s. The shovel north digs 62% ore
in 200 s, with roads to the crusher (600 s), rom (540 s), lean (700 s) and west (900 s). Trucks carry
230 t, and ask at the crusher.

### Bug: changing one shovel's destination diverts a load that's already on board

**Input.**
1. Enter the crusher with `bin_grade` 60, and north with `grade` 60.2.
2. t1 asks, is loaded at north, and is driving to the crusher.
3. Enter the shovel south (66% ore, 200 s, `destination` rom), with a road to the crusher (800 s).
4. North breaks down. t2 asks, and gets south and rom. t1 is still for the crusher.
5. Enter south again, the same but with the `destination` crusher, or with none.

**Right answer.** t1 is still for the crusher. The ticket says of setting, changing or dropping a
destination that "Loads already on board keep their trips", and README.md says so too. t1's load still
moves the bin toward the range, and no other load has been dug.

**What it did.** Empty t2 is planned for the crusher, and loaded t1 is turned away to rom. That happens
even if t1's load was given the destination `crusher` at north. If t2 then breaks down, t1 stays for
rom, and the crusher gets neither load.

It was seen only with the bin out of range. NOTES.md lets a change's new assignments displace a load,
so if that's meant to outrank the ticket, it's README.md's promise that needs the exception.

### For the owner to decide

1. **A destination can win a shovel extra trucks,** though the ticket and README.md say that it doesn't.
   A trip to a stockpile misses the crusher's queue. Make the crusher tip in 120 s and north's road to
   it 1,800 s, add south (62%, 60 s, 600 s from the crusher), and have ten trucks ask. North gets three,
   and with the destination rom it gets four. So the crusher gets six of those loads, in place of ten.
   The trips are costed as the ticket asks. Should the sentence change, or the costing?
2. **A destination that can't be used is passed over with no warning** (NOTES.md, question 1). Give
   north a new stockpile that has no road yet, or the dump west. The entry is accepted, and the ore goes
   to the crusher. Nothing in the truck's reply says that it was diverted. Should a controller be told?
3. **A moment's breakdown sends ore that was to be kept apart into the crusher** (question 2). North has
   the destination lean, and t1 is queued there, loaded. Lean breaks down and is repaired at once. t1
   leaves for the crusher, 1,300 s away, and tips there. Should it wait, or turn back?
4. **Direct feed can take the bin further out of range than README.md's 0.5 of a point** (question 3).
   The bin is at 61.2%, and two 68% loads are 1,800 s away. A third truck brings six loads from a 58%
   shovel that's 60 s from the crusher and from rom, and tips them before those arrive. With no
   destination, one is crushed and the bin stays in range. With `crusher`, all six are, and it falls to
   60.29%. Is that acceptable?
5. **A silent truck goes on making room for poor ore** (NOTES.md, other rules). With the bin at 61.2% and
   two 68% loads overdue, six 58% loads were crushed, with no destination set. The bin fell to 60.29%.
   Should a load stop counting once it's late enough?
6. **A new range can divert a load that fits once the change is over.** Seven of the random requests, all
   of them `PUT /crusher`, sent a load on board to a stockpile though it passed the blend rule with the
   loads and plans that were left. One was on direct feed. NOTES.md says that a diverted load isn't
   called back, so this isn't counted as a bug. Should it be offered to the crusher again in that change?
