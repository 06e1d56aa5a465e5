# Reviews

## 2027-01-09, of a4a2974

One small bug. No lost tonne, panic, waste at the crusher or breach of access was found.

**Tried,** all over HTTP on the built program:
- 500,000 random requests to small mines, with kills and restarts. They were checked against separate
  books of the blend rule, the bin, stocks, destinations, drive times, tonnes and the pages of tips.
- Odd numbers, names, fields and dates. A stranger, a truck that speaks for another, repeats across a
  kill, and 20 trucks that ask to begin at once.
- 100 places and 500 trucks with 40-letter names, through mass breakdowns and repairs. No change took
  over 0.3 s. The report of a shift with 30,000 loads took 0.02 s.

Data from older builds, a wait across a handover and a clock that goes back weren't tried.

The cases below start from this mine. The crusher takes 61% to 63%, has a bin of 4,000 t at 62%, and
tips in 60 s. The stockpiles rom and lean and the dump west tip in 45 s. The shovel north digs 62% ore
in 200 s, with roads to the crusher (600 s), rom (540 s), lean (700 s) and west (900 s). Trucks carry
230 t, and ask at the crusher.

### Bug: changing one shovel's destination diverts a load that's already on board

**Input.**
1. Enter the crusher with `bin_grade` 60, and north with `grade` 60.2.
2. t1 asks, is loaded at north, and is driving to the crusher.
3. Enter the shovel south (66% ore, 200 s, `destination` rom), with a road to the crusher (800 s).
4. North breaks down. t2 asks, and gets south and rom. t1 is still for the crusher.
5. Enter south again, the same but with the `destination` crusher, or with none.

**Right answer.** t1 is still for the crusher. The ticket says of setting, changing or dropping a
destination that "Loads already on board keep their trips", and README.md says so too. t1's load still
moves the bin toward the range, and no other load has been dug.

**What it did.** Empty t2 is planned for the crusher, and loaded t1 is turned away to rom. That happens
even if t1's load was given the destination `crusher` at north. If t2 then breaks down, t1 stays for
rom, and the crusher gets neither load.

It was seen only with the bin out of range. NOTES.md lets a change's new assignments displace a load,
so if that's meant to outrank the ticket, it's README.md's promise that needs the exception.

### For the owner to decide

1. **A destination can win a shovel extra trucks,** though the ticket and README.md say that it doesn't.
   A trip to a stockpile misses the crusher's queue. Make the crusher tip in 120 s and north's road to
   it 1,800 s, add south (62%, 60 s, 600 s from the crusher), and have ten trucks ask. North gets three,
   and with the destination rom it gets four. So the crusher gets six of those loads, in place of ten.
   The trips are costed as the ticket asks. Should the sentence change, or the costing?
2. **A destination that can't be used is passed over with no warning** (NOTES.md, question 1). Give
   north a new stockpile that has no road yet, or the dump west. The entry is accepted, and the ore goes
   to the crusher. Nothing in the truck's reply says that it was diverted. Should a controller be told?
3. **A moment's breakdown sends ore that was to be kept apart into the crusher** (question 2). North has
   the destination lean, and t1 is queued there, loaded. Lean breaks down and is repaired at once. t1
   leaves for the crusher, 1,300 s away, and tips there. Should it wait, or turn back?
4. **Direct feed can take the bin further out of range than README.md's 0.5 of a point** (question 3).
   The bin is at 61.2%, and two 68% loads are 1,800 s away. A third truck brings six loads from a 58%
   shovel that's 60 s from the crusher and from rom, and tips them before those arrive. With no
   destination, one is crushed and the bin stays in range. With `crusher`, all six are, and it falls to
   60.29%. Is that acceptable?
5. **A silent truck goes on making room for poor ore** (NOTES.md, other rules). With the bin at 61.2% and
   two 68% loads overdue, six 58% loads were crushed, with no destination set. The bin fell to 60.29%.
   Should a load stop counting once it's late enough?
6. **A new range can divert a load that fits once the change is over.** Seven of the random requests, all
   of them `PUT /crusher`, sent a load on board to a stockpile though it passed the blend rule with the
   loads and plans that were left. One was on direct feed. NOTES.md says that a diverted load isn't
   called back, so this isn't counted as a bug. Should it be offered to the crusher again in that change?

## 2027-01-09, of 80f97d2

Two small bugs, both in which truck is turned away. No lost tonne, panic or waste at the crusher was
found. The review above still stands, since no code has changed.

**Tried,** where that review didn't look:
- Older data. The six earlier builds wrote 600 random mines, which were then opened by this one, some
  by way of a second build. Every truck, place, total and tip was kept. That took 315,000 requests, and
  after the upgrades none failed with a 5xx, and no change that altered nothing moved a truck.
- On a simulated clock: waits of a minute to 50 hours across handovers and kills, which all added up,
  and a clock set back by a minute to 57 years, which lost no tonne and had no report refused.
- Data files cut short (all kept, or a refusal to start), data behind a link, a second server on the
  same data, a busy `begin` tried again under its key, and one shift's cursor used in another.
- Over 200 mines of 500 trucks, many with up to 99 shovels and only the crusher open. See question 1.

Both cases start with a crusher that takes 61% to 63%, has a bin of 4,000 t at 62%, and tips in 60 s.
Trucks ask at the crusher.

### Bug 1: a load that's queued at the crusher is turned away, and a late one on the road is kept

**Input.**
1. Enter the stockpile rom (45 s), and the shovel north (58% ore, 200 s), with roads to the crusher
   (3 s, to make the test quick) and rom (540 s).
2. t1 and then t2 are each loaded with 230 t at north. Both are for the crusher.
3. Wait 4 s, so that t1 is overdue. t2 arrives at the crusher, and t1 is still driving.
4. Enter the crusher again with `min_grade` 61.7, which leaves room for just one of the two loads.

**Right answer.** t1 is diverted, and t2 stays in the queue. NOTES.md says that among loaded trucks
"the furthest" is diverted, and t2 is already there.

**What it did.** t2 was sent from the crusher's queue to rom, 543 s away, and t1 kept the crusher.
Without the wait in step 3, it's t1 that's diverted. So running late wins a truck the crusher, which
then stands idle until it comes.

### Bug 2: when stock is short, a truck that came earlier is sent away and a later one is kept

**Input.**
1. Enter the stockpile rom (45 s, `load_seconds` 100, 1,000 t at 62%), with a road to the crusher
   (100 s). There are no shovels.
2. t3 (400 t), t2 (150 t) and t1 (150 t) ask, and arrive at rom in that order, 0.1 s apart.
3. Survey rom at 350 t, with its loader. t3 no longer fits, and t2 and t1 are both still queued.
4. Survey it at 200 t, with its loader.

**Right answer.** t1 is reassigned, and t2 stays queued. README.md says that trucks are reassigned "from
the last to arrive if stock is short", and neither has left the queue.

**What it did.** t2 was left `waiting`, and t1 stayed queued. Without t3, the same two surveys keep t2.

### For the owner to decide

1. **The largest mine can use up a change's second of CPU time.** README.md says that running out of
   time is only tested. With 98 shovels on both sides of a narrow range, 500 waiting trucks (10 to 50 of
   them loaded) and the only stockpile down, the crusher's repair took up to 0.94 s. A comment in
   src/main.stet allows for 0.5 s. With a second server running, one such repair was cut off at the
   limit, which saves nothing and leaves the crusher down. That didn't happen again, so it isn't counted
   as a bug, but a slower machine would meet it. Should the limit be higher?
   For 0.9 s: shovel i (0 to 97) digs 57 + 0.06i percent in 100 s, on direct feed, 100 + 3(71i mod 100) s
   from the crusher, which is down. Truck i carries 100 + 100(i mod 4) t. The first 20 ask at shovel 2i
   and are loaded for rom (60 s from the crusher), which then breaks down. The rest ask at the crusher.
   Enter it with a range of 61.75% to 62.25% and a bin of 4,000 t at 57%, and repair it.
2. **A bin that's shown on the edge of the range can count as out of it for good.** Start the bin at
   60.99%, and tip 300 loads of 230 t at exactly 61%. `GET /places` shows 61.00%, and the report has
   `loads_out_of_range` 300. From 63.01% with loads at 63%, it has 147. Should that count go by the
   grade that's shown?
