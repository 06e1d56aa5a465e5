# Next Load for the Truck

An HTTP service that dispatches an iron mine's trucks. It answers each empty truck with a shovel and
a destination, keeping queues short while the crusher gets the blend that it needs. It reassigns
trucks after breakdowns, reclaims stockpiled ore, accounts for every tonne, and reports on each shift.

SPEC.md is the brief. NOTES.md has the finer rules.

## Running it

Build it with `stet build`, which writes tmp/main. Controllers and trucks sign in with bearer
tokens, listed as `name:token,name:token`. A truck's token goes under the truck's name.

    KIM=$(openssl rand -hex 16) T1=$(openssl rand -hex 16)
    CONTROLLER_TOKENS=kim:$KIM TRUCK_TOKENS=t1:$T1 tmp/main &

It listens on `HOST` and `PORT` (127.0.0.1:8080), and keeps its data in `DATA` (data/). Once it's
ready, enter a small mine, take a truck once around, and read the report:

    enter() { curl -X PUT -H "Authorization: Bearer $KIM" 127.0.0.1:8080/$1 --json "$2"; }
    enter crusher '{"min_grade": 61, "max_grade": 63, "bin_tonnes": 4000, "tip_seconds": 60}'
    enter stockpiles/rom '{"tip_seconds": 45}'
    enter shovels/north '{"material": "ore", "grade": 64.5, "load_seconds": 200}'
    enter roads/north/crusher '{"seconds": 600, "return_seconds": 400}'
    enter roads/north/rom '{"seconds": 540}'
    enter trucks/t1 '{"payload_tonnes": 230}'

    t1() { curl -H "Authorization: Bearer $T1" 127.0.0.1:8080/trucks/t1/$1 --json "$2"; echo; }
    t1 ask '{"at": "crusher"}'      # ..."shovel":"north","destination":"crusher"...
    t1 arrive '{"at": "north"}'
    t1 begin '{"at": "north"}'
    t1 loaded '{"tonnes": 228.4}'   # This settles the destination.
    t1 arrive '{"at": "crusher"}'
    t1 begin '{"at": "crusher"}'
    t1 tipped '{}'

    curl -H "Authorization: Bearer $KIM" 127.0.0.1:8080/shifts/current

**A change may use 60 s of CPU time,** and past that would get 422 `over_cpu`. The slowest valid one that
has been found takes under 4 s on an idle machine, against the 15 s that's a quarter of the limit. It
opens the crusher to 500 waiting trucks whose loads were contrived to fit only one at a time. With
ordinary loads that takes about 0.3 s. Other changes wait meanwhile. `slow/slowest_change.sh` times it
on your machine.

## Routes

Grades are percent iron, to two places, and tonnes have one place. An error is
`{"error": code, "message": text}`. Send an `idempotency-key` header with a write to retry it safely.

A truck may call these for itself, and a controller for any truck. Each answers with the truck's
`status`, `shovel`, `destination`, `due` time and `load`, as far as it has them.

| Route | Body | Meaning |
|-|-|-|
| `GET /trucks/:name` | | Read the assignment. Poll this while driving or `waiting`, since it can change |
| `POST /trucks/:name/ask` | `at` | Ask for an assignment from this place |
| `POST /trucks/:name/arrive` | `at` | It has joined the queue |
| `POST /trucks/:name/begin` | `at` | Ask to begin loading or tipping. **Don't begin without a 200** |
| `POST /trucks/:name/loaded` | `tonnes` | It has been loaded |
| `POST /trucks/:name/tipped` | | It has tipped, and is `parked` until it asks again |
| `POST /trucks/:name/abort` | | It gave up loading or tipping before any rock moved |
| `POST /trucks/:name/breakdown` | | It has broken down. If it's loading or tipping, others are kept away from the place |

A report that isn't the truck's next step gets 409 `out_of_step`, as when it has been diverted. It
should then read its assignment, or `ask` from where it stands.

While another truck is loading or tipping at the place, `begin` gets 409 `place_busy`. The truck
stays queued, its wait runs on, and it should try again. A `begin` that's repeated under its
`idempotency-key` gets its 200 again only while the truck holds the place, and then `out_of_step`.

The rest are for controllers. A field with `?` is optional.

| Route | Body or reply |
|-|-|
| `PUT /shovels/:name` | `material` (`ore` or `waste`), `grade` (for ore), `load_seconds`, `destination?` |
| `PUT /crusher` | `min_grade`, `max_grade`, `bin_tonnes`, `bin_grade?`, `tip_seconds` |
| `PUT /stockpiles/:name` | `tip_seconds`, `stock_tonnes?`, `stock_grade?`, `min_grade?`, `max_grade?`, `load_seconds?` |
| `PUT /dumps/:name` | `tip_seconds` |
| `PUT /roads/:from/:to` | `seconds`, `return_seconds?` (the same, if it's left out) |
| `PUT /trucks/:name` | `payload_tonnes` |
| `PUT /trucks/:name/load` | `material`, `grade` (for ore), `tonnes`. Corrects the load on board, and answers with the truck |
| `POST /places/:name/breakdown`, `POST /places/:name/repair`, `POST /trucks/:name/repair` | The crusher's name is `crusher` |
| `DELETE /places/:name`, `DELETE /roads/:from/:to`, `DELETE /trucks/:name` | |
| `GET /places`, `GET /roads`, `GET /trucks` | The mine, with its predicted queues and blend |
| `GET /shifts/current`, `GET /shifts/:date/:half` | Tonnage, waiting time and blend. `:half` is `day` or `night` |
| `GET /shifts/:date/:half/tips?limit=&from=` | Each load that was tipped. Pass a page's `next` as `from` |
| `GET /tonnes` | All that was ever loaded, and where it is now |

A corrected load keeps its shovel, and the total loaded changes by the difference. Its truck keeps
its destination, and its queue or `due` time, unless that place doesn't take the load, the blend no
longer allows it even without the plans, or another stockpile's band is nearer and its shovel didn't
send it to this one. Then it's reassigned, as are loads that relied on it. A broken truck's load can be
corrected too. A truck with no load gets 409 `no_load`. One that has begun tipping gets 409
`out_of_step`, and has to report `abort` first.

In `GET /places`, `held_by` is the truck that's loading or tipping at a place, and is left out if
there's none. `is_blocked` is true while a broken truck holds it, which doesn't change its `is_down`.

## A shovel's destination

A shovel's `destination` names the crusher, a stockpile or a dump. Its loads are planned for that place
and sent there, and no quicker place or nearer band draws them away. `GET /places` shows it, and
**entering the shovel again without it drops it.** A name that no place has gets 400 `unknown_place`,
and a shovel's name gets 400. Shovels in older data have none, and older builds can't open the data
afterwards.

**A destination gives a shovel no priority,** but can win or lose it trucks by changing its trip's cost.
That trip is costed and chosen like any other to that kind of place. So a shovel whose ore is for a
stockpile usually loses trucks to those that feed the crusher, but may win some by missing its queue.

A load takes the destination that its shovel has when its loading ends, and a correction keeps that.
Setting, changing or dropping one gives a new plan to the trucks that are heading to the shovel or
loading there. Loads on board keep their trips. Removing a place drops it from shovels and from loads.

**If the place can't take a load,** the load is dispatched like any other. That's so while the place is
broken down, held by a broken truck or cut off, if it doesn't take the material (only dumps take waste,
and they take no ore), and at the crusher if the blend doesn't allow it. There's no warning. A plan goes
back to a stockpile or a dump as soon as it can. A diverted load doesn't turn back, unless it's
reassigned for another reason.

> **The destination `crusher` (direct feed) gets ore no better chance at the crusher.** It's accepted
> and shown, but the blend comes first. Such ore is sent there just when ore with no destination would
> be. It has to pass the blend rule, and suit the bin that's predicted for its arrival and the ten
> minutes after.

## Stockpiles

`GET /places` shows a stockpile's optional fields. Entering it again keeps its stock unless a survey is
sent, but **drops a band or a loader that's left out.** Removing it drops its stock.

**Stock.** A stockpile has `stock_tonnes`, and a `stock_grade` unless it's empty. Each load tipped there
is mixed in. It starts empty, as it does in data from before stock was kept, which older builds can't
open afterwards. A survey sends `stock_tonnes` (0 to 10,000,000), with `stock_grade` unless that's 0.
It replaces the stock, and changes no other total.

**Bands.** `min_grade` and `max_grade` give the grades that it's meant for, ends included. A missing end
is open. Ore is stockpiled where the band is nearest, so no truck waits for want of one. After any
change, a load or a plan moves to a strictly nearer band, unless it's being tipped or is for the
destination that its shovel gave it.

**Reclaiming.** `load_seconds` gives it a loader. It then offers an empty truck a trip to the crusher,
with the stockpile as its `shovel`, if the crusher would take that load and the stock covers the
truck's payload and those of the trucks already sent there. Trucks that haven't begun loading are
reassigned when that's no longer so, from the last to arrive if stock is short. A truck that stays in a
queue keeps its order of arrival, whatever changes come in between.

> **A loader draws on its stock in ordinary running too,** and not only when a shovel is down. Trucks
> reclaim in place of clearing waste, or of queuing at a shovel. To keep a stock in reserve, leave out
> `load_seconds` until it's needed.

A reclaimed load has the `stock_grade` that was shown when its loading began. `loaded` takes its tonnes
off the stock, and a report of more than the stock empties it. From then on it's ordinary ore, which
may be diverted, even back to that stockpile. Correcting it doesn't change the stock. A stockpile
serves one truck at a time, whether it's loading or tipping.

In the shift report, `tonnes.reclaimed` is the part of `total` that was loaded at stockpiles. Those
loads are listed in `shovels` under the stockpile, and waiting for them counts as `at_shovels`.

## How it chooses

A load goes to its shovel's destination if it can. Failing that, ore goes to the crusher if the blend
allows, and otherwise to the quickest of the stockpiles with the nearest band. Waste goes to the
quickest dump. That gives an empty truck one trip for each shovel, and one for each stockpile that
offers it one.

A trip's cost is its driving time, to the shovel and on to its destination, plus ten times the
waiting that it adds for the whole fleet at both places. A trip is ruled out if another costs less,
and is either more useful, or as useful and no worse for the blend. An equal cost rules nothing out.
Feeding the crusher from a shovel is the most useful, then reclaiming, then clearing waste, and then
stockpiling. Worse for the blend means further from the middle half of the range. So **a distant
shovel may still be chosen for a better blend,** however far it is.

Among the rest, it takes the trip that adds the least waiting for the whole fleet, with anything up
to a minute counted alike. Then it prefers the more useful, then the better for the blend, and last
the quickest.

**A plan never displaces a load on board.** Once a loaded truck is for the crusher, the blend diverts it
only if it fails the rule counting the bin and the loaded trucks alone. Plans that no longer fit give
way. One load on board may still displace another. When the blend has room for only some, the furthest
go first. A truck that's still driving, however overdue, is further than one that's queued, and among
those queued it's the last to arrive.

An overdue truck counts toward the blend until it's reported broken, however late it is.

## What's proved, and what isn't

A place is *open* unless it has broken down or a broken truck holds it. A stockpile or a dump *can take*
a load if it's open, the roads lead there, and it's for that material.

**Proved for every route:**
- **Waste.** Only ore is ever sent to the crusher, or planned for it. Waste is sent only to a dump,
  and ore never is. That holds for a corrected load too, so one that's corrected to waste is never
  let in at the crusher.
- **Labels.** A dug load has the material and grade that were on record for its shovel when its loading
  ended, or is waste if the shovel was in waste at any time during the loading. A reclaimed one has
  its stock's grade from when its loading began. It keeps them, and its tonnes, until it's recorded as
  tipped at the place that it was sent to. Only a controller's `PUT /trucks/:name/load` alters it,
  before it's being tipped, and that keeps its shovel, and whether it was reclaimed. That entering a
  shovel records the material and grade that were sent is only tested.
- **Destinations.** A load has the destination that its shovel had when its loading ended, and keeps it
  unless that place is removed. If it's a stockpile or a dump that can take the load, a working truck
  is planned or sent nowhere else, though a load that was already on its way elsewhere may carry on.
- **The blend.** When a load, dug or reclaimed, is sent or planned for the crusher, the bin and the
  loads on their way stay in range with it, or move toward the range. It never takes that projection
  out of range, or further off to one side. That's so both with the plans counted and without, except
  that they don't count against a load that was on its way there when the change began. After every
  change, it's still true both ways of each plan, and without the plans of each load on board that
  hasn't begun tipping.
- **The bin.** Each load tipped at the crusher is stirred into the bin, which keeps its size.
  Nothing else changes the bin, except a controller's request that tips nothing there.
- **Stock.** Each load tipped at a stockpile is mixed into its stock. Each one loaded there takes off
  its tonnes, down to nothing and no further, and leaves the grade. Nothing else changes a stock,
  except a controller's request.
- **Reclaiming.** After every change, a truck that's heading to load at a stockpile is for the crusher,
  and that stockpile has a loader and holds the truck's payload. No truck is let in to load there
  without both.
- **Bands.** After every change, no load or plan is for a stockpile while the roads lead to an open one
  with a strictly nearer band, unless it's being tipped or its shovel gave it that destination.
- **Tonnes.** The tonnes that trucks report loading, as corrected, equal those on trucks plus those
  recorded as tipped. Each destination's total is the sum of its loads, and a recorded load never
  changes.
- **One truck at a time.** A truck starts loading or tipping only at a place where no other is doing
  so. It holds that place until the handler of `loaded`, `tipped` or `abort` ends its hold.
- **Breakdowns.** After every change, no truck is driving to, queued at or planned for a place that
  has broken down, or that a broken truck holds. A broken truck is on its way nowhere.
- **Work.** After every change, no working truck is `waiting` with a load that a stockpile or a dump can
  take. None is `waiting` empty if the roads lead to an open shovel whose load one of those can take,
  however long the trip.
- **Who changes what.** Only a controller changes the places, roads or fleet, or repairs a truck. A
  truck's request never changes another's load or hold, or marks it broken.

**Proved of the function behind a route:**
- Each of a truck's reports is accepted just when it's a step that the truck may take, and a refusal
  changes nothing. So `begin` accepts every truck that's queued at a free place.
- A breakdown or a repair is accepted for every truck or place that exists.
- Entering a place is refused if its name is taken by another kind, or it's new and the mine is full.
  Any other entry of a dump is accepted. For a shovel, a stockpile or the crusher, that's only tested.
- Entering a shovel gives it just the destination that was sent, which is a place to tip at, and a
  refusal changes nothing. Once a place is removed, no shovel or load on board has it as a destination.
- When a load's destination is chosen afresh, it's the crusher just when that can take it, the blend rule
  passes both ways, the load suits the predicted bin, and its shovel names no stockpile or dump that can
  take it. Naming the crusher plays no part in that. The prediction is only tested, and so is the plan
  of a truck that's sent to reclaim.
- A load on board is picked for diversion only if it fails the blend rule without the plans. One that
  was for the crusher and has lost its trip is given it back whenever it's tried and passes that way,
  unless the crusher is closed or cut off, its shovel's destination can take it, or the change has had
  to divert loads three times over.
- Moving loads to nearer bands never takes one away from its destination `crusher`.
- A correction is accepted just when the truck has a load and isn't tipping it, and a refusal changes
  nothing. It stores the load that was sent, changes no stock, and itself ends the truck's trip just
  if that place doesn't take the load.
- Entering the crusher again keeps its bin's grade, unless `bin_grade` is sent.
- Entering a stockpile gives it just the band and loader that were sent. It keeps its stock unless a
  survey is sent, and changes no other place or total.
- Dispatching never parks a truck, or sends out a parked one. A truck that it leaves for the same
  place stays in its queue with its time of arrival, or keeps its `due` time.
- The trip that's chosen for an empty truck isn't one that another trip on offer rules out. That's by
  the predicted drives, queues and blend, which are only tested, as is the choice among the rest.

**Where the proofs stop:**
- They limit what goes to the crusher, but don't show that any ore gets there, even on direct feed.
- They take the store library on trust, and the role that a caller was given at sign-in.
- They cover the changes that come to an end. That none panics, loops or runs out of time is only
  tested, on random changes to a small mine and on the largest and slowest ones. Such a change would save nothing.
- They're about the stored data. Reading a request, passing it to the right function and writing the
  reply are only tested. That includes giving a repeated `begin` its 200 only during the hold.
- Which loads were on their way to the crusher when a change began is read from a copy of the fleet.
  That each route hands the dispatcher a true one is only tested.
- The rules about loads read a truck's load by `Truck.on_board`, as the code does.
- Older data may have two trucks being served at one place, and both may finish.
- What's proved of a truck that begins to reclaim rests on the change before it having left the same
  true. Every change does, and older data has no such truck.

The rules in `State.rules` that have a name are also checked on every change, which is refused if it
breaks one. No rule rests on that check alone.

**Only tested:**
- That the crusher gets the ore that the blend allows, that a change which leaves the blend as it was
  turns no load away, and that a truck gets work when only the crusher can take its load.
- That the furthest trucks are the ones that lose the crusher, and that each wait is counted once.
- That a stockpile offers a trip whenever it should, that its stock covers all of the trucks sent there
  together, and that the last to arrive goes first when it's short.
- That a load leaves its stockpile only for a strictly nearer band, and the choice among equal bands.
- That a mine with no destinations is dispatched as it was, and so is a load whose destination can't
  take it. That a whole mine on direct feed is dispatched just like one that isn't.
- That a change of destination leaves the trips of loads on board alone, and that over a whole change no
  load loses the crusher which it would have kept with no empty truck at work.
- That dispatching leaves a corrected truck its trip while the blend allows and no band is nearer, and
  that a corrected load which doesn't fit is the first to be diverted.
- That no controller's route but those that enter or remove the crusher sets its bin, and the same of
  a stockpile and its stock. That valid entries of roads and trucks, and removals, are accepted.
- That a drive follows the entered roads, by the quickest way.
- That trucks are dispatched around a place that a broken truck holds just as if it had broken down.
- The queue predictions, the quality of the choices, `held_by`, `is_blocked` and the reports. In
  simulated shifts with a range one point wide, with or without direct feed, the crusher's average was
  in range, and the bin strayed outside it after about 1 load in 100 or fewer, by at most 0.1 of a point.
- Who may call each route, and that crashes and retries lose or repeat nothing.
