# Next Load for the Truck

This is an HTTP service that dispatches the driverless trucks of an iron mine. People called
*controllers* describe the mine to it. Each empty truck then asks it for work, and is told where to
load and where to tip. The service keeps queues short while the crusher gets the blend of ore that it
needs. It reassigns trucks after breakdowns, accounts for every tonne, and reports on each shift.

SPEC.md is the brief, and NOTES.md has the finer rules. The top of src/main.stet is a map of the code.

## The mine

A mine has four kinds of *place*, which are joined by roads. Each serves one truck at a time.

- A **shovel** digs rock and loads it onto trucks. It digs either waste or ore. The *grade* of ore is
  the percent of it that's iron.
- The **crusher** is where ore is wanted. It needs the grade to stay within a *range*.
- A **stockpile** holds ore that the crusher can't take yet. If it has a loader, trucks can take that
  ore on to the crusher later, which is called *reclaiming*. It takes no waste.
- A **dump** takes waste, and no ore.

The **bin** is the ore that the crusher is drawing on. It's taken to be well mixed and always full, so
each load that's tipped there is stirred in, and as much is drawn off. The *blend* is the bin's grade.

A **plan** is the destination that an empty truck is given along with its shovel. It's only a plan,
because the destination is chosen again from the real load once the truck has been loaded.

The **blend rule** says which loads may go to the crusher. The *projected blend* is the grade of the bin
together with the loads on their way to it. A load may go only if that blend, with the load added, is in
range or is nearer to the range than it was. To send a load there, or to make or keep a plan for it, the
rule has to pass *both ways*: counting only the loaded trucks, and counting the plans too. A load that's
sent somewhere else instead is *diverted*.

## Running it

This example takes one truck once around a small mine. Run it in bash, from the project's top. It
needs `stet`, `openssl` and curl 7.82 or later.

Build the server and start it. Controllers and trucks sign in with bearer tokens, which are listed as
`name:token,name:token`, and a truck's token goes under the truck's name. The server prints
`ready 8080`. The last line waits for that, and prints `ok`.

    stet build
    KIM=$(openssl rand -hex 16) T1=$(openssl rand -hex 16)
    CONTROLLER_TOKENS=kim:$KIM TRUCK_TOKENS=t1:$T1 DATA=$(mktemp -d) tmp/main 2>tmp/log &
    curl -s --retry 10 --retry-connrefused 127.0.0.1:8080/healthz; echo

Enter the mine as the controller kim. Each entry gets 204, so these print nothing.

    kim() { curl -s -H "Authorization: Bearer $KIM" "127.0.0.1:8080/$1" "${@:2}"; }
    enter() { kim "$1" -X PUT --json "$2"; }
    enter crusher '{"min_grade": 61, "max_grade": 63, "bin_tonnes": 4000, "tip_seconds": 60}'
    enter stockpiles/rom '{"tip_seconds": 45}'
    enter shovels/north '{"material": "ore", "grade": 64.5, "load_seconds": 200}'
    enter roads/north/crusher '{"seconds": 600, "return_seconds": 400}'
    enter roads/north/rom '{"seconds": 540}'
    enter trucks/t1 '{"payload_tonnes": 230}'

Have the truck t1 ask for work.

    t1() { curl -s -H "Authorization: Bearer $T1" "127.0.0.1:8080/trucks/t1/$1" --json "$2"; echo; }
    t1 ask '{"at": "crusher"}'

It's sent to north, with a plan for the crusher. It's `due` at north 400 s from now.

```json
{"name":"t1","payload_tonnes":230.0,"status":"to_shovel","is_down":false,"last_place":"crusher",
 "shovel":"north","destination":"crusher","due":"2027-01-09T20:14:13.960Z"}
```

The truck then reports each step. Each reply has that form, with the `status` that's shown here.

    t1 arrive '{"at": "north"}'     # queued_to_load
    t1 begin '{"at": "north"}'      # loading
    t1 loaded '{"tonnes": 228.4}'   # to_destination, with its load and the destination crusher
    t1 arrive '{"at": "crusher"}'   # queued_to_tip
    t1 begin '{"at": "crusher"}'    # tipping
    t1 tipped '{}'                  # parked

Read the places and the shift report, which the next two sections explain, and stop the server.

    kim places; echo
    kim shifts/current; echo
    kill $!

The server listens on `HOST` and `PORT`, which default to 127.0.0.1 and 8080. It keeps its data in the
folder `DATA`, which defaults to data/.

## Reading the places

`GET /places` has a list of `places`. This is the crusher at the end of the example.

```json
{"name":"crusher","kind":"crusher","is_down":false,"is_blocked":false,"service_seconds":60,
 "trucks_queued":0,"trucks_on_way":0,"wait_seconds":0,
 "blend":{"min_grade":61.00,"max_grade":63.00,"bin_tonnes":4000.0,"bin_grade":62.14,
          "projected_grade":62.14,"planned_grade":62.14}}
```

- `service_seconds` is how long a loading takes at a shovel, or a tip anywhere else.
- `trucks_queued` counts the trucks in its queue, and `trucks_on_way` those that are driving to it.
  An empty truck is counted only at the place where it's to load.
- `wait_seconds` is how long a truck is predicted to wait for its turn if it arrives now.
- `held_by` is the truck that's loading or tipping there, and is left out if there's none.
- `is_down` is true while the place has broken down. `is_blocked` is true while a broken truck holds
  it, which doesn't change `is_down`.
- `bin_grade` is the blend now. `projected_grade` also counts the loaded trucks that are for the
  crusher, and `planned_grade` counts the plans for it as well.

A shovel also shows its `material`, `grade` and `destination`. A stockpile shows its `stock_tonnes`,
`stock_grade`, `min_grade`, `max_grade` and `load_seconds`. Any that a place doesn't have is left out.

## Reading the shift report

Shifts start at 06:00 and 18:00 in Western Australia (UTC+8). A load counts in the shift that tips it,
and a wait is split at the handover. After the shift's date and times, the example's report has this.

```json
{"loads":1,
 "tonnes":{"total":228.4,"crusher":228.4,"stockpiles":0.0,"dumps":0.0,"reclaimed":0.0},
 "waiting_seconds":{"total":0,"at_shovels":0,"at_destinations":0,"unassigned":0},
 "blend":{"grade":64.50,"lowest":62.14,"highest":62.14,"loads_out_of_range":0},
 "shovels":[{"name":"north","loads":1,"tonnes":228.4,"grade":64.50,"waiting_seconds":0}],
 "destinations":[{"name":"crusher","loads":1,"tonnes":228.4,"grade":64.50,"waiting_seconds":0}],
 "trucks":[{"name":"t1","loads":1,"tonnes":228.4,"grade":64.50,"waiting_seconds":0}]}
```

- `tonnes` divides the `total` by where it was tipped. `reclaimed` is the part of the total that was
  loaded at stockpiles.
- `waiting_seconds` adds up the time that trucks queued to load, queued to tip, or had no assignment.
  It includes waits that are still going on, but not time parked or broken down.
- `blend` is left out if the crusher got nothing. Its `grade` is the average of the ore that was tipped
  there. `lowest` and `highest` are the bin's grade just after a tip.
- `loads_out_of_range` counts the tips that left the bin out of range. It goes by the grade before
  that's rounded, so a bin that's shown on the edge of the range may count.
- `shovels`, `destinations` and `trucks` give each one's share. A reclaimed load is listed in `shovels`
  under its stockpile, and waiting for it counts as `at_shovels`.

## Routes

Grades have two decimal places, and tonnes have one. An error is
`{"error": code, "message": text}`. Send an `idempotency-key` header with a write to retry it safely.

A truck may call these for itself, and a controller for any truck. Each answers with the truck's
`status`, `shovel`, `destination`, `due` time and `load`, as far as it has them.

| Route | Body | Meaning |
|-|-|-|
| `GET /trucks/:name` | | Read the assignment. Poll this while driving or `waiting`, since it can change |
| `POST /trucks/:name/ask` | `at` | Ask for an assignment from this place |
| `POST /trucks/:name/arrive` | `at` | It has joined the queue |
| `POST /trucks/:name/begin` | `at` | Ask to begin loading or tipping. **Don't begin without a 200** |
| `POST /trucks/:name/loaded` | `tonnes` | It has been loaded |
| `POST /trucks/:name/tipped` | | It has tipped, and is `parked` until it asks again |
| `POST /trucks/:name/abort` | | It gave up loading or tipping before any rock moved |
| `POST /trucks/:name/breakdown` | | It has broken down. If it's loading or tipping, others are kept away from the place |

A report that isn't the truck's next step gets 409 `out_of_step`, as when it has been diverted. It
should then read its assignment, or `ask` from where it stands.

A truck *holds* a place from an accepted `begin` until `loaded`, `tipped` or `abort`. Meanwhile another
truck's `begin` gets 409 `place_busy`. That truck stays queued, its wait runs on, and it should try again.
A `begin` that's repeated under its `idempotency-key` gets its 200 again only while the truck holds the
place, and then `out_of_step`.

The rest are for controllers. A field with `?` is optional.

| Route | Body or reply |
|-|-|
| `PUT /shovels/:name` | `material` (`ore` or `waste`), `grade` (for ore), `load_seconds`, `destination?` |
| `PUT /crusher` | `min_grade`, `max_grade`, `bin_tonnes`, `bin_grade?`, `tip_seconds` |
| `PUT /stockpiles/:name` | `tip_seconds`, `stock_tonnes?`, `stock_grade?`, `min_grade?`, `max_grade?`, `load_seconds?` |
| `PUT /dumps/:name` | `tip_seconds` |
| `PUT /roads/:from/:to` | `seconds`, `return_seconds?` (the same, if it's left out) |
| `PUT /trucks/:name` | `payload_tonnes` |
| `PUT /trucks/:name/load` | `material`, `grade` (for ore), `tonnes`. Corrects the load on board, and answers with the truck |
| `POST /places/:name/breakdown`, `POST /places/:name/repair`, `POST /trucks/:name/repair` | The crusher's name is `crusher` |
| `DELETE /places/:name`, `DELETE /roads/:from/:to`, `DELETE /trucks/:name` | |
| `GET /places`, `GET /roads`, `GET /trucks` | The mine, with its predicted queues and blend |
| `GET /shifts/current`, `GET /shifts/:date/:half` | Tonnage, waiting time and blend. `:half` is `day` or `night` |
| `GET /shifts/:date/:half/tips?limit=&from=` | Each load that was tipped. Pass a page's `next` as `from` |
| `GET /tonnes` | All that was ever loaded, and where it is now |

## Stockpiles

A stockpile has a stock, and may have a band and a loader. Entering it again keeps its stock unless a
survey is sent, but **drops a band or a loader that's left out.** Removing it drops its stock.

**Stock.** A stockpile has `stock_tonnes`, and a `stock_grade` unless it's empty. Each load tipped there
is mixed in. It starts empty, as it does in data from before stock was kept, which older builds can't
open afterwards. A *survey* is an entry that sends `stock_tonnes` (0 to 10,000,000), with
`stock_grade` unless that's 0. It replaces the stock, and changes no other total.

**Bands.** A stockpile's *band* is the grades that it's meant for, from `min_grade` to `max_grade` with
the ends included. A missing end is open. Ore is stockpiled where the band is nearest, so no truck waits
for want of one. After any change, a load or a plan moves to a strictly nearer band, unless it's being
tipped or is for the destination that its shovel gave it.

**Reclaiming.** `load_seconds` gives it a loader. It then offers an empty truck a trip to the crusher,
with the stockpile as its `shovel`, if the crusher would take that load and the stock covers the
truck's payload and those of the trucks already sent there. Trucks that haven't begun loading are
reassigned when that's no longer so, from the last to arrive if stock is short. A truck that stays in a
queue keeps its order of arrival, whatever changes come in between.

> **A loader draws on its stock in ordinary running too,** and not only when a shovel is down. Trucks
> reclaim in place of clearing waste, or of queuing at a shovel. To keep a stock in reserve, leave out
> `load_seconds` until it's needed.

A reclaimed load has the `stock_grade` that was shown when its loading began. `loaded` takes its tonnes
off the stock, and a report of more than the stock empties it. From then on it's ordinary ore, which
may be diverted, even back to that stockpile. Correcting it doesn't change the stock. A stockpile
serves one truck at a time, whether it's loading or tipping.

## A shovel's destination

A shovel's `destination` names the crusher, a stockpile or a dump. Its loads are planned for that place
and sent there, and no quicker place or nearer band draws them away. `GET /places` shows it, and
**entering the shovel again without it drops it.** A name that no place has gets 400 `unknown_place`,
and a shovel's name gets 400. Shovels in older data have none, and older builds can't open the data
afterwards.

**A destination gives a shovel no priority,** but can win or lose it trucks by changing its trip's cost.
That trip is costed and chosen like any other to that kind of place. So a shovel whose ore is for a
stockpile usually loses trucks to those that feed the crusher, but may win some by missing its queue.

A load takes the destination that its shovel has when its loading ends, and a correction keeps that.
Setting, changing or dropping one gives a new plan to the trucks that are heading to the shovel or
loading there. Loads on board keep their trips. Removing a place drops it from shovels and from loads.

**If the place can't take a load,** the load is dispatched like any other. That's so while the place is
broken down, held by a broken truck or cut off, if it doesn't take the material (only dumps take waste,
and they take no ore), and at the crusher if the blend doesn't allow it. There's no warning. A plan goes
back to a stockpile or a dump as soon as it can. A diverted load doesn't turn back, unless it's
reassigned for another reason.

> **The destination `crusher` (direct feed) gets ore no better chance at the crusher.** It's accepted
> and shown, but the blend comes first. Such ore is sent there just when ore with no destination would be.

## Correcting a load

A controller corrects a load on board with `PUT /trucks/:name/load`. The load keeps its shovel, and the
total loaded changes by the difference.

Its truck keeps its destination, and its queue or `due` time, unless that place doesn't take the load,
the blend no longer allows it even without the plans, or another stockpile's band is nearer and its
shovel didn't send it to this one. Then it's reassigned, as are loads that relied on it. A broken
truck's load can be corrected too. A truck with no load gets 409 `no_load`. One that has begun tipping
gets 409 `out_of_step`, and has to report `abort` first.

## How it chooses

A load goes to its shovel's destination if it can. Failing that, ore goes to the crusher if the blend
allows. It has to pass the blend rule, and also suit the bin that's predicted for its arrival and the
ten minutes after. Other ore goes to the quickest of the stockpiles with the nearest band, and waste
goes to the quickest dump. That gives an empty truck one trip for each shovel, and one for each
stockpile that offers it one.

A trip's cost is its driving time, to the shovel and on to its destination, plus ten times the
waiting that it adds for the whole fleet at both places. A trip is ruled out if another costs less,
and is either more useful, or as useful and no worse for the blend. An equal cost rules nothing out.
Feeding the crusher from a shovel is the most useful, then reclaiming, then clearing waste, and then
stockpiling. Worse for the blend means further from the middle half of the range. So **a distant
shovel may still be chosen for a better blend,** however far it is.

Among the rest, it takes the trip that adds the least waiting for the whole fleet, with anything up
to a minute counted alike. Then it prefers the more useful, then the better for the blend, and last
the quickest.

**A plan never displaces a load on board.** Once a loaded truck is for the crusher, the blend diverts it
only if it fails the rule counting the bin and the loaded trucks alone. Plans that no longer fit give
way. One load on board may still displace another. When the blend has room for only some, the furthest
go first. A truck that's still driving, however overdue, is further than one that's queued, and among
those queued it's the last to arrive.

An overdue truck counts toward the blend until it's reported broken, however late it is.

## How long a change takes

Any change may reassign the whole fleet, and other changes wait meanwhile. A change may use 60 s of CPU
time, and past that would get 422 `over_cpu`. The slowest valid one that has been found opens the
crusher to 500 waiting trucks whose loads were contrived to fit only one at a time. It has taken from
about 3 s to 8 s, depending on the machine. With ordinary loads it took under a second.
`slow/slowest_change.sh` times it on your machine, and fails if it takes a quarter of the limit.

## What's proved, and what's only tested

`stet prove` proves the claims in the code for every input, and `stet test --scripts` runs the tests.

### The brief's three rules are proved for every route

1. **Waste rock is never sent to the crusher,** or planned for it. That holds for a load that's
   corrected to waste, too. Waste is sent only to a dump, and ore never is.
2. **A load is sent or planned for the crusher only if it passes the blend rule** both ways, except
   that plans don't count against a load that was already on its way there. After every change, each
   plan still passes both ways, and each load that hasn't begun tipping still passes without the plans.
3. **Every tonne loaded is on a truck or at a recorded destination.** That goes by the tonnes that
   trucks report, as corrected. Each destination's total is the sum of its loads, and a recorded load
   never changes.

The second rule only limits what goes to the crusher. That any ore gets there is only tested, and so is
how well the blend holds. In simulated shifts with a range one point wide, the bin strayed outside it
after about 1 load in 100 or fewer, by at most 0.1 of a point.

### These are proved for every route too

A place is *open* unless it has broken down or a broken truck holds it. A stockpile or a dump *can take*
a load if it's open, the roads lead there, and it's for that material.

- No truck is left driving to, queued at or planned for a place that isn't open.
- A truck begins loading or tipping only where no other is doing so.
- No working truck is left `waiting` if a stockpile or a dump can take its load, or could take one from
  an open shovel that it can reach. Work that only the crusher offers is only tested.
- A load is labelled with what was on record for its shovel or its stock. Only a controller's
  correction changes its material, grade or tonnes.
- The bin and the stocks follow the loads that are tipped and loaded. Nothing else changes them except
  a controller's request. Which of those requests can do so is only tested.
- A truck heads to reclaim only for the crusher, and only while there's a loader and its payload. That
  a stock covers all of its trucks together is only tested.
- A working truck is sent or planned nowhere but the stockpile or dump that its shovel named, if that
  can take the load. A load that was already on its way elsewhere may carry on.
- No load or plan is left for a stockpile while the roads lead to an open one with a nearer band,
  unless it's being tipped or its shovel named that stockpile.
- Only a controller changes the places, roads or fleet, or repairs a truck. A truck's request never
  changes another's load or hold, or marks it broken.

### These are proved of one function, and only tested over a whole request

- A truck's report is accepted just when it's a step that the truck may take, and so a truck that's
  queued at a free place is let in.
- A breakdown or a repair is accepted for any truck or place that exists.
- A correction is accepted just when the truck has a load and isn't tipping it.
- A loaded truck that's for the crusher is picked for diversion only if it fails the blend rule without
  the plans.
- When a load's destination is chosen afresh, it makes no difference that its shovel named the crusher.
- A truck that the dispatcher leaves for the same place keeps its order in the queue, or its `due` time.
- An empty truck's trip isn't one that another on offer rules out, going by the predictions.

`stet prove --list-claims` lists these and the smaller claims, such as what each entry stores.

### Everything else is only tested

- The predictions of queues and of the bin are only tested. So are the quickest way over the roads, the
  choice among the trips that remain, and the order in which trucks get or lose the crusher or a stock.
- The proofs are about the stored data. Signing in, reading a request and writing its reply are only
  tested, as are `GET /places`, the shift report and the answer to a repeated `begin`.
- The proofs take the store library on trust. Tests check that crashes and retries lose or repeat nothing.
- The proofs cover the changes that come to an end. That none panics, loops or runs out of time is
  tested on random changes, and on the largest and slowest ones. Such a change would save nothing.
- The claims share a few small helpers with the code, such as `Truck.on_board`. They also trust the copy
  of the fleet that says which loads were on their way when a change began, and the proof that a truck
  begins to reclaim with enough stock relies on the change before it.
