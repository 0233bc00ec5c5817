# Hatching for the Neighbors

A web app for a hen keeper who incubates her neighbors' eggs. A neighbor asks for a place, and the keeper books one ahead of time or sets the eggs. Until then, either of them can change the request. Each incubator's card shows her what's free in the coming weeks. She records each candling and the hatch by tapping eggs on a tray, and her home screen says what's due next. Owners watch their clutch go from eggs to chicks, and accept the bill at the end. If an incubator fails, the eggs that were developing in it and are then lost aren't charged for. NOTES.md has the rules.

    ADMIN_EMAIL=you@example.com ADMIN_PASSWORD=… stet run --watch

Open http://127.0.0.1:8081, and sign in with those as the keeper. Without them it still starts, but has no keeper. Anyone else can join as a neighbor, with a code that's mailed to them, which `stet run` prints instead. To take only those you invite, see share/joining.stet. A keeper can make another, and keepers can demote or disable each other. The tests and `--watch` need Node 22.15 or later, and the tests of a phone's layout need Chromium.

## What's proved, and what's only tested
`stet prove --thorough` checks the proofs, and `stet test --thorough --scripts` runs the tests.

**Proved for every change that the server can make,** and checked again as each is saved (src/state.stet, src/clutch_rules.stet):
- An accepted bill never changes, and nor does its clutch.
- Only its owner accepts a bill, only once no egg is developing, and it's the bill for that clutch and the recorded failures. It keeps a copy of just the failures that caught its eggs, and those waive as many eggs as it took off. Only an accepted bill is marked as paid.
- A clutch keeps its owner, its number of eggs and its prices. It can't be removed while it has a check or a move.
- A request keeps its owner and its prices, and those carry over to its clutch, and back. Any other new request or clutch has that day's prices.
- A request keeps the time it was asked. It's marked with the time whenever its name, bird, count, wish or note changes, and at no other edit. Those don't change once it's declined or put back.
- A request that hasn't been declined only goes when a clutch is set for its owner, or when they withdraw it and it wasn't put back.
- A clutch's checks are in order, and its stays join up. Each egg that has stopped developing has the time of one of its checks, and a chick has a hatch's.
- A check never changes what another check found. A saved setting, check or move keeps its time, and a failure is never edited.
- A change that removes a failure removes just one, and nothing else in the app's own tables or prices changes with it. The compiler also checks that only the keeper's route for removing one can do so, and that route is proved to remove the one that she chose.
- A new setting, move or failure is timed to the minute, which is all that the screens show.
- A setting, and a move made now, need an incubator that's in use and has room. An earlier move, a correction or an undo can overfill one, and so can lowering its capacity.
- Only a keeper changes incubators, prices, clutches, failures or payments, or someone else's request or name.
- Only a keeper makes, changes or cancels a booking. Doing so changes no clutch, bill, payment, failure or price, and nothing that was asked for. A declined or put-back request has no booking.
- A neighbor's change to a booked request never makes it hold more places, or hold them for longer. A keeper's never leaves its incubator over, in what's left of the hold, by more than it already was then.
- A booking that's new, or is given another incubator or time, is for a whole minute from the present one to 90 days ahead, in an incubator that's in use and isn't over at any time in its hold.
- A setting of new eggs never leaves their incubator over, at any time while they're expected to stay, by more than it already was then. Setting a put-back clutch again is left out of that.

Those proofs are about changes. A new release also tests the rows that it finds for the order of checks, the stays, the eggs' checks, and accepted bills' owners and waivers, and doesn't start if one is wrong.

**Proved of today's routes,** from the arguments that reach them to what they save or return:
- Until its bill is accepted, a keeper whose screen is up to date can correct any check of a clutch, undo its last check or move, and while an egg is developing record a later check, whatever became of the other eggs. A check is refused only for its time, for the wrong number of eggs, for changing what another check found, or as a candling that finds a chick.
- She can set eggs in any incubator that's in use and has room today, unless they're new and would leave it further over at some time ahead. She can move them to any other that's in use and has room today, whatever is booked, record an earlier move to any other at all, and record a failure of any incubator. A time is refused only if it's over a year ago, over a minute ahead or out of order, or if it puts a move after the check that finished the clutch.
- Each of those saves what was entered. An egg gets the time of the check that found it, and a correction keeps that time. Undoing a check puts just its own eggs back to developing. A move keeps the earlier stays, and undoing it resumes the last one.
- A keeper whose screen is up to date can book any request that isn't declined or put back, or book for any account, whenever the time is within those 90 days and the eggs fit in an incubator that's in use. A request's own booking doesn't count against it. What's saved is the incubator and minute that she entered, and a request that's made for a neighbor has that day's prices. She can cancel any booking. Booking or canceling changes nothing else in any request.
- Its owner or a keeper, whose screen is up to date, can change any request that isn't declined or put back, and nobody else can. The only other refusal is of more eggs or a slower bird while it's booked: always for a neighbor, and for a keeper if that would leave the incubator further over. What's saved is what was entered. The request keeps its id, owner, prices, time of asking and booking, no other request changes, and a save with nothing different leaves it as it was.
- After a booking, a change to a request or a setting of new eggs, no incubator is over at any time ahead by more than it was before. So no promised place is given away.
- She can put back any clutch that has no check or move. Its owner then has a request with its name, bird, count and prices, and where and when it was set.
- An owner can withdraw any request of theirs that wasn't put back. They or a keeper can remove any that's declined, and no other request goes with it.
- An owner can always accept their final bill, and what's saved is the bill that their page sent as seen. A new request likewise has the prices that were seen, and what was entered.
- An owner can list and open each of their clutches. They get the saved fates, and the accepted bill or else the current one, with its waived eggs marked.
- A clutch's story has each recorded failure that caught one of its eggs, with its time and note, even once the bill is accepted. It has no other, apart from an accepted bill's copies. The count of fees that came too late is that of the eggs which the recorded failures waive and the bill's copies don't. What they come to is only tested.
- A neighbor gets nothing from the query that gives the keeper the addresses of those who share a name.
- Nothing in another neighbor's requests, bookings, clutches, bills or payments changes what a neighbor gets from the queries of requests and clutches, or whether and why they're refused when they ask, change a request, withdraw or accept (src/privacy.stet). That says nothing of timing, and a new route needs a proof of its own. For every route, the compiler checks that a private row only opens for its owner or a keeper.

**Proved of the sums:**
- Each egg has one fate, and the four counts add up to the eggs.
- A fee is waived exactly when the egg was found lost at or after a failure of the incubator that it was then in. An infertile egg is never waived, and no egg is waived twice.
- A total is the fees for the eggs that aren't waived plus those for the chicks, and is never below zero.
- Developing eggs are expected to stay until their bird's days plus 2 after setting, or once that has come, for whole days more, until a time in the next 24 hours. A booking holds its places for its bird's days plus 3, until it lapses a day after its time. Eggs that are set before it lapses, no earlier than booked and no more of them, need no place that it didn't hold.
- Given the stays and holds in an incubator, the time that's found for a refusal is the first at fault, and the time that's found for an offer is the earliest that fits, or none if none does. Gathering them for an offer, and wording both, are only tested.

The proofs trust Stet's store, and its sign-in to say who is calling and to keep neighbors out of a keeper's routes.

**Everything else is only tested:** what the screens show, send and keep on the device, a clutch's stage and the rest of its story, the keeper's log of failures, due dates, when asking is refused, the order of the keeper's list of requests, that a save is stopped just once, the warning of too many eggs, the warnings about bookings, the free places on a card, which bookings are shown as missed, that editing an incubator is never refused for a booking, incubators' names, which names are shared, accounts, that no other route gives away a neighbor's records, and what happens in races, lost replies and crashes. Bills are also compared with a slow model (src/diary.tests), on drawn entries that are typed in late, corrected and undone. Refusals, offers, warnings and free places are compared with another (src/planner.tests), on drawn bookings, changes, settings, losses and waits.

## Finding your way
Start with src/incubation.stet and src/billing.stet, which are the eggs and the money. src/room.stet has the sums on room ahead, which src/forecast.stet applies to a booking or a setting, and src/outlook.stet to the keeper's screens. src/state.stet has what's saved and the rules on it, and src/access.stet says who may see it. Most other files in src/ export what the screens in site/src/ call, and share/ has what both sides use. A screen shows an owner by `owner_label`, in site/src/owners.stet, which adds the address if the name is shared. The scenes' helpers are in src/yard.tests. After changing a saved type, run `stet accept`.

The page uses Stet's look, data table, dialogs, menus, toasts, combobox, drafts, avatars and icons. Requests, chores, failures, people, the earliest times and an incubator's eggs are plain lists and not data tables, since they're short and have notes in place of columns. It has no tabs, since a clutch fits on one screen, and no tooltips, since each egg has its label under it for a phone. The eggs are drawn by hand, since no icon shows what candling finds, and so is an incubator's chart of weeks, since Stet has no part for charts. The form for changing a request has named fields and not a draft, since a draft only stops someone who had begun typing, and then won't save until they've chosen whose change to keep.

## Putting it online
Stet's pages are experimental, and `stet doc KNOWN.pages` lists their known bugs.

For a hosting service, run `stet release --verify --target x86_64-linux-gnu` and then `stet deploy docker`, which adds a Dockerfile and out/backup. Ship everything in out/, and give it these settings. `stet doc DEPLOY BACKUPS` has the rest.
- HOST=0.0.0.0 serves other machines, and PORT is 8080 by default. HOSTS lists the names that people call it by, separated by commas, such as notes.example.com or a router's nas.lan or nas.fritz.box. The server refuses any other, apart from an address or a local name such as localhost.
- STET_BEHIND_PROXY=https says that a proxy in front of it handles TLS. With no proxy, as on a local network, set it to `none`. Passwords and cookies then travel unencrypted.
- DATA is the folder that it saves in, which has to be on a disk that lasts. After the first start, set DATA_THERE=1, so that it won't start empty if that disk is missing. Back it up with `out/backup --from FOLDER --to NEW_FOLDER`, and never with cp.
- ADMIN_EMAIL and ADMIN_PASSWORD add a keeper. Use an address that's yours, since its mail can reset the password. If no keeper can sign in, a new address adds another.
- SMTP is the mail relay's HOST:PORT, and SMTP_LOGIN is user:password@HOST if it needs a login. MAIL_FROM is the sender's address, and SITE_URL is where a mail's links lead.
