# Hatching for the Neighbors

A web app for a hen keeper who incubates her neighbors' eggs. A neighbor asks for a place, and the keeper books one ahead of time or sets the eggs. Until then, either of them can change the request. Each incubator's card shows her what's free in the coming weeks. She records each candling and the hatch by tapping eggs on a tray, and her home screen says what's due next. Owners watch their clutch go from eggs to chicks, and accept the bill at the end. If an incubator fails, the eggs that were developing in it and are then lost aren't charged for. NOTES.md has the rules.

    ADMIN_EMAIL=you@example.com ADMIN_PASSWORD=… stet run --watch

Open http://127.0.0.1:8081, and sign in with those as the keeper. Without them it still starts, but has no keeper. Anyone else can join as a neighbor, with a code that's mailed to them, which `stet run` prints instead. To take only those you invite, see share/joining.stet. A keeper can make another, and keepers can demote or disable each other. The tests and `--watch` need Node 22.15 or later, and the tests of a phone's layout need Chromium.

## What's proved, and what's only tested
`stet prove --thorough` checks the proofs, and `stet test --thorough --scripts` runs the tests.

A few words are used throughout:
- A *check* is a candling or a hatch, and a *stay* is the time that a clutch spends in one incubator.
- A clutch is *put back* when the keeper undoes its setting, which makes it a request again. *New eggs* are any that weren't put back.
- A booking *holds* places for its eggs, until it's *missed*, a day after its time.
- An incubator *has room* if the eggs fit beside those that are developing in it now. It's *over* at any time when the eggs that are expected to be in it, and the places that are held, come to more than its capacity. Put-back eggs count toward neither.

**The proofs cover the server, and not the page.** So below, "what was sent" is what reached the server. That the page sends what a person chose, and shows what it gets back, is only tested. The proofs also trust Stet's store, and its sign-in to say who is calling and to keep neighbors out of a keeper's routes.

### Proved of every change that the server can make
These are also checked as each change is saved (src/state.stet, src/clutch_rules.stet).

Who may change what:
- Only a keeper changes incubators, prices, clutches, failures or payments, or someone else's request or name.
- Only a keeper makes, moves or cancels a booking, though an owner ends theirs by withdrawing the request.

Bills and failures:
- Only its owner accepts a bill, and only once no egg is developing. It's the right bill for that clutch and the recorded failures.
- An accepted bill never changes, and nor does its clutch. Only an accepted bill is marked as paid.
- An accepted bill keeps a copy of just the failures that caught its eggs. Those waive as many eggs as it took off.
- A failure is never edited. Failures are removed one at a time, and no other record or price changes along with that. The compiler checks that only the keeper's route for removing one can do so.

Requests:
- A request keeps its owner and its prices. Those carry over to its clutch, and back again if that's put back. Any other new request or clutch has that day's prices.
- A request keeps the time it was asked. It's marked as changed, with the time, just when its name, bird, count, wish or note changes. Those can't change once it's declined or put back.
- A request only goes if it's been declined, if a clutch is set for its owner, or if they withdraw it. They can't withdraw one that's put back, until it's declined.

Clutches:
- A clutch keeps its owner, its number of eggs and its prices. It can't be removed while it has a check or a move.
- Its checks are in order, and each stay begins as the last one ends.
- Each egg that has stopped developing has the time of one of the checks, and a chick has a hatch's. A check never changes what another check found.
- A saved setting, check or move keeps its time. A new setting, move or failure is timed to the minute, which is all that the screens show.
- A setting, and a move made now, need an incubator that has room. It also has to be in use, unless put-back eggs are set again where they were, for a time before the present minute. So new eggs are never set in one that's put away.

Bookings:
- A booking that's made or moved is for a whole minute, from now to 90 days ahead. Its incubator is in use, and isn't over at any time while the places are held.
- Making, moving or canceling one changes no clutch, bill, payment, failure or price, and nothing that was asked for. A declined or put-back request has no booking.
- A neighbor's change to a booked request never makes it hold more places, or hold them for longer.
- New eggs never put their incubator over, or further over, while they're expected to stay. Nor does a keeper's change to a booked request, while its places are held.

A new release also tests the rows that it finds, and doesn't start if one is wrong. It tests the order of checks, the stays, the eggs' checks, and accepted bills' owners and waivers.

### Proved of today's routes
Where these say that someone can do something, it has to be within the forms' limits, such as 1 to 100 eggs. A change to a clutch, a booking or a request's details, and the setting of a request, also have to come from a screen that's up to date, and a clutch can only change until its bill is accepted.

The keeper's records:
- She can correct any check, and undo the last check or move. While an egg is developing she can record a later check, whatever became of the other eggs.
- A check is refused only for its time, for the wrong number of eggs, for changing what another check found, or as a candling that finds a chick.
- She can set eggs in any incubator that's in use and has room, unless they're new eggs and would put it over, or further over, later on.
- She can set put-back eggs again in the incubator that they were in, for any earlier minute, if it has room, even once it's put away.
- She can move eggs to any other incubator that's in use and has room, whatever is booked. She can record an earlier move to any other at all.
- She can record a failure of any incubator. Removing one removes just the one that she chose.
- A time is refused only if it's over a year ago, over a minute ahead or out of order, or if it puts a move after the check that finished the clutch.
- Each of those saves what was sent. An egg gets the time of the check that found it, and a correction keeps that time. Undoing a check puts just its own eggs back to developing. A move keeps the earlier stays, and undoing it resumes the last one.
- She can put back any clutch that has no check or move. Its owner then has a request with its name, bird, count and prices, and where and when it was set.

Requests and bookings:
- A new request has what was sent, at the prices that its owner's page sent as seen.
- Its owner or a keeper can change any request that isn't declined or put back, and nobody else can. The exception is more eggs or a slower bird while it holds places. A neighbor is always refused those, and a keeper is if they'd put the incubator over, or further over.
- A change saves what was sent, and touches no other request. The request keeps its id, owner, prices, time of asking and booking. A save with nothing different leaves it as it was.
- An owner can withdraw any request of theirs that wasn't put back. They or a keeper can remove any that's declined. No other request goes with it.
- The keeper can book any request that isn't declined or put back, or book for any account. The time has to be within 90 days, and the eggs have to fit in an incubator that's in use. A request's own booking doesn't count against it. She can cancel any booking.
- A request is only booked or set if its bird and count are the ones that the keeper's page sent as seen. Its booking holds places for just those, and its clutch has that bird. Its name, wish and note make no difference to whether it's refused.
- A booking has the incubator and minute that were sent. Booking or canceling changes nothing else in any request. A request that she makes for a neighbor has that day's prices.
- Booking, changing a request and setting new eggs never give a promised place away: they put no incubator over, or further over, at any time ahead. A place can still be lost to a move, a correction, an undo, setting put-back eggs again, overdue eggs or a lower capacity.

What an owner gets:
- They can always accept their final bill, and what's saved is the bill that their page sent as seen.
- They can list and open each of their clutches. They get each egg's saved fate, and the accepted bill or else the current one, with its waived eggs marked.
- A clutch's story has each recorded failure that caught one of its eggs, with its time and note, even once the bill is accepted. It has no other, apart from the copies that an accepted bill keeps.
- They get the right number of fees that later failures would have taken off an accepted bill. What those come to in dollars is only tested.

Privacy:
- Nothing in another neighbor's requests, bookings, clutches, bills or payments changes what a neighbor gets when they list or open requests and clutches. Nor does it change whether or why they're refused when they ask, change a request, withdraw or accept (src/privacy.stet). That says nothing of how long an answer takes, and a new route needs a proof of its own.
- For every route, the compiler checks that a request, clutch or accepted bill only opens for its owner or a keeper.
- A neighbor gets nothing from the query that gives the keeper the addresses of those who share a name.

### Proved of the sums
- Each egg has one fate, and the four counts add up to the eggs.
- An egg's fee is waived exactly when it was in an incubator as that failed, and was found lost then or later. An infertile egg is never waived, and no egg is waived twice.
- A total is the fees for the eggs that aren't waived plus those for the chicks, and is never below zero.
- Developing eggs are expected to stay for their bird's days plus 2. Each time that end comes with eggs still developing, it moves a day later.
- A booking holds its places for its bird's days plus 3. So eggs that come late, but before it's missed, need no place that it didn't hold, if there are no more of them than were booked.
- Given a list of what's expected in an incubator, the time that's found for a refusal is the first at which there's too little room. The time that's found for an offer is the earliest that fits, if any does. Making that list for an offer, and the wording of both, are only tested.

### Only tested
Everything else is only tested: what the screens show, send and keep on the device, a clutch's stage and the rest of its story, the keeper's log of failures, due dates, when asking is refused, the order of the keeper's list of requests, that a save is stopped just once, the warning of too many eggs, the warnings about bookings, the free places on a card, which bookings are shown as missed, that editing an incubator is never refused for a booking, incubators' names, which names are shared, accounts, that no other route gives away a neighbor's records, and what happens in races, lost replies and crashes. Bills are also compared with a slow model (src/diary.tests), on drawn entries that are typed in late, corrected and undone. Refusals, offers, warnings and free places are compared with another (src/planner.tests), on drawn bookings, changes, settings, losses and waits. That an open form keeps its incubator and time, and saves those, is tested on drawn changes by other people (src/meanwhile.tests).

## Finding your way
Start with src/incubation.stet and src/billing.stet, which are the eggs and the money. src/room_ahead.stet has the sums on room ahead, which src/forecast.stet applies to a booking or a setting, and src/outlook.stet to the keeper's screens. src/state.stet has what's saved and the rules on it, and src/access.stet says who may see it. Most other files in src/ export what the screens in site/src/ call, and share/ has what both sides use. A screen shows an owner by `owner_label`, in site/src/owners.stet, which adds the address if the name is shared. A form's incubator is an `IncubatorField`, in site/src/form_parts.stet, which keeps it as it was shown. The scenes' helpers are in src/yard.tests. After changing a saved type, run `stet accept`.

The page uses Stet's look, data table, dialogs, menus, toasts, combobox, drafts, avatars and icons. Requests, chores, failures, people, the earliest times and an incubator's eggs are plain lists and not data tables, since they're short and have notes in place of columns. It has no tabs, since a clutch fits on one screen, and no tooltips, since each egg has its label under it for a phone. The eggs are drawn by hand, since no icon shows what candling finds, and so is an incubator's chart of weeks, since Stet has no part for charts. The form for changing a request has named fields and not a draft, since a draft only stops someone who had begun typing, and then won't save until they've chosen whose change to keep.

## Putting it online
Stet's pages are experimental, and `stet doc KNOWN.pages` lists their known bugs.

For a hosting service, run `stet release --verify --target x86_64-linux-gnu` and then `stet deploy docker`, which adds a Dockerfile and out/backup. Ship everything in out/, and give it these settings. `stet doc DEPLOY BACKUPS` has the rest.
- HOST=0.0.0.0 serves other machines, and PORT is 8080 by default. HOSTS lists the names that people call it by, separated by commas, such as notes.example.com or a router's nas.lan or nas.fritz.box. The server refuses any other, apart from an address or a local name such as localhost.
- STET_BEHIND_PROXY=https says that a proxy in front of it handles TLS. With no proxy, as on a local network, set it to `none`. Passwords and cookies then travel unencrypted.
- DATA is the folder that it saves in, which has to be on a disk that lasts. After the first start, set DATA_THERE=1, so that it won't start empty if that disk is missing. Back it up with `out/backup --from FOLDER --to NEW_FOLDER`, and never with cp.
- ADMIN_EMAIL and ADMIN_PASSWORD add a keeper. Use an address that's yours, since its mail can reset the password. If no keeper can sign in, a new address adds another.
- SMTP is the mail relay's HOST:PORT, and SMTP_LOGIN is user:password@HOST if it needs a login. MAIL_FROM is the sender's address, and SITE_URL is where a mail's links lead.
