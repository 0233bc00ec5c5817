# Hatching for the Neighbors

A web app for a hen keeper who incubates her neighbors' eggs. A neighbor asks for a place, and the keeper sets the eggs. She records each candling and the hatch by tapping eggs on a tray, and her home screen says what's due next. Owners watch their clutch go from eggs to chicks, and accept the bill at the end. If an incubator fails, the eggs that were developing in it and are then lost aren't charged for. NOTES.md has the rules.

    ADMIN_EMAIL=you@example.com ADMIN_PASSWORD=… stet run --watch

Open http://127.0.0.1:8081, and sign in with those as the keeper. Without them it still starts, but has no keeper. Anyone else can join as a neighbor, with a code that's mailed to them, which `stet run` prints instead. To take only those you invite, see share/joining.stet. A keeper can make another, and keepers can demote or disable each other. The tests and `--watch` need Node 22.15 or later.

## What's proved, and what's only tested
`stet prove --thorough` checks the proofs, and `stet test --thorough --scripts` runs the tests.

Proved for every change that the server can make (src/state.stet):
- An accepted bill never changes, and nor does its clutch.
- Only its owner accepts a bill, only once no egg is developing, and it's the bill for that clutch and the recorded failures. Only an accepted bill is marked as paid.
- A clutch keeps its owner, its number of eggs and its prices. It can't be removed while it has a check.
- Only a keeper changes incubators, prices, clutches, failures or payments, or someone else's request.

Proved of the functions that decide:
- Each egg has one fate, and the four counts add up to the eggs. Recording, correcting or undoing a check leaves alone every egg that was found at another time.
- Recording or correcting a candling never adds a chick.
- Any check can be corrected, and while an egg is developing a later one can be recorded, whatever became of the other eggs. Such a check is refused exactly when it has the wrong number of eggs, changes what another check found, or is a candling that finds a chick. That the page and the server then save it as it was marked, and that a correction keeps its check's time, is only tested.
- A fee is waived exactly when the egg was found lost at or after a failure of the incubator that it was then in. An infertile egg is never waived, and no egg is waived twice. That the right times and moves are saved is only tested.
- A total is the fees for the eggs that aren't waived plus those for the chicks, and is never below zero.
- A request, a clutch or a bill opens only for its owner or a keeper, and the compiler checks that no export has another way in. That nothing else gives one away is only tested.

Everything else is only tested: what the screens show, due dates, room in incubators, that an owner accepts just the bill that they saw, that a request's prices carry over to its clutch, accounts, and what happens in races, lost replies and crashes.

## Finding your way
Start with src/incubation.stet and src/billing.stet, which are the eggs and the money. src/state.stet has what's saved, and src/access.stet says who may see it. Most other files in src/ export what the screens in site/src/ call, and share/ has what both sides use. The scenes' helpers are in src/yard.tests. After changing a saved type, run `stet accept`.

The page uses Stet's look, data table, dialogs, menus, toasts, combobox, avatars and icons. Requests, chores, failures and people are plain lists and not data tables, since they're short and have notes in place of columns. It has no tabs, since a clutch fits on one screen, and no tooltips, since each egg has its label under it for a phone. The eggs are drawn by hand, since no icon shows what candling finds.

## Putting it online
Stet's pages are experimental, and `stet doc KNOWN.pages` lists their known bugs.

For a hosting service, run `stet release --verify --target x86_64-linux-gnu` and then `stet deploy docker`, which adds a Dockerfile and out/backup. Ship everything in out/, and give it these settings. `stet doc DEPLOY BACKUPS` has the rest.
- HOST=0.0.0.0 serves other machines, and PORT is 8080 by default. HOSTS lists the names that people call it by, separated by commas, such as notes.example.com or a router's nas.lan or nas.fritz.box. The server refuses any other, apart from an address or a local name such as localhost.
- STET_BEHIND_PROXY=https says that a proxy in front of it handles TLS. With no proxy, as on a local network, set it to `none`. Passwords and cookies then travel unencrypted.
- DATA is the folder that it saves in, which has to be on a disk that lasts. After the first start, set DATA_THERE=1, so that it won't start empty if that disk is missing. Back it up with `out/backup --from FOLDER --to NEW_FOLDER`, and never with cp.
- ADMIN_EMAIL and ADMIN_PASSWORD add a keeper. Use an address that's yours, since its mail can reset the password. If no keeper can sign in, a new address adds another.
- SMTP is the mail relay's HOST:PORT, and SMTP_LOGIN is user:password@HOST if it needs a login. MAIL_FROM is the sender's address, and SITE_URL is where a mail's links lead.
