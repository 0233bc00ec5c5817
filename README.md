# Hatching for the Neighbors

This is a web app for a hen keeper who incubates her neighbors' eggs. A neighbor asks for a place, and the keeper books one ahead of time or sets the eggs in an incubator. She records each candling and the hatch by tapping eggs on a tray, and her home screen says what's due next. Owners watch their clutch go from eggs to chicks, and accept the bill at the end. They pay a fee for each egg and another for each chick. If an incubator fails, the fee is waived for each egg that was developing in it and is then lost.

NOTES.md has the detailed rules.

## Running it
With Stet installed, start the server from this folder. The two settings make the first keeper's account, and the data is saved in data/.

    ADMIN_EMAIL=keeper@example.com ADMIN_PASSWORD=hens-and-chicks stet run

Anyone else can join as a neighbor, with a code that's mailed to them. On your own machine the mail is printed in the terminal instead. To take only those whom you invite, see share/joining.stet. A keeper can make another keeper, and keepers can demote or disable each other.

While you work on the code, `stet run --watch` rebuilds it as you save, and serves it on port 8081. That and the tests need Node 22.15 or later, and the tests of a phone's layout need Chromium.

## An example
This takes a new server through a whole hatch in a few minutes, since the app doesn't make you wait for the due date.

1. Start the server as above, open http://127.0.0.1:8080, and sign in with that address and password.
2. Under **Incubators**, press **Add an incubator**. Name it Shed, say that it holds 24 eggs, and press **Add**.
3. Open the same address in a private window, and press **Create an account**. Enter ann@example.com, the name Ann and a password, and press **Join**. Copy the code from the terminal, and press **Join** again.
4. As Ann, press **Ask for a place**. Name the eggs Marans, enter 4 eggs, and press **Send the request**.
5. As the keeper, go to **Home**, press **Set them**, and then press **Set the eggs**.
6. Press **Candle**, tap egg 1 to mark it as infertile, and press **Save the candling**.
7. Under **Incubators**, press **Record a failure**, and then press **Record the failure**. Three eggs were still developing in Shed.
8. Under **Clutches**, open Marans and press **Record hatch**. Choose **Lost** and tap egg 2. Then choose **Hatched**, press **Mark all the rest**, and press **Save the hatch**.
9. As Ann, open Marans, press **Accept the bill**, and then press **Accept**.

Ann has now accepted this bill, and nobody can change it. The lost egg is waived, and the infertile one isn't.

| Line | Amount |
|-|-:|
| 4 eggs × $0.50 | $2.00 |
| 2 chicks × $2.00 | $4.00 |
| 1 egg lost after a failure | −$0.50 |
| Total | $5.50 |

## Limits that a keeper will meet
- **Only its owner can accept a bill.** If they never sign in, it can't be marked as paid, even if they've paid in cash.
- **An accepted bill makes a slip permanent.** If you mark every egg as infertile by mistake, and the owner accepts before you undo it, those eggs can never be recorded as chicks.
- **A failure can't be edited.** To mend its time or note, you remove it and record it again, and an owner who accepts in between loses the waiver.
- **A failure is one moment.** Eggs that go in while the incubator is still broken are charged for unless you record another failure. The failure's form says so, but the form for setting eggs doesn't.
- **A clutch's bird can't be mended.** You can undo the setting, which *puts it back* among the requests, to mend its count, incubator or time. For a wrong bird you have to decline that request and enter the eggs afresh, at that day's prices.
- **Put-back eggs take no room,** though they're still in the incubator, so other eggs can fill it before you set them again.
- **Put-back eggs can take promised places,** even if you set more of them than there were. You're only warned afterward.
- **A setting that you write up late needs room today,** even if those eggs have long since hatched.
- **An owner can't raise a booked count,** even to take back a slip that lowered it. They have to ask you.
- **An owner isn't told if their booking can't be kept,** as when its incubator is put away. Only you are warned.
- **One press of Withdraw ends a booking.** Nothing asks the owner first, you aren't told, and they lose their place and their prices.
- **An invitation lasts a week,** and a hatch takes about three. Someone who waits for their bill has to be invited again, though their clutch is still theirs.
- **A name that only looks like another isn't marked.** You see email addresses beside names that are the same, but not if one has a look-alike letter from another alphabet.

## What's proved, and what's only tested
`stet prove --thorough` checks the proofs, and `stet test --thorough --scripts` runs the tests.

These things are proved of the server, for every input:
- Each egg is counted once, as developing, infertile, lost or hatched. A candling or a hatch never changes what another one found.
- An egg's fee is waived exactly when it was in an incubator as that failed, and was found lost then or later. An infertile egg is never waived. A total is the fees for the other eggs, plus those for the chicks.
- Only its owner can accept a bill, and once no egg is developing they always can, from a screen that's up to date. What's saved is the bill that their page sent as seen, and neither it nor its clutch changes afterward.
- Only a keeper changes incubators, prices, clutches, failures or payments, or makes a booking, moves it or has it hold more.
- A neighbor's request keeps the prices that their page sent as seen when they asked, and its clutch gets them.
- Booking, changing a request and setting new eggs never give away a place that's been promised. A place can still be lost to a move, a correction, an undo, put-back eggs, overdue eggs or a lower capacity.
- What a neighbor gets on listing or opening requests and clutches doesn't depend on anyone else's requests, bookings, clutches, bills or payments. That says nothing of how long an answer takes, and a new route needs its own proof in src/privacy.stet.

The proofs stop at the server. They trust Stet's store, and its sign-in to say who is calling. They're about what this release does, so the rows that an earlier one saved are only tested, for a few of the rules, when it first starts.

The claims in src/ prove some smaller rules too, such as when the keeper's records are refused. Everything else is only tested. That includes all that the screens show and send, due dates, warnings, the free places and earliest times that the keeper is shown, accounts, that no other route gives away a neighbor's records, and what happens in races, lost replies and crashes. Bills and bookings are also compared with slow models, in src/diary.tests and src/planner.tests, and src/readme.tests follows the example above.

## Finding your way
Start with src/incubation.stet and src/billing.stet, which are the eggs and the money. src/incubators.stet counts the places that are free now. src/room_ahead.stet has the sums on the weeks ahead, which src/forecast.stet applies to a booking or a setting, and src/outlook.stet to the keeper's screens.

src/state.stet has what's saved, and src/access.stet says who may see it. The rules that every change has to pass begin in src/state.stet, with what only a keeper may do, and the rest are in src/rules/, by subject. After changing a saved type, run `stet accept`. Most other files in src/ export what the screens in site/src/ call, and share/ has what both sides use.

A screen shows an owner by `owner_label`, in site/src/owners.stet, which adds the address if the name is shared. The forms share site/src/form_parts.stet and site/src/incubator_field.stet. The tests' helpers are in src/yard.tests, and those that work a screen are in src/screens.tests.

The page uses Stet's look, data table, dialogs, menus, toasts, combobox, drafts, avatars and icons. Requests, chores, failures, people, the earliest times and an incubator's eggs are plain lists and not data tables, since they're short and have notes in place of columns. It has no tabs, since a clutch fits on one screen, and no tooltips, since each egg has its label under it for a phone. The eggs are drawn by hand, since no icon shows what candling finds, and so is an incubator's chart of weeks, since Stet has no part for charts. The form for changing a request has named fields and not a draft, since a draft only stops someone who had begun typing, and then won't save until they've chosen whose change to keep.

## Putting it online
Stet's pages are experimental, and have been tried mostly in Chromium.

For a hosting service, run `stet release --verify --target x86_64-linux-gnu` and then `stet deploy docker`, which adds a Dockerfile and out/backup. Ship everything in out/, and give it these settings. `stet doc DEPLOY BACKUPS` has the rest.
- HOST=0.0.0.0 serves other machines, and PORT is 8080 by default. HOSTS lists the names that people call it by, separated by commas, such as notes.example.com or a router's nas.lan or nas.fritz.box. The server refuses any other, apart from an address or a local name such as localhost.
- STET_BEHIND_PROXY=https says that a proxy in front of it handles TLS. With no proxy, as on a local network, set it to `none`. Passwords and cookies then travel unencrypted.
- DATA is the folder that it saves in, which has to be on a disk that lasts. After the first start, set DATA_THERE=1, so that it won't start empty if that disk is missing. Back it up with `out/backup --from FOLDER --to NEW_FOLDER`, and never with cp.
- ADMIN_EMAIL and ADMIN_PASSWORD add a keeper. Use an address that's yours, since its mail can reset the password. If no keeper can sign in, a new address adds another.
- SMTP is the mail relay's HOST:PORT, and SMTP_LOGIN is user:password@HOST if it needs a login. MAIL_FROM is the sender's address, and SITE_URL is where a mail's links lead.
