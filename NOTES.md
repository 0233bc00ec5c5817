# Notes

## Open questions
None.

## Rules that always hold
Who may see and do what:
- A visitor can only join, sign in or reset a password.
- A neighbor sees the prices, and their own requests, bookings, clutches and bills. They never see anyone else's, nor anyone's address, nor a failure that caught none of their eggs.
- A neighbor can ask for a place, change or withdraw their own request, and accept their own bill.
- A keeper sees everything. Only a keeper makes, changes or cancels a booking, or changes incubators, prices, clutches, failures, payments and other people's accounts.

Requests and bookings:
- A request keeps its owner, the day it was asked, and the prices that its owner saw then. A request that the keeper makes, or eggs that come with none, get the prices of the day that they're entered.
- A declined or put-back request can't be changed, and has no booking.
- A put-back request can't be withdrawn, and a keeper can't remove someone else's request, until it's declined.
- A place that's been promised is never given away by another booking, by changing a request or by setting new eggs, even when two are saved at once.
- A neighbor's change to their request never makes its booking hold more places, or hold them for longer. Whether it's refused never depends on anyone else's bookings or eggs.
- Live eggs come first. A move, setting a put-back clutch again, an undo, a correction and editing an incubator are never refused because of a booking.
- A booking never changes a bill, a price or a count of eggs.

Eggs:
- Every egg is counted once, as developing, infertile, lost or hatched. It's developing until a check, which is a candling or a hatch, finds otherwise, and then has that check's time.
- Only a hatch finds chicks, and a check never changes what another check found.
- A clutch keeps its owner, its number of eggs and its prices.
- A clutch's checks are in order, and its stays in incubators join up from the setting on. A saved setting, check or move keeps its time, even if the check is corrected.
- While an egg is developing, the keeper can record another check after the last, so a hatch may take several days. Until the bill is accepted, she can correct any check. Neither depends on what became of the other eggs.
- An incubator that's put away never takes new eggs, a new or changed booking, or a move made now. It only takes a move, or its own put-back eggs, for a time before the present minute.

Open forms:
- Nothing that someone else does changes the incubator or time in a form that the keeper has open. A request's wished day isn't such a time.
- No request is booked or set while it has a bird or count that the keeper hasn't been shown.

Money:
- A bill is a fee for each egg that was set, plus a fee for each chick, less the waived eggs' fees.
- An egg's fee is waived if it was still developing in an incubator when that failed, and was then lost. No other fee is waived, and none is waived twice. So an infertile egg never is, even if it's found after a failure.
- A failure only goes when the keeper removes that very one, and its waivers last until then.
- Only its owner accepts a bill, only once no egg is developing, and only as they saw it.
- An accepted bill never changes, and nor does its clutch, whatever failures are recorded or removed afterward. Its copy of the failures waives just the eggs that it took off.
- Only an accepted bill is marked as paid.

## Other rules
Names and amounts:
- Prices are in US dollars, from $0 to $100, and start at $0.50 an egg and $2.00 a chick. No money moves through the app.
- A clutch has 1 to 100 eggs, of one kind of bird. Its due date is the day it was set, on the reader's calendar, plus that bird's usual days.
- No two incubators have the same name.
- While two accounts of any kind have the same name, ignoring case and spaces at its ends, the keeper sees the email address beside it. The list of people, and the one that she picks an owner from, always have addresses.
- Someone who was invited can't be deleted while they have a request or a clutch.

Times:
- Waivers go by when things happened, and not by when they were typed in. A setting, a check, a move or a failure can be given an earlier time, but not one in the future or over a year ago. A time up to a minute ahead counts as now.
- A setting, a move, a failure or a booking is timed to the minute. A tie goes to the owner: an egg that's set, moved or found lost in the minute of a failure was in it.

Setting, moving and checking:
- A setting, and a move made now, need room beside the eggs that are developing there. An earlier move, a correction and an undo don't. If an incubator then has too many, the keeper's home screen and its card say by how many.
- Until the bill is accepted, the keeper can undo the latest check or move. She can also give a finished clutch a move, for any time up to the last check that found an egg infertile, lost or hatched.
- Only a clutch with no checks or moves can be put back. Its owner sees that the keeper is correcting it, and the form for setting it again starts with the count, incubator and time that it had.
- A form's incubator stays in its list if it's put away, marked as not in use, and a save that it can't take is refused with the reason. But if a request is booked into one that's already put away, Book and Set start with none chosen.
- A check or a correction that the keeper has begun stays on her device until she saves or cancels it, even through a sign-out. If the clutch changes while it's open, her next save is stopped once.
- The tray says "This finishes the clutch" only if an egg is developing, and saving would leave none.
- An embryo that died early can look infertile, so when the keeper records a check after a failure that caught the clutch, or corrects one that came at or after it, the page tells her to mark a doubtful egg as lost.

Failures:
- An owner is told of a failure, with the keeper's note, if they had eggs developing in it. That includes one that's recorded after they accepted the bill, until it's removed, unless it repeats the incubator, time and note of one that the bill already has.
- If such late failures would have waived fees, the bill's card says how many, what they come to, and that the owner can settle that with the keeper. Each egg counts once. It says so even once the bill is paid, but not if the eggs were free. The keeper is shown which bills each failure came too late for.

Requests:
- A neighbor can't ask while they have five requests of any kind, though a clutch that's put back, or a booking that the keeper makes for them, can take them over that. A declined one stays, with the reason, until they dismiss it or the keeper removes it.
- A neighbor may name the day they'd like. It can be any day, and is only a wish.
- Its owner or a keeper can change a request's name, bird, count, wished day and note, within the same limits as when asking. The form's estimate uses the request's own prices, and the keeper's list is in the order of asking.
- Both sides see "changed" and the day of the latest change beside "asked". A save with nothing different isn't a change, and nor is booking or declining.
- If someone else has changed a request since its form was opened, the save is stopped once, and the form shows how it now reads. Fields that weren't touched follow that change.
- A change of bird or count stops the keeper once while she's booking or setting that request, even if her screen hadn't heard, and she's told what it now is. What she entered stays, and a count that she hasn't typed follows the change. A new name, wish or note doesn't stop her.

Bookings:
- A booking is for all of its request's eggs, at a time from the present minute to 90 days ahead. It follows the request's count and bird, so fewer eggs or a quicker bird give places back. An owner who wants more eggs or a slower bird is told to ask the keeper.
- The keeper can book for a neighbor who hasn't asked, which gives them a request unless it's refused.
- She can change a booking's incubator and time, which is judged as a new booking is, or cancel it, which leaves its request waiting. If another keeper has just booked, changed or canceled it, her form says how it now stands, and her save is stopped once.
- Setting, declining or withdrawing a request ends its booking.
- A booking lapses one day after its time, and then holds and limits nothing. Its request waits again, and both sides see it as missed until it's booked again, set, declined or withdrawn.
- Booked arrivals are in "Next to do", and not in "Waiting for a place", which marks the put-back requests. The keeper changes one from its menu there, and its row then has its days, wish and note. Setting one starts with its incubator and count.
- The owner sees when to bring the eggs, and when they'd be due.

Room ahead, where a day is 24 hours, and a place is free again in the minute that its use ends:
- A clutch's developing eggs are expected to stay where they are until their bird's days plus 2 after setting. Each time that end comes with eggs still developing, it moves a day later.
- A booking holds its eggs' places from its time, for its bird's days plus 3.
- A booking is refused if those stays and holds would put its incubator over at any time in its own hold. Setting new eggs, or enlarging a booked request, is refused if it would leave the incubator over by more than it already was at some time ahead. A request's own booking never counts against it, and is part of what the incubator already was.
- Those refusals give the first time that's at fault, on the reader's clock, and how many the incubator would then be over in all.
- If a booking's incubator is over during what's left of its hold, or is put away, it stays booked, and the keeper is warned on her home screen and on that card. The warning names the booking and the most that it's over.
- An incubator's card gives the fewest places that are free in each of the next six weeks, and lists every clutch and booking in it, with its owner and its times.

The booking form:
- It lists the earliest time that fits in each incubator that's in use, or says that there's none within 90 days. That list stays up to date.
- It starts with the booking's time, which stays until the keeper types another, even if she chooses another incubator.
- With no booking, or a missed one, it offers the chosen incubator's earliest time. Until she types one, that's offered afresh when she herself changes the incubator, bird or count. An offer that no longer fits is refused as usual.
- An offered time that passes keeps up with the present minute, by her clock or the server's, whichever is later. A typed or booked time doesn't.
