# Notes

## Open questions
None.

## Rules that always hold
Who may see and do what:
- A visitor can only join, sign in or reset a password.
- A neighbor sees the prices, and their own requests, bookings, clutches and bills. They never see anyone else's, nor anyone's address, nor a failure that caught none of their eggs.
- A neighbor can ask for a place, change or withdraw their own request, and accept their own bill.
- A changed request keeps its owner, its prices and the day it was asked. A declined or put-back request can't be changed.
- A clutch that's been put back can't be withdrawn, and its owner sees that the keeper is correcting it. A keeper can't remove someone else's request until it's declined.
- A keeper sees everything. Only a keeper makes, changes or cancels a booking, or changes incubators, prices, clutches, failures, payments and other people's accounts.

Eggs:
- Every egg is counted once, as developing, infertile, lost or hatched.
- New eggs are never set in an incubator that's put away.
- A clutch keeps its owner, its number of eggs and its prices.
- Only a hatch finds chicks, and a check never changes what another check found.
- Each egg that has stopped developing was found by one of its clutch's checks, and has that check's time.
- A clutch's checks are in order, and its stays in incubators join up from the setting on. A saved setting, check or move keeps its time.
- While an egg is developing, the keeper can record a candling or a hatch after the last check, whatever became of the other eggs.
- Until its bill is accepted, the keeper can correct any check of a clutch, whatever its other checks found.

Bookings:
- A place that's been promised is never given away by another booking, by changing a request or by setting new eggs, even when two are saved at once.
- A neighbor's change to their request never makes its booking hold more places, or hold them for longer. Whether it's refused never depends on anyone else's bookings or eggs.
- Live eggs come first. A move, setting a put-back clutch again, an undo, a correction and editing an incubator are never refused because of a booking.
- A booking never changes a bill, a price or a count of eggs.
- A declined or put-back request has no booking.

Open forms:
- Nothing that someone else does changes the incubator or time in a form that the keeper has open. A request's wished day isn't such a time.
- No request is booked or set while it has a bird or count that the keeper hasn't been shown.

Money:
- A bill is a fee for each egg that was set, plus a fee for each chick, less the waived eggs' fees.
- An egg's fee is waived if it was still developing in an incubator when that failed, and was then lost. No other fee is waived, and none is waived twice.
- A failure only goes when the keeper removes that very one, and its waivers last until then.
- An infertile egg never earns a waiver, even if it's found after a failure.
- Only its owner accepts a bill, only once no egg is developing, and only as they saw it. Nobody can accept it for them, so until they do it stays open.
- An accepted bill's copy of the failures waives just the eggs that the bill took off.
- An accepted bill never changes, and nor does its clutch. A failure that's recorded afterward doesn't lower it.
- Only an accepted bill is marked as paid.

## Other rules
- An egg counts as developing until a check finds otherwise.
- Waivers go by when things happened, and not by when they were typed in. A setting, a check, a move or a failure can be given an earlier time, but not one in the future or over a year ago. A time up to a minute ahead counts as now.
- A setting, a move or a failure is timed to the minute, as the screens show it. A tie goes to the owner: an egg that's set, moved or found lost in the minute of a failure was in it.
- A clutch's checks are recorded in order, and so are its moves.
- A request keeps the prices that its owner saw when they asked. Eggs that come with no request get the prices of the day they're entered.
- Prices are in US dollars, from $0 to $100, and start at $0.50 an egg and $2.00 a chick. No money moves through the app.
- A clutch has 1 to 100 eggs, of one kind of bird. Its due date is the day it was set, on the reader's calendar, plus that bird's usual days.
- A hatch may take several days, with a record for each.
- A correction keeps its check's time, and waivers follow from that. Until the bill is accepted, the keeper can also undo the latest check or move. None of those is refused for lack of room.
- A check or a correction that the keeper has begun stays on her device until she saves or cancels it, even through a sign-out. If the clutch changes while it's open, her next save is stopped once.
- The tray says "This finishes the clutch" only if an egg is developing, and saving would leave none.
- An embryo that died early can look infertile, so when the keeper records a check after a failure that caught the clutch, or corrects one that came at or after it, the page tells her to mark a doubtful egg as lost.
- A clutch with no checks or moves can be put back among the requests, to mend a wrong count, incubator or time. The form for setting it again starts with the ones that it had. It's still treated as put back if it's set again with more eggs, so it can take a promised place, and she's then warned.
- A setting, and a move made now, need an incubator that's in use and has room. Only developing eggs take room, and it's counted when the entry is typed in, even for a setting that's given an earlier time.
- The exception is a put-back clutch that's set again in the incubator that it was in, for a time before the present minute. That incubator needs room, but may be put away, and the form then marks it as not in use.
- A form's incubator stays in its list if it's put away meanwhile, marked as not in use, and a save that it can't take is refused with the reason. If a request is booked into one that's already put away, Book and Set start with none chosen.
- A move that's given a time before the present minute is a record of what happened, so its incubator may be full or put away.
- Until its bill is accepted, a finished clutch can be given a move for any time up to the check that finished it, which is the last one that found an egg infertile, lost or hatched.
- An incubator that has more developing eggs than it holds gets a warning, on the keeper's home screen and on its card, which says how many too many.
- A failure is one moment. Its form says to record another for eggs that went in while the incubator was still broken.
- An owner is told of a failure, with the keeper's note, if they had eggs developing in it. That includes one that's recorded after they accepted the bill, unless it repeats the incubator, time and note of one that the bill already has.
- If such late failures would have waived fees that the bill charged, the bill's card says how many, what they come to, and that the owner can settle that with the keeper. Each egg counts once. It says so even once the bill is paid, but not if the eggs were free.
- The keeper is shown which accepted bills a failure came too late for, so that she can settle up in person.
- A failure that was recorded by mistake can be removed. That takes its waivers off the bills that haven't been accepted. If it came after a bill was accepted, its owner is no longer told of it.
- A neighbor can't ask while they have five requests, though a clutch that's put back, or a booking that the keeper makes for them, can take them over that. Booked and missed requests count among the five. A declined one stays, with the reason, until they dismiss it or the keeper removes it from her home screen.
- Someone who was invited can't be deleted while they have a request or a clutch.
- No two incubators have the same name.
- Two accounts may have the same name. While they do, ignoring case and spaces at its ends, the keeper sees the email address beside it. That counts keepers, invitees and disabled accounts too. Names that only look alike get no address. The list of people, and the one that she picks an owner from, always have addresses.

Changing a request:
- Until its eggs are set, its owner or a keeper can change a request's name, bird, count, wished day and note, within the same limits as when asking. The wished day and the note can be cleared.
- The form shows the request's own prices, and works out its estimate from them.
- It keeps its place in the keeper's list, and can be changed by someone who has five requests.
- Both sides see "changed" and the day of the latest change beside "asked". A save with nothing different isn't a change, and nor is booking or declining.
- A refused change says why, and leaves the request as it was. If someone else has changed it since the form was opened, the save is stopped once, and the form shows how it now reads. Fields that weren't touched follow that change.
- A booked request stays booked, for the same incubator and time, and its booking follows its count and bird. So fewer eggs or a quicker bird give places back.
- While it's booked, only a keeper can give it more eggs or a bird that takes longer, so its owner is told to ask her. She's refused if, at any time ahead, that would leave the incubator over by more than it already was then. A missed booking holds nothing, so it limits nothing.
- If a request's bird or count changes while the keeper is booking or setting it, her save is stopped once and she's told what it now is, even if her screen hadn't heard. What she entered stays, and a count that she hasn't typed follows the change. A new name, wish or note doesn't stop her.
- The keeper changes a booked request from its menu in "Next to do". Once it's been changed, that row also has its days, its wish and its note.

Booking a place:
- A neighbor who asks may name the day they'd like. It can be any day, and is only a wish.
- The keeper books a request into an incubator that's in use, for a time from the present minute to 90 days ahead. A booking is timed to the minute, and is for all of its request's eggs.
- She can also book for a neighbor who hasn't asked. That gives them a request at the prices of the day she books, and a refused booking gives them none.
- She can change a booking's incubator and time, which is judged as a new booking is, or cancel it, which leaves its request waiting. A refused change leaves it as it was. If another keeper has just booked, changed or canceled it, her form says how it now stands, and her save is stopped once.
- Setting, declining or withdrawing a request ends its booking.
- A booking lapses one day after its time, and then holds nothing. Its request waits again, and both sides see it as missed until it's booked again, set, declined or withdrawn.
- Booked arrivals are in "Next to do", and not in "Waiting for a place", which marks the put-back requests. Setting one starts with its incubator and count.
- The owner sees when to bring the eggs, and when they'd be due.

Room ahead, where a day is 24 hours, and a place is free again in the minute that its use ends:
- A clutch's developing eggs are expected to stay where they are until their bird's days plus 2 after setting. Each time that end comes with eggs still developing, it moves a day later. Eggs that are put back take no room.
- A booking holds its eggs' places from its time, for its bird's days plus 3.
- An incubator is over whenever those two together come to more than it holds.
- A booking is refused if its incubator would be over at any time in its hold.
- A setting of new eggs is refused if, at any time ahead, it would leave the incubator over by more than it already was at that same time. A request's own booking never counts against it, and is part of what the incubator already was.
- Both refusals give the first time that's at fault, on the reader's clock, and how many the incubator would then be over in all.
- If a booking's incubator is over during what's left of its hold, or is put away, the keeper is warned on her home screen and on its card. The warning names the booking and the most that it's over. It stays booked.
- The booking form gives the earliest time that fits in each incubator that's in use, or says that there's none within 90 days. That list stays up to date.
- The form starts with the booking's present time, which stays until she types another, even if she chooses another incubator.
- With no booking, or a missed one, it offers the chosen incubator's earliest time. Until she types one, that's offered afresh when she herself changes the incubator, bird or count. Otherwise it stays, and is refused as usual if it no longer fits.
- An offered time that passes keeps up with the present minute, by her clock or the server's, whichever is later. A typed or booked time doesn't.
- An incubator's card gives the fewest places that are free in each of the next six weeks, and lists every clutch and booking in it, with its owner and its times.
