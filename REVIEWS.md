# Reviews

Bugs 1 to 4 and gaps 2 and 11 have since been fixed. The owner has chosen to leave the other gaps as they are.

## 2027-01-08, of e36e970

**What I tried.** I read the server and the screens, and ran scenes, and the built server with Chromium.
- Changing a request: at each limit, with odd text and counts, in far time zones, and as another neighbor and a visitor. Also from a tab that was offline, hidden, slow, reloaded or reached by Back.
- Someone else's change while the Change, Book and Set forms were open, double clicks, and random steps on both sides' screens.
- 16 changes at once, of which one was saved, and the same call again after the server was killed.
- Failures that were added and removed after a bill was accepted, and joining with an invited address.
- 1,000 clutches of 100 eggs, 100 failures and 500 bookings. The keeper's lists of those each took under 0.1 s.

I found two bugs, both in the keeper's forms. I found no fault in the sums, or in who can see or change what.

### Bugs
Both start on March 1 at 9:00, with Shed (24 places) as the first incubator and Porch (6) as the second.

**1. An owner's change wipes what the keeper has entered in the Book form, and the wrong place is then booked.**
- **Input.** Ann asks for 4 chicken eggs. The keeper opens Book, chooses Porch and enters March 20 at 10:00. Ann changes her count to 5. The keeper presses "Save the booking", is stopped with "This request has just been changed to Chicken · 5 eggs. Check it, and try again.", and presses it again.
- **Right answer.** Porch, on March 20 at 10:00. She entered those and the eggs fit, and NOTES.md says only that her save is stopped once. The Set form keeps her entries through the same change.
- **What it did.** When Ann's change arrived, the form went back to Shed and the present minute. The second press booked Shed for March 1 at 9:00, so nothing is held for March 20, and the booking is missed a day later. A general notice quotes the time that she'd typed, but nothing mentions the incubator. If she had only chosen Porch, there's no such notice at all.
- **Also.** A change of bird does the same. If she's moving an existing booking, the form goes back to the old incubator and time, and the second press goes home as if the move were saved, with the booking where it was.

**2. The Set form changes its incubator without a word if the booking ends while it's open.**
- **Input.** Ann's 4 eggs are booked into Porch for March 1 at 9:01, and she brings them a day late. On March 2 at 8:59 the keeper opens the arrival from "Next to do", and the form says Porch. She spends three minutes numbering the eggs, as it tells her to, and presses "Set the eggs".
- **Right answer.** The eggs are set in Porch, which the form showed her, or else she's stopped and told. Waivers go by the incubator, so it mustn't change unnoticed.
- **What it did.** When the booking lapsed at 9:01, the field turned to Shed, with no message. The first press set the eggs in Shed. Porch then failed and all 4 were found lost, and Ann's bill was $2.00 in place of $0.00.
- **Also.** The same happens if the booking is canceled, as by another keeper, while the form is open.

### Known gaps, for the owner to decide
README.md or NOTES.md names each of these. I tried them, and each could hurt someone.
1. **An owner can't take back a slip in a booked request.** Ann is booked for 12, and saves 1 by mistake. Her form doesn't say that it's booked, or that fewer eggs give places up. Going straight back to 12 is refused, though there's room, and she has to ask the keeper. This belongs with the open question in NOTES.md.
2. **A keeper whose screen is behind isn't stopped when she sets a changed request.** Her form says 12 chicken eggs while her connection is down, and Ann changes it to 8 duck eggs. She presses "Set the eggs", and once she's back online that makes a clutch of 12 duck eggs, due in 28 days.
3. **A clutch's bird can't be mended,** whether it went wrong that way or by a slip. A put-back request can't be changed, and the Set form has no field for the bird. She can only decline it and enter the eggs afresh, at that day's prices.
4. **Eggs that are put back take no room, though they're still in the incubator.** With 20 put back from Shed, 10 others can be set there. Setting the 20 again is then refused: "Shed only has room for 14 more."
5. **A put-back clutch can grow into promised places.** With 12 booked in Shed, 1 egg that's put back can be set again as 24. She's warned only afterward. The ticket chose this.
6. **A bill whose owner never signs in can't be marked as paid,** even if they've paid in cash, since only they can accept it. That happens to anyone whom the keeper invites just to enter their eggs.
7. **Eggs that are set while an incubator is still broken are charged for** unless she records a second failure. The failure's form says so, but the Set form doesn't.
8. **A name that only looks like another gets no address beside it.** Bo calls himself "аnn", with a Cyrillic "а", and his request then looks like Ann's in the keeper's list.

## 2027-01-08, of 13e5b5a

**What I tried.** The review above was mostly of changing a request, so I looked at the rest, in scenes and on the built server. The code hasn't changed since, and my numbers go on from its.
- An unsaved tray through a sign-out, another account on the same device, an ended session, a second tab, a lost reply, an outage, and other checks that were saved, corrected or undone meanwhile.
- A bill that changes while its Accept dialog is open, and 60 races of accepting against a correction and an undo. Just one of the three was saved each time.
- Forms that were canceled, left, reloaded or open through a restart. Prices typed in English and German, the hour when the clocks go back, the tables' sums and sorting, and the longest names on a phone.
- Expired invitations, a keeper who's demoted or disabled with a screen open, two keepers who demote each other at once, and a second ADMIN_EMAIL.
- Correcting a check after a kill, and a clutch with 300 checks. With its journal cut short, damaged or missing, the server refused to start.

I found two more bugs, both in the Book form, and saw both in Chromium. I found no fault in the checks, the bills, the accounts or what's stored.

### Bugs
Both start on March 1 at 9:01, with Shed (24 places) as the first incubator and Porch (6) as the second.

**3. The Book form's date jumps by weeks when another neighbor changes their request, and the first press saves it.**
- **Input.** Bo's 20 chicken eggs are booked into Shed for March 2 at 9:01. Ann asks for 10. The keeper opens Book, which offers Shed on March 26 at 9:01. She agrees that with Ann, so she types nothing. Meanwhile Bo lowers his count to 14, or withdraws. She presses "Save the booking".
- **Right answer.** March 26 at 9:01, which still fits, or else she's stopped and told. NOTES.md says only that the form *starts* with the earliest time. Keeping up with the present minute is fair, but nobody chose a date 25 days sooner.
- **What it did.** The field turned to March 1 at 9:01, with no message, and the first press booked that. Ann was told to bring the eggs that minute. A day later the booking was missed, and nothing was held for March 26.
- **Also.** "Book a place", for a neighbor who hasn't asked, does the same. It goes the other way too: if the form offers March 1 and another keeper then books Bo's 20, the first press books Ann for March 26.

**4. The Book form changes its incubator without a word if the booking lapses while it's open.** This is like bug 2, but in another form.
- **Input.** Ann's 4 eggs are booked into Porch for March 1 at 9:01, and she doesn't come. On March 2 at 8:59 the keeper opens "Change the booking", which says Porch, and enters March 5 at 10:00. Three minutes later she presses "Save the booking".
- **Right answer.** Porch, on March 5 at 10:00, or else she's stopped and told. She only changed the time, and Porch is empty.
- **What it did.** The field turned to Shed at the lapse, with no message, and the first press booked Shed.

Bug 2 has one more trigger. If another keeper moves the booking from Porch to Shed while Set is open, the first press sets the eggs in Shed.

### Known gaps, for the owner to decide
All but the last follow from rules in NOTES.md. I tried each.

9. **An owner can make the keeper's slip permanent.** On day 7 she presses "Mark all the rest", which starts as Infertile, and saves. The bill is ready at once. If Ann accepts it first, the check can't be undone, and that clutch's live eggs can never be recorded as chicks.
10. **Mending a failure's note or time takes its waivers away in between.** She has to remove it and record it again. Ann's bill went from $9.00 to $10.00, she accepted it then, and it stayed at $10.00.
11. **Mending a count can lose a waiver, if the failed incubator has been put away.** Once the clutch is put back, the Set form doesn't offer Porch, though it keeps the old time. Set in Shed, 4 eggs that Porch's failure killed cost $2.00 in place of $0.00. She has to know to put Porch back in use first.
12. **A setting that's written up late needs room today.** Eggs that were in Shed 40 days ago are refused with "Shed is full." Entering them under another incubator would give them its failures in place of Shed's.
13. **A booking's owner isn't told that it can't be kept.** With Porch put away, Ann still sees "Booked. Bring them on…". Only the keeper is warned.
14. **One press of Withdraw ends a booking.** It's beside Change, nothing asks first, and the keeper isn't told. Ann loses her place and her prices.
15. **An invitation lasts a week, and a hatch takes about three.** Someone who waits for their bill can neither join nor get a reset link until the keeper invites them again. The page tells them so, and their clutch is then still theirs.
