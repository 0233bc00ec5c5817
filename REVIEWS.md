# Reviews

## 2027-01-08, of e36e970

**What I tried.** I read the server and the screens, and ran scenes, and the built server with Chromium.
- Changing a request: at each limit, with odd text and counts, in far time zones, and as another neighbor and a visitor. Also from a tab that was offline, hidden, slow, reloaded or reached by Back.
- Someone else's change while the Change, Book and Set forms were open, double clicks, and random steps on both sides' screens.
- 16 changes at once, of which one was saved, and the same call again after the server was killed.
- Failures that were added and removed after a bill was accepted, and joining with an invited address.
- 1,000 clutches of 100 eggs, 100 failures and 500 bookings. The keeper's lists of those each took under 0.1 s.

I found two bugs, both in the keeper's forms. I found no fault in the sums, or in who can see or change what.

### Bugs
Both start on March 1 at 9:00, with Shed (24 places) as the first incubator and Porch (6) as the second.

**1. An owner's change wipes what the keeper has entered in the Book form, and the wrong place is then booked.**
- **Input.** Ann asks for 4 chicken eggs. The keeper opens Book, chooses Porch and enters March 20 at 10:00. Ann changes her count to 5. The keeper presses "Save the booking", is stopped with "This request has just been changed to Chicken · 5 eggs. Check it, and try again.", and presses it again.
- **Right answer.** Porch, on March 20 at 10:00. She entered those and the eggs fit, and NOTES.md says only that her save is stopped once. The Set form keeps her entries through the same change.
- **What it did.** When Ann's change arrived, the form went back to Shed and the present minute. The second press booked Shed for March 1 at 9:00, so nothing is held for March 20, and the booking is missed a day later. A general notice quotes the time that she'd typed, but nothing mentions the incubator. If she had only chosen Porch, there's no such notice at all.
- **Also.** A change of bird does the same. If she's moving an existing booking, the form goes back to the old incubator and time, and the second press goes home as if the move were saved, with the booking where it was.

**2. The Set form changes its incubator without a word if the booking ends while it's open.**
- **Input.** Ann's 4 eggs are booked into Porch for March 1 at 9:01, and she brings them a day late. On March 2 at 8:59 the keeper opens the arrival from "Next to do", and the form says Porch. She spends three minutes numbering the eggs, as it tells her to, and presses "Set the eggs".
- **Right answer.** The eggs are set in Porch, which the form showed her, or else she's stopped and told. Waivers go by the incubator, so it mustn't change unnoticed.
- **What it did.** When the booking lapsed at 9:01, the field turned to Shed, with no message. The first press set the eggs in Shed. Porch then failed and all 4 were found lost, and Ann's bill was $2.00 in place of $0.00.
- **Also.** The same happens if the booking is canceled, as by another keeper, while the form is open.

### Known gaps, for the owner to decide
README.md or NOTES.md names each of these. I tried them, and each could hurt someone.
1. **An owner can't take back a slip in a booked request.** Ann is booked for 12, and saves 1 by mistake. Her form doesn't say that it's booked, or that fewer eggs give places up. Going straight back to 12 is refused, though there's room, and she has to ask the keeper. This belongs with the open question in NOTES.md.
2. **A keeper whose screen is behind isn't stopped when she sets a changed request.** Her form says 12 chicken eggs while her connection is down, and Ann changes it to 8 duck eggs. She presses "Set the eggs", and once she's back online that makes a clutch of 12 duck eggs, due in 28 days.
3. **A clutch's bird can't be mended,** whether it went wrong that way or by a slip. A put-back request can't be changed, and the Set form has no field for the bird. She can only decline it and enter the eggs afresh, at that day's prices.
4. **Eggs that are put back take no room, though they're still in the incubator.** With 20 put back from Shed, 10 others can be set there. Setting the 20 again is then refused: "Shed only has room for 14 more."
5. **A put-back clutch can grow into promised places.** With 12 booked in Shed, 1 egg that's put back can be set again as 24. She's warned only afterward. The ticket chose this.
6. **A bill whose owner never signs in can't be marked as paid,** even if they've paid in cash, since only they can accept it. That happens to anyone whom the keeper invites just to enter their eggs.
7. **Eggs that are set while an incubator is still broken are charged for** unless she records a second failure. The failure's form says so, but the Set form doesn't.
8. **A name that only looks like another gets no address beside it.** Bo calls himself "аnn", with a Cyrillic "а", and his request then looks like Ann's in the keeper's list.
