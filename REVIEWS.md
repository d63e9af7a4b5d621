# Reviews

## 2027-01-09, at 928e677

I read the rules and the views, gave the reader about 100 odd sentences, and used the page in Chromium at desktop and phone sizes. I tried editing a review (from two tabs, after Undo, and with another tab deleting it), pasting twice, double clicks and double taps, the years 0000 and 9999, full and cut-short storage, editing and restoring the phrase list, and 1,000 reviews. I found no bug in editing or saving, no panic, and nothing that took minutes.

### Bugs

To see each, start with the default settings, add a hotel under "My hotels", and paste three reviews by different guests that all have the given text. "Try to fool the reader" is a quicker way to see one vote.

1. **"Never quiet" counts as praise straight after some emoji.**
   - Input: `☹️Never quiet.` The emoji is U+2639 U+FE0F, with no space after it.
   - Right: 3 against, as for `Never quiet.` SPEC.md says that it can't count as praise, and so do README.md and the page.
   - Seen: "100% in favor: 3 for, 0 against", and the hotel joins the shortlist. `⚠️Not quiet.`, `‼️Not clean.` and `Hated it ☹️never quiet.` are praise too, and `⚠️Noisy room.` casts no vote. `⚠️ Not quiet.` and `👎🏻Not quiet.` are read rightly.
2. **A sentence doesn't end at its stop unless a plain space follows, which can reverse a vote either way.**
   - Input: `The room was not big. It was very quiet.`, with a no-break space (U+00A0) after the first stop. Text that's copied from a web page can have those, and they can't be seen.
   - Right: 3 for, as with a plain space. README.md says that a negative doesn't reach past its sentence, which ends "at a stop that no small letter follows".
   - Seen: "0% in favor: 0 for, 3 against", under "Guests complained". `The room was not big.It was very quiet.` and `No complaints!😊 Very quiet room.` are complaints too.
   - The other way: `It was never quiet. Why did we book? Peaceful garden.`, with U+00A0 after the first stop, should go both ways. It gets "100% in favor", and the hotel joins the shortlist.
3. **"Quiet it was not" counts as praise if "just" comes next, even across an ellipsis or an emoji.**
   - Input: `Quiet it was not… just awful.`
   - Right: no vote in favor. By README.md, a negative that ends the clause makes praise a complaint, and one later in the clause stops it.
   - Seen: "100% in favor: 3 for, 0 against", and the hotel joins the shortlist. `Quiet it wasn't...just awful.` and `Clean it wasn't 😡 just awful.` are praise too. `Quiet it was not… awful.` isn't.
4. **An "n't" with its apostrophe one letter early isn't a negative.**
   - Input: `It was'nt quiet.`
   - Right: 3 against. SPEC.md rules out praise for such a phrase, and README.md takes "n't" words with a missing or wrong apostrophe as negatives, though it doesn't name this common slip.
   - Seen: "100% in favor: 3 for, 0 against", and the hotel joins the shortlist. `The room is'nt clean.` and `The wifi did'nt work.` are praise too.

### For the owner to decide

I saw each of these. They follow from a rule or a limit in README.md, or could fairly be wanted, but they can hurt a user.

Votes that a person would call wrong:

- **Common praise counts against a hotel:** "Noise was not a problem", "Noise was never an issue", "The room was free of noise", "Couldn't have been quieter", and "Cons: none" with "Pros: very quiet" on the next line. README.md's limits don't name the first three.
- **Complaints count in favor:** "Without earplugs, sleep is impossible", "Quiet, not at night", "I don't think, honestly, it was quiet", "So much for peace and quiet", "Not even Prof. Lee found it quiet" and "It was noisy, but the breakfast room was peaceful".
- **A doubt or a question mark hides "never quiet",** so the rest of the review votes in favor. "As we feared it was never quiet. Peaceful garden." does, and so does "It was never quiet, can you believe it? Peaceful garden."
- **Complaints are lost.** A review with no capitals is one sentence, so one question mark silences it all, as in "the bar was loud. would i go back? no." "We couldn't hear the TV for the noise" casts no vote either.
- **"Try to fool the reader" cuts a paste at 1,000 characters without saying so,** though a review may have 4,000. One of 1,095 that began with praise and ended "At night it was never quiet." showed "Noise: Praise".

Work that can be lost or miscounted:

- **Undo goes away after about 10 seconds,** though README.md says that it's offered until another tab makes a change. A review's "Delete" is beside "Edit" and doesn't ask. The next review then slides under the finger, so a second tap 0.6 seconds later deletes that too, and Undo only covers the second. A quick double tap is safe.
- **Two guests with one name and date in the same paste become one.** "Anonymous" with "The bar was loud." and then "Anonymous" with "Very quiet." leaves only the praise. The message says "1 review added, 1 replaced".
- **A date such as "2026-11-3" merges its review into the one above,** with no warning. Three reviews, two of them complaints, became one vote. A line of text that begins with a date makes a new guest, and "2026-11-04: Maria" is a guest named ": Maria".
- **Pasting the same batch again after editing one review's date adds that review a second time,** so its guest votes twice. Harbor View went from 3 for to 4 for. The ticket asks that later pastes go by the new details.
- **Saving a hotel's form erases what another tab changed.** A new price in one tab removed the renovation that another had just added, and the hotel left the shortlist.
