# Reviews

Since these were written, the first review's bugs 1, 2 and 4 and the second's bugs 1 and 2 have been fixed. So have "The hot water ran out", "Less noise would be nice" and "Noise was not a problem". The other bugs are open.

## 2027-01-09, at 928e677

I read the rules and the views, gave the reader about 100 odd sentences, and used the page in Chromium at desktop and phone sizes. I tried editing a review (from two tabs, after Undo, and with another tab deleting it), pasting twice, double clicks and double taps, the years 0000 and 9999, full and cut-short storage, editing and restoring the phrase list, and 1,000 reviews. I found no bug in editing or saving, no panic, and nothing that took minutes.

### Bugs

To see each, start with the default settings, add a hotel under "My hotels", and paste three reviews by different guests that all have the given text. "Try to fool the reader" is a quicker way to see one vote.

1. **"Never quiet" counts as praise straight after some emoji.**
   - Input: `☹️Never quiet.` The emoji is U+2639 U+FE0F, with no space after it.
   - Right: 3 against, as for `Never quiet.` SPEC.md says that it can't count as praise, and so do README.md and the page.
   - Seen: "100% in favor: 3 for, 0 against", and the hotel joins the shortlist. `⚠️Not quiet.`, `‼️Not clean.` and `Hated it ☹️never quiet.` are praise too, and `⚠️Noisy room.` casts no vote. `⚠️ Not quiet.` and `👎🏻Not quiet.` are read rightly.
2. **A sentence doesn't end at its stop unless a plain space follows, which can reverse a vote either way.**
   - Input: `The room was not big. It was very quiet.`, with a no-break space (U+00A0) after the first stop. Text that's copied from a web page can have those, and they can't be seen.
   - Right: 3 for, as with a plain space. README.md says that a negative doesn't reach past its sentence, which ends "at a stop that no small letter follows".
   - Seen: "0% in favor: 0 for, 3 against", under "Guests complained". `The room was not big.It was very quiet.` and `No complaints!😊 Very quiet room.` are complaints too.
   - The other way: `It was never quiet. Why did we book? Peaceful garden.`, with U+00A0 after the first stop, should go both ways. It gets "100% in favor", and the hotel joins the shortlist.
3. **"Quiet it was not" counts as praise if "just" comes next, even across an ellipsis or an emoji.**
   - Input: `Quiet it was not… just awful.`
   - Right: no vote in favor. By README.md, a negative that ends the clause makes praise a complaint, and one later in the clause stops it.
   - Seen: "100% in favor: 3 for, 0 against", and the hotel joins the shortlist. `Quiet it wasn't...just awful.` and `Clean it wasn't 😡 just awful.` are praise too. `Quiet it was not… awful.` isn't.
4. **An "n't" with its apostrophe one letter early isn't a negative.**
   - Input: `It was'nt quiet.`
   - Right: 3 against. SPEC.md rules out praise for such a phrase, and README.md takes "n't" words with a missing or wrong apostrophe as negatives, though it doesn't name this common slip.
   - Seen: "100% in favor: 3 for, 0 against", and the hotel joins the shortlist. `The room is'nt clean.` and `The wifi did'nt work.` are praise too.

### For the owner to decide

I saw each of these. They follow from a rule or a limit in README.md, or could fairly be wanted, but they can hurt a user.

Votes that a person would call wrong:

- **Common praise counts against a hotel:** "Noise was not a problem", "Noise was never an issue", "The room was free of noise", "Couldn't have been quieter", and "Cons: none" with "Pros: very quiet" on the next line. README.md's limits don't name the first three.
- **Complaints count in favor:** "Without earplugs, sleep is impossible", "Quiet, not at night", "I don't think, honestly, it was quiet", "So much for peace and quiet", "Not even Prof. Lee found it quiet" and "It was noisy, but the breakfast room was peaceful".
- **A doubt or a question mark hides "never quiet",** so the rest of the review votes in favor. "As we feared it was never quiet. Peaceful garden." does, and so does "It was never quiet, can you believe it? Peaceful garden."
- **Complaints are lost.** A review with no capitals is one sentence, so one question mark silences it all, as in "the bar was loud. would i go back? no." "We couldn't hear the TV for the noise" casts no vote either.
- **"Try to fool the reader" cuts a paste at 1,000 characters without saying so,** though a review may have 4,000. One of 1,095 that began with praise and ended "At night it was never quiet." showed "Noise: Praise".

Work that can be lost or miscounted:

- **Undo goes away after about 10 seconds,** though README.md says that it's offered until another tab makes a change. A review's "Delete" is beside "Edit" and doesn't ask. The next review then slides under the finger, so a second tap 0.6 seconds later deletes that too, and Undo only covers the second. A quick double tap is safe.
- **Two guests with one name and date in the same paste become one.** "Anonymous" with "The bar was loud." and then "Anonymous" with "Very quiet." leaves only the praise. The message says "1 review added, 1 replaced".
- **A date such as "2026-11-3" merges its review into the one above,** with no warning. Three reviews, two of them complaints, became one vote. A line of text that begins with a date makes a new guest, and "2026-11-04: Maria" is a guest named ": Maria".
- **Pasting the same batch again after editing one review's date adds that review a second time,** so its guest votes twice. Harbor View went from 3 for to 4 for. The ticket asks that later pastes go by the new details.
- **Saving a hotel's form erases what another tab changed.** A new price in one tab removed the renovation that another had just added, and the hotel left the shortlist.

## 2027-01-09, at 0c03ef3

A second review of the same code, so the bugs above are still open. I used the release build in Chromium, and looked where the first review didn't. I read how each of the town's 109 reviews is marked, and gave the reader about 150 more sentences, many of them hopes, fears, questions and wrapped lines. I tried rewording, moving and pasting phrases (in two tabs, and 1,000 at once), the ends of each setting, sorting Compare, links, Back and Forward, odd renovation dates and prices, five time zones and languages, broken Unicode, 20 hotels and long names on a phone, and sentences of 4,000 characters. I found no bug in the tallies, the renovation discount, Compare or Back, no panic, and nothing slow.

### Bugs

To see each but the fourth, start with the default settings, add a hotel under "My hotels", tick just the topic concerned, and paste three reviews by different guests that all have the given text. ⏎ stands for one line break.

1. **A line break near a question mark turns "never quiet", or the question itself, into praise.** Text that's copied from an email or a PDF often has its lines wrapped.
   - Input: `Would I go back? no, it was never⏎quiet.`
   - Right: no vote in favor. SPEC.md says that "never quiet" can't count as praise, and README.md that a sentence runs on at a new line. With a space for the break it casts no vote, and with a capital "No" it's a complaint.
   - Seen: "100% in favor: 3 for, 0 against", and the hotel joins the shortlist.
   - The same for `How could anyone call this place quiet⏎with a bar downstairs?` and `Was it quiet⏎at night? No.`, though README.md says that questions don't count. An abbreviation does it with no line break: `Was it quiet at 3 a.m. Sunday? No.`
2. **"Could've", "would've" and "should've" make a wish into praise.**
   - Input: `It could've been quieter.`
   - Right: no vote, as for `It could have been quieter.` README.md says that hopes don't count, and any owner would call this guest unhappy.
   - Seen: "100% in favor: 3 for, 0 against", and the hotel joins the shortlist. `It should've been quiet.`, `I would've liked a quieter room.`, `I'd have liked a quieter room.` and `The room could've been clean.` are praise too.
3. **A fear or a question counts as a complaint if it has "no" before a topic's name.**
   - Input: `We were worried there would be no breakfast. Breakfast was delicious.`
   - Right: 3 for. README.md says "Hopes, fears and questions don't count", and `We feared the Wi-Fi would be slow.` rightly doesn't.
   - Seen: "0% in favor: 0 for, 0 against, 3 both ways", under "Guests complained". `Is there no Wi-Fi?` gets "0 for, 3 against", and `We feared there would be no Wi-Fi.` is a complaint too.
4. **Pressing Undo while a phrase is half typed undoes nothing, and can lose your own phrase list for good.**
   - Input: under "Phrase list", add "pin drop", "hushed" and "restful" as praise for noise. Press "Restore the original list" and agree. Type "calm" in the same box, without Enter, and click the Undo beside "The original list is back."
   - Right: the three phrases come back. That's the Undo that was pressed, and README.md says that restoring can be undone.
   - Seen: "Added “calm”", and the list stays the original. A second Undo only removes "calm", and no other is offered. The Undo for a removed phrase is lost in the same way.
5. **Only the first of two feared things is ignored.**
   - Input: `We feared noise and thin walls. It was very quiet.`
   - Right: 3 for, since fears don't count. A list of hopes, as in `We hoped for a calm, clean room.`, rightly casts no vote.
   - Seen: "0% in favor: 0 for, 0 against, 3 both ways", under "Guests complained". `We expected a noisy, dirty room. It was spotless.` and `We were worried about noise and dust.` put a hotel there for cleanliness.

### For the owner to decide

I saw each of these. They follow from a rule or a limit in README.md, or could fairly be wanted, but they can hurt a user.

Votes that a person would call wrong:

- **The one thing that a guest disliked gets the praise.** "Everything was perfect apart from the Wi-Fi" and "Everything was great other than the shower" vote in favor, and three of them shortlist a hotel. "Great location with a lumpy bed" goes both ways on beds, and "Breakfast: 1/5" with "Location: great" on the next line praises breakfast.
- **Common complaints count in favor:** "The hot water ran out", "The Wi-Fi refused to work", "Less noise would be nice" and "Clean: 1/10".
- **The doubts are a short list that can't be edited.** "They promise quiet rooms", "We were told it was quiet" and "Hopefully it is quiet next time" are praise, and "I was afraid it might be noisy" is a complaint.
- **Praise counts against a hotel:** "The room was dust-free", "Trouble-free Wi-Fi", "No-frills quiet hotel", and "no noise" with a line break between its words.

The phrase list:

- **Listing "never quiet" as a complaint under "Any topic" makes it stop counting.** "It was never quiet. Peaceful garden." then votes in favor, where it went both ways before. Listing it to be skipped does the same.
- **A new phrase can take another's place without naming it.** Skipping "goods" removes "good", and adding "works" (for road works) as a noise complaint makes "The Wi-Fi works" one. The message is only "Moved “goods” here". Adding "didn't sleep" says "Added" and drops "couldn't sleep", so removing it again leaves neither.

Work that can be lost or miscounted:

- **Escape closes the paste form without asking, and its text is gone,** though a click outside is ignored to protect that text.
- **Pasting a review again with its lines wrapped differently drops its corrections.** The message says "1 replaced" and doesn't mention them, and a hotel that I had corrected off the shortlist came back.
- **A renovation may end in the future,** which discounts every review so far, with no warning. Harbor View became unknown.
- **An invisible direction mark (U+202A) before a date merges that review into the one above.** Two reviews became "1 review added".

What's shown:

- **Votes of one date and side are one dot on the timeline,** so 4 for and 1 against looked like a tie.
- **The released site says "There's nothing at this address" at /index.html.** It works at /.
