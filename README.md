# Overheard

A hotel finder whose filters come from what guests wrote. It reads 109 made-up reviews of twelve made-up hotels, tells praise from complaint, and discounts what was written before a renovation. It does the same for hotels of your own, from reviews that you paste. It runs in the browser with no server, and saves your changes there.

- **Tick a topic,** such as "Quiet nights". The hotels fall into your shortlist, the unknown and the complained about, with quotes on both sides. Those on the shortlist keep their lights on.
- **Switch to "My hotels"** to add the ones that you're really choosing between, and paste in their reviews. If you slip, "Edit" fixes a review's date, guest or hotel.
- **Open a hotel** for all its quotes, what wasn't counted, a timeline of its votes, and its reviews in full.
- **Press "Misread?"** beside a sentence to see why it was read that way, and to correct it. The page says what that does to the shortlist. Try the sarcastic guest at The Lantern Inn.
- **Edit the phrase list,** and every review is read again. Try adding "pin drop" as praise for noise. "Restore the original list" asks first, keeps your corrections, and can be undone.
- **"What's enough?"** sets how much evidence you ask for, and **Compare** shows every hotel on every topic.

It's written in Stet, whose pages are experimental. It has only been tried in Chromium.

    stet run --watch    # serves it at http://127.0.0.1:8080 (needs Node 22.15 or later)
    stet prove          # proves the claims
    stet test           # runs the tests, a few of which need Chromium
    stet release        # writes the site to site/dist

## The rules that it keeps

The rules in these tables are proved for any reviews, phrase list, corrections and settings, for calls that return. The last column names files in site/src/rules.

### Reading a review

**These proofs start from the sentences, words and phrases that the reader finds. Finding them is only tested.** If it misses a negative or a sentence's end, the vote can be wrong though every rule here holds. "Quiet it was not… just awful" counts as praise that way, and [REVIEWS.md](REVIEWS.md) has more.

| Rule | Where |
|-|-|
| **"Never quiet" isn't praise for quiet.** Listed praise is never read as praise if a negative is inside it, or comes before it with no punctuation or joining word between. The commas in "never, ever quiet" and "not, I think, quiet" don't part the two. | reader, negation |
| **Praise that a negative stops never counts in a hotel's favor,** unless you correct it. "Negatives" below says when one does. | reader, stops, shapes |
| **Praise never counts in a question, in a sentence that's marked as running into or out of one, or with "would be" or "would have" later in its clause,** unless you correct it. Marking those sentences is only tested. | reader, stops, ballots |
| Listed praise is only read as a complaint if there's a negative in its clause, as in "never quiet" and "quiet it was not". The guest may have meant that negative for something else. | reader, negation |
| A listed complaint is only read as praise if a negative is right beside it, as in "no noise" or "never heard any noise". No punctuation or symbol comes between them, except a hyphen or the comma in "never, ever noisy". | reader, negation |
| **The rules above hold for the vote too.** A review only votes in favor, or both ways, if it has praise that passes them, or a sentence that you corrected to say so. | ballots (`denied_praise_wins_no_vote`) |
| **A review in which the reader finds denied praise votes against, or both ways,** unless you correct that sentence on that topic. It doesn't find any in a question, or after a doubt such as "feared". | ballots (`denied_praise_is_never_outvoted`) |
| **Once the reader has counted a complaint, only praise of a room can cancel it,** by the rule under "Contrasts" below. Stopped praise and wishes can't, though praise that's only lost to a question beside it can. A doubt, a question mark or a negative can keep a complaint from being counted at all. | reader |
| Praise that the reader counts in a sentence's main clause is never canceled. | reader |
| Plain words do count. A topic's listed praise or complaint reaches the vote if its sentence is uncorrected, has no negative, doubt, question mark, "but" or the like, and doesn't run into or out of a question. | reader, ballots |
| "Try to fool the reader" gives its text the votes that it would get as a real review with no corrections. Its box takes only 1,000 characters. | ballots |

The proofs about negatives check the reader against the three `rulebook` files, which define a negative, a clause's end and the like with word lists of their own. To change one of those, change both the reader and the rulebook, or `stet prove` fails. That shows that the two agree, and not that they know all of English.

### Votes and the shortlist

| Rule | Where |
|-|-|
| **A review casts at most one vote on each topic,** however many sentences it spends on it. No vote weighs more than one. | ballots, tallies |
| A review votes in favor just when one of its sentences counts as praise and none counts as a complaint. | ballots |
| A vote is discounted just when its review is dated before a renovation that affected its topic. | ballots, tallies |
| **Too few mentions are unknown.** A topic is unknown just when its votes weigh less than the number that you ask for. | tallies, evidence |
| A hotel is shortlisted just when every ticked topic has enough votes, and a large enough share in favor. It's complained about just when some ticked topic has enough votes and too small a share. Otherwise it's unknown. | tallies, shortlist |
| No topic is held against a hotel without a complaint to quote, or passed without praise to quote. Ticking another topic never adds a hotel to the shortlist. | evidence, shortlist |
| **Each side has all of its quotes, and only those.** A sentence that goes both ways is on both. | evidence |
| A sentence that counts for neither side on a topic is under "Not counted" just when one of that topic's phrases or names is found in it. | ballots, evidence |
| A report of moves names every hotel of the chosen set that changed its group, and no other. One that was added or deleted hasn't moved. | shortlist |

### Your corrections, phrases and hotels

| Rule | Where |
|-|-|
| A correction decides what its sentence says on its topic, and setting one changes no other. | corrections, ballots |
| **Loading loses no correction from before sentences were cut as they are now.** Each lands on at least one sentence, which then takes every side that those landing on it took, and no other. Finding the sentences that hold its words is only tested. | guestbooks (`recut`), recutting |
| An edit to the phrase list adds and removes just the phrases that it names, and a phrase that's added has no other entry. | phrases |
| Editing or restoring the phrase list loses no correction, and a correction leaves the list alone. | notebooks |
| **One guest casts at most one vote on each topic for one of your hotels on one date,** however often you paste the review. If you edit its hotel, date or guest, pasting the original again adds a second review. | guestbooks, collections (`a_guest_votes_once`) |
| A pasted review is skipped just when it's there with the same text, and replaced just when it's there with another. Otherwise it's added, if there are fewer than 1,000. It changes no other review. | guestbooks |
| **A correction of a pasted review stays with that review,** even through an edit or Undo, and never passes to another. | guestbooks, collections |
| A correction is removed when its review is deleted, or replaced by a text without its sentence. No other review's corrections are lost. | guestbooks |
| **Editing a review loses no review and no correction, and changes no text.** It changes just the hotel, date or guest that it names, in that review alone. It's refused just when the review can't be found, its new hotel is gone, or another review has those three. | guestbooks, collections |
| One of your hotels has its reviews from the newest, and those of one date in the order that they were first pasted. | guestbooks |
| You have at most 20 hotels, no two with the same name, and 1,000 reviews. A change that's refused changes nothing, so a refused paste adds no review. | collections |
| Undo puts back your corrections and phrases, or your hotels with their reviews and corrections, exactly as they were. If they've been changed since, it changes nothing. | notebooks, collections |
| Your corrections, phrases and hotels read back the same from the text that they're saved as. Corrections that have been moved to new sentences aren't moved again. | notebooks, collections |

Three more rules are proved for the whole page, in app.stet, though such proofs are experimental. Nothing is undone unless you pressed a message's button. The original list is only restored, and a hotel only deleted, after you've said yes. Nothing is saved but by eight named functions.

### What's only tested

- **Finding sentences, words and phrases.** That includes telling which marks are punctuation, reading "wasn't" as "not", joining pairs such as "far from" and "not just" into one word, and telling that two spellings are one phrase. Each of the rulebook's negatives is tried in whole sentences.
- **All of "How a review is typed", and spelling out "could've".** Every emoji and every kind of space is tried, questions are wrapped in every way, and emoji, spaces and line breaks are drawn into denied praise.
- **Where an old correction lands.** Drawn reviews and corrections are compared with sentences that were cut by hand.
- **The rest of understanding English.** That's giving an opinion such as "great" to a topic, telling which clause is conceded, letting praise give way, weighing doubt, finding that "never quiet" and "quiet it was not" are denied praise, and counting the praise and the complaints that a negative leaves alone.
- **Taking in your hotels.** That's reading the forms for a hotel and a review, telling which of a review's fields you changed, and telling that two spellings are one name. It's also cutting a paste into reviews, deciding whether to refuse it, putting each review into the right hotel in order, the counts that are reported, and giving each hotel its own reviews and corrections. Random pastes, edits, corrections, deletions and Undos are compared with a plain list.
- **The page.** That's all that it draws, such as a card's latest quotes and the words for a move, the order of the hotels, which phrases it refuses, and that it hands the rules the right values.
- **The browser's storage.** That's reloading, two tabs, storage that's full or damaged, the message about damage, saving your settings, and that saving and Undo work on the newest saved data.

The limits on your settings, and on a hotel's name and price, are checked at run time, as they're entered or loaded. Those on a guest's name and a review's length are checked as it's pasted, and the name again as it's edited.

The reader is only a phrase list and a little grammar. It misses sarcasm and any phrase that it doesn't have. It knows one sense of each word, so "the shower needs work" is praise, and "we came in spring" is a complaint about springs. In "the bed and the shower were great" it credits only the shower. That's what corrections are for.

## Negatives

No reader can always tell what a negative applies to, and this one would rather lose some praise than count false praise. Praise is a complaint if a negative comes before it in its clause ("never quiet") or ends its clause ("quiet it was not"). Otherwise, three rules can stop it, on every topic:

1. **A negative later in the same clause:** "the hot water never came". One that only adds something, as "with no view" or "without a view" does, doesn't stop it.
2. **A bare denial just after punctuation,** such as "it was not", "not really" or "never". It stops all the praise before it in the sentence.
3. **A negative earlier in the sentence,** across punctuation or an "and": "it was never once, day or night, quiet". It doesn't reach that far if a "but" or the like comes between, if it's right beside a complaint that it denies ("no noise, comfy bed"), or if the praise is in a statement of its own ("no view, the room is quiet").

Stopped praise counts for neither side, and its explanation says why. "Nobody", "unable", "everything but", "the least" and every "n't" word without its apostrophe are negatives, just as "never" is. So are "noone", "least" without its "the", and an "n't" word with another mark for its apostrophe. "At least" isn't one. A word after "non-" or "un-" isn't read at all.

The rules have limits:

- **Some true praise is lost,** such as "so quiet I didn't wake once". A statement is known by its small words and a short list of verbs, so "no view, the garden offers silence" is lost too.
- **A denial with no negative in it is missed,** such as "so much for peace and quiet".
- **A denied complaint is praise.** So "no noise" counts, and so do "I have never heard that much noise" and "no noise - not really".
- **A "though", a "however" or a statement shields praise from an earlier negative,** by rule 3. That keeps "no view; however, quiet" and "no view, the room is quiet". It also lets "never once, though we tried, quiet", "not exactly, however, quiet" and "I don't think, honestly, it was quiet" count as praise.
- **A later negative mostly doesn't reach back over an "and" or a comma,** unless it's a bare denial. That keeps "clean and not expensive". It also lets "hot water and towels were not provided", "quiet, not at night" and "quiet, though not at night" count as praise.
- **A complaint with a negative somewhere before it in its clause counts for neither side,** unless the negative is right beside it. So "the Wi-Fi never gave me trouble" is no complaint, but "we couldn't hear the TV for the noise" is lost, which raises a hotel's share.
- **A negative doesn't reach past its sentence.** That ends at a blank line, or at a stop that no small letter follows. Where the end is in doubt, the sentence runs on as it would after a comma: at a new line, an ellipsis or a known abbreviation, before a bare denial ("Quiet. Not really."), and in "Never. Ever. Quiet." The marks in "St. Mary's", "No. 5" and "4:40" end nothing. An unknown abbreviation still ends the sentence, so "not even Prof. Lee found it quiet" counts as praise.
- **Some negatives don't mean it.** "Quiet to say the least" reads as a complaint, and so does the praise in "sleep was impossible, comfy bed".

## How a review is typed

- **A word that touches an emoji** is read as if a space stood between them, so "☹️Never quiet" is a complaint.
- **An "n't" word with its apostrophe one letter early,** such as "was'nt", is read as the rightly spelled word is.
- **Every kind of space is read as a plain one,** even a no-break space or one with no width.
- **A ".", "!" or "?" with a capital or an emoji straight after it** is read as if a space came between. So "not big.It was quiet" is two sentences, and "booking.com" ends none. The stops inside "A.M." and "WASN.T" are left alone, since a space there would cut off a negative. A quote gains no space.
- **No emoji, kind of space or single line break parts "never" from "quiet".** After "never" and a stop, the sentence runs on if the next word has no capital, even past an emoji or on the next line. "Far from", "anything but" and "everything but" still deny praise with a line break inside them, unless the second line starts "From" or "But". Elsewhere a line break is read as a comma, with the limits under "Negatives".
- **Praise doesn't count if its sentence would run into or out of a part with a question mark.** That's wherever a sentence otherwise runs on, as at a line break or an abbreviation, so "Was it quiet at 3 a.m. Sunday?" is no praise. The part with the question mark is still a sentence of its own, so a complaint beside it counts, as in "The bar was loud" with "Why did we book?" on the next line. One that gives way to praise of the room still does.
- **That loses some true praise,** such as "Very quiet room" with no stop after it and "Would I go back? Yes." on the next line, or "Was it noisy? No, it was quiet." Its explanation says why, and you can correct it.

## Wishes

"Could've", "would've", "should've" and "'d have" are read as the full words are, so "it could've been quieter" doesn't count. **Praise also counts for neither side if "would be" or "would have" comes later in its clause,** as in "clean towels would be nice" and "less noise would be nice". The clause ends where it does for rule 1 above, so "clean and quiet rooms would be nice" praises neither. A complaint before those words still counts, as in "the noise would have been bearable with a fan".

The rule has limits:

- **Some true praise is lost,** such as "a quiet room that I would be glad to book again". A comma or an "and" before the "would" keeps it, as in "very quiet room, and I would be glad to return".
- **A wish doesn't reach back over a comma, a line break or most "and"s.** So "a quiet, clean room would be nice" and "a quiet room and a view would be nice" still praise the quiet.
- **Only those two pairs of words count, and only side by side on one line.** "A quiet room would help", "would really be nice", "could have helped" and "I'd be happier with a quiet room" are still praise.
- **A wish isn't a complaint,** though the guest may have meant one. Nor does it cancel one, so "it was noisy, but a quiet room would be nice" is a complaint.

## Contrasts

A clause is conceded if it comes before a "but", "however", "yet", "except" or "until", or straight after an "although", "though" or "despite". What it says can give way to the main clause, on the same topic only. The rule is the same for every topic:

- **Praise gives way to a complaint,** so "quiet by day but loud at night" is a complaint.
- **A complaint gives way to praise only if the praise's clause has the word "room" or "rooms", and the complaint's clause has neither.** So "the street is noisy, but the rooms are silent" is praise. "Room's" counts as "room", and "bedroom" doesn't.
- **Denied praise, such as "never quiet", never gives way.** That includes a listed complaint that has both a negative and listed praise in it.
- **Where a complaint doesn't give way to praise, the sentence goes both ways,** and is quoted on both sides, as "the room was noisy, but the garden was peaceful" is.
- Other than denied praise, an opinion also gives way to one on its own side, which changes no vote.

No reader can always tell which half matters, and the rule has limits:

- "Quiet despite the noise outside" goes both ways.
- "It was noisy, but the breakfast room was peaceful" is still praise.
- A clause ends at an "and" or a comma too. So "the street is noisy, but the room was big and quiet" goes both ways, and "the room was small and noisy, but the back rooms are quiet" is praise.

## My hotels

The switch at the top chooses between Port Marlow and your own hotels. The street, the groups, Compare and the reported moves cover only the chosen set. Ticks, settings and phrases are shared, and Corrections lists those of both sets. Your hotels follow all of the town's rules.

You can add, edit and delete up to 20. Each has a name of 1 to 60 characters that no other of yours has, and a price in whole dollars from 1 to 9,999. It may have an area, and one renovation, which needs its end date, what was done and at least one topic. Deleting a hotel asks first. Corrections go with their reviews, and every change has Undo, which brings them back.

Reviews are pasted into a hotel, many at once:

    2026-11-03 Maria
    Very quiet room.

    Silent all night.
    2026-10-12 Tom
    We never heard any noise.

- **A line that begins with a date starts a review,** even if it's indented. The rest of that line is the guest's name, and the text runs to the next such line.
- **A review is known by its hotel, date and guest.** A paste is taken from top to bottom. A review that's already there is skipped if its text is the same, apart from blank space at the ends. Otherwise the new text replaces the old, and the name stays as it was spelled. Corrections stay on its unchanged sentences, and its others go.
- **The whole paste is refused** for text before the first date, an impossible date, a missing name or text, a name over 60 characters, a text over 4,000, or taking your hotels past 1,000 reviews in all. The message gives the reason and the first faulty line.
- **Names of hotels and guests are compared ignoring case and spacing,** so "Mary Ann" and "maryann" are one guest. Accents count.

Pasting has limits:

- **A date in another form is taken for text.** So "3 Nov 2026 Maria" or "2026-11-3 Maria", and what follows it, becomes part of the review above. A line of a review that happens to begin with a date starts a new one.
- **You must tell apart two guests with the same name and date,** as "Maria K" and "Maria S". Otherwise the second replaces the first. One guest under two spellings, such as "Maria" and "Maria K", is two guests.
- A character is a Unicode code point, so some emoji count as several. Blank space at the ends isn't counted.
- With 1,000 reviews of 400 characters, no step took a second in Chromium. With 1,000 of 4,000, loading, pasting or editing takes about 4 seconds, a hotel that has them all takes 6 to list them, and the tab can use 2 GB, which is probably too much for a phone. They also fill most of the browser's storage.

### Editing a review

Under "All reviews", each pasted review has "Edit", which changes its date, guest and hotel in one save. The town's reviews have none. **An edit loses no review and no correction, and changes no review's text. Undo puts the review back exactly as it was.**

- The review is counted, discounted and listed by its new hotel and date, and later pastes go by its new details. Its name is shown as you now spell it, without blank space at the ends.
- The date is typed as in a paste, such as 2026-11-03, and any date or name that a paste takes is fine. A missing or impossible date, a missing name, a name over 60 characters, and a review or hotel that has been deleted are refused. A refusal says why, keeps what you typed, and changes nothing.
- **An edit is also refused if another review already has that hotel, date and guest.** Keeping both would give one guest two votes, and keeping one would lose a review. Delete one of them, or tell the guests apart.
- The page says that the review was changed, names its new hotel if it has one, and reports any move between groups. Saving with nothing changed just closes the form, and leaves the last Undo standing.
- Only the fields that you changed are saved, so what another tab did to the review meanwhile is kept. But if it now has both another text and another date or guest, it can't be told from a different review, and the edit is refused.
- If a review's date or guest changes while you're correcting one of its sentences, you're asked to start that correction again.

On a phone, the last change's message goes below this form and the paste form, and covers neither their titles nor their buttons. There and in a hotel's drawer, messages that need more than about a fifth of the screen scroll.

## Not counted

Under each topic in any hotel's evidence, "Not counted" lists, newest first, each sentence in which the reader finds one of that topic's phrases or names, but which counts for neither side on it after your corrections. A sentence with none of them, such as "not a peep", is only under "All reviews".

## Saved work

Three things are saved apart: your phrases with your corrections of the town, your hotels with their reviews and corrections, and your ticks and settings with the switch. If one can't be read, each of the four screens says which, that it's using the defaults for those, and that your next change to them will replace what was saved. The message stays until that change is saved. Opening the page writes over nothing.

- A tab that was open before the damage keeps what it had read, as it keeps a change that it couldn't save, and its message says so.
- A change that can't be saved is announced, and lasts until the tab is reloaded or another tab saves over it.
- Undo takes back the change that replaced unreadable work, but doesn't put the damaged text back.
- **Corrections that were saved when sentences were cut differently still count.** Each goes to every sentence that holds any of its sentence's words, or its marks if it had no words. One of a blank line goes to the sentence before. If several land on one sentence and topic, it takes the vote that they cast together. A sentence is known by its text, so a twin of it in the same review takes the correction too. That's done as they're read, and saved with your next change to your hotels. Until then, corrected reviews take about twice as long to load.
- Damage that leaves text of the right shape goes unnoticed. A field with a misspelled name is taken to be missing, and gets its default if it has one.
- The text under "Try to fool the reader" isn't kept after a reload.

## Choices that the brief left open

- "Enough" starts at 3 votes with 70% in favor. Shares are rounded down.
- A review from before a renovation starts at ¼ of a vote, whether it's praise or a complaint. That's only on the topics that the work affected, since new windows say nothing about breakfast. One from the day that the work ended counts in full. The discount also applies to the number of votes, so a renovation can make a hotel unknown again.
- A review that both praises and complains about a topic casts one vote "both ways", which is a mention but isn't in favor.
- Hopes, fears and questions don't count. The reader misses some, so "Is there no Wi-Fi?" and the second fear in "we feared noise and thin walls" are complaints.
- A denied complaint, such as "no noise", is praise that rule 1 can stop. Rules 2 and 3 only stop it in the form "without noise" or "with no noise", since "no view, no noise" and "no noise, none at all" mean what they say.
- An "and" between two phrases of praise doesn't end the clause for rule 1, so "quiet and clean are not words I'd use" stops both. It does after a statement, as in "the bed was comfy and hot water never came".
- Stopped praise never cancels a complaint before a "but". Praise before the "but" still gives way to it, as in "quiet by day, but a peaceful night is impossible here".
- A negative doesn't deny a complaint across punctuation or a joining word, except in "never, ever" and "not yet". If the mark comes straight after it, as in "we couldn't, too noisy" and "not, however, noisy", the complaint counts for neither side. It does count after a negative that needs nothing more, as in "sleep was impossible, thin walls". "Everything but" and "the least" only deny one that comes straight after them, so "we loved everything but the noise" is a complaint.
- A hotel that's unknown on one ticked topic and complained about on another is listed as complained about.
- Negators and joining words can't be edited, and a phrase with a negator can't be listed as praise. One with a doubt in it can, as "better than expected" has. A bracket or the like at either end of a phrase is ignored.
- A list that you've edited is saved whole, so it doesn't gain what the original gains later, such as "noise insulation", "filthy", "hot water ran out" and "noise was never a problem".
- "Noise was never a problem", and the same with "was not", "wasn't" or "an issue", are phrases to skip. So they're only under "All reviews", and their negative can stop praise after them, as in "noise was never a problem, comfy bed". Other wordings, such as "noise is not a problem", are still complaints.
- Your correction overrules the reader, even on a sentence with a negator in it. "I have never slept so well" needs that.
- "Strongest evidence" ranks a hotel by its weakest ticked topic, and puts 9 of 10 ahead of 3 of 3.
- Undo is offered for the latest correction, change to the phrase list or change to your hotels, until another tab makes one. If this tab missed that change, Undo is refused and says why. A paste that only skips has nothing to undo.
- A link to a hotel opens it whichever set is chosen. A change to the set that isn't chosen reports no moves.
- A review may be dated in the future. Those of one date are listed in the order that they were first pasted, even into another hotel.
- Saving a hotel's form saves all that it shows, even if another tab edited that hotel meanwhile.

## The code

site/src/rules has no state or views. A review goes through `sentences`, `words` (with `characters`), `grammar`, `phrases`, `negation`, `stops` (with `shapes`) and `reader`, and its votes through `ballots`, `tallies`, `evidence` and `shortlist`. Your phrases and the town's corrections go through `notebooks`. Your hotels go through `collections`, with `listings` for their form, and `pastes`, `review_edits` and `guestbooks` for their reviews. `recutting` moves old corrections, and `old_sentences` and `old_words` are the earlier cutting, which is kept for that alone. The `rulebook` files are only for claims and tests. The town's reviews are in town.json. Above that, trip.stet, notebook.stet, collection.stet and address.stet hold the state, correcting.stet and reports.stet serve both sets, and site/src/views draws it.

It uses Stet's look, icons, dialog, tabs, toasts, tooltips, popover, MultiSelect and extra/data_table. It leaves out extra/undo, since a toast's single Undo needs no history. The phrases are chips and the corrections are a list of quotations, so neither is a table. The switch is two buttons and not tabs, since it's a setting for every screen and has no panel. A review's hotel is chosen in a plain select and not a combobox or a menu, since there are at most 20 plain names. Its date is a text field, since a browser's date field can't hold every date that a paste takes.
