# Overheard

Overheard helps you choose a hotel by what its guests wrote. You tick what matters to you, such as quiet nights. It then sorts the hotels into your shortlist, those with too little evidence, and those that guests complained about, and shows the quotes on both sides.

It comes with twelve made-up hotels in the town of Port Marlow, and it does the same for hotels of your own, from reviews that you paste. It runs in your browser with no server, and saves your work there.

## Judge a hotel of your own

You need Stet, and Node 22.15 or later. Stet's pages are experimental, and this one has only been tried in Chromium.

1. Run `stet run --watch` in this folder, and open http://127.0.0.1:8080.
2. Press "My hotels", and then "Add a hotel". Give the name Harbor View and the price 120, and press "Save".
3. Press "Paste reviews", paste the text below, and press "Add reviews". Each review starts with a line that has its date and its guest.

```
2026-11-03 Maria
Very quiet room, but a lumpy bed.
2026-10-12 Tom
We never heard any noise. The mattress sagged.
2026-09-20 Aiko
Silent all night, and a comfy bed.
2026-03-05 Ben
It was never quiet.
```

The page says "4 reviews added, 0 replaced, 0 skipped. Harbor View joined your shortlist." The topic "Quiet nights" is ticked from the start, and on that the hotel shows "75% in favor: 3 for, 1 against".

Now tick "A good bed" too. Harbor View moves to "Guests complained", because on beds it shows "33% in favor: 1 for, 2 against".

There is more to try from there:

- **"All the evidence"** opens a hotel's quotes, a timeline of its votes, and its reviews in full.
- **"Misread?"** says why a sentence was read as it was, and lets you correct it. Try the sarcastic guest at The Lantern Inn, in Port Marlow.
- **"Phrase list"** lets you change the phrases that the page knows, and every review is then read again. Try adding "pin drop" as praise for noise. On that screen, "Try to fool the reader" shows how any text would vote.
- **"What's enough?"** sets how much evidence you ask for, and **"Compare"** shows every hotel on every topic.

## What is proved, and what is only tested

The proofs hold for any reviews, phrases, corrections and settings, for calls that return. Those about reading start from the sentences, words and phrases that were found. **Finding them is only tested,** so a vote can be wrong though every proof holds.

These things are proved:

- **"Never quiet" isn't praise.** Unless you correct it, no praise wins a vote if a negative denies or stops it, if "would be" or "would have" follows in its clause, or if it's in or beside a question. Once denied praise has been found, its review votes against or both ways.
- **Plain words count.** In an uncorrected sentence with no negative, doubt, question mark or word such as "but", a topic's listed complaint always reaches the vote, even beside a question. So does its listed praise, except beside a question.
- **No side is turned round without cause.** Praise only becomes a complaint with a negative in its clause, and a complaint only becomes praise with one right beside it. A complaint that was found is only canceled by praise of a room.
- **A review casts at most one vote on each topic,** and a guest has at most one review of one of your hotels on one date. A review votes in favor just when it has praise and no complaint. A text that you try out gets the votes that it would as a review.
- **The groups follow from the votes.** That covers the discount for a renovation, the unknown and the shortlist. Each side has all of its quotes and no others, and a report of moves names just the hotels that moved.
- **A change touches only what it names.** A correction decides its sentence, stays with its review, and outlasts any change to the phrase list. Editing a review loses no review, text or correction. A refused change to your hotels changes nothing.
- **Undo, when it runs, puts back exactly what was there,** or does nothing if that has changed since. Your hotels, phrases and corrections read back as they were saved, and loading loses no old correction.
- **The page only restores the phrase list or deletes a hotel after you say yes,** and only undoes after you press a message's button. Proofs about a whole page are experimental.

These things are only tested:

- Finding sentences, words and phrases, and telling which sentences are beside a question.
- The rest of understanding English, such as giving "great" to a topic, telling which clause is conceded, and finding denied praise.
- Reading the forms, cutting a paste into reviews, telling that two spellings are one name or phrase, and finding where an old correction lands.
- All that the page draws, that it hands the rules the right values, and the browser's storage, including reloads, two tabs and damage.

The limits on settings, names, prices and a review's length are checked as they're entered.

## The rules and their limits

### Votes and the shortlist

A review has one vote on each topic. If it both praises and complains, it votes "both ways", which counts as a vote but not in favor.

A topic needs 3 votes with 70% in favor, until you change that. Shares are rounded down. With too few votes, the topic is unknown. A hotel is shortlisted if it passes every ticked topic, and complained about if it has enough votes and too small a share on any of them. Otherwise it's unknown. "Strongest evidence" ranks hotels by their weakest ticked topic, and puts 9 of 10 ahead of 3 of 3.

A review from before a renovation starts at ¼ of a vote, for or against, on just the topics that the work affected. One from the day that the work ended counts in full. The discount also lowers the number of votes, so it can make a hotel unknown. A renovation may end in the future, which discounts every review so far with no warning.

"Not counted" lists, newest first, the sentences that have one of a topic's phrases or names but take no side after your corrections. One with neither, such as "not a peep", is only under "All reviews". On the timeline, votes of one date and side show as one dot.

### What the reader knows

The reader is only a phrase list and a little grammar. It would rather lose true praise than count false praise. It misses sarcasm and any phrase that isn't listed, and it knows one sense of each word, so check the quotes and correct what it gets wrong:

- Some complaints count as praise, such as "the shower needs work", "the Wi-Fi refused to work" and "Clean: 1/10".
- Some other remarks count as complaints, such as "dust-free", "free of noise" and "we came in spring".
- A word such as "great" goes to the nearest topic. So "the bed and the shower were great" credits only the shower, and "everything was perfect apart from the Wi-Fi" praises the Wi-Fi.

### Sentences and clauses

A sentence ends at a blank line, or at a ".", "!" or "?" that a space and no small letter follow. A capital or an emoji straight after the stop does as well as a space, so "not big.It was quiet" is two sentences. The marks in "booking.com", "St. Mary's", "No. 5", "4:40", "A.M." and "WASN.T" end nothing.

Where the end is in doubt, the sentence runs on as if after a comma. That happens at a line break, an ellipsis or a known abbreviation, before a bare denial ("Quiet. Not really."), in "Never. Ever. Quiet.", and between "never" and a word with no capital. A clause ends at punctuation or at a joining word such as "and".

Every kind of space is read as a plain one, and an emoji parts two words. Quotes gain no spaces. An invisible direction mark is read as a symbol, and not as a space.

### Negatives

The negatives include "not", "never", "nobody", "unable", "far from", "everything but", "least" and "noone", though not "at least". Every "n't" word is one too, even if its apostrophe is missing, mistyped or a letter early. A word after "non-" or "un-" isn't read at all. No negative reaches past its sentence.

**Praise becomes a complaint** if a negative comes before it in its clause ("never quiet") or ends its clause ("quiet it was not"). An emoji, a line break or the comma in "never, ever quiet" doesn't part the two. "Far from", "anything but" and "everything but" may have a line break inside them, unless the second line starts with "From" or "But".

**Other praise is stopped,** and counts for neither side, by any of these:

1. A negative later in its clause stops it, as in "the hot water never came", unless that only adds something, as "with no view" does. An "and" between two phrases of praise doesn't end the clause here, except after a statement. So "quiet and clean are not words I'd use" stops both.
2. A bare denial just after punctuation, such as "not really", stops all the praise before it in the sentence.
3. A negative in an earlier clause stops it, as in "never once, day or night, quiet". It doesn't if a "but" or the like comes between, if it denies a complaint ("no noise, comfy bed"), or if the praise has a statement of its own ("no view, the room is quiet").

**A complaint becomes praise** if a negative is right beside it, as in "no noise" or "never heard any noise". No punctuation, symbol, line break or joining word may come between, except a hyphen and those in "never, ever" and "not yet". Rule 1 can stop such praise, but rules 2 and 3 only stop the forms "without noise" and "with no noise".

**A complaint counts for neither side** if a negative is further back in its clause, or hangs on a mark before it, as in "not, however, noisy". It does count after a negative that needs nothing more, as in "sleep was impossible, thin walls". "Everything but" and "the least" only deny a complaint that comes straight after them.

These rules have limits:

- **Some false praise counts.** A denial with no negative is missed, as in "so much for peace and quiet". So is a negative beyond a comma or an "and", as in "quiet, not at night" and "hot water and towels were not provided". A "though", a "however" or a statement shields the praise in "not exactly, however, quiet" and "I don't think, honestly, it was quiet". "Not just" is no negative, even in "quiet it was not… just awful". An unknown abbreviation ends the sentence in "not even Prof. Lee found it quiet".
- **A denied complaint is praise even when it shouldn't be,** as in "I have never heard that much noise", "no noise - not really" and "without earplugs, sleep is impossible".
- **Some true praise is lost,** as in "so quiet I didn't wake once". A statement is known by a short list of verbs, so "no view, the garden offers silence" is lost too.
- **Some praise counts against the hotel,** as in "couldn't have been quieter", "quiet to say the least", "sleep was impossible, comfy bed", "no-frills quiet hotel", "no noise" with a line break inside it, and "Cons: none" with "Pros: very quiet" on the next line.
- **Some complaints are lost,** which raises a hotel's share. "We couldn't hear the TV for the noise" is one.
- **"Noise was never a problem" is skipped,** as are its forms with "was not", "wasn't" and "an issue". Its negative can still stop praise after it. Other wordings, such as "noise is not a problem", are complaints.

### Hopes, wishes and questions

What follows a doubt such as "hoped", "feared" or "could have" doesn't count, and "could've" and "I'd have" are read as the full words are. Nor does praise with "would be" or "would have" later in its clause, as in "clean towels would be nice". That clause ends where it does for rule 1. A wish isn't a complaint, and a complaint before it still counts.

A part with a question mark is a sentence of its own, and its opinions don't count. A sentence that would otherwise run into or out of it is beside the question, and loses its praise but keeps its complaints. So "The bar was loud" counts with "Why did we book?" on the next line.

These rules have limits too:

- **The doubts are a short, fixed list.** "We were told it was quiet" and "a quiet room would help" are praise, and "I was afraid it might be noisy" is a complaint.
- **"Would be" and "would have" must be side by side on one line,** and don't reach back over a comma, a line break or most "and"s. So "a quiet, clean room would be nice" praises the quiet.
- **Some fears and questions count as complaints.** That happens with "no" before a topic's name, as in "Is there no Wi-Fi?", and to the second fear in "we feared noise and thin walls".
- **Some true praise is lost,** as in "a quiet room that I would be glad to book again" and "Was it noisy? No, it was quiet."
- **A doubt or a question mark can hide a real complaint,** as in "as we feared it was never quiet", and the rest of the review may then vote in favor. A line with no capitals is one sentence, so one question mark silences all of it.

### Contrasts

A clause is conceded if it comes before "but", "however", "yet", "except" or "until", or straight after "although", "though" or "despite". It can give way to the main clause, on the same topic only:

- **Praise gives way to a complaint,** so "quiet by day but loud at night" is a complaint. It also gives way to stopped praise, which leaves no vote.
- **A complaint gives way to praise only if the praise's clause has "room", "rooms" or "room's", and its own has none of them.** So "the street is noisy, but the rooms are silent" is praise. Stopped praise and wishes cancel no complaint, but praise that's only lost to a question beside it does.
- **Denied praise never gives way,** even if you list "never quiet" as a complaint about noise. Any other opinion also gives way to one on its own side, which changes no vote.

Where a complaint doesn't give way to praise, the sentence goes both ways, as "quiet despite the noise outside" does. The word "room" is a rough guide. "It was noisy, but the breakfast room was peaceful" is praise, while "the street is noisy, but the room was big and quiet" goes both ways.

### Corrections and the phrase list

Your correction overrules the reader, even on a sentence with a negative in it. A sentence is known by its text, so a twin of it in the same review takes the correction too.

You can edit the phrases, but not the negatives, doubts or joining words. A phrase of praise may have a doubt in it, but not a negative. A bracket or the like at either end is ignored. An edited list is saved whole, so it doesn't gain what the original gains later. Restoring the original asks first, and keeps your corrections.

- **A new phrase can replace another without naming it.** A final "s" is ignored and all "n't" words are alike, so "goods" replaces "good", and "didn't sleep" replaces "couldn't sleep".
- **A longer phrase hides those inside it.** Listing "never quiet" under "Any topic", as a complaint or to be skipped, stops it from counting against noise.
- **"Try to fool the reader" cuts a paste at 1,000 characters** without saying so, and forgets its text on a reload.

### Your hotels

The switch at the top chooses between Port Marlow and your own hotels. The street, the groups, Compare and the reported moves cover only the chosen set, though a link opens a hotel of either. Ticks, settings and phrases are shared, and Corrections lists both sets.

You can have 20 hotels and 1,000 reviews in all. A hotel has a name of up to 60 characters that no other of yours has, and a price in whole dollars from 1 to 9,999. It may have an area, and one renovation with an end date, a description and at least one topic. Names of hotels and guests are compared without case or spacing, but with accents. Lengths are in Unicode code points, without blank space at the ends.

**In a paste, each line that begins with a date starts a review,** even if it's indented or the date is in the future. The rest of the line is the guest's name. A review is known by its hotel, date and guest, and a paste is taken from top to bottom. A review that's already there is skipped if its text is the same. Otherwise the new text replaces the old, the name keeps its spelling, and only unchanged sentences keep their corrections. Reviews are listed from the newest, and those of one date in the order that they were first pasted, even into another hotel.

The whole paste is refused for text before the first date, an impossible date, a missing name or text, a name over 60 characters, a text over 4,000, or too many reviews. The message names the first faulty line. Other slips get no warning:

- **A date in another form is taken for text,** so "2026-11-3 Maria" and her review become part of the one above. An invisible mark such as U+202A before a date does the same. "2026-11-04: Maria" is a guest called ": Maria".
- **Two guests with the same name and date become one,** and the second replaces the first, so call them "Maria K" and "Maria S". One guest under two spellings is two guests.
- **Pasting a review with its lines wrapped differently** changes those sentences, and drops their corrections.
- **Escape closes the paste form,** and its text is lost.

**"Edit", under "All reviews", changes a pasted review's date, guest or hotel.** The review keeps its text and corrections, and is then counted, discounted and listed by its new details. Later pastes go by those too, so pasting the original again adds a second review, and that guest votes twice. The form takes any date or name that a paste takes, and saving it unchanged just closes it and leaves the last Undo standing. An edit is refused if its review or hotel has been deleted, or if another review has that hotel, date and guest. A refusal says why, and keeps what you typed.

Deleting a review or a hotel deletes its corrections. Deleting a hotel asks first, but deleting a review doesn't.

With 1,000 reviews of 400 characters, no step took a second in Chromium. With 1,000 of 4,000, loading, pasting or editing takes about 4 seconds, and listing them in one hotel about 6. They can take 2 GB, which is probably too much for a phone, and they fill most of the browser's storage.

### Undo

The message for a correction, a change to the phrase list or a change to your hotels has an Undo button. A paste that only skips has none. On a phone, messages go below the paste and review forms, and long ones scroll there and in a hotel's drawer.

- **Undo goes after about 10 seconds,** or as soon as any tab makes another such change. If this tab missed another's change, Undo is refused and says why.
- **It only covers the latest change.** The next review slides under your finger when you delete one, so a second tap can delete that too, and only the second can be undone.
- **Pressing Undo while a phrase is half typed adds that phrase, and undoes nothing.** If you had just restored the original list, your own is then lost for good.

### Saved work and other tabs

Three things are saved apart: your phrases and your corrections of the town, your hotels with their reviews and corrections, and your ticks and settings with the switch. Opening the page writes over nothing.

- **If one can't be read,** every screen says so, and the page uses the defaults until your next change replaces it. Undo doesn't bring the damaged text back. A tab that was already open keeps what it had read. Damage that leaves text of the right shape goes unnoticed, and a misspelled field gets its default if it has one.
- **A change that can't be saved** is announced, and lasts until you reload or another tab saves over it.
- **Saving a hotel's form saves all that it shows,** which erases what another tab changed in that hotel meanwhile.
- **Saving a review's form saves only the fields that you changed.** It's refused if another tab has given the review both a new text and a new date or guest. If its date or guest changes while you're correcting one of its sentences, you're asked to start that correction again.
- **Corrections from when sentences were cut differently still count.** Each goes to every sentence that holds any of its words, or its marks if it had no words, and one of a blank line goes to the sentence before. Several that land together take the vote that they cast together. Until your next change to your hotels saves that, those reviews take about twice as long to load.

## For programmers

    stet test       # runs the tests, a few of which need Chromium
    stet prove      # proves the claims
    stet release    # writes the site to site/dist, which works at / but not at /index.html

The rules and their claims are in site/src/rules, which has no state or views:

| Job | Modules, in the order that they're used |
|-|-|
| Cutting a review | `sentences`, `words`, with `punctuation`, `spelling` and `characters` |
| Reading a sentence | `grammar`, `phrases`, `negation`, `stops` with `shapes`, `reader`, `highlights` |
| Counting votes | `ballots`, `tallies`, `evidence`, `shortlist` |
| Your phrases, and corrections of the town | `notebooks`, `corrections` |
| Your hotels | `listings`, `pastes`, `review_edits`, `collections`, `guestbooks` |
| Old corrections | `recutting`, and the frozen folder old_cutting, which can import nothing else of the program |

The three `rulebook` files define a negative, a clause's end and the like a second time, for the claims and tests alone. Change both them and the reader, or `stet prove` fails, and never merge the two. The town's reviews are in town.json.

In site/src, trip.stet, notebook.stet, collection.stet and address.stet hold the state, and views/ draws it. Tests are beside the module that they're about. The reader's share rules/trying.tests, and the page's share acting.tests and reading_back.tests.

The page uses Stet's look, icons, dialog, tabs, toasts, tooltips, popover, MultiSelect and extra/data_table. It leaves out extra/undo, since a single Undo needs no history. The phrases are chips and the corrections are quotations, so neither is a table. The switch is two buttons and not tabs, since it has no panel. A review's hotel is chosen in a plain select and not a combobox or a menu, since there are at most 20 names. Its date is a text field, since a browser's date field can't hold every date that a paste takes.
