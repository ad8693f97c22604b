# How Much More Text

A web page that estimates how many new word forms more transcribed speech would turn up, and what a coverage goal would cost. It runs in the browser, with no server. It's written in Stet, whose pages are experimental, and has only been tried in Chromium.

1. Enter the collection's words and its distinct forms, and choose a way of counting. **By word,** add how many forms appear once, twice and so on up to ten times. **By recording,** add the recordings, how many forms are found in exactly one to ten of them, and the unshared words, which are all the words whose form is in only one recording. Speakers repeat their own words, so prefer that way if you have five recordings or more. **Count a text** works both out from transcripts. Thousands may be written as 12,500 or 12.500. Check the hours under the two totals against the hours that you have.
2. Read the chance that the next word is new, and point along the discovery curve, or move along it with the arrow keys, Page Up, Page Down, Home and End.
3. Set a coverage goal and the prices of a recorded hour, to get the words, hours and cost. Download the comparison of goals, or copy a link for a colleague.
4. If the money is settled first, enter it under **What would it buy?** to get the hours, words, new forms and coverage that it pays for.

Entries are saved in the browser. Clear, an example and a counted text each offer Undo for ten seconds, and after that or a reload the old counts are gone. Undo keeps a way of counting, a goal or a price that was set afterward, and asks before it erases later counts. A later example's goal and way count as set afterward, so undoing the earlier of two examples keeps them, which can turn your goal into one that's "Already met". Undo the later one first. Each way keeps its own counts, but for the two totals. Clear blanks both, and leaves the choice. The money to spend is saved and linked too, and Clear, the examples, the counter and Undo leave it alone. A link that lacks an entry is refused, unless it then looks like an older one. Links and entries from before there was money to spend open with it blank, and those from before there was a choice open by word. The first prices are placeholders, and the two interview examples and the pilot are simulated, and aren't measurements of Icelandic. The Shakespeare counts weren't checked against the paper, and the page says so.

    stet run --watch    # serves the page
    stet prove          # proves the claims
    stet test           # runs the tests, some of them in Chromium
    stet test --scripts # also drops folders, and times five million words, on the built page
    stet release        # writes site/dist, to be served at the top of a site

## Rules and limits

- **An estimate is firm up to twice today's size, and rough up to four times. There are no figures beyond.** Those are rules of thumb, and not confidence levels. If no goal is in reach, the card says to collect more and count again.
- **By recording, even a firm estimate assumes that new recordings are like the ones you have.** New regions, speakers or topics will cost more. It takes 5 recordings, and fewer than 12 is a doubt, which is shown ahead of any other but an example's.
- **By word, it assumes that words come in no special order.** Real speakers return to their own topics, so expect less coverage and a higher cost. The cards for the goal and the money give the chosen way's warning with every answer but "Too distant". The page hasn't been tried on real Icelandic speech. On simulated text in random order, firm estimates by word asked for between 3% too few words and 35% too many. The worst were in languages whose forms were running out. But the first third of an English manual gave a 3.6% chance of a new word and raised no doubt, and 12.4% of the words in its last third were new.
- **The two ways aren't compared.** A goal can be "Already met" by word while the counts by recording, which the page also holds, put it many hours away. Only the warning about order hints at that.
- **Money buys whole hours, each at both prices.** The amount is whole, from 0 to a trillion, and is written as the prices are. It affects only its own card, which is hidden with the goal's while there's no estimate. If it doesn't pay for an hour, the card says what one costs. If the pace or a price can't be read, or both prices are 0, it asks for them to be corrected. The reliability is that of the size which all the hours would bring, so a firm goal's cost can be rough if its last hour passes twice today's size.
- **Money that would take the collection past four times its size is "Too distant".** The card still gives the hours, the money left over and the words, which aren't estimates. It gives no forms or coverage for that size, and says what they'd be at four times, without the chosen way's warning. So the cost of a goal whose last hour passes that limit still shows the goal's coverage.
- **A count of 0 gets no bar,** and any other gets at least a sliver.
- **A download carries its warnings and its entries.** After the goals and an empty row come the way of counting, its warning, any doubt, its twelve or fourteen counts, the pace and the two prices. A pace or a price that can't be read is left blank.
- **A first count that's less than 1.5 times the second is doubted,** since Zipf's law makes it at least 2 times. The cause may be a dropped digit or a narrow vocabulary.
- **An example's ten counts with other totals are doubted,** ahead of every other doubt, since they stay behind the way of counting that you didn't fill in. That's when the chosen way's ten counts are exactly an example's, from either of its ways, and the words or the forms aren't. The doubt names the example, and nothing is erased. Changing even one of the ten ends it, and counts that are left from a collection of your own aren't noticed.
- **A slip that leaves plausible counts isn't noticed.** In counts like the interviews', an extra zero in the words, or 23,987 for 32,987, turns 72 hours into "Already met". The hours under the totals let a researcher see the first. They need only the words and the pace, and change no verdict.
- **Each file, and the pasted text, is one recording if any of its words are counted.** The counter can't tell that a file holds two interviews, or half of one. An interview in several files makes coverage look higher, with no warning, so the counter's help says that each belongs in exactly one. A repeated passage belongs only to the recording where it first came. So a file that holds the whole collection is left out if it comes last, but if it comes first it's the only recording, and the estimate is by word. "Use these counts" fills in both ways and chooses "By recording". With under five recordings it chooses "By word", and blanks the counts by recording. Removing a file, or changing the box for markup, counts all the texts afresh.
- **Speaker names, time stamps and notes are skipped by three rules,** unless the box is unticked. That comes after the check for code, and before copies and repeats are looked for. In each line, it skips:
  1. Everything from a "[" to the next "]", as if it were a space.
  2. Each piece between white space that has no letter, and has a colon between two digits.
  3. The first remaining piece, if it ends in a colon.

  It also skips **a subtitle's number:** a line of just digits, directly above a line that begins with two time stamps joined by "-->". So a spoken number is skipped too if it stands there. A cue's name, its settings and a header such as "WEBVTT" still count.

  A line ends at a line feed, a carriage return, or the two together. Any Unicode white space parts pieces, and characters that can't be seen are ignored, as they are in words. The skipped words in the totals include those of a text that's then left out as a copy.
- **It guesses no further.** These still count as words: a name of two words ("Jón Þór:"), a name with no space after its colon ("ANNA:já") or with something before it ("- ANNA:", or the arrow between two time stamps), a stamp with a letter or no colon ("10:30am", "01.02"), a note in other brackets, and one that isn't closed on its line. These are skipped though they were spoken: a time or a score ("14:30", "2:1"), and a line's first word if a colon follows it.
- **A text whose lines begin alike is warned of,** since "Speaker 1:" or ELAN's columns would count as speech. That goes by its lines that still have words once any markup is skipped. If there are 20 or more, and two forms (or one) begin at least half, its note names the two that begin most. It leaves out the second if that begins just one line, and the first begins half by itself. Labels go unnoticed in a shorter text, in the middle of a line, or if no two begin half the lines, as with five speakers who take equal turns. Speech whose lines do begin alike is warned of too.
- **A text that looks like a version of an earlier one is warned of,** since a draft would count as a new recording, and make its speaker's own forms look shared. Its note names the earlier text. That's when the two share at least 40% of each one's passages of five words, judged by a sample of about one passage in 16, which has to hold 30 from each. A passage belongs to the first text that had it. A draft with a tenth of its words changed shares about 59%. In simulations it missed half of such drafts at 500 words, one in 1,000 at 1,500, and none in 20,000 at 3,000. It doesn't notice one with more than about a sixth of its words changed, or one that holds only a small part of the interview. Two files that overlap by that much are warned of too, unless the later is all repeats.
- **A warning changes no count, and never blocks "Use these counts".** It's only shown in the counter, so the estimate doesn't repeat it. The totals say how many texts have one, and name the first, taking the pasted text last. A text that's left out, as a copy is, has none.
- **A passage of 50 or more words that repeats an earlier one, form for form, is left out whole.** The earlier one is in an earlier text, or ends before the repeat begins, and may itself have been left out as a repeat. No passage spans two texts. Files come in the order added, and then the pasted text. A repeat of under 50 words isn't noticed, but a copy of a whole text is left out at any length. If a text loses words in either way, its note says how many.
- **XML, RTF, JSON and Praat files are left out.** Those are texts that begin with `<?xml`, as an ELAN file does, or with `{\rtf`, `{"`, `[{` or `File type = "ooTextFile`, even after a byte order mark or white space. White space may follow the first bracket of `{"` and `[{`. The note names the format, and says to export it as plain text. Other code isn't noticed, such as HTML or JSON that begins with `["`, and a transcript that does begin in one of those ways is left out too. A file that isn't UTF-8 is left out for that reason, whatever it holds.
- **A folder, or a file that can't be read, is left out.** The page can't tell those apart, so the note says that it couldn't be read, and to drop a folder's files instead. The page never looks inside a folder.
- **Points and commas part words,** so "t.d." and "1.500" are two each.

## The method

The chance of a new form is Good and Turing's: the forms seen once, divided by the words. Coverage is the rest, rounded down to 0.01%. The forecast is Fisher's negative binomial model, fitted to the ten counts as in Efron and Thisted (1976). The best case uses Chao's curve. The curve before today is what a random part of the collection would hold, with a guess at how the common forms are spread.

By recording, the chance is the unshared words, divided by all the words. The model and the best case are fitted in the same way, to the ten counts by recording. The chance falls from today's as that model says, and new forms are forecast from the forms found in one recording. The curve before today is what a random part of the recordings would hold, with a guess at how many of them the common forms are in.

## The rules that it keeps

The rules below are **proved** for all counts up to a trillion, in site/src/rules. They all have two gaps:

- **The proofs cover the calculations, and not the page around them.** It's only tested that what you type is read correctly and reaches the right calculation, and that the cards, the table, the curve and the download show its answer.
- **They don't show that the forecast is right.** They show that the figures agree with it and with each other.

### The counts

- **By word, impossible counts are refused, and no others.** There has to be at least one word. The rare counts can't imply more forms or words than the collection holds, each remaining form needs 11 words, and every word needs a form.
- **By recording, the same is true from five recordings up.** No form can be in more recordings than there are. Each form needs a word in each of its recordings, every word needs a form, and every recording needs a word. For any accepted counts, there's a list of forms that has those counts, and enough words for every recording. That they can then be shared out among the recordings is only tested.
- **An estimate uses just the chosen way's counts,** and there's none while one of them can't be read.

### The curve

- **Coverage and forms never fall as the collection grows,** up to four times today's size. There are never more forms than words, or more new forms than new words. The page ensures this by adjusting any estimate that would break it. That the adjustment is no more than rounding is only tested.
- **The curve starts from nothing, passes exactly through today's totals, and never falls,** even at the goal's marker. The best case starts from today's totals, and never falls either.

### Goals

- **A goal is already met exactly when today's coverage reaches it.** If the counts are in doubt, it only "seems met".
- **A goal is too distant exactly when no size up to four times today's meets it,** and it then has no figures. Any other goal gets the smallest size that meets it.
- **Only the added words are paid for.** The hours are the fewest whole ones that hold them, and the cost is those hours at the two prices.
- **A higher goal never takes fewer words or hours, costs less or brings fewer new forms.** It's never firm when a lower one is rough.
- **An estimate is firm exactly when it's within twice today's size, and the counts aren't in doubt.** They're in doubt if they're an example's ten with other totals, if there are fewer than 12 recordings, if the first or second rare count is under 50, if the first is less than 1.5 times the second, or if a count is far from what the model expects. Noticing that last kind is only tested.
- **An example's ten counts with other totals never give "Already met" or a firm estimate,** for a goal, for money or in a row of the comparison. The doubt is about an example that has those counts.
- **The comparison has one row for your goal and one for each round goal, in order.** Each row follows the rules above, so none is "Already met" or a "Firm estimate" while the counts are in doubt. The round goals are above today's coverage, but how they're picked is only tested.
- **"Times its size" is rounded up to a hundredth,** so a size that's over twice today's is never 2.00 times. The hours under the totals are rounded to the nearest tenth.

### Money to spend

- **Money buys as many whole hours as it pays for, and they never cost more than it.** The rest is left over, and the words are those hours at the pace. It buys nothing only if it's less than an hour's cost, the pace or a price can't be read, or both prices are 0.
- **The new forms and the coverage are the forecast's for the size that those hours bring,** and are firm by the same rule as a goal. The answer is too distant exactly when that size is over four times today's, and those two figures are then for four times.
- **More money never buys fewer hours, words or forms, or less coverage.**
- **A goal's cost, or any more, buys at least that goal's hours and coverage.** There are two exceptions: 0 buys nothing, and the field refuses more than a trillion.

### Counting a text

These rules start from a text's words. Finding those words, skipping markup, and that the counts are the text's true ones are only tested.

- **The counter's counts are never impossible, unless it has no words.** It gives counts by recording exactly when it has five recordings or more.
- **Both ways get the same totals, and today's coverage by recording is never above that by word.**
- **A word is taken for a repeat only if it's in a passage of 50 words that matches an earlier one,** which ends before it begins. That every repeat is found, and that no other word is lost, is only tested.
- **Leaving out repeats never loses a form.**

### The download, and large numbers

- **The download's closing lines have the way of counting, its warning, any doubt and its counts,** and also the pace and both prices if the goals are priced. Their wording, and writing them into the file, are only tested.
- **No accepted counts, prices or amount are too large to work out a goal, the curve, the comparison or what money buys.** Those never overflow or stop with an error, unless the browser runs out of stack, of which they need very little. Fitting the model, which comes first, is only tested.

### What isn't proved

One rule is **checked at run time**: the page can't ask for a forecast beyond four times today's size, or for the coverage or cost of a collection that's smaller than today's.

The rest is **only tested**. Each generated collection is tried with unrelated counts and with counts that taper by Zipf's law, by word and by recording, and all are tried again at about a trillion words.

- Fitting the model, the chance of a new word, and the forecast's own figures. They're compared with a separate calculation, with Good and Toulmin's series, and with made-up languages whose true answers are known, one of them with speakers who repeat themselves.
- That the best case never takes more words than the forecast, or shows more forms.
- The allowance for an uneven count, at both its edges, and every dropped digit in the rare counts of two examples.
- Reading typed numbers, goals, prices and the money to spend, splitting text into forms, and noticing code or a copy of a text. A blank count is never taken for a zero.
- The counts of texts that quote each other, and the words that each loses, against a plain search for repeats.
- Skipping markup, against the three steps taken one by one, that subtitles have the counts of the speech in them, and that every word is counted, skipped or left out.
- The warning of labels, against a search of every pair of forms, and the warning of versions, on simulated interviews and their drafts. That neither changes a count.
- That after adding files, removing them and changing the box in any order, the counts, notes and warnings are those of the remaining texts counted afresh.
- That folders, missing files and other encodings each get the right note in Chromium.
- That five million words count within ten seconds in Chromium, as one file or 500, with markup and as subtitles, and that 500 different interviews get no warning. So does counting them again, after a file is removed or the box is changed. slow/five_million_odd_words.py, which is run by hand, does the same for repeats, labels, drafts and a line for each word. The slowest take 6 to 10 seconds, as the machine's speed varies. Thousands of small files take longer.
- All that the page shows. Page tests read back the figures, the labels, every point of the lines and the band for six collections, the markers against the axes, each row of the table against the goal card, and the download, which by word they make again from its own entries. They check that no amount changes another card or the download. They also try saving, Undo from two tabs, Escape in the counter, the keyboard along the whole curve, and damaged links.

## Stet's parts

The page uses the starter's look, extra/data_table, uploads, icons, and the dialog, menus and toasts widgets. The counter lists its files itself, since the list in uploads is for files that are being sent. There's no part for charts, so the curve is drawn by hand. It leaves out extra/zoomable, since a smooth curve has no detail to zoom in on, and widgets/tooltips, since the curve's readout follows a position and not an element.
