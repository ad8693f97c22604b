# How Much More Text

This web page helps a researcher to budget for more transcribed speech. You give it a few counts from the collection that you have. It estimates how many new word forms more speech would turn up, and how many hours and how much money a coverage goal would take.

A **form** is one spelling of a word. *Hestur*, *hest* and *hesti* are three forms, though they all mean "horse". Every word that's spoken counts, so "já já nei" has three words and two forms.

**Coverage** is the share of the words in fresh speech whose forms are already in your collection. At 90% coverage, one word in ten is still new.

## Start it

Run this in the project's folder, and open http://127.0.0.1:8080. It needs Stet, and node 22.15 or later.

    stet run --watch

The page runs in the browser, with no server behind it. `stet release` writes it to site/dist, which has to be served at the top of a site. Stet's pages are experimental, and this one has only been tried in Chromium.

## From counts to a budget

Say that you have ten hours of speech, and want to cover 90%. The page first opens on an example.

1. Press **Clear**. Enter 90,000 under **Words in all**, and 15,000 under **Distinct forms**. The page says that this is 10.0 hours, which you should check against the hours that you have.
2. Leave the way of counting at **By word**, and enter how many forms appear once, twice and so on.

   | Once | Twice | 3 times | 4 times | 5 times | 6 times | 7 times | 8 times | 9 times | 10 times |
   |-|-|-|-|-|-|-|-|-|-|
   | 10,500 | 1,700 | 700 | 400 | 250 | 180 | 130 | 100 | 80 | 65 |

   The chance that the next word is new is 11.7%, and coverage is 88.33%.
3. Under **One recorded hour**, keep 9,000 words spoken, 16,000 ISK to record and 60,000 ISK to transcribe. Those are only placeholders, so use your own for a real budget.
4. Enter 90 under **Coverage goal (%)**. The page gives a firm estimate of 55,326 more words and 5,946 new forms, which take **7 hours and 532,000 ISK**.
5. If the money is settled first, enter it under **Money to spend**. With 1,000,000 you get 13 hours and 91.08% coverage. That's a rough estimate, since it more than doubles the collection.
6. Press **Download CSV** for a comparison of several goals, or **Copy link** to show a colleague.

If you have transcripts and no counts, press **Count a text**, drop in one file for each interview, and press **Use these counts**.

## What's proved and what's only tested

The main calculations are proved for all counts up to a trillion:

- Impossible counts are refused, and no others. The counter never gives impossible ones, unless it has no words.
- The curve passes exactly through today's totals, and never falls.
- A goal gets the smallest size that meets it, and money never buys hours that it can't pay for.
- No estimate is called firm beyond twice today's size, or while the counts are in doubt.
- No accepted counts, prices or amount are too large to work out a goal, the curve, the comparison or what money buys. Those never overflow or stop with an error, unless the browser runs out of stack, of which they need very little.

**In the rules below, ✓ marks what's proved,** up to the end of its sentence. Everything else is only tested, but for one rule that's checked on every call: the page can't ask for a forecast beyond four times today's size, or for the coverage or cost of a collection that's smaller than today's.

The proofs have three gaps:

- **They cover the calculations, and not the page around them.** It's only tested that what you type is read correctly and reaches the right calculation, and that the cards, the table, the curve and the download show its answer.
- **They don't show that the forecast is right.** They show that the figures agree with it and with each other. Fitting the model, the chance of a new word and the forecast's own figures are only tested. The page hasn't been tried on real Icelandic speech.
- **The counter's proofs start from a text's words.** Finding those words, skipping markup, the warnings, and that the counts are the text's true ones are only tested.

## Rules of the estimate

### The counts

There are two ways of counting, which share the words and the distinct forms. Speakers repeat their own words, so prefer the second if you have five recordings or more.

- **By word,** you add how many forms appear exactly one to ten times. ✓ There has to be a word, the ten counts can't imply more forms or words than the collection holds, each remaining form needs 11 words, and every word needs a form.
- **By recording,** you add the recordings, how many forms are in exactly one to ten of them, and the *unshared words*, which are all the words whose form is in only one recording. ✓ It takes five recordings, no form can be in more than there are, each form needs a word in each of its recordings, every word needs a form, and every recording needs a word. ✓ For any accepted counts, there's a list of forms that has them, with enough words for every recording. That these can then be shared out among the recordings is only tested.

✓ An estimate uses just the chosen way's counts, and there's none while one of them can't be read. A blank is never taken for a zero. Thousands may be written as 12,500 or 12.500. A count of 0 gets no bar, and any other gets at least a sliver.

The hours under the totals need only the words and the pace, and change no verdict. ✓ They're rounded to the nearest tenth.

The two interview examples and the pilot are simulated, and aren't measurements of Icelandic. The Shakespeare counts weren't checked against the paper, and the page says so.

### The method and the curve

The chance of a new form is Good and Turing's: the forms seen once, divided by the words. By recording, it's the unshared words, divided by all the words. Coverage is the rest, rounded down to 0.01%.

The forecast is Fisher's negative binomial model, fitted to the ten counts as in Efron and Thisted (1976). The chance falls from today's as that model says, and new forms are forecast from the forms seen once, or found in one recording. The best case uses Chao's curve, and never takes more words or shows more forms than the forecast. The curve before today is what a random part of the words or the recordings would hold, with a guess at how the common forms are spread.

- ✓ Coverage and forms never fall as the collection grows, up to four times today's size, and there are never more forms than words, or more new forms than new words. The page adjusts any estimate that would break this. That the adjustment is no more than rounding is only tested.
- ✓ The curve starts from nothing, passes exactly through today's totals, and never falls, even at the goal's marker. ✓ The best case starts from today's totals, and never falls either.
- You can point along the curve, or move along it with the arrow keys, Page Up, Page Down, Home and End.

### Goals

✓ Every goal gets one of these verdicts. The limits are rules of thumb, and not confidence levels.

| The smallest size that meets the goal | Verdict | If the counts are in doubt |
|-|-|-|
| Today's | Already met | Seems met |
| Up to twice today's | Firm estimate | Rough estimate |
| Up to four times today's | Rough estimate | Rough estimate |
| Anything larger | Too distant, with no figures | Too distant, with no figures |

- ✓ Only the added words are paid for, as the fewest whole hours that hold them, at the two prices.
- ✓ A higher goal never takes fewer words or hours, costs less or brings fewer new forms, and is never firm when a lower one is rough.
- ✓ "Times its size" is rounded up to a hundredth, so a size that's over twice today's is never 2.00 times.
- ✓ The comparison has one row for your goal and one for each round goal, in order, and each row follows these rules. ✓ The round goals are above today's coverage. How they're picked is only tested.
- If no goal is in reach, the card says to collect more and count again.

### Money to spend

The amount is whole, from 0 to a trillion, and is written as the prices are. It affects only its own card, which is hidden with the goal's while there's no estimate.

- ✓ Money buys as many whole hours as it pays for at both prices, the rest is left over, and the words are those hours at the pace.
- ✓ It buys nothing only if it's less than an hour's cost, the pace or a price can't be read, or both prices are 0. The card then says what an hour costs, or asks for a correction.
- ✓ The new forms, the coverage and the verdict are those of the size that all the hours bring, by the same limits as a goal. So a firm goal's cost can be rough here, if its last hour passes twice today's size.
- ✓ It's "Too distant" exactly when that size is over four times today's, and the forms and the coverage are then those at four times. The card still gives the hours, the money left over and the words, which aren't estimates.
- ✓ More money never buys fewer hours, words or forms, or less coverage.
- ✓ A goal's cost, or any more, buys at least that goal's hours and coverage, even if its last hour passes four times today's size. The two exceptions are that 0 buys nothing, and that the field refuses more than a trillion.

### Doubts

Counts can be possible and still not be safe to lean on. ✓ They're in doubt in just these cases, and the first that applies is the one that's given:

1. **The ten counts are an example's, and the words or the forms aren't.** That happens because an example's counts stay behind the way that you didn't fill in. They may be from either of its ways. The doubt names an example that has them, and nothing is erased.
2. **There are fewer than 12 recordings,** when counting by recording.
3. **The first or the second of the ten counts is under 50.**
4. **The first count is less than 1.5 times the second,** where Zipf's law makes it at least 2 times. The cause may be a dropped digit or a narrow vocabulary.
5. **A count is far from what the model expects.** Noticing this kind is only tested.

✓ While there's a doubt, nothing is "Already met" or a firm estimate, for a goal, for money or in a row of the comparison.

Some mistakes raise no doubt. Changing even one of an example's ten counts ends the first kind, and counts that are left from a collection of your own aren't noticed. Nor is a slip that leaves plausible counts. In counts like the interview archive's, an extra zero in the words, or 23,987 for 32,987, turns 72 hours into "Already met". The hours under the totals let you see the first of those.

### What an estimate assumes

Both cards give the chosen way's assumption with every answer but "Too distant". So the money card's figures for four times today's size come without it.

- **By word, it assumes that words come in no special order.** Real speakers return to their own topics, so expect less coverage and a higher cost. On simulated text in random order, firm estimates asked for between 3% too few words and 35% too many, and the worst were in languages whose forms were running out. But the first third of an English manual gave a 3.6% chance of a new word and raised no doubt, and 12.4% of the words in its last third were new.
- **By recording, even a firm estimate assumes that new recordings are like the ones you have.** New regions, speakers or topics will cost more. On 12 or more simulated interviews, the forecast's coverage was within 1 point at twice the size, and up to 1.7 points too low at four times.
- **The two ways aren't compared.** A goal can be "Already met" by word while the counts by recording, which the page also holds, put it many hours away. Only the assumption about order hints at that.

### The download

The download has the comparison's goals, an empty row, and then what they rest on. ✓ Those closing lines have the way of counting, its assumption, any doubt and its twelve or fourteen counts, and also the pace and both prices if the goals are priced. Otherwise, just the pace or price that can't be read is left blank. The assumption is labeled "Warning". The lines' wording, and writing them into the file, are only tested.

### Saving, Undo and links

- Entries are saved in the browser. Each way keeps its own counts, but for the two totals. Clear blanks both ways, and leaves the choice between them.
- Clear, an example and a counted text each offer Undo for ten seconds, unless they change nothing. After that or a reload, the old counts are gone.
- Undo keeps a way of counting, a goal or a price that was set afterward, and asks before it erases later counts.
- A later example's goal and way count as set afterward. So undoing the earlier of two examples keeps them, which can turn your goal into one that's "Already met". Undo the later one first.
- The money to spend is saved and linked too, and Clear, the examples, the counter and Undo leave it alone.
- A link that lacks an entry is refused, unless it then looks like an older one. Links and entries from before there was money to spend open with it blank, and those from before there was a choice of ways open by word.

## Rules of the counter

**Count a text** works out both ways' counts from transcripts. It takes the files in the order added, and then the pasted text. For each, it leaves out what isn't plain text, skips markup, leaves out copies and repeats, counts the rest, and looks for anything to warn of. It then reports what became of the text. Removing a file, or changing the box for markup, counts all the texts afresh.

### Words and recordings

- Case and punctuation are ignored. Points and commas part words, so "t.d." and "1.500" are two each.
- Each file, and the pasted text, is one recording if any of its words are counted.
- The counter can't tell that a file holds two interviews, or half of one. An interview in several files makes coverage look higher, with no warning, so the counter's help says that each belongs in exactly one.
- ✓ There are counts by recording exactly when there are five recordings or more. **Use these counts** then fills in both ways and chooses "By recording". Otherwise it chooses "By word", and blanks the counts by recording.
- ✓ Both ways get the same totals, and today's coverage by recording is never above that by word.

### Files that are left out

- **A folder, or a file that can't be read,** is left out. The page can't tell those apart, and never looks inside a folder. So it says that the file couldn't be read, and to drop a folder's files instead.
- **A file that isn't UTF-8** is left out for that reason, whatever it holds.
- **XML, RTF, JSON and Praat files** are left out. The report names the format, and says to export it as plain text. Those are texts that begin with `<?xml`, as an ELAN file does, or with `{\rtf`, `{"`, `[{` or `File type = "ooTextFile`, even after a byte order mark or white space. White space may follow the first bracket of `{"` and `[{`. A transcript that begins in one of those ways is left out too. Other code isn't noticed, such as HTML or JSON that begins with `["`.

### Markup

Speaker names, time stamps and notes are skipped, unless their box is unticked. That takes three steps in each line:

1. Everything from a "[" to the next "]" is skipped, as if it were a space.
2. Each piece between white space is skipped if it has no letter, and has a colon between two digits.
3. The first remaining piece is skipped if it ends in a colon.

A subtitle's number is skipped too. That's a line of just digits, directly above a line that begins with two time stamps joined by "-->".

A line ends at a line feed, a carriage return, or the two together. Any Unicode white space parts pieces, and characters that can't be seen are ignored, as they are in words. The skipped words in the totals include those of a text that's then left out as a copy.

The counter guesses no further, so these still count as words:

- a name of two words ("Jón Þór:"), with no space after its colon ("ANNA:já"), or with something before it ("- ANNA:", or the arrow between two time stamps);
- a time stamp with a letter or with no colon ("10:30am", "01.02");
- a note in other brackets, or one that isn't closed on its line;
- a subtitle cue's name and settings, and a header such as "WEBVTT".

Some speech is skipped by mistake: a time or a score ("14:30", "2:1"), a line's first word if a colon follows it, and a number that stands where a subtitle's would.

### Copies and repeats

A copy of a whole text is left out at any length. A passage of 50 or more words that repeats an earlier one, form for form, is left out whole, and a shorter repeat isn't noticed. The earlier passage is in an earlier text, or ends before the repeat begins, and may itself have been left out as a repeat. No passage spans two texts. If a text loses words in either way, its report says how many.

✓ A word is taken for a repeat only if it's in 50 words that match an earlier 50, which end before they begin. ✓ Leaving out repeats never loses a form. That every repeat is found, and that no other word is lost, is only tested.

A repeated passage belongs only to the recording where it first came. So a file that holds the whole collection is left out if it comes last. If it comes first, it's the only recording, and the estimate is by word, which can look far better covered.

### Warnings

A warning changes no count, and never blocks **Use these counts**. It's shown only in the counter, so the estimate doesn't repeat it, though what it warns of can turn a goal into one that's "Already met". The totals say how many texts have a warning, and name the first that was counted. A text that's left out, as a copy is, has none.

**A text whose lines begin alike is warned of,** since "Speaker 1:" would count as speech. So would the columns that ELAN may write when it exports plain text.

- It goes by the lines that still have words once any markup is skipped. There have to be 20 or more, and one or two forms have to begin at least half.
- The warning names the two forms that begin most. It leaves out the second if that begins just one line, and the first begins half by itself.
- Labels go unnoticed in a shorter text, in the middle of a line, or if no two begin half the lines, as with five speakers who take equal turns. Speech whose lines do begin alike is warned of too.

**A text that looks like a version of an earlier one is warned of,** since a draft would count as a new recording, and make its speaker's own forms look shared. The warning names the earlier text.

- The two have to share at least 40% of each one's passages of five words. That's judged by a sample of about one passage in 16, which has to hold 30 from each. A passage belongs to the first text that had it.
- A draft with a tenth of its words changed shares about 59%. In simulations, half of such drafts were missed at 500 words, one in 1,000 at 1,500, and none in 20,000 at 3,000.
- A draft goes unnoticed if more than about a sixth of its words are changed, or if it holds only a small part of the interview. Two files that overlap by 40% are warned of too, unless the later is all repeats.

### Speed

In Chromium, five million words count within ten seconds, as one file or as 500, with markup or as subtitles. So does counting them again, after a file is removed or the box is changed. The slowest cases take 4 to 10 seconds, as the machine's speed varies. Thousands of small files may take over ten seconds, and so may more words: fifteen million in 1,500 files took 21.

## For programmers

    stet prove          # proves the claims
    stet test           # runs the tests, some of them in Chromium
    stet test --scripts # also drops folders, and times five million words, on the built page

After a change to the counter, also time its odder cases, such as repeats, labels, drafts and a line for each word:

    stet build && SITE=site/tmp/site python3 slow/five_million_odd_words.py

The estimate's rules and claims are in site/src/rules, and the counter's are in site/src/rules/counter, where tally.stet takes a text through each step. The entries are in site/src/worksheet.stet, and the views are in site/src/views. Each file's tests are beside it.

### How the rest is tested

- **The forecast** is compared with a separate calculation, with Good and Toulmin's series, and with made-up languages whose true answers are known, one of them with speakers who repeat themselves. Each generated collection is tried with unrelated counts and with counts that taper by Zipf's law, by word and by recording, and again at about a trillion words.
- **The doubt about an uneven count** is tried at both edges of its allowance, and with every dropped digit in the ten counts of two examples.
- **The counter** is compared with slow, plain models: a search for repeats in texts that quote each other, the three steps of skipping markup taken one by one, and a search of every pair of forms for labels. Versions are tried on simulated interviews and their drafts. Tests also check that subtitles have the counts of their speech, that every word is counted, skipped or left out, and that any order of adding files, removing them and changing the box gives what counting afresh would.
- **The page's** tests follow the example above, and read back the figures, the labels, every point of the lines and the band for six collections, the markers against the axes, each row of the table against the goal card, and the download, which by word they make again from its own entries. They also try saving, Undo from two tabs, Escape in the counter, the keyboard along the whole curve, and old and damaged links.
- **The built page** is given folders, missing files and other encodings in Chromium. It's timed there too, where 500 different interviews have to get no warning.

### Stet's parts

The page uses the starter's look, extra/data_table, uploads, icons, and the dialog, menus and toasts widgets. The counter lists its files itself, since the list in uploads is for files that are being sent. There's no part for charts, so the curve is drawn by hand. It leaves out extra/zoomable, since a smooth curve has no detail to zoom in on, and widgets/tooltips, since the curve's readout follows a position and not an element.
