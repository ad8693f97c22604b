# Reviews

## 2027-01-08, at 30876a3

**No bug was found.** Some known limits can make a budget too low, and are listed below for the owner.

### What was tried

All of it was on the built page, in Chromium.

- Some 700 random collections of up to a trillion words, in both ways, with the extreme paces, prices and amounts. Today's coverage and both cards' hours, words, money and coverage agreed with a separate calculation.
- 60 sets of files that quote and copy each other, added in two drops and with one removed. The counts agreed with a plain search for repeats.
- 5 to 54 simulated interviews, against their true coverage. From 12 recordings up, the forecast by recording was within 1 point at twice the size, and up to 1.7 points too low at four times.
- Subtitles, nested notes, odd Unicode, text pasted along with a picture, a double click on Remove, and Escape over and over. Five million words in 500 files, or 20,000 small files, each took about 9 seconds.
- Links with odd currencies, cut short or added to. Two tabs, Clear twice, several Undos, a reload, full or blocked storage, the download, pointing along the curve, and a phone's screen.

### For the owner to decide

These follow README.md's rules, so they aren't counted as bugs. The first four use 20 simulated interviews of 9,000 words, with eight words to a line and a goal of 81. Their true coverage is 77.7%. As plain text, the page says 77.52% and a firm 17 hours.

1. **Common transcript formats are counted as speech, and no doubt is raised.** Should the counter skip these, or warn when most lines begin alike?
   - With "Speaker 1:" or "Speaker 2:" before each line, it says 82.01% and "Already met". Names such as "Jón Þór:" do the same.
   - So does a tier, a speaker and two times before each line, parted by tabs. An ELAN user may well get that by taking the page's advice to "Export it as plain text".
   - As SRT subtitles, each cue's number counts as a word, which README.md doesn't list. It says 80.01% and a firm 5 hours.
2. **Those cue numbers also hide a repeat.** Add two of the interviews again, each without its first 800 words. As plain text, all 16,400 words are left out. As subtitles numbered from 1, none are, and coverage is 83.47%. That raised a doubt in one of two simulations, and the other said "Already met".
3. **An interview in several files counts as several recordings.** With each in three files, it says 81.35% and "Already met", with no doubt. Should the counter say that an interview has to be in one file?
4. **By word, the same interviews are at 83.52%, and "Already met".** The warning about order is there, but nothing says that the counts by recording, which the page also holds, put the goal 17 hours away.
5. **Undoing the earlier of two examples keeps the later one's goal and way.** Load "Interviews by recording", and enter 55 recordings and a goal of 90, which takes 82 hours. Load that example again and then "Pilot study", press the older Undo, and choose "Undo anyway". The counts come back, but by word and with the pilot's goal of 84, so the card says "Already met". Undoing the newer one first brings everything back. Should an example's goal count as one that "was set afterward"?
6. **Money that's "Too distant" gets a forecast with no warning.** In the archive, 12,312,000 ISK shows 73,475 new forms and 95.9%, with the warning about order. 12,388,000 gives the same two figures, for four times the size, without it.
7. **A plausible slip still turns 72 hours into "Already met",** as with 23,987 for 32,987 in the archive. An earlier ticket accepted that.

## 2027-01-08, at 508812d

**No bug was found.** This review looked where the one above didn't, and adds six limits for the owner.

### What was tried

All of it was on the built page, in Chromium.

- Some 1,370 random steps with the mouse and keyboard, shared between two tabs. After each, both tabs showed the same figures, curve and table as a fresh page with the saved entries.
- 3,000 tiny collections at the edge of what's possible, in both ways. The page refused just those that a separate check did, and no curve fell.
- Entries and links made by three earlier builds, which all opened with their own figures. A tab left open on an old build didn't overwrite the newer entries.
- Back, a frozen tab, Ctrl+Z, a dead key, printing from dark mode, seven Undos on offer at once, and Undo with the counter open.
- Files in UTF-16, in Windows-1252, in capitals, and missing from the disk. Fifteen drops in quick succession, dragged text, and a paste of 486,000 words, which took 4 seconds. Fifteen million words in 1,500 files took 21 seconds.
- 18 made-up languages at four sizes each, by word, against their exact coverage.

### For the owner to decide

None of these breaks a rule in README.md, so they aren't counted as bugs. Items 2 to 4 use 20 simulated interviews of 9,000 words, whose true coverage is 79%. As plain text, the page says 78.62%, and that a goal of 83 takes a rough 26 hours.

1. **An example's counts stay behind the other way of counting, and then pass for your own.** With the interview archive showing, as on a first visit, choose "By recording". Type in the counts of "Interviews by recording" by hand, as if they were yours. A goal of 90 takes 82 hours. Now choose "By word". It says 93.21% and "Already met", from your totals and the archive's simulated rare counts. The note that they're an example is gone, and no doubt is raised. It happens the other way round too. Should the page blank or mark the hidden counts when the totals change?
2. **A second version of a transcript counts as a new recording.** Add a draft of one interview, in which a tenth of the words differ. Only 318 of its words are left out, and the goal takes a firm 11 hours. With two drafts it's a firm 3 hours, and a goal of 82 goes from 17 hours to "Already met". It took three such drafts to raise a doubt. Should the counter warn when two files are nearly the same?
3. **Dropped RTF, JSON and Praat files are counted, code and all.** The button asks for text files, but a drop takes any. RTF writes "ð" as `\'f0`, which cuts words apart, so the page says 95.59% and "Already met". JSON with `\u00f0` gives 95.56%, and TextGrid files 89.31%. Each file's note says "counted", and no doubt is raised. Should these be left out, as XML is?
4. **A file that holds the whole collection changes the answer if it comes first.** After the 20 interviews, it's left out as repeats. Before them, they're all left out, so there's one recording, and by word the page says 87.4% and "Already met". The counter does show "1 recording", and says that it will choose "By word".
5. **Firm estimates can ask for more than README.md's 23% too many words.** Five of 64 did, by 27% to 35%, in languages whose forms were running out. The worst had 30,000 forms by Zipf's law, 180,000 words and a goal of 98.01. It was told 169,783 more words, where 125,451 would do. None asked for even 1% too few.
6. **A dropped folder is "left out, since it isn't UTF-8 text",** though all its files are UTF-8. A file that's missing from the disk gets the same note. That could send someone off to convert good files.

### Found afterward by the gate, and mended

**Five million words could take more than README.md's ten seconds.** The gate measured 10.4 seconds for one file. On the same kind of machine, 500 files took from 7.5 to 13.6 seconds, as its speed varied. The two commits after this review's make those cases about 30% quicker, and change no count. In five runs of test/five_million_words.py, the slowest case then took 7.4 seconds.
