# Reviews

## 2027-01-08, at 30876a3

**No bug was found.** Some known limits can make a budget too low, and are listed below for the owner.

### What was tried

All of it was on the built page, in Chromium.

- Some 700 random collections of up to a trillion words, in both ways, with the extreme paces, prices and amounts. Today's coverage and both cards' hours, words, money and coverage agreed with a separate calculation.
- 60 sets of files that quote and copy each other, added in two drops and with one removed. The counts agreed with a plain search for repeats.
- 5 to 54 simulated interviews, against their true coverage. From 12 recordings up, the forecast by recording was within 1 point at twice the size, and up to 1.7 points too low at four times.
- Subtitles, nested notes, odd Unicode, text pasted along with a picture, a double click on Remove, and Escape over and over. Five million words in 500 files, or 20,000 small files, each took about 9 seconds.
- Links with odd currencies, cut short or added to. Two tabs, Clear twice, several Undos, a reload, full or blocked storage, the download, pointing along the curve, and a phone's screen.

### For the owner to decide

These follow README.md's rules, so they aren't counted as bugs. The first four use 20 simulated interviews of 9,000 words, with eight words to a line and a goal of 81. Their true coverage is 77.7%. As plain text, the page says 77.52% and a firm 17 hours.

1. **Common transcript formats are counted as speech, and no doubt is raised.** Should the counter skip these, or warn when most lines begin alike?
   - With "Speaker 1:" or "Speaker 2:" before each line, it says 82.01% and "Already met". Names such as "Jón Þór:" do the same.
   - So does a tier, a speaker and two times before each line, parted by tabs. An ELAN user may well get that by taking the page's advice to "Export it as plain text".
   - As SRT subtitles, each cue's number counts as a word, which README.md doesn't list. It says 80.01% and a firm 5 hours.
2. **Those cue numbers also hide a repeat.** Add two of the interviews again, each without its first 800 words. As plain text, all 16,400 words are left out. As subtitles numbered from 1, none are, and coverage is 83.47%. That raised a doubt in one of two simulations, and the other said "Already met".
3. **An interview in several files counts as several recordings.** With each in three files, it says 81.35% and "Already met", with no doubt. Should the counter say that an interview has to be in one file?
4. **By word, the same interviews are at 83.52%, and "Already met".** The warning about order is there, but nothing says that the counts by recording, which the page also holds, put the goal 17 hours away.
5. **Undoing the earlier of two examples keeps the later one's goal and way.** Load "Interviews by recording", and enter 55 recordings and a goal of 90, which takes 82 hours. Load that example again and then "Pilot study", press the older Undo, and choose "Undo anyway". The counts come back, but by word and with the pilot's goal of 84, so the card says "Already met". Undoing the newer one first brings everything back. Should an example's goal count as one that "was set afterward"?
6. **Money that's "Too distant" gets a forecast with no warning.** In the archive, 12,312,000 ISK shows 73,475 new forms and 95.9%, with the warning about order. 12,388,000 gives the same two figures, for four times the size, without it.
7. **A plausible slip still turns 72 hours into "Already met",** as with 23,987 for 32,987 in the archive. An earlier ticket accepted that.
