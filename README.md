# How Much More Text

A web page that estimates how many new word forms more transcribed speech would turn up, and what a coverage goal would cost. It runs in the browser, with no server. It's written in Stet, whose pages are experimental, and has only been tried in Chromium.

1. Enter the collection's words, its distinct forms, and how many forms appear once, twice and so on up to ten times. **Count a text** works these out from transcripts. Thousands may be written as 12,500 or 12.500.
2. Read the chance that the next word is new, and point along the discovery curve.
3. Set a coverage goal and the prices of a recorded hour, to get the words, hours and cost. Download the comparison of goals, or copy a link for a colleague.

Entries are saved in the browser. The first prices are placeholders, and the interview and pilot examples are simulated, and aren't measurements of Icelandic. The Shakespeare counts were entered without the paper at hand, so check them before citing them.

    stet run --watch    # serves the page
    stet prove          # proves the claims
    stet test           # runs the tests, some of them in Chromium
    stet release        # writes site/dist, to be served at the top of a site

## Open questions

- **How far is "far beyond the existing sample"?** The brief doesn't say. Here an estimate is firm up to twice today's size, rough up to four times, and too distant after that. Those are rules of thumb, and not confidence levels.
- **How well does the model suit real Icelandic speech?** No such data was at hand. On simulated text it errs toward too many hours. But real speech comes in topics, and new speakers bring new forms, which pushes the other way.
- **How low may the first count be?** One that's less than 1.5 times the second is doubted, since Zipf's law makes it at least 2 times. That catches any dropped digit in the interviews' or Shakespeare's first count. A slip that leaves plausible counts can't be noticed, and in a sample as small as the pilot, most slips in the later counts pass for luck.

## The method

The chance of a new form is Good and Turing's: the forms seen once, divided by the words. Coverage is the rest, rounded down to 0.01%. The forecast is Fisher's negative binomial model, fitted to the ten counts as in Efron and Thisted (1976). The best case uses Chao's curve. The curve before today is what a random part of the collection would hold, with a guess at how the common forms are spread.

## The rules that it keeps

These are **proved** for all counts up to a trillion, in site/src/rules.

- **Impossible counts are refused, and no others.** The rare counts can't imply more forms or words than the collection holds, and each remaining form needs 11 words. An empty collection, or words left over with no form to belong to, is refused too. The true counts of a collection are always accepted.
- **The curve's points pass exactly through today's totals, and never fall.** They never show more forms than words, or more new forms than new words. That holds because the estimates are kept within those bounds. That the bounds do no more than round them is only tested.
- **A goal is too distant exactly when the forecast at four times today's size misses it,** and its row in the comparison then has no figures.
- **A goal is already met exactly when today's coverage reaches it.** For any other goal within reach, the size that's given meets it by the forecast, and one word less wouldn't.
- **An estimate is firm only up to twice today's size, and if no doubt was found about the counts.** A doubt is raised by fewer than 50 forms seen once, or twice, by a first count that's less than 1.5 times the second, and by a count that's far from the fitted model. Finding that last kind is only tested.
- **The hours are the fewest whole ones that hold the words,** and the cost is those hours at the two prices.

The rest is **only tested**.

- The forecast's own figures are compared with a separate calculation, with Good and Toulmin's series, and with made-up languages whose true answers are known.
- Reading typed numbers, and splitting text into forms. A blank count is never taken for a zero.
- All that the page shows. Page tests read back the figures, the labels, the curve against its axes, the table and the download, and try saving, Undo and links.

## Stet's parts

The page uses the starter's look, extra/data_table, uploads, icons, and the dialog, menus and toasts widgets. There's no part for charts, so the curve is drawn by hand. It leaves out extra/zoomable, since a smooth curve has no detail to zoom in on, and widgets/tooltips, since the curve's readout follows a position and not an element.
