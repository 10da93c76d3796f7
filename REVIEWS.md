# Reviews

## 2027-01-09, of 3d516b3

### Bugs, worst first

**1. The undo keys in the Label or name field write one sample's text into another.** Seen on the built page in Chromium, with mouse and key events. Each case begins at a first visit, with the ampersand open.

| Input | The right answer | What it did |
|-|-|-|
| Type "and" as the label, press Enter, then Ctrl+A and Backspace. Open "hello", click Label, and press Ctrl+Z. | "hello" has no label. | "hello" is labelled "and". Its file has `<title>and</title>`, and the label outlasts a reload. |
| Click the name, press Ctrl+A and Backspace, and type "amp". Open "hello", type "hi" as its label, and press Ctrl+Z twice. | "hello" keeps its name. | It's renamed "helloampersand", which outlasts a reload. |
| Type "and" as the label. Open "hello", click Label, and press Ctrl+Z and then Ctrl+Shift+Z. | The ampersand has "and", and "hello" has none. | "hello" is labelled "andand", in its own file and in the set. |
| Type "and" as the label, press Enter, and click Undo. Click Label, and press Ctrl+Z and then Ctrl+Shift+Z. | The label is empty, or "and". | It's "andand". |

A label and a name are part of their own sample, and the ticket says that a file has "the label that I typed". She never typed these for that sample. They're saved at once, with no warning, and a label isn't on the cards or in the set's list. The Undo button takes back the third case, if she notices before a reload.

**2. A tab that slept overwrites another tab's change, if that put the shelf back to the starters.** Seen only in a page test, where `tab.store(:unsent, "library", json.encode(Library()), is_heard: false)` stands for the other tab. A tab that Chromium had really frozen, or kept for Back, heard the change and was right.

- At a first visit, label the ampersand "and", and open Export set. Unheard, another tab undoes the label. Click Download set. README.md says that the tab "finds that out at the click, says so, and downloads nothing". It downloaded the set.
- At a first visit, delete "hello". Unheard, another tab brings it back and opens the ampersand. Type a label. README.md says that her work isn't lost, so "hello" should stay. The saved shelf was ampersand, ink, flourish.

### For the owner to decide

- **Should a held key on a slider be one step?** Each repeat is a step of its own, as only the sheet's are joined. After 210 repeats on Angle, Undo could reach neither the first angle nor the label that was typed before.
- **Should a slider be saved when the system cancels the touch?** The page then showed a tolerance of 2.25 px while 2.9 was saved.
- **Should a refused budget stop the click that follows it?** Typing "4 000" and clicking Download set shows the refusal, and also downloads 6,137 bytes, under the old budget of none.
- **Should a duplicate always get a name of its own?** A copy of "bar ", with a space at its end, is also "bar", and a copy of a sample with no name is also "untitled". A copy of a 60-character name has 62.
- **Is an emoji one character?** The label takes only 30 of "😀".
- **Should labels outlast an earlier release?** README.md says that one from before labels drops them all when it saves. I didn't run an earlier release.

### What was tried, and held

- **Labels:** markup, commas, control characters, half a surrogate pair, joiners, direction marks, variation selectors, Unicode spaces and an input method. The field is in reach at 320 px.
- **The proved rules, on the built page:** 60 random samples out to the sheet's edges. Their counts, sizes, deviations, boxes, titles and ink at each knot were right, and so was their set. Thicken all, Fit and Undo worked with a label.
- **Outlines:** 1,600 random strokes, with the extreme nibs and knots on top of each other, agreed with the slow model. Thicken was tried on a sixth of them, and left no hairline. About 1,500 drawn lines kept within 8 px of the hand. A scribble of 283 knots took 0.8 s, and 1.8 s to thicken.
- **Saving:** typing in two tabs by turns, a frozen tab, Back, a killed browser, a damaged label, and deleting the last sample and undoing that. With full storage, the page kept the new work until a reload.

No real phone, stylus or screen reader was tried, nor any browser but Chromium.
