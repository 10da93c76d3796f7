# Reviews

Nothing in the two reviews below is still open. Their bugs are fixed, apart from the first one's second, and a canceled touch on a slider now changes nothing. The owner has chosen to leave the rest as it is, and README.md has it under Limits.

## 2027-01-09, of 3d516b3

### Bugs, worst first

**1. The undo keys in the Label or name field write one sample's text into another.** Seen on the built page in Chromium, with mouse and key events. Each case begins at a first visit, with the ampersand open.

| Input | The right answer | What it did |
|-|-|-|
| Type "and" as the label, press Enter, then Ctrl+A and Backspace. Open "hello", click Label, and press Ctrl+Z. | "hello" has no label. | "hello" is labelled "and". Its file has `<title>and</title>`, and the label outlasts a reload. |
| Click the name, press Ctrl+A and Backspace, and type "amp". Open "hello", type "hi" as its label, and press Ctrl+Z twice. | "hello" keeps its name. | It's renamed "helloampersand", which outlasts a reload. |
| Type "and" as the label. Open "hello", click Label, and press Ctrl+Z and then Ctrl+Shift+Z. | The ampersand has "and", and "hello" has none. | "hello" is labelled "andand", in its own file and in the set. |
| Type "and" as the label, press Enter, and click Undo. Click Label, and press Ctrl+Z and then Ctrl+Shift+Z. | The label is empty, or "and". | It's "andand". |

A label and a name are part of their own sample, and the ticket says that a file has "the label that I typed". She never typed these for that sample. They're saved at once, with no warning, and a label isn't on the cards or in the set's list. The Undo button takes back the third case, if she notices before a reload.

**2. A tab that slept overwrites another tab's change, if that put the shelf back to the starters.** Seen only in a page test, where `tab.store(:unsent, "library", json.encode(Library()), is_heard: false)` stands for the other tab. A tab that Chromium had really frozen, or kept for Back, heard the change and was right.

- At a first visit, label the ampersand "and", and open Export set. Unheard, another tab undoes the label. Click Download set. README.md says that the tab "finds that out at the click, says so, and downloads nothing". It downloaded the set.
- At a first visit, delete "hello". Unheard, another tab brings it back and opens the ampersand. Type a label. README.md says that her work isn't lost, so "hello" should stay. The saved shelf was ampersand, ink, flourish.

### For the owner to decide

- **Should a held key on a slider be one step?** Each repeat is a step of its own, as only the sheet's are joined. After 210 repeats on Angle, Undo could reach neither the first angle nor the label that was typed before.
- **Should a slider be saved when the system cancels the touch?** The page then showed a tolerance of 2.25 px while 2.9 was saved.
- **Should a refused budget stop the click that follows it?** Typing "4 000" and clicking Download set shows the refusal, and also downloads 6,137 bytes, under the old budget of none.
- **Should a duplicate always get a name of its own?** A copy of "bar ", with a space at its end, is also "bar", and a copy of a sample with no name is also "untitled". A copy of a 60-character name has 62.
- **Is an emoji one character?** The label takes only 30 of "😀".
- **Should labels outlast an earlier release?** README.md says that one from before labels drops them all when it saves. I didn't run an earlier release.

### What was tried, and held

- **Labels:** markup, commas, control characters, half a surrogate pair, joiners, direction marks, variation selectors, Unicode spaces and an input method. The field is in reach at 320 px.
- **The proved rules, on the built page:** 60 random samples out to the sheet's edges. Their counts, sizes, deviations, boxes, titles and ink at each knot were right, and so was their set. Thicken all, Fit and Undo worked with a label.
- **Outlines:** 1,600 random strokes, with the extreme nibs and knots on top of each other, agreed with the slow model. Thicken was tried on a sixth of them, and left no hairline. About 1,500 drawn lines kept within 8 px of the hand. A scribble of 283 knots took 0.8 s, and 1.8 s to thicken.
- **Saving:** typing in two tabs by turns, a frozen tab, Back, a killed browser, a damaged label, and deleting the last sample and undoing that. With full storage, the page kept the new work until a reload.

No real phone, stylus or screen reader was tried, nor any browser but Chromium.

## 2027-01-09, of c72dbd2

This one looked where the review above didn't: a phone's gestures and shapes, inputs that overlap, earlier releases, and large samples. The code is the same, so the two bugs above are still open. All of this was seen on the built page in Chromium, with its simulated touch screen for a phone.

### Bugs, worst first

**1. On a phone, a swipe that scrolls the page changes the sample, if it begins on a slider.**

- *Input:* at a first visit, at 390 by 844, scroll down to the settings. Put a finger on the right part of Tolerance's track, far from its thumb, and swipe straight up. Do the same on Width.
- *The right answer:* the page scrolls, and the ampersand stays as it was. The ticket in 023b249 says that nothing that she has drawn is "changed unless I meant it, or the page tells me".
- *What it did:* the page scrolled, and also saved a tolerance of 3.55 px for 0.25, and a nib 106 px wide for 50. The 88 points became 41, and both changes outlasted a reload. All six sliders do it, and each is over half as wide as the screen. Undo takes it back, if she notices before a reload, but its button has scrolled out of view. A bare slider in Chromium jumps in the same way.

**2. On a phone that's held sideways, the sheet is too small to use, or isn't there.**

- *Input:* open the page in a window that's over 820 px wide and as low as a phone's.
- *The right answer:* a sheet that she can draw on and shape, as SPEC.md asks. At 820 by 360 it's 278 by 162 px, and the page scrolls.
- *What it did:* the sheet is 116 by 68 px at 844 by 390, and 64 by 38 at 821 by 360, which is smaller than a card. At 915 by 320, as with a browser's bar showing, it has no height at all. The page doesn't scroll, and zooming doesn't enlarge the sheet's frame.

**3. With Draw chosen, a double click in a dialog leaves a blot in a sample.**

- *Input:* at a first visit, choose Draw, click Export set, and double-click "hello". Or choose Draw, open "hello", click Delete sample, and double-click Delete. The clicks were about 0.15 s apart.
- *The right answer:* "hello" opens with its three strokes, or is deleted, and nothing is drawn.
- *What it did:* "hello" got a fourth stroke, a dot at (473, 207), which outlasted a reload. Its file went from 200 points to 204. After the delete, "ink" got a seventh stroke. New sample leaves Draw chosen, so she needn't have picked it.

**4. After Escape in the middle of a slider's drag, the page can show one value and save another.** It takes an unusual gesture.

- *Input:* open "hello", and drag x-height from 10 to 18. Press Escape, drag back to 10, and let go.
- *The right answer:* 10 is saved, since README.md says that each finished change is saved at once.
- *What it did:* it showed 10, and 18 after a reload.

### For the owner to decide

- **Should labels outlast a rollback?** This is the question above, now tried with 5fc07bd. Opening one card in that release dropped the label, and the present one then said nothing of it. A tab of that release that was only left open did no harm: it said that it couldn't save.
- **Should the page tell of later work in `:local`?** A tab of 3386afc was left open while the present release saved. A sample that was then duplicated in the old tab was gone from its shelf after a reload, with no notice.
- **Should Thicken all start when the same click enters an x-height?** Type 8, and click it without pressing Enter. The x-height is taken, and nothing is thickened or said. Fit does start after a budget that's typed that way.
- **Does a sample of 100 strokes have to be quick?** With 100 strokes of 8 knots, at an x-height of 6, each nudge and each letter of the label took 1 s, and Thicken froze the page for 17 s. With six small "hello"s, which is 18 strokes, a letter took 0.08 s and Thicken 1.2 s.

### What was tried, and held

- **Random use:** 980 actions with a mouse, a stylus and a finger, with keys and the wheel in the middle of drags, and canceled touches. But for bug 4, the fields agreed with what was saved, and a second tab exported the same file. Undoing everything gave the starters, and redoing it gave the last shelf.
- **Hairlines:** 330 random samples' files were drawn as pixels, and searched for thin ink. A mark often covers only a part of a thin serif or dot, as README.md says, but Thicken left no mark, and no thin ink but two small dots at a tolerance of 4 px. Of 72 more dots, the thinnest that had no mark was 0.49 px wide.
- **Files and storage:** real downloads with awkward names, the clipboard, Back to a page that wasn't kept, full storage with a second tab, and Fit and Download set with storage blocked.
- **The rest:** Help opened during a drag, a drag let go outside the sheet, a touch during a replay, Ctrl+Z behind each dialog, and drawing long loops with an oval nib.

No real phone, stylus or screen reader was tried, nor any browser but Chromium.
