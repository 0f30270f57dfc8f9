# Reviews

## 2027-01-08, a second review, at 2861f90

Two more bugs were found. The code hasn't changed since the review below, so its bug and its questions still stand.

### Bug: after a crash, a quick Keep loses a kept tune for good

**Input.** The window is short, so this will be rare.
1. Keep two tunes, and quit Chromium normally.
2. Start it again, keep a third, and kill the browser two seconds later.
3. Start it again on `/#tune=agb-cgkdhj-Dwarf-Lullaby`, and click the offer's Keep as soon as it's drawn.

**The right answer.** The tin has four tunes. README.md says "A kept tune is never lost or changed unless you throw it out", and that the tin "outlasts a crash". The only gap that it names is two tabs changing the tin at once, and this is one tab.

**What it did.** The tin had Dwarf Lullaby and the first two. The third was gone, with no notice, and another restart didn't bring it back. That happened in all nine runs with an early mouse click. When a script pressed Keep that early, the new tune was lost instead: its button said "Kept", and then went back to "Keep".

The page first shows the tin without the third tune, and a Keep is unsafe until that appears. It took 0.1 to 0.3 seconds, or 0.5 to 0.9 with the processor slowed six times, to stand in for a slow phone. With a later Keep, or with none, nothing was lost.

### Bug: in high contrast, both sliders are invisible

**Input.** Open the page with forced colors, which Windows' contrast themes turn on. I used `chromium --force-high-contrast`, and DevTools' `forced-colors: active` for a dark theme, at 1366 by 800.

**The right answer.** Volume and Current can be seen, like every other control. README.md says that one is "a wedge with an upright handle" and the other "a thin line with a round one", and the ticket's case 7 has both in view.

**What it did.** Neither slider had a track or a handle, in the light theme or the dark. There was blank space beside "Volume 100" and under "Current". A click on the blank still moves the slider, and Volume showed as an outline once a key had been pressed on it.

### For the owner to decide

- **Should scrolling on a phone be able to turn the volume up?** At 390 by 800, with Volume at 10, I swiped straight up from the slider's right end. The page scrolled, and Volume jumped to 90 and was saved, which is 81 times the signal. The Current slider jumps too. Chromium does this with any plain slider, but this one is 284 pixels wide, lies where a thumb scrolls, and is meant for use during a call.
- **Should the tin hold still on a phone?** At 390 by 800, with its first row in the middle of the screen, it dropped by 47 pixels as No. 24 began. As the year turned at No. 25, it dropped by 424, off the screen. A tap at that moment would miss its button. It held still at Nos. 16 and 17.

### What was tried, and held

All of it was on the built site, in headless Chromium 156. Touch was emulated, and nothing was judged by ear.
- **An hour on a real clock,** with the sound on, in a shown tab and in a hidden one. Each reached No. 93 in 62 minutes. The longest gap between notes was 2.7 seconds, the peak was 0.69, and memory didn't build up.
- **The proved rules,** through 71 harvests of random nudges, encores, pauses, Sows, Keeps and Throw outs, on a fast clock. Each harvest's size, ripeness and descent, and the tin's contents, matched a separate model.
- **Sound:** a link's pitches in all three tunings, and a browser that was stopped for 45 seconds, which went on with no burst of notes.
- **The tin:** a crash just after Throw out, two crashes running, and three tabs opened at once after one. Also a reload or a closed tab straight after Keep, and a clock set back a day.
- **History:** Back with and without the browser's page cache, after another tab had changed the volume and the tuning. Also links with a query or `/index.html`, and a second link while the first was playing.
- **Looks and keys:** dark mode, the Tab order, tablets' sizes, and Throw out in a window of 320 by 200.

## 2027-01-08, at ff1178c

One bug was found.

### Bug: at Volume 0 a hidden page all but stops, and stays silent after it's turned up

**Input.** This needs a real clock and a tab that's really hidden.
1. Open the page in Chromium, and press Listen.
2. Open it in a second tab of the same window, which hides the first. There, press Pause, and slide Volume to 0.
3. Wait two and a half minutes, and slide Volume to 60, still in the second tab.

**The right answer.** README.md says "At 0 the sound still counts as on, so a hidden page plays on", and "All tabs share it". So the first tab should keep its beat of 0.27 seconds and harvest about every 40, and be heard at once at step 3. The ticket's cases 3 and 5 also have the music come back as the slider is raised, from any tab.

**What it did.** After half a minute the first tab slowed to one beat a second, and after a minute to **one beat a minute**. Its label followed step 3, but its next note came 2, 11, 23, 28 and 33 seconds later in five runs. In a sixth, there was still none after 100 seconds. Those runs waited from 120 to 400 seconds at 0.

One tab is enough to see the slowing. Press Listen, slide to 0, and hide it for four minutes: it made no harvest, and no note in the last three minutes. At 5, 10, 20 and 100, it made six harvests. Showing the tab brings its pace back, and nothing saved was lost.

### For the owner to decide

- **Should a hidden page at 0 play on at all?** Nobody can see or hear it. At full pace it would push the tunes that you heard out of the calendar in about 80 minutes, which is the forgotten tab that you had mended for Mute. Only the bug above prevents that in Chromium. It could rest instead, and go on when it's turned up.
- **Should the calendar outlast a crash, as the tin does?** I killed Chromium two seconds after No. 2 was harvested and kept. The tin still had it, but the calendar had lost it, and No. 2 was growing again with no notice. README.md now names this gap.
- **Should a damaged tin give up the tunes that can still be read?** With its last three characters cut off, a tin of 19 showed as empty, with its notice. The next Keep left one tune, and the others only in `tin.unread`, which takes the browser's tools to reach. That's as README.md says.

### What was tried, and held

All of it was on the built site, in headless Chromium 156, mostly by mouse and key events on a real clock. Nothing was judged by ear, or tried on a real phone.
- **Sound:** hidden tabs at 5, 10, 20 and 100, some in Driftwood. A crowded ten-note encore in each voice, with the current strongly behind it, peaked at 0.81 and didn't clip.
- **Volume:** twelve odd saved values, a drag watched from a second window, and full or blocked storage.
- **Links:** 17 whole, broken and odd ones, up to 500,000 characters long.
- **The tin and the calendar:** 125 harvests and a reload, a 25th Keep, double clicks, throwing out a waiting tune, and throwing one tune out in two windows. Also a tab that was frozen or came back by Back, full storage, and saves that were cut short.
- **Looks:** no sideways scroll at eight sizes from 320 by 568 to 1920 by 1080, with an offer showing.

### What's called proved

In a scratch copy, each of these slips left all 124 claims proved. The tests weren't run on them. README.md now says where those proofs stop.
- Moving the slider switches a muted page's sound on.
- Mute leaves the sound at half, or the speaker turns the slider's factor upside down.
- A harvest saves its tab's calendar over any other, or the record that's saved has no harvests in it.
- A tin that finds another tab's change is saved as empty.
- Throw out asks about one tune, and removes another.
- Every bristle sounds as ripe as the one at its arm's elbow.
