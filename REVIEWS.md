# Reviews

## 2027-01-08, at ff1178c

One bug was found.

### Bug: at Volume 0 a hidden page all but stops, and stays silent after it's turned up

**Input.** This needs a real clock and a tab that's really hidden.
1. Open the page in Chromium, and press Listen.
2. Open it in a second tab of the same window, which hides the first. There, press Pause, and slide Volume to 0.
3. Wait two and a half minutes, and slide Volume to 60, still in the second tab.

**The right answer.** README.md says "At 0 the sound still counts as on, so a hidden page plays on", and "All tabs share it". So the first tab should keep its beat of 0.27 seconds and harvest about every 40, and be heard at once at step 3. The ticket's cases 3 and 5 also have the music come back as the slider is raised, from any tab.

**What it did.** After half a minute the first tab slowed to one beat a second, and after a minute to **one beat a minute**. Its label followed step 3, but its next note came 2, 11, 23, 28 and 33 seconds later in five runs. In a sixth, there was still none after 100 seconds. Those runs waited from 120 to 400 seconds at 0.

One tab is enough to see the slowing. Press Listen, slide to 0, and hide it for four minutes: it made no harvest, and no note in the last three minutes. At 5, 10, 20 and 100, it made six harvests. Showing the tab brings its pace back, and nothing saved was lost.

### For the owner to decide

- **Should a hidden page at 0 play on at all?** Nobody can see or hear it. At full pace it would push the tunes that you heard out of the calendar in about 80 minutes, which is the forgotten tab that you had mended for Mute. Only the bug above prevents that in Chromium. It could rest instead, and go on when it's turned up.
- **Should the calendar outlast a crash, as the tin does?** I killed Chromium two seconds after No. 2 was harvested and kept. The tin still had it, but the calendar had lost it, and No. 2 was growing again with no notice. README.md now names this gap.
- **Should a damaged tin give up the tunes that can still be read?** With its last three characters cut off, a tin of 19 showed as empty, with its notice. The next Keep left one tune, and the others only in `tin.unread`, which takes the browser's tools to reach. That's as README.md says.

### What was tried, and held

All of it was on the built site, in headless Chromium 156, mostly by mouse and key events on a real clock. Nothing was judged by ear, or tried on a real phone.
- **Sound:** hidden tabs at 5, 10, 20 and 100, some in Driftwood. A crowded ten-note encore in each voice, with the current strongly behind it, peaked at 0.81 and didn't clip.
- **Volume:** twelve odd saved values, a drag watched from a second window, and full or blocked storage.
- **Links:** 17 whole, broken and odd ones, up to 500,000 characters long.
- **The tin and the calendar:** 125 harvests and a reload, a 25th Keep, double clicks, throwing out a waiting tune, and throwing one tune out in two windows. Also a tab that was frozen or came back by Back, full storage, and saves that were cut short.
- **Looks:** no sideways scroll at eight sizes from 320 by 568 to 1920 by 1080, with an offer showing.

### What's called proved

In a scratch copy, each of these slips left all 124 claims proved. The tests weren't run on them. README.md now says where those proofs stop.
- Moving the slider switches a muted page's sound on.
- Mute leaves the sound at half, or the speaker turns the slider's factor upside down.
- A harvest saves its tab's calendar over any other, or the record that's saved has no harvests in it.
- A tin that finds another tab's change is saved as empty.
- Throw out asks about one tune, and removes another.
- Every bristle sounds as ripe as the one at its arm's elbow.
