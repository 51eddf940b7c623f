# Reviews

## 2027-01-08, of 885e51b

I drove the built page in headless Chromium, and the rules through tests that aren't committed. There are two bugs.

### Bugs

**1. Waking an old tab erases a newer card, with no yes to New card.** It's rare, since the site's data has to be cleared while that tab sleeps, but nothing brings the card back.

- *Input:*
  1. In tab A, say yes to New card once, and let panel 1 fill.
  2. Have the browser freeze A, as it may a background tab. I used DevTools' `Page.setWebLifecycleState`.
  3. Clear the site's data. I used `Storage.clearDataForOrigin`.
  4. Open tab B, which is blank. Point at (500, 505), and whistle at 42.8 and 52.2 on the clock. B has ten panels, and a stamp of 54.5.
  5. Wake A.
- *Right:* the ten panels and the stamp stay. All were earned after the only New card, and README.md says "Only a yes to New card loses a kept panel".
- *Seen:* both tabs drop to A's one panel and no stamp, without a word, and a reload shows the same. If A never had a New card, or was never frozen, nothing is lost.

**2. Whistle does nothing while a finger is leading him.**

- *Input:* on a touch screen of 390 by 800 (emulated), slide a finger to the circle and keep it there. With a second finger, tap Whistle.
- *Right:* he whistles. README.md offers a finger to lead him, the notice says "Hold him there", the whistle has to be timed, and a phone has no W.
- *Seen:* three taps in a row gave no whistle and no break, on each of two visits. The same tap whistles once the first finger is lifted, but nothing on the page says to lift it.

### For the owner to decide

- **Panel 8 can show a float being sent back that had already left.** Point at (500, 505), whistle at 42.8, and point at (700, 505) at 50.0. At 61.5 panel 8 is revised, with both floats in the picture and both signs red, while its report says "The parrot was through the intersection". The pose is real, but the street gives such a float a green sign. Panel 7 can be taken with a float gone, too.
- **The clock runs while New card asks its question,** and P does nothing then. Five seconds spent there and a Cancel cost the round five seconds. A report does stop it.
- **With him at the very back, passing floats' signs are told apart only by their rims.** Whistle at 42.8 as above, and at 43.2 point at (500, 335). At 44.0 the signs are side by side, with both poles behind him. They swap places in one step as the floats cross, as README.md says.
- **In a short window, Whistle and the circle aren't on the screen together.** That's so at 844 by 390, a phone on its side, and at 900 by 560 with a minimum font size of 20.
- **W goes by the letter.** Shift+W doesn't whistle, nor does that key on a Russian layout. With Caps Lock it does.

### Tried, and found sound

- The ticket's cases 1, 2, 5 and 6. Case 5 stamps 54.5.
- Four random plays of 15 minutes or more, which led him along the back in two lanes. In nearly 12,000 readings of a sign's pixels, the worst had a glove over one corner. Nothing panicked.
- Every 8 across and 14 down in the circle. Unison came in 37 to 45 seconds.
- 1,661 random whistles while he trotted about. From half a second on, his gloves always gave the held signals.
- 13,218 random poses as stored panels. Each read back the same.
- New card with two tabs open, five times over. No old panel came back.
- Killing the browser after a stamp. The panels always came back, and the stamp did if it was 0.3 seconds old.
- Save card twice at once, Sound on (unheard), dark mode, and scrolling a report by the arrow keys in large type.

## 2027-01-08, of 77430d9

This looks where the review above didn't: at the layout as it changes, the keyboard, the sound, later rounds, and storage that's full. The code is the same, so that review's two bugs still stand. I drove the built page in headless Chromium, with touch emulated. There are two more bugs, both small, and neither loses anything.

### Bugs

**1. The whole card jerks sideways whenever a panel in the bottom row fills.** It takes a browser whose scrollbars take up room, as is usual on Windows, and no other setting.

- *Input:* open a blank card in a window of 1440 by 900, point at (500, 505), and watch for 30 seconds.
- *Right:* only the new panel moves. The card fits the window, and the street has to keep still under the pointer, as it does when the notice or the stamp changes.
- *Seen:* a scrollbar appears for about a tenth of a second, and the card and the street jump 7.5 pixels left and back. That happened six times, at about 4.7, 8.0, 16.3, 19.6, 22.7 and 25.9 seconds, once for each of panels 4 to 9. They jump at 900 by 560, 1280 by 640, 1366 by 650 and 1920 by 950 too, but not at 1110 by 900.

**2. On a phone in large type, Pause puts Save card under your finger.**

- *Input:* at a minimum font size of 16, on a touch screen of 412 by 800, tap the middle of Pause. Two seconds later, tap the same place.
- *Right:* the parade plays on. Pause and Play are one button, and README.md honors that size in that window.
- *Seen:* the first tap rearranges the buttons, so that Play is 66 pixels to the left, and the street jumps up by 56. The second downloads in-case-of-samba.png, and the parade stays paused. It also does at size 20 and 390 wide, though the street stays put. Save card takes Pause's place as well at size 14 and 375 wide, at 16 and 414, at 18 and 360, and at 20 and 393 or 402. With no minimum size, it did so at none of twenty widths.

### For the owner to decide

- **Two slow taps on New card can erase the card.** At a minimum font size of 20 and 360 by 560, Start over appears over two fifths of New card. Two taps at (264, 328) that were 0.4 seconds apart blanked the card. At a quarter of a second, the second tap is ignored. The buttons overlap in a few other short windows, such as 568 by 320.
- **Zooming in doesn't enlarge the lettering at first.** In a window of 1920 by 950, a caption is 13 pixels of the screen at 100%, 110%, 125% and 150%. It's 21 at 175%. README.md promises only the minimum font size, but many who need large type use zoom.
- **Panel 1 can stay blank while he does what its hint says.** Let him dance in the circle for 20 seconds, say yes to New card in a second tab, and close that at once. After two more minutes of pulses, panel 1 still says "Let a pulse reach him." A whistle then fills it, once the break is over.
- **The first ring after a break can leave without its drum.** That was one ring of 154, in a minute with four whistles.

### Tried, and found sound

- The ticket's cases 3 and 4, at 1440 by 900 and 390 by 800.
- An hour's play of 18 rounds, with the card blanked every few seconds. All 1,353 stored panels were read back, including those taken while changing lanes or celebrating. Nothing panicked, and the heap grew by under 1 MB.
- Through a test that isn't committed, a player who whistles 0.2 to 0.6 seconds after both signs turn green. Every round took 51 to 88 seconds. Without the whistle, ten minutes at each of seven places in the circle cleared none.
- Storage that fills up in play, and then has room again. The page warned, and then kept everything.
- Killing the browser 0.3 seconds after New card, and again after more play. The old panels showed for a moment and went, and the new ones stayed.
- Sound, rendered and measured, though still unheard. It never clips, and every other ring had its drum within 0.03 seconds. With it on, the clock kept real time for two minutes.
- The keys before, in and after both dialogs, Enter held on New card, Back, and addresses with a query or a fragment.
- All lettering on a full card and in its dialogs, in up to 14 windows, on a touch screen and with a default font size of 20 or 24. The saved picture, by eye.
