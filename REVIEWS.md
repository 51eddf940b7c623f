# Reviews

## 2027-01-08, of 885e51b

I drove the built page in headless Chromium, and the rules through tests that aren't committed. There are two bugs.

### Bugs

**1. Waking an old tab erases a newer card, with no yes to New card.** It's rare, since the site's data has to be cleared while that tab sleeps, but nothing brings the card back.

- *Input:*
  1. In tab A, say yes to New card once, and let panel 1 fill.
  2. Have the browser freeze A, as it may a background tab. I used DevTools' `Page.setWebLifecycleState`.
  3. Clear the site's data. I used `Storage.clearDataForOrigin`.
  4. Open tab B, which is blank. Point at (500, 505), and whistle at 42.8 and 52.2 on the clock. B has ten panels, and a stamp of 54.5.
  5. Wake A.
- *Right:* the ten panels and the stamp stay. All were earned after the only New card, and README.md says "Only a yes to New card loses a kept panel".
- *Seen:* both tabs drop to A's one panel and no stamp, without a word, and a reload shows the same. If A never had a New card, or was never frozen, nothing is lost.

**2. Whistle does nothing while a finger is leading him.**

- *Input:* on a touch screen of 390 by 800 (emulated), slide a finger to the circle and keep it there. With a second finger, tap Whistle.
- *Right:* he whistles. README.md offers a finger to lead him, the notice says "Hold him there", the whistle has to be timed, and a phone has no W.
- *Seen:* three taps in a row gave no whistle and no break, on each of two visits. The same tap whistles once the first finger is lifted, but nothing on the page says to lift it.

### For the owner to decide

- **Panel 8 can show a float being sent back that had already left.** Point at (500, 505), whistle at 42.8, and point at (700, 505) at 50.0. At 61.5 panel 8 is revised, with both floats in the picture and both signs red, while its report says "The parrot was through the intersection". The pose is real, but the street gives such a float a green sign. Panel 7 can be taken with a float gone, too.
- **The clock runs while New card asks its question,** and P does nothing then. Five seconds spent there and a Cancel cost the round five seconds. A report does stop it.
- **With him at the very back, passing floats' signs are told apart only by their rims.** Whistle at 42.8 as above, and at 43.2 point at (500, 335). At 44.0 the signs are side by side, with both poles behind him. They swap places in one step as the floats cross, as README.md says.
- **In a short window, Whistle and the circle aren't on the screen together.** That's so at 844 by 390, a phone on its side, and at 900 by 560 with a minimum font size of 20.
- **W goes by the letter.** Shift+W doesn't whistle, nor does that key on a Russian layout. With Caps Lock it does.

### Tried, and found sound

- The ticket's cases 1, 2, 5 and 6. Case 5 stamps 54.5.
- Four random plays of 15 minutes or more, which led him along the back in two lanes. In nearly 12,000 readings of a sign's pixels, the worst had a glove over one corner. Nothing panicked.
- Every 8 across and 14 down in the circle. Unison came in 37 to 45 seconds.
- 1,661 random whistles while he trotted about. From half a second on, his gloves always gave the held signals.
- 13,218 random poses as stored panels. Each read back the same.
- New card with two tabs open, five times over. No old panel came back.
- Killing the browser after a stamp. The panels always came back, and the stamp did if it was 0.3 seconds old.
- Save card twice at once, Sound on (unheard), dark mode, and scrolling a report by the arrow keys in large type.
