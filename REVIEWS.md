# Reviews

## 9 January 2027, at af0d972

One bug was found, and four cases are left for the owner to decide.

### What was tried

All of it was on the built page, in Chromium 156. Touch was emulated, and no real phone was tried.

- 360 random visits, with any lengths, last fade, beard shapes and guards. Each was checked against
  a separate model of the wait, and for missing guards on the card and lengths above today's. Each
  then came back with both codes on the day that its wait ended. None went wrong.
- Damaged, cut-short, oversized and combined links. Back and Forward after a link, a shop link in a
  second tab while the first was frozen, and saving the picture twice.
- Storage that's blocked, full or cut short, a clock that's put back, and 13 time zones, some with
  Persian, Arabic or Thai settings.
- Dragging the edge past the sides, scrolling by touch, three phone sizes in Turkish, and the
  pictures for 150 mm of curly hair and a 50 mm moustache.

### Bug: scrolling with a finger changes his hair or his cut

A swipe up the page that happens to begin on a length slider sets that slider to the place that was
touched. Each case starts on a fresh page, on a 360 × 640 touch screen. The finger goes straight up,
and never sideways. (They were sent by DevTools' `Input.dispatchTouchEvent`.)

| Input | The right answer | What the page did |
|-|-|-|
| Press Next, and open Hair. Swipe up 150 px from the Top slider's track, 70 px from the screen's left. | The step scrolls, and the top stays 35 mm, as it does if the swipe begins 30 px lower. | It scrolled that slider out of sight, and set it to 4.5 mm. The card has "Top: Clipper #1½ (4.5 mm)" and 67Z-M22-22Q. |
| Give a 50 mm beard, and open Beard. Swipe up 100 px from its slider's track, 30 px from the left. | *Don't shorten my beard* stays ticked, and the card has "Beard: Leave as it is". | It chose 0 mm. The card has "Beard: Clean shave", with no caution. |
| On Today, swipe up 200 px from the Top slider's track, 320 px from the left. Then pick Undercut. | The top stays 60 mm, and his hair isn't given yet. Once it is, Undercut needs 10 weeks. | It set the top to 140 mm, counted his hair as given, and said "Your hair is long enough for this cut". |

He only scrolled, and README.md says that he chooses a beard's length, or gives his hair, by moving
a slider. Customers use their own phones, where these steps have to be scrolled and each slider runs
across the screen. The mirror does show the change, but the card is for a barber whom he can't talk to.

### For the owner to decide

1. **Should a card's link estimate his hair on the card's own day?** A man with 60 mm on top and
   25 mm sides makes F7Z-M22-22Z at his hotel, and opens its link on his phone before the cut.
   Today is set to what the cut would leave: 35, 6, Mid, 0. A line asks him to check that. If he
   just presses Next, in a shop with no #2, the card has "Sides and back: Don't shorten (6 mm)" for
   his 25 mm sides. README.md gives the limit, but the page doesn't say that it assumes the cut.
2. **Should picking a larger beard shape bring a wait?** Give a 13 mm Moustache, and pick Goatee
   with *Don't shorten my beard* ticked. He's told "Your hair is long enough for this cut". The card
   has "Don't shorten, goatee only, shave the rest" beside pictures of a bare chin, and no caution.
   README.md allows this, but SPEC.md says that a cut that needs growth says how many weeks.
3. **Should a code keep a beard shape that its card didn't show?** Pick Moustache in Beard, and then
   set today's beard to 0, which hides that choice. The card has "Beard: Leave as it is" and
   F7Z-M52-22G. Next time, with a 25 mm Full beard, that code gives "Don't shorten, moustache only,
   shave the rest".
4. **Should the page say when it's assuming every guard?** If the saved guards are cut short, a
   reload assumes them all, with no notice. A phone that has never opened the shop link does the
   same. README.md gives both limits, but the card may then name a guard that the barber hasn't got.

## 9 January 2027, a second look, at fac8e5d

One more bug was found, and four more cases are left for the owner. No code has changed since the
review above, so its bug and its cases are still open.

### What was tried

All of it was on the built page, in Chromium. Touch was emulated, and no real phone was tried.

- Tapping a dialog's buttons twice, at ten screen sizes, which found the bug.
- Twelve visits in a row for each of two cuts, each with the last card's link on its *Next visit*.
- 3,300 random key presses and clicks. After each, the lengths and choices on screen agreed with the
  saved visit, and in 90 looks at the card, its Turkish and English had the same figures.
- Leaving the page and coming back, the 12 hours ending under each dialog, a drag that ends off the
  mirror, and swapping the page's text nodes as a browser's translator does. None went wrong.
- 150 mm of curly hair and beard, on a processor slowed four times: no single pause reached 2 s.
  Thirty customers in one tab added under 1 MB to its heap.
- Screens of 640 × 300 and 320 × 520, dark mode and forced colours. With forced colours, the length
  sliders lose their tracks, though their thumbs and figures show.

### Bug: a double tap on a dialog's button changes his hair or his cut

The first tap closes the dialog, and the second sets whichever slider was behind the button. Each
case starts on a fresh page, on a touch screen, and taps the middle of the button twice, 150 ms
apart. (The taps were sent by DevTools' `Input.dispatchTouchEvent`, with no on-screen keyboard.)

| Input | The right answer, which one tap gives | What the page did |
|-|-|-|
| At 390 × 844 on 15 March 2027, enter M7Z-NA2-22K and G753-2TVG-4WX, which are a Quiff that he's growing from 40 mm. Double-tap *Restore the cut*. | Today's top is 45 mm, and isn't given yet. After Next it needs 5 weeks, and the card has "Top: Don't shorten (45 mm)" and a caution. | It set the top to 75 mm, counted that as given, dropped the "Estimated from your card" line, and said "Your hair is long enough for this cut". The card has "Top: Scissors, leaving 60 mm", no caution and no *Long enough on*. |
| At 360 × 740 or 412 × 780, give a 50 mm beard, and open Beard. Press *Enter code*, and double-tap *Cancel*. | Nothing changes. The card has "Beard: Leave as it is" and F7Z-M22-22Z. | It chose a length. The card has "Beard: Clipper #5 (16 mm), with natural edges" and F7A-M22-22V. |
| At 768 × 1024 or 820 × 1180, press *New customer*, and double-tap *Start again*. | The top is 60 mm, and the new customer's hair isn't given. | It set the top to 70 mm, and counted his hair as given. |

He only pressed a dialog's button, and README.md says that no verdict or card rests on hair that he
hasn't given, and that a beard is left as it is until he chooses a length. In the first case he's
told that he has the hair for a cut that's five weeks off. The slider and the mirror do show the
change, but just after a code or *Start again* he expects them to move.

It depends on what's behind the button. *Restore the cut* also changed the top at 360 × 740 and
412 × 780, and the last fade's edge at 1024 × 768, but nothing at 360 × 640 or 393 × 660.

### For the owner to decide

1. **Should a man who keeps every *Next visit* ever reach the end of his wait?** On 1 March 2027,
   press Next and pick Undercut, whose top is 90 mm. The card has "Long enough on: 10 May 2027" and a
   visit in two weeks. Come back on each *Next visit* with the newest card's link, and press Next.
   The top is never shortened, but its estimate goes 65, 70, 75, 80, and then stays at 80. On 10 May,
   when it would be 90 mm, he's told "This cut needs 4 weeks of growth". He's told the same on
   2 August, when it would be 126 mm, and the card still has "Don't shorten (80 mm)". Each return
   rounds down as the owner's rule says, and 86 mm rounds to 80, so it ends only if he corrects the
   slider. Slick back's date slips too, from 19 July to 16 August. README.md gives the rounding, but
   not that it adds up.
2. **Should he be able to leave his top as it is?** Only the beard has *Don't shorten*, and the
   scale ends at 150 mm. A man with 300 mm on top, who wants only his sides done, can at best put
   both Top sliders at their end. The card has "Top: Scissors, leaving 150 mm", and no caution.
3. **Should the pictures trim a back that the card says not to shorten?** Give 100 mm on the top and
   the sides, and ask for 150 mm of both, with no fade and a Natural neckline. The card has "Sides and
   back: Don't shorten (100 mm)". At Before his hair covers his collar, but at Cut, and in the card's
   pictures, it's cut off above it. README.md says that it's drawn so, but the barber may copy it.
4. **Should a code be read in a visitor's own digits?** F٧Z-M٢٢-٢٢Z, with Arabic digits, is refused
   with "A code has nine letters and digits", though it has nine. So is F7Z-M22-22Z with full-width
   characters, a Cyrillic М, no-break hyphens or an unseen left-to-right mark. None was misread.
