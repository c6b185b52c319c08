# Reviews

## 9 January 2027, at af0d972

One bug was found, and four cases are left for the owner to decide.

### What was tried

All of it was on the built page, in Chromium 156. Touch was emulated, and no real phone was tried.

- 360 random visits, with any lengths, last fade, beard shapes and guards. Each was checked against
  a separate model of the wait, and for missing guards on the card and lengths above today's. Each
  then came back with both codes on the day that its wait ended. None went wrong.
- Damaged, cut-short, oversized and combined links. Back and Forward after a link, a shop link in a
  second tab while the first was frozen, and saving the picture twice.
- Storage that's blocked, full or cut short, a clock that's put back, and 13 time zones, some with
  Persian, Arabic or Thai settings.
- Dragging the edge past the sides, scrolling by touch, three phone sizes in Turkish, and the
  pictures for 150 mm of curly hair and a 50 mm moustache.

### Bug: scrolling with a finger changes his hair or his cut

A swipe up the page that happens to begin on a length slider sets that slider to the place that was
touched. Each case starts on a fresh page, on a 360 × 640 touch screen. The finger goes straight up,
and never sideways. (They were sent by DevTools' `Input.dispatchTouchEvent`.)

| Input | The right answer | What the page did |
|-|-|-|
| Press Next, and open Hair. Swipe up 150 px from the Top slider's track, 70 px from the screen's left. | The step scrolls, and the top stays 35 mm, as it does if the swipe begins 30 px lower. | It scrolled that slider out of sight, and set it to 4.5 mm. The card has "Top: Clipper #1½ (4.5 mm)" and 67Z-M22-22Q. |
| Give a 50 mm beard, and open Beard. Swipe up 100 px from its slider's track, 30 px from the left. | *Don't shorten my beard* stays ticked, and the card has "Beard: Leave as it is". | It chose 0 mm. The card has "Beard: Clean shave", with no caution. |
| On Today, swipe up 200 px from the Top slider's track, 320 px from the left. Then pick Undercut. | The top stays 60 mm, and his hair isn't given yet. Once it is, Undercut needs 10 weeks. | It set the top to 140 mm, counted his hair as given, and said "Your hair is long enough for this cut". |

He only scrolled, and README.md says that he chooses a beard's length, or gives his hair, by moving
a slider. Customers use their own phones, where these steps have to be scrolled and each slider runs
across the screen. The mirror does show the change, but the card is for a barber whom he can't talk to.

### For the owner to decide

1. **Should a card's link estimate his hair on the card's own day?** A man with 60 mm on top and
   25 mm sides makes F7Z-M22-22Z at his hotel, and opens its link on his phone before the cut.
   Today is set to what the cut would leave: 35, 6, Mid, 0. A line asks him to check that. If he
   just presses Next, in a shop with no #2, the card has "Sides and back: Don't shorten (6 mm)" for
   his 25 mm sides. README.md gives the limit, but the page doesn't say that it assumes the cut.
2. **Should picking a larger beard shape bring a wait?** Give a 13 mm Moustache, and pick Goatee
   with *Don't shorten my beard* ticked. He's told "Your hair is long enough for this cut". The card
   has "Don't shorten, goatee only, shave the rest" beside pictures of a bare chin, and no caution.
   README.md allows this, but SPEC.md says that a cut that needs growth says how many weeks.
3. **Should a code keep a beard shape that its card didn't show?** Pick Moustache in Beard, and then
   set today's beard to 0, which hides that choice. The card has "Beard: Leave as it is" and
   F7Z-M52-22G. Next time, with a 25 mm Full beard, that code gives "Don't shorten, moustache only,
   shave the rest".
4. **Should the page say when it's assuming every guard?** If the saved guards are cut short, a
   reload assumes them all, with no notice. A phone that has never opened the shop link does the
   same. README.md gives both limits, but the card may then name a guard that the barber hasn't got.
