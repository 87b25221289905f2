# Reviews

## 2027-01-08, at commit 0ce6856

One bug was found. Every example is in everyone’s first league, with only the moves that are named,
and was seen on the page in Chromium.

### Bug: a trade that needed no release can stop two players from coming back

**Input.** Start the season, and skip to the Year 1 deadline. Release Ned Pluvia and Enzo Silva.
Trade Dev Gamp for Squall’s Hana Spout. Then take back Ned and Enzo, in either order.

**The right answer.** Both come back, and wages are £82k. The ticket and README.md say that players
can be taken back in any order, and README.md refuses a take-back only so that it doesn’t get round
a trade’s rules. This one gets round nothing: with nobody released, Squall answers the same trade
with “It’s a deal”, and the worth of its picks goes from 330 to 331.

**What it did.** It refused each of them, with “Your trade with Squall wouldn’t have improved its
plan if they had stayed.” It did so in both orders, and after a reload, so both are lost for good.

**The order can decide it too.** Release Lulu Misty and Uma Park instead, and make the same trade.
Lulu is refused with that message. Take Uma back, and Lulu can then come back, though nothing on the
page suggests it. A manager who believes the message loses their star.

It’s rare. Among 3,273 combinations of two releases and a trade that a hoarder takes with or without
them, in Years 1 to 7, 5 lost both players and 28 worked in only one order. In all of those the
hoarder gained 4 or less.

### For the owner to decide

README.md names each of these, so they aren’t counted as bugs.

1. **A release can cheat a rival on price, at no cost.** Squall refuses Puddleby’s Year 1 pick for
   Milo Nimbus (“get 23, give 47”). Release Lulu Misty, and it agrees (“get 139, give 47”). Make the
   trade and take her back, and you have both players. The wall still says that the pick “Looked 1st”.
2. **A rival’s own offer can make a release final, and the desk doesn’t warn.** Play on to the
   preseason of Year 7, drafting the best-rated newcomer. Release Kit Thimble, and take Squall’s card,
   which is the first. Kit can’t be taken back. Of 339 pairs of a release and a card in Years 1 to 8,
   2 blocked the take-back by a plan and 28 by wages. Wages can be mended, but a plan can’t.
3. **Rivals often throw away what they paid for.** In 40 careers of 12 years with no trade by the
   manager, they used 516 bought picks, and released 154 of those newcomers before they had played.
4. **A killed browser loses play, and doesn’t say so.** Killed three seconds after skipping to the
   final, the game opened again at the deadline.

### What else was tried, and was right

- The project’s 210 tests, with the page tests run in Chromium.
- 40 random careers of 15 years, with 1,345 trades, 2,093 take-backs and 365 ends of protection. Nothing
  panicked, every window’s save read back the same, and each pick’s chances added up to 100%.
- Releasing the whole squad, a year with one player, the list at 375px, and releasing by keyboard.
- Full storage, and a save that was cut short. The page says so in both cases, and keeps the cut text.
  A save edited to use a pick twice plays on, as README.md says, which harms nobody else.
- A career of 100 years and 354 trades, and one with 38 players and picks to sell. Each loads in
  under a second. History is the slowest screen, at 3 seconds in Year 47 and 5 in Year 101.

README.md’s figures for the forecasts weren’t measured again.

## 2027-01-08, second review, at commit cef9e18

This one looked at haggling, forecasts, layout and old saves. Three bugs were found, all of them
small, and none loses play or breaks a rule of SPEC.md. Each was seen on the built page in Chromium.
Examples begin in the preseason of Year 1 of everyone’s first league, with only the moves that are named.

### Bug 1: “Haggling found nothing better”, when the rival would add a player for nothing

**Input.** Put up Ned Pluvia for Dewhurst’s Edie Amari, and press “Haggle for me”.

**The right answer.** It adds Cass Brolly. README.md says that haggling “does as well as adding one
asset by hand”, and goes by what the assets would be worth after the trade. Add Cass by hand, and
Dewhurst still says “It’s a deal” (get 11, give 10). The manager then gets 10 of worth in place of 2
for the same player, and Year 3’s strength is 71.8 in place of 71.3.

**What it did.** It added nothing, and said “Haggling found nothing better.”

It’s common. As ten leagues began, haggling left 246 agreed one-for-one trades as they were, and in
103 of those one more of the rival’s assets would have gained the manager something. That was never
more than 8. In the first league it’s 17 of 30.

**It can also miss a deal altogether,** though README.md says that it “adds up to three assets”. Put
up Puddleby’s Year 2 pick for Sopping’s Gita Drizzle, and it says “No small addition makes this work.”
Add Uma Park, Dev Gamp and Puddleby’s Year 1 pick by hand, and it’s a deal. That was so for 2 of the
17 one-for-one trades in the first league that haggling gave up on.

### Bug 2: a long chain of trades is squeezed out of its notes on the wall

**Input.** In a window 1280px wide, trade Lulu Misty for the first of these, and each for the next.

- In the preseason: Galeport’s Otto Okafor, Fogmouth’s Year 2 pick, Squall’s Milo Nimbus, Dewhurst’s
  Jai Novak, Thunderby’s Dot Ribbs, and Sopping’s Bram Dampier.
- At the deadline: Galeport’s Xan Oilskin, Sopping’s Year 2 pick, Squall’s Kofi Quill, Dewhurst’s Cass
  Brolly, Thunderby’s Wren Weiss, Mizzle’s Tam Trickle, and Fogmouth’s Isla Sleet.

Then open each “Then trade … brought” under trade 1 in History.

**The right answer.** Each note holds its text. SPEC.md has the wall trace what every trade became,
and README.md says that it reflows to fit.

**What it did.** Each link is 14px narrower than the last. Isla Sleet’s note is 75px wide, with a word
or two to a line, and its text runs over its edge. Trade 1 of a 30-year career of random trades had
21 links. Its text spilled from the 10th, and from the 16th each note was a strip 18px wide. At 375px
that chain made the page 479px wide.

### Bug 3: at the deadline, the gold button runs off a narrow phone

**Input.** On a screen 320px wide, start the season and skip to the deadline.

**The right answer.** The page fits, as it does during the final. The last two tickets ask for the
game to work on phones.

**What it did.** The page is 354px wide and scrolls sideways, and the button reads “Play the second
ha”. It can still be pressed. In Year 30 the page needs 361px. At 375px it fits.

### For the owner to decide

README.md names both gaps, so they aren’t counted as bugs.

1. **Haggling can put the manager’s star into a small trade.** Uma Park for Fogmouth’s Kofi Quill is a
   deal, and leaves a strength of 74.6. “Haggle for me” adds Lulu Misty, for Ada Berg and a pick, which
   leaves 60.9. The desk shows the new figures, but nothing undoes the haggle in one step, and a trade
   isn’t confirmed. In 34 of 708 agreed one-for-one trades, haggling cost 5 or more of strength.
2. **“Under 1%” is much less safe for later years** than the 0.7% that README.md gives for this year’s
   pick. In 80 careers with no trade by the manager, next year’s pick went first 13 times in 455 after
   being shown so (2.9%), and one two years off did 3 times in 22. Play on to the preseason of Year 6,
   drafting the best-rated newcomer. Squall’s Year 7 pick is “under 1%”, and it goes first.

### What else was tried, and was right

- README.md’s table of forecasts, measured again on seeds 1 to 80. All six percentages are the same.
  At the deadline the favorite was given 71% and went first 74% of the time, and “over 99%” for the top
  1, 2 or 3 came true all 882 times.
- Three random careers of about 30 years, played on the page, with 354 trades and 63 ends of protection.
  Each trade of the manager’s gave the wages, strength and terms that the desk had shown. Nothing
  panicked, and 359 screens matched a freshly opened tab, apart from the rival who had been chosen.
- 68 saves from commits 5ef3871, 59645db and 7d80bb4, in every phase. Each opened in its year, with
  its trades on the wall.
- Double clicks and double taps on an offer’s card, where “Make the trade” moves under the pointer.
  Going Back to the page after another tab has begun a new league. Storage that’s blocked, which the
  page reports while play goes on.
- Sorting the squad and the Picks board, dark mode, and a phone on its side. Haggling with 30 assets
  to choose from takes a tenth of a second.
