# Reviews

## 2027-01-08, at commit 0ce6856

One bug was found. Every example is in everyone’s first league, with only the moves that are named,
and was seen on the page in Chromium.

### Bug: a trade that needed no release can stop two players from coming back

**Input.** Start the season, and skip to the Year 1 deadline. Release Ned Pluvia and Enzo Silva.
Trade Dev Gamp for Squall’s Hana Spout. Then take back Ned and Enzo, in either order.

**The right answer.** Both come back, and wages are £82k. The ticket and README.md say that players
can be taken back in any order, and README.md refuses a take-back only so that it doesn’t get round
a trade’s rules. This one gets round nothing: with nobody released, Squall answers the same trade
with “It’s a deal”, and the worth of its picks goes from 330 to 331.

**What it did.** It refused each of them, with “Your trade with Squall wouldn’t have improved its
plan if they had stayed.” It did so in both orders, and after a reload, so both are lost for good.

**The order can decide it too.** Release Lulu Misty and Uma Park instead, and make the same trade.
Lulu is refused with that message. Take Uma back, and Lulu can then come back, though nothing on the
page suggests it. A manager who believes the message loses their star.

It’s rare. Among 3,273 combinations of two releases and a trade that a hoarder takes with or without
them, in Years 1 to 7, 5 lost both players and 28 worked in only one order. In all of those the
hoarder gained 4 or less.

### For the owner to decide

README.md names each of these, so they aren’t counted as bugs.

1. **A release can cheat a rival on price, at no cost.** Squall refuses Puddleby’s Year 1 pick for
   Milo Nimbus (“get 23, give 47”). Release Lulu Misty, and it agrees (“get 139, give 47”). Make the
   trade and take her back, and you have both players. The wall still says that the pick “Looked 1st”.
2. **A rival’s own offer can make a release final, and the desk doesn’t warn.** Play on to the
   preseason of Year 7, drafting the best-rated newcomer. Release Kit Thimble, and take Squall’s card,
   which is the first. Kit can’t be taken back. Of 339 pairs of a release and a card in Years 1 to 8,
   2 blocked the take-back by a plan and 28 by wages. Wages can be mended, but a plan can’t.
3. **Rivals often throw away what they paid for.** In 40 careers of 12 years with no trade by the
   manager, they used 516 bought picks, and released 154 of those newcomers before they had played.
4. **A killed browser loses play, and doesn’t say so.** Killed three seconds after skipping to the
   final, the game opened again at the deadline.

### What else was tried, and was right

- The project’s 210 tests, with the page tests run in Chromium.
- 40 random careers of 15 years, with 1,345 trades, 2,093 take-backs and 365 ends of protection. Nothing
  panicked, every window’s save read back the same, and each pick’s chances added up to 100%.
- Releasing the whole squad, a year with one player, the list at 375px, and releasing by keyboard.
- Full storage, and a save that was cut short. The page says so in both cases, and keeps the cut text.
  A save edited to use a pick twice plays on, as README.md says, which harms nobody else.
- A career of 100 years and 354 trades, and one with 38 players and picks to sell. Each loads in
  under a second. History is the slowest screen, at 3 seconds in Year 47 and 5 in Year 101.

README.md’s figures for the forecasts weren’t measured again.
