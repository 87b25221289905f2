# Next Year’s First Pick

A management game about umbrella basketball. You run the Puddleby Ducks, one of eight clubs, and try
to win three titles in any five years. The worst club gets first choice of each year’s newcomers, so
a future pick is a bet against the club that it came from. Sell that club your star, and you may
spoil the bet.

It’s a web page of HTML and SVG, written in Stet. Stet’s pages are experimental, and this one has
only been tried in Chromium.

    stet run --watch    # serves it at http://127.0.0.1:8080, and needs Node 22.15 or later
    stet test           # some of the tests need Chromium
    stet prove

## How to play

The gold button moves the year on. The game is saved in your browser as you go.

- **Trades.** Open an offer, whose card says what each side would be worth after it, or choose
  players and picks from each side. You see the rival’s answer, and what the trade would do to your
  picks. “Haggle for me” adds up to three assets, going by what they’d be worth after the trade.
- **Squad.** See where each career and wage is heading, and release players or take them back.
- **Season.** Watch or skip 14 rounds and a final, with a trade deadline halfway.
- **Picks.** See who owns every pick, and draft newcomers after the final.
- **History.** Follow each trade to the players, wins and further trades that it became.

Everyone’s first league is the same. “New league” draws a random one.

### Haggling

- **Your gain** is the worth that you get less the worth that you give, after the trade.
- **It does at least as well as adding any one asset by hand.** Of two additions that gain the same,
  it takes the one with fewer assets.
- **It gives up, or finds nothing better,** only if no addition of up to three assets, from one side
  or both, would close the trade or gain you more. It leaves backups alone, even where adding one by
  hand would help by dropping your terms.
- **It favors small additions.** In choosing among those that help, it counts 8 of worth against each
  asset, and three from one side are a last resort. So haggling again may find more.

### Protected picks

- **The terms.** When a pick on the desk is being given by its original club, yours or the rival, you
  can make it top 1, top 2 or top 3 protected. Its backup is that club’s pick for the following year.
  The club must own the backup, unprotected, and keep it out of the trade. A pick two years off can’t
  be protected.
- **Until it’s settled,** the pick belongs to the buyer, who may trade it on. Its terms go with it, and
  can’t be changed. The backup stays with its club, marked “Pledged”, and nobody can trade it. If the
  original club holds the pick again as a window closes, the protection and the pledge end then.
- **It’s settled** as round 14 of its year ends. If its position is within the protection, it goes back
  to its original club, and its last owner gets the backup, unprotected. Otherwise its owner keeps it,
  and the backup is freed. That isn’t a trade, so nobody can refuse it and it has no number.
- **Its worth** counts each protected position as the backup’s ordinary worth. The pledged backup is
  worth the rest of what the two would ordinarily be worth together.
- **Rivals and haggling** never add or change protection, and never reach for a backup. They may deal
  in a pick that’s already protected. Taking a pick off the table drops the terms that you’d set.
- **On the wall,** the last owner of a pick that went back carries on with the backup, and isn’t
  credited with the newcomer whom the original club took.

### Taking back a release

- **You have until the window closes.** “Released this window”, under your squad, lists those whom
  you’ve released in it, earliest first. Take them back in any order, and it’s as though they had
  never gone. Closing the window makes its releases final, and a reload closes nothing.
- **A trade that you’ve made stands,** so a take-back mustn’t get round the rules that it had to meet.
  It’s refused, and the page says why, in two cases:
  - You’ve made a trade since the release that wouldn’t have met the rival’s plan or its price with
    the player in your squad. Ordinary offers can do that, since a release changes what picks are
    worth. The page names the rival in the earliest such trade. But no rival stands in anyone’s way if
    every trade in this window would have met plan and price with all the listed players back.
  - You’ve traded in this window, and it would take you over the wage limit. Make room, and try again.
    That’s given as the reason only if it’s all that stands in the way.
- **The desk warns you** while the trade on it is agreed. It names each listed player who can come back
  now but couldn’t after that trade, and says why. You can still make it. Someone who can’t come back
  now isn’t named, even if only the wages are in their way and the trade would make that final.
- **In an old save,** those who are listed follow these rules. If it’s from before there was a list,
  its releases are final, since it doesn’t say in which window they were made.

## The rules that it keeps

These are proved for a game that was played from the start, and for steps that end without a panic.
The files are in site/src/rules.

| Rule | What’s proved | Where |
|-|-|-|
| Every future pick has exactly one owner | Each pick of this year and the next two is in one club’s holdings, once, and in no other’s. A pick changes hands only when a protected pick is settled, or in a recorded trade that names it. A trade takes it from its owner to the other club. | picks, trade, promises |
| A protected pick is paid exactly once | It’s settled as round 14 of its year ends, before anyone can use it. If it’s within its terms, its original club gets it back and its last owner gets the backup, and otherwise neither moves. Neither is then protected, so neither is settled again. | promises, settlement |
| Terms stand until they’re settled | Until then the backup stays with its club, unprotected, and no trade has it. The terms never change, and end early exactly when the original club holds the pick as a window closes. | promises, settlement, trade |
| Only the manager adds protection | A trade protects just the picks that it names, and only as “The terms” allow. No offer, and no trade that the game makes between rivals, adds any. Haggling returns the terms that it was given. | trade, game, market |
| Protection only moves worth | A protected pick and its backup are together worth what they would be without it. How they divide that is only tested. | worth |
| Each pick is used once, by its owner | The year can’t end until all eight are used, and none is used twice. A rival can’t use the manager’s. The newcomer joins the owner’s club, though a rival may release or trade them that same summer. | game, promises, summer |
| A pick’s position comes from its original club’s finish | The table goes by matches won, then by baskets scored less those conceded, and then by town. The final isn’t counted, and no result is changed within its year. Picks are used in the reverse of their original clubs’ order. | contest, season, promises |
| Rivals accept only trades that improve their stated plan | After a trade, each rival in it scores strictly higher by its plan, which changes only in the summer. That covers trades between two rivals. A strength is that of the best lineup that the club could field, now or after two summers without luck. | trade, game, plan, lineup |
| No completed trade leaves either club over the wage limit | After any trade, both payrolls are at most £110k. No club that began within the limit ever plays while over it. A payroll is the sum of the club’s wages. A wage is £5k up to the age of 22, and then from £2k to £60k, by a formula of the rating. | trade, game, promises, league, player |
| A trade does what it says | The named players change clubs, and nobody else does. The deal that’s recorded has the trade’s clubs, date and assets, and is never rewritten. A refused trade changes nothing. | trade, game, history |
| Fair trades are accepted | In an open window, a trade goes through exactly when it meets those rules and the ones under “Protected picks” and “What was decided”. The game never trades on the manager’s behalf. | trade, game |
| No two players share an id | That includes those who have left, and those who have just been chosen. | ids, game |
| Nobody is released by mistake | The manager’s release removes the very player who was named, or fails and changes nothing. Once a rival has made its summer cuts, it has no room for anyone whom it released. | game, summer |
| Only this window’s releases can be taken back | A player is listed only by the manager’s release, and stays listed until they’re taken back or the window closes. Only someone who’s listed can be taken back. They’re then in the squad once, unchanged, with no record of having left, and nobody else moves. A refusal changes nothing. Every other departure is final. | game, releases, promises |
| Going straight back changes nothing | Releasing a player and taking them straight back is never refused, and leaves the whole game exactly as it was. | promises |
| A take-back can’t get round the wage limit, or a rival’s plan or price | A manager who has traded is never over the wage limit again that year. Whoever comes back, each of the window’s trades still meets its rival’s plan and price, or would with everyone who’s still listed back too. | game, releases, promises |
| Nothing else stops a take-back | Wages allowing, a listed player comes back exactly when each trade since their release would have met plan and price with them back, or each of the window’s trades would have with all who are listed back. The wages are given as the reason only if no rival objects. | game, releases |
| The desk’s warning is exact | It lists a player exactly when they can come back now and couldn’t after the trade, with the reason that they would then be refused for. | game |
| Haggling never spoils a trade, or misses one asset | It only suggests a trade that the rival would accept, and that both clubs can afford. If the trade was already agreed, the manager’s gain doesn’t fall. If adding any one asset would give an agreed trade on the same terms, it finds one that gains at least as much. The gain ignores any effect on their strength or their other picks. | market |
| An offer’s card comes true | The positions and totals that are worked out for after a trade are those of the league once it’s made. The offers are ranked by the manager’s gain, and then by town. No offer is left out of the ranking while its rival is free to deal. | promises, game |
| A finished season leaves no doubt | A pick’s position is called certain exactly when its year’s 14 rounds have been played. Its true position then has a chance of 100%, and the other seven have none. | forecast |
| A hoarder’s trade for no pick is explained | Whenever a hoarder accepts a trade of the manager’s that brings it no pick, the desk has an explanation to show. That explanation is always true: the hoarder gains no pick, and those that it keeps are worth more in total. | trade |
| Players improve, peak and fade | Each summer ages every player. Within a scale of 30 to 99, a rating rises until the age of 24, moves by at most 2 a summer until 26, and then falls. Players retire after 30. | player, summer |

Three claims in site/src/app.stet cover the whole page: only `Game.make_trade` calls `Deal.new`, and
each call of `career.start_over` or `career.release` follows a yes in a dialog.

### Where the proofs stop

These are only tested:

- What players and picks are worth, and the prices that a rival puts on them. So a hoarder’s gain, a
  fair price, a card’s totals and haggling’s gain are proved only in terms of those figures.
- That the manager’s gain from a trade is worked out correctly from its two totals. The proofs about
  haggling and the order of offers take that on trust.
- A pick’s likely position, and its chances before round 14 ends, including that they add up to 100%.
- The record of a deal’s terms and of each settlement, which the wall and the draft print, and which
  reason the desk gives for a pick that can’t be protected.
- That a career with no protection plays as it did before. A test replays one that earlier code saved.
- Three things about a take-back that follows other moves: that the player regains their place in the
  league’s order, which deals out the summer’s luck; that the game still knows which trades came after
  each listed release; and which rival it names, for the plan or the price. Random windows are
  compared with a replay that leaves out the release, and so are the desk’s warnings.
- That after trades which would have gone through with nobody released, everyone can come back in any
  order. The proofs judge one take-back at a time, on the game’s record of the window. Random windows
  are compared with a game in which nobody was released.
- That a card and the desk print the figures that the rules work out, and that the cards are the
  first three offers. Page tests take offers, and compare each card with the desk afterward.
- The fixtures, each side’s chance of winning, the order of a year’s phases, who is recorded as
  champion, and what counts as a dynasty.
- Which plan a rival takes up, and which players it chooses to release.
- That a new league’s clubs begin under the wage limit, and that playing a round moves no player
  except by a deal.
- That offers are found at all. It’s proved that a rival would accept any offer that it makes.
- That haggling keeps what’s on the table, takes the smaller of two equal additions, and gives up or
  finds nothing better only if no three assets would help. It’s compared with trying them all.
- How the history wall follows a deal onward, with the wins and titles that it credits. It’s
  compared after every step of random careers with an onlooker who follows each asset as it goes.
- Saving, a game that’s open in two tabs, the keyboard, what the page draws and that it fits, and
  that a button passes the right trade or player to the rules.

These are checked as the page runs:

- A saved game is treated as unreadable if two players share an id, a turn of the draft is missing,
  a pick was used by a club that didn’t own it, a window is open after round 14, a protected pick
  couldn’t be paid, or someone is listed who isn’t among the manager’s latest releases in an open
  window. A save isn’t checked for a pick that was used twice, or out of its position.
- That the game accepts the trade which two rivals make as a window opens. If it didn’t, that step
  would panic.

### How far to trust a forecast

A pick’s forecast is an approximation, and nothing about its accuracy is proved. The tests compare
only this year’s with played-out seasons, 1,000 of them in one league.

**Its limit is that it knows nothing of newcomers or trades to come.** It ages the squads as they
stand, and counts less of the gap between clubs in later years. That makes its favorites about right
on average, but it can’t tell which club a newcomer or a trade will lift.

These figures come from 80 careers of 12 years (seeds 1 to 80) in which the manager made no trade, so
they may not hold for one who does. No test repeats them. A draft’s favorite is the pick that a
preseason forecast gave the best chance of going first.

| The draft | Forecasts | Average chance given to its favorite | The favorite went first |
|-|-|-|-|
| This year | 960 | 60% | 60% |
| Next year | 880 | 38% | 41% |
| Two years off | 800 | 31% | 29% |

Another 400 careers gave the same, to within two points. In those, the rare favorite that had an even
chance or better two years off was still overrated: 115 were given 55%, and 41% of them went first.

Nor does “under 1%” mean never. Over 300 first seasons, when that year’s pick was shown so before a
round, it went first 0.7% of the time. A pick’s worth comes from its forecast, so it has the same
limits.

## What was decided

The brief left these open.

- A rival’s plan is to raise its strength this season, its strength in two seasons, or the worth of
  its picks. It also wants a fair price, and deals with you once in each window.
- Both sides of a trade have to give something.
- Summer raises can take a club over the wage limit. It has to get back under before it plays, and
  any trade that it makes has to take it all the way. Released players leave the league, unless
  you take them back.
- Each summer a rival also cuts its squad to six. The manager’s can be of any size.
- Ties in the table go by the margin of baskets, and then by the town’s name. The final decides the
  title, and doesn’t change the draft order.
- A league’s luck is fixed when it’s founded, so a reload can’t change a result.
- In each match of a forecast, the gap between the clubs’ strengths counts in full for this year’s
  pick, by half for next year’s and by a third for the one after, without rounding.
- A pick’s eight chances add up to 100%, and once its year’s 14 rounds are played, all of that is on
  its true position. Until then, a chance that rounds to 0% or 100% reads “under 1%” or “over 99%”.
- A hoarder may take a trade that brings it no pick. The desk explains whenever such a trade meets
  its plan, even if the price or the wages still stand in the way.
- An offer may tempt, since a rival builds it by today’s worths. But its card gives each pick’s likely
  position before and after, and each side’s worth after, just as the desk will show them.
- The three cards are the offers with the most worth got less given after the trade, best first, even
  if that’s below zero. Ties go by the town’s name.
- Every screen fits a window from 320px wide. The offers and the rivals scroll in rows of their own.
- A club that pays exactly £110k “is at the limit”.
- On the wall, a player’s note gives their role. A pick’s keeps the position that it “looked” when it
  was traded, even if that came from an older forecast.
- Putting a backup on the table drops the terms that you’d set for its pick, and the desk says why.
- A note on the wall gives the terms that its pick was traded on, and how those ended. If they ended
  with a window, it doesn’t say what came of any later terms.
- On the wall, only the first link of a chain of trades is indented. Each later one names the trade
  that it follows on from, so a note is as wide at the end of a chain as near its start.
- If a club trades to get its own pick back, and then loses it as a backup, that thread ends there.

## Limits

- A rival prices players whom it may not be able to keep. Its plan and its prices ignore next
  summer’s wages and its squad’s size, so it may release a newcomer whose pick it paid for.
- A save that was edited by hand isn’t always refused. One in which a pick was used twice loads and
  plays on.
- Haggling counts worth alone, so it may put your star into a small trade. It takes up to half a
  second with 40 assets to choose from, and a second and a half with 70.
- If the browser is killed, the last minute of play can be lost.

## The code

- site/src/rules has the game, with no vars or views. Start with game.stet and trade.stet.
  settlement.stet ends a pick’s protection, and releases.stet has what a take-back needs.
  market.stet looks for offers and haggles, and appraiser.stet keeps haggling quick.
  promises.stet and ids.stet spell out what the claims on `Game` mean.
- site/src has the page’s state: the saved career, the trade on the table, and the match on screen.
- site/src/views has the screens, with their style sheets beside them.
- site/src/old_saves has careers that earlier code saved, which tests open.

The page uses Stet’s look, data_table, tabs, dialog, toasts and tooltips. It leaves out three parts
that might have fit. tree_view is for selecting from rows, and the wall’s notes are cards to read,
side by side. zoomable isn’t needed, since the wall and the charts reflow to fit. icons isn’t used,
since the only symbols are the clubs’ umbrellas, the trophy and a few characters of text.
