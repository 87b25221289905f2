# Next Year’s First Pick

This is a management game about umbrella basketball. You run the Puddleby Ducks, one of eight clubs,
and try to build a dynasty by winning three titles in any five years. The worst club gets first
choice of each year’s newcomers, so a future pick is a bet against the club that it came from. Sell
that club your star, and you may spoil the bet.

## Start it

The game is a web page of HTML and SVG, written in Stet. Run this with Node 22.15 or later, and open
http://127.0.0.1:8080.

    stet run --watch

Your career is saved in the browser as you go. Stet’s pages are experimental, and this one has only
been tried in Chromium.

## Play a year

A year has 14 rounds, a final and a draft, and the gold button moves it on. You can trade and
release players in two *windows*, one before the season and one at its halfway deadline.

Everyone’s first league is the same, so you can follow this year in a browser that has no saved
game.

1. On **Trades**, open the first offer. Mizzle wants Lulu Misty and Uma Park, for Juno Tempest and
   its own Year 1 and Year 2 picks. The card says that the Year 1 pick is “1st now, 6th after”,
   since Lulu would make Mizzle stronger. Press “Make the trade” anyway.
2. Press “Start the season”. You can watch the matches on **Season**, but for now press “Skip to the
   deadline”, “Play the second half”, “Skip to the final” and “Skip to the result”. The page says
   “The Mizzle Moths win the Golden Brolly.”
3. Press “Go to the draft”, which is on **Picks**. You finished last, so your own pick goes 1st, and
   the one from Mizzle goes 7th. Draft Bea Haddad, and then Gus Yilmaz when your turn comes again.
4. Open **History**, whose wall follows each trade to what it became. Under trade 1, Puddleby got 1
   win and Mizzle got 22. Mizzle’s pick “Looked 1st, landed 7th” and leads to Gus Yilmaz, while Lulu
   Misty has 11 wins and 1 title.

Go back to the draft, and press “Start Year 2” once it’s over. This time, try a trade of your own.
Call a rival and choose players and picks from each side, and the desk shows its answer and what the
trade would do to your picks. “Haggle for me” can fill in the rest. **Squad** shows where each
career and wage is heading, and it’s where you release players. “New league” starts again with a
random one.

## What’s proved and what’s only tested

The game’s three main promises are proved. Every future pick has one owner, and gets its position
from its original club’s finish. A rival accepts only a trade that improves its stated plan. No
trade leaves either club over the wage limit.

Each part of the rules below says which of its rules are proved. A proof covers every game that was
played from the start, and every step that ends without a panic. Three things bear on all the rules,
and are only tested.

- **The figures.** What players and picks are worth, the prices that a rival puts on them, and the
  working out of your gain from its two totals are only tested. So a hoarder’s plan, a fair price, a
  card’s totals, the order of offers and haggling are proved only in terms of those figures.
- **The page.** Tests check what it draws and prints, the keyboard, and that a button passes the
  right trade or player to the rules. It is proved, though, that a release or a new league always
  follows a yes in a dialog, and that no trade is recorded without going through the rules.
- **Saving.** Tests reload the game, open it in two tabs, and open careers that earlier code saved.

## The rules

### Players and wages

These are proved.

- Each summer ages every player. Within a scale of 30 to 99, a rating rises until the age of 24,
  moves by at most 2 a summer until 26, and then falls. Players retire after 30.
- A club’s strength is that of the best lineup that it could field, either now or after two summers
  without luck.
- A wage is £5k up to the age of 22, and then from £2k to £60k, by a formula of the rating. A club’s
  wages are the sum of its players’, and the limit is £110k.
- Summer raises can take a club over the limit, but no club that began within it ever plays while
  over it.
- Once a rival has made its summer cuts, it has no room for anyone whom it released.
- No two players share an id, including those who have left and those who have just been chosen.

It’s only tested that a new league’s clubs begin under the limit, that each summer a rival cuts its
squad to six, and whom it chooses to release. Your own squad can be of any size.

### The season and the draft

These are proved.

- The table goes by matches won, then by baskets scored less those conceded, and then by the town’s
  name. The final isn’t counted in it, and no result is changed within its year.
- Each pick of this year and the next two is held once, by one club. It changes hands only in a
  recorded trade that names it, or when a protected pick is settled.
- Picks are used in the reverse of their original clubs’ order in the table. Each is used once, by
  its owner, and the year can’t end until all eight have been. A rival can’t use yours.
- The newcomer joins the owner’s club, though a rival may release or trade them that same summer.

The fixtures, each side’s chance of winning, the order of a year’s phases and what counts as a
dynasty are only tested. So is that the final decides the title, that playing a round moves no
player except by a trade, and that a league’s luck is fixed when it’s founded, so a reload can’t
change a result.

### Trades

Each rival states a plan, which is to raise its strength this season, its strength in two seasons,
or the worth of its picks. A rival with that last plan is a *hoarder*. An *asset* is a player or a
pick.

These are proved.

- In an open window, a trade goes through exactly when it meets all of these conditions. They hold
  for a trade between two rivals too.
  - Each side gives something, and only what’s its own.
  - Both clubs are within the wage limit afterward, even one that was over it before.
  - Each rival in it scores strictly higher by its plan, and gets at least what it gives at its
    prices.
  - It isn’t your second trade with that rival in this window.
  - It keeps to the rules under “Protected picks”.
- The named players and picks go to the other club, and nothing else moves. A refused trade changes
  nothing. The record of a trade has its clubs, date and assets, and is never rewritten.
- A plan changes only in the summer, and the game never trades on your behalf.
- A hoarder may take a trade that brings it no pick. The desk then always has a true explanation to
  show, which is that the picks it keeps are worth more in total.

Which plan a rival takes up is only tested. So is that the desk gives that explanation whenever the
hoarder’s plan is met, even if the price or the wages still stand in the way.

The trade that two rivals make as a window opens is checked as the page runs. If the rules refused
it, that step would panic.

### Offers

Your *gain* is the worth that you get less the worth that you give, after the trade. An offer may
tempt you, since a rival builds it by today’s worths. But its card gives each pick’s likely position
before and after, and each side’s worth after.

These are proved.

- A rival would accept any offer that it makes.
- The positions and totals that are worked out for after a trade are those of the league once it’s
  made.
- Offers are ranked by your gain, even if that’s below zero, and then by the town’s name. None is
  left out while its rival is free to deal.

It’s only tested that offers are found at all, that the three cards are the first three offers, and
that a card prints just what the desk shows afterward.

### Haggling

“Haggle for me” adds up to three assets, from one side or both. It goes by your gain alone, and
ignores any effect on your strength or your other picks, so it may put your star into a small trade.

These are proved.

- It only suggests a trade that the rival would accept, and that both clubs can afford.
- If the trade was already agreed, your gain doesn’t fall.
- If adding any one asset would give an agreed trade on the same terms, it gains at least as much.

These are only tested, mostly by comparing it with trying every addition.

- It keeps what’s on the table.
- It gives up, or finds nothing better, only if no addition of up to three assets would close the
  trade or gain you more. It never adds a backup, even where doing so by hand would help by dropping
  your terms.
- It favors small additions, so haggling again may find more. Of two that gain the same, it takes
  the one with fewer assets. In choosing among those that help, it counts 8 of worth against each
  asset, and three from one side are a last resort.

### Protected picks

These are proved.

- When a pick on the desk is being given by its original club, yours or the rival, you can make it
  top 1, top 2 or top 3 protected. Its *backup* is that club’s pick for the following year. The club
  must own the backup, unprotected, and keep it out of the trade. A pick two years off can’t be
  protected.
- Only you add protection, and only to the picks that your trade names. Offers, haggling and trades
  between rivals never add or change any, though they may deal in a pick that’s already protected.
- Until it’s settled, the pick belongs to the buyer, who may trade it on. Its terms go with it, and
  never change. The backup stays pledged with its club, unprotected, and no trade can have it.
- The protection and the pledge end early exactly when the original club holds the pick as a window
  closes.
- Otherwise the pick is settled once, as round 14 of its year ends and before anyone can use it. If
  its position is within the protection, it goes back to its original club, and its last owner gets
  the backup. If not, neither moves. Both are then unprotected and free. Settling isn’t a trade, so
  nobody can refuse it and it has no number.
- A protected pick and its backup are together worth what they would be without protection.

These are only tested.

- A protected pick’s worth counts each protected position as the backup’s ordinary worth. The
  backup, which is marked “Pledged”, is worth the rest.
- Taking a pick off the table drops the terms that you’d set for it, and so does putting its backup
  on the table. The desk says why a pick can’t be protected.
- Each trade’s terms and each settlement are recorded, for the wall and the draft to print.

### Releasing a player and taking them back

A player whom you release leaves the league, unless you take them back before the window closes.
Until then they’re listed under your squad, in “Released this window”. A trade that you’ve made
stands, so a take-back mustn’t get round the rules that it had to meet.

These are proved.

- A release removes and lists the very player whom you named, or else fails and changes nothing.
  They stay listed until they’re taken back or the window closes, and every other departure is
  final.
- A listed player can come back unless one of two things stands in the way. A refusal changes
  nothing.
  - **A rival objects** if a trade that you’ve made since the release wouldn’t have met its plan or
    its price with the player in your squad. Ordinary offers can do that, since a release changes
    what picks are worth. But no rival objects if every trade in this window would have met plan and
    price with all the listed players back.
  - **The wages** stop it if you’ve traded this year, and it would take you over the limit. Wages
    rise only in the summer, so that takes a trade in this window. It’s given as the reason only if
    no rival objects, and you can make room and try again.
- So once you’ve traded, you’re never over the limit again that year. Whoever comes back, each of
  the window’s trades still meets its rival’s plan and price, or would with everyone who’s still
  listed back.
- A player who comes back is in your squad once, unchanged, with no record of having left, and
  nobody else moves. Going straight back is never refused, and leaves the whole game exactly as it
  was.
- The desk’s warning on an agreed trade names exactly those who can come back now but couldn’t
  afterward, with the reason that they would be refused for. You can still make the trade. Someone
  who can’t come back now isn’t named, even if only the wages are in their way and the trade would
  make that final.

The proofs judge one take-back at a time, on the game’s record of the window. These are only tested,
mostly by replaying random windows without the releases.

- The list is earliest first, and outlasts a reload. The game knows which trades came after each
  release.
- You can take players back in any order, and each regains their place in the league’s order, which
  deals out the summer’s luck. After trades that would have gone through with nobody released, they
  all can come back.
- A refusal names the rival in the earliest trade that objects, and says whether that’s for plan or
  price.
- Those who are listed in an old save follow these rules. If it’s from before there was a list, its
  releases are final, since it doesn’t say in which window they were made.

### Forecasts

It’s proved that a pick’s position is called certain exactly when its year’s 14 rounds have been
played. Its true position then has a chance of 100%, and the other seven have none.

Until then, its likely position and its chances are only tested.

- Its eight chances add up to 100%. One that rounds to 0% or 100% reads “under 1%” or “over 99%”.
- A forecast ages the squads as they stand. In each match, the gap between the clubs’ strengths
  counts in full for this year’s pick, by half for next year’s and by a third for the one after,
  without rounding.

### The history wall

These are only tested. The wall is compared, after every step of random careers, with an onlooker
who follows each asset as it goes.

- The wall follows each trade to the players, wins, titles and further trades that it became.
- A player’s note gives their role. A pick’s keeps the position that it “looked” when it was traded,
  even if that came from an older forecast.
- A note gives the terms that its pick was traded on, and how those ended. If they ended with a
  window, it doesn’t say what came of any later terms.
- The last owner of a pick that went back carries on with the backup, and isn’t credited with the
  newcomer whom the original club took.
- If a club trades to get its own pick back, and then loses it as a backup, that thread ends there.
- Only the first link of a chain of trades is indented. Each later one names the trade that it
  follows on from, so a note is as wide at the end of a chain as near its start.

### The page and its saves

It’s only tested that every screen fits a window from 320px wide, with the offers and the rivals
scrolling in rows of their own, and that a club which pays exactly £110k “is at the limit”.

A save is checked as it’s read. It’s treated as unreadable if two players share an id, a turn of the
draft is missing, a pick was used by a club that didn’t own it, a window is open after round 14, a
protected pick couldn’t be paid, or someone is listed who isn’t among your latest releases in an
open window.

## Limits

- A rival’s plan and prices ignore next summer’s wages and its squad’s size, so it may release a
  newcomer whose pick it paid for.
- Haggling takes up to half a second with 40 assets to choose from, and a second and a half with 70.
- History is slow in a very long career. It took 3 seconds to open in Year 47.
- A save that was edited by hand isn’t always refused. One in which a pick was used twice, or out of
  its position, loads and plays on.
- If the browser is killed, the last minute of play can be lost.

### How far to trust a forecast

A forecast knows nothing of newcomers or trades to come. Its favorites are about right on average,
but it can’t tell which club will be lifted, and a pick’s worth has the same limits. Nothing about
its accuracy is proved. The tests compare only this year’s forecast with played-out seasons, 1,000
of them in one league.

These figures come from 80 careers of 12 years (seeds 1 to 80) in which the manager made no trade,
so they may not hold for one who does. No test repeats them. A draft’s favorite is the pick that a
preseason forecast gave the best chance of going first.

| The draft | Forecasts | Average chance given to its favorite | The favorite went first |
|-|-|-|-|
| This year | 960 | 60% | 60% |
| Next year | 880 | 38% | 41% |
| Two years off | 800 | 31% | 29% |

Another 400 careers gave the same, to within two points. In those, the rare favorite that had an
even chance or better two years off was still overrated: 115 were given 55%, and 41% of them went
first.

Nor does “under 1%” mean never. Over 300 first seasons, when that year’s pick was shown so before a
round, it went first 0.7% of the time. It’s less safe for later years: in 80 careers, next year’s
pick went first 2.9% of the time after being shown so.

## The code

    stet test     # some of the tests need Chromium
    stet prove

site/src/rules has the game and its claims, with no vars or views. Start with game.stet and
trade.stet.

| Rules on | Where they’re kept and claimed |
|-|-|
| Players and wages | player, lineup, league, summer, ids |
| The season and the draft | contest, season, picks, draft |
| Trades | trade, plan, and history for their records |
| Offers and haggling | market searches, payoff has the gain, and appraiser keeps haggling quick |
| Protected picks | trade sets the terms, settlement ends them, and worth divides their worth |
| Releasing and taking back | releases, with its spec functions and lemmas in release_proofs |
| Forecasts and the wall | forecast, lineage |
| What every step of a game keeps true | game, with its spec functions in promises |

site/src has the page’s state, which is the saved career, the trade on the table and the match on
screen. The claims on the whole page are in its app.stet. site/src/views has the screens, with their
style sheets.

A file’s tests are beside it. Those that span the page are in site/src: fit.tests, keyboard.tests
and old_saves.tests, which opens the careers in site/src/old_saves. Page tests share
page_steps.tests, and all tests share rules/samples.tests. Spec functions and the tests’ slow models
look like copies of the code that they check. Keep them apart from it, with their own figures, so
that one slip can’t change both.

The page uses Stet’s look, data_table, tabs, dialog, toasts and tooltips. It leaves out three parts
that might have fit. tree_view is for selecting from rows, and the wall’s notes are cards to read,
side by side. zoomable isn’t needed, since the wall and the charts reflow to fit. icons isn’t used,
since the only symbols are the clubs’ umbrellas, the trophy and a few characters of text.
