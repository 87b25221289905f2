# Next Year’s First Pick

A management game about umbrella basketball. You run the Puddleby Ducks, one of eight clubs, and try
to win three titles in any five years. The worst club gets first choice of each year’s newcomers, so
a future pick is a bet against the club that it came from. Sell that club your star, and you may
spoil the bet.

It’s a web page of HTML and SVG, written in Stet. Stet’s pages are experimental, and this one has
only been tried in Chromium.

    stet run --watch    # serves it at http://127.0.0.1:8080, and needs Node 22.15 or later
    stet test           # some of the tests need Chromium
    stet prove

## How to play

The gold button moves the year on. The game is saved in your browser as you go.

- **Trades.** Open an offer, or choose players and picks from each side. You see the rival’s answer,
  and what the trade would do to your picks. “Haggle for me” tries to round the trade out.
- **Squad.** See where each career and wage is heading, and release players.
- **Season.** Watch or skip 14 rounds and a final, with a trade deadline halfway.
- **Picks.** See who owns every pick, and draft newcomers after the final.
- **History.** Follow each trade to the players, wins and further trades that it became.

Everyone’s first league is the same. “New league” draws a random one.

## The rules that it keeps

These are proved, for calls that return without a panic. The files are in site/src/rules.

| Rule | What’s proved | Where |
|-|-|-|
| Every future pick has exactly one owner | Each pick of this year and the next two is in one club’s holdings, and no other’s. A trade moves just the picks that it names, each from its owner to the other club. The summer moves none. | picks, trade, summer |
| A pick’s position comes from its original club’s finish | The eight positions are all different, and a club with fewer wins has an earlier one. Each turn of the draft belongs to the owner of the pick with that position. | season, draft |
| Rivals accept only trades that improve their stated plan | After a trade, each rival in it scores strictly higher by the plan that it had stated. That covers trades between two rivals. | trade, game |
| No completed trade leaves either club over the wage limit | After a trade, both payrolls are at most £110k. A refused trade changes nothing. | trade, game |
| Players improve, peak and fade | Within a scale of 30 to 99, a rating rises each summer until the age of 24, moves by at most 2 a summer until 26, and then falls. Players retire after 30. | player |

The figures that those rules compare are only tested: a wage, a payroll, a count of wins, a lineup’s
strength and a pick’s worth. So is the rest:

- that fair trades are accepted, and that the named players change clubs;
- the order of a year, and that a newcomer joins the club whose turn it was;
- the forecast of a pick, which is an approximation, and is compared with 1,000 played-out seasons
  of one league;
- the history wall, saving, and what the page draws.

## What was decided

The brief left these open.

- A rival’s plan is to raise its strength this season, its strength in two seasons, or the worth of
  its picks. It also wants a fair price, and deals with you once in each window.
- Both sides of a trade have to give something.
- Summer raises can take a club over the wage limit. It has to get back under before it plays, and
  any trade that it makes has to take it all the way. Released players leave the league.
- Ties in the table go by the margin of baskets, and then by the town’s name. The final decides the
  title, and doesn’t change the draft order.
- A league’s luck is fixed when it’s founded, so a reload can’t change a result.

## The code

- site/src/rules has the game, with no vars or views. Start with game.stet and trade.stet.
- site/src has the page’s state: the saved career, the trade on the table, and the match on screen.
- site/src/views has the screens, with their style sheets beside them.

The page uses Stet’s look, data_table, tabs, dialog, toasts and tooltips. It leaves out three parts
that might have fit. tree_view is for selecting from rows, and the wall’s notes are cards to read,
side by side. zoomable isn’t needed, since the wall and the charts reflow to fit. icons isn’t used,
since the only symbols are the clubs’ umbrellas, the trophy and a few characters of text.
