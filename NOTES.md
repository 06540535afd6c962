# Notes

## Open questions
None.

## Rules that must always hold
1. I never get another model in place of "repeat last season" unless it did better on the withheld days, and not just by rounding. That goes for a model that's kept from last night too.
2. A day when my item was out of stock never counts as a day when nobody wanted it. Whatever figure I pass for that day changes nothing.
3. No forecast or typical error is negative, infinite or NaN.
4. A row with too little history is flagged, and its forecast, error, model, lifts and counts stay as I passed them. A row with enough good history, and no mark above my number of kinds, gets a forecast.
5. The forecast, the error, the model's name and the lifts in a row belong together, and come from that product's sales, marks and last night's model alone.
6. A call that's refused writes nothing.
7. One product's figures or marks never cost me the other products' forecasts.
8. However long my item is out of stock, those days never move its level, up or down.
9. No good figure on a marked day changes my model, my typical error or my forecast for an unmarked day.
10. Planning an event of one of my kinds for a coming day changes that day's forecast, and nothing else.
11. Running out of stock during a promotion never counts against its lift, whatever figure I pass for those days.
12. A product with no model from last night gets exactly tonight's winner, whatever the allowance.
13. But for the margin for rounding, my typical error is never more than the allowance above the winner's.
14. When I get `trend` or `trend_season`, its forecast for the coming days is at least half of what the withheld days sold, or half of what repeating last season would give.
15. Keeping a model never gives me nothing for the coming days when the winner would give me something.

## Other rules
An ordinary day is a past day that's in stock and not marked. The models treat a marked day as out of stock. The coming days are the next `Withheld` calendar days, whatever the horizon, and a rule about them compares ordinary forecasts, held at zero.

- An item that sold nothing on the withheld days or in the season before them is forecast at zero, since nothing can beat last season there. If it was out of stock or marked on a day of that season, `last_season` takes that day from an earlier one, so the forecast may be above zero.
- A negative figure is a day of net returns, and is used as it stands.
- Too little history is fewer ordinary days than the withheld days and two seasons, however old they are.
- `intermittent` is tried when a quarter or more of all the row's ordinary days had no sale, counting the withheld ones.
- If a day of the season was never ordinary, `last_season` gives it the mean of the ordinary days, and the seasonal models give it the level. Once it has been ordinary, they go by that day alone until there are more.
- With a season of one day, the two seasonal models aren't tried.
- The forecast begins on the day after the matrix's last, even if the item is out of stock then. It's of demand, supposing that there's stock.
- A row isn't flagged when one of its models is passed over.
- What the withheld days sold is net of their returns.
- The models are judged on their forecasts after those are held at zero.
- The typical error comes from the same days that chose the winner, so it tends to be a little low: by 5% on the made-up shop.
- `Days` can be 0, and the other settings have to be at least 1. None can be over 2^56. The number of kinds is from 0 to 255.
- With 0 kinds, any marks or room for lifts are a wrong size, even if the marks are all 0.
- A marked day whose own usual figure is zero or less still counts toward its lift. Only the kind's total has to count as above zero.
- Even an allowance of 0 keeps last night's model when it ties with the winner, if the other conditions for keeping it hold.
- Only a forecast of exactly zero counts as nothing. A model that gives a tiny amount can be kept.
- An empty list of last night's models is a wrong size, unless there are no rows.
