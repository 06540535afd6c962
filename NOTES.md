# Notes
README.md explains the terms that are used here.

## Rules that must always hold
1. I never get another model in place of "repeat last season" unless it did better on the withheld days, and not just by rounding. That goes for a model that's kept from last night too.
2. A day when my item was out of stock never counts as a day when nobody wanted it, and whatever figure I pass for it changes nothing. However long a stock-out lasts, it never moves the item's level, up or down. One during a promotion never counts against its lift.
3. No forecast or typical error is negative, infinite or NaN.
4. A row with too little history is flagged, and its forecast, error, model, lifts and counts stay as I passed them. A row with enough good history, and no mark above my number of kinds, gets a forecast.
5. The forecast, the error, the model's name and the lifts in a row belong together, and come from that product's sales, marks and last night's model alone. One product's figures or marks never cost me another's forecast.
6. A call that's refused writes nothing.
7. No good figure on a marked day changes my model, my typical error or my forecast for an unmarked day.
8. Planning an event of one of my kinds for a forecast day changes that day's forecast, and nothing else.
9. When I get `trend` or `trend_season`, its ordinary forecast for the coming days is at least half of what the withheld days sold, or half of what repeating last season would give.
10. A product with no model from last night gets exactly tonight's winner, whatever the allowance.
11. Keeping a model never puts my typical error more than the allowance above the winner's, but for the margin. Nor does it give me an ordinary forecast of nothing for the coming days when the winner would give me something.

## Other rules
- The forecast is of demand, supposing that there's stock, even for an item that's out of stock on the matrix's last day.
- The seasonal models give the level to a day of the season that was never ordinary. Once it has been ordinary, they go by that day alone until there are more.
- What the withheld days sold is net of their returns.
- The typical error comes from the same days that chose the winner, so it tends to be a little low: by 5% on the made-up shop.
- A marked day whose own usual figure is zero or less still counts toward its lift. Only the kind's total has to count as above zero.
- `Days` can be 0, and the other settings have to be at least 1. None can be over 2^56.
- With 0 kinds, any marks or room for lifts are a wrong size, even if the marks are all 0.
- An empty list of last night's models is a wrong size, unless there are no rows.
