# Notes

## Open questions
None.

## Rules that must always hold
1. I never get another model in place of "repeat last season" unless it did better on the withheld days, and not just by rounding.
2. A day when my item was out of stock never counts as a day when nobody wanted it. Whatever figure I pass for that day changes nothing.
3. No forecast or typical error is negative, infinite or NaN.
4. A row with too little history is flagged, and its forecast, error and model stay as I passed them. A row with enough good history gets a forecast.
5. The forecast, the error and the model's name in a row belong together, and come from that product's sales alone.
6. A call that's refused writes nothing.
7. One product's figures never cost me the other products' forecasts.
8. However long my item is out of stock, those days never move its level, up or down.

## Other rules
- An item that sold nothing on the withheld days or in the season before them is forecast at zero, since nothing can beat last season there. If it was out of stock on a day of that season, `last_season` takes that day from an earlier one, so the forecast may be above zero.
- A negative figure is a day of net returns, and is used as it stands.
- Too little history is fewer in-stock days than the withheld days and two seasons, however old they are.
- `intermittent` is tried when a quarter or more of all the row's in-stock days had no sale, counting the withheld ones.
- If a day of the season was never in stock, `last_season` gives it the mean of the in-stock days, and the seasonal models give it the level.
- With a season of one day, the two seasonal models aren't tried.
- The forecast begins on the day after the matrix's last, even if the item is out of stock then. It's of demand, supposing that there's stock.
- A model whose predictions overflow is passed over for that row, with no flag, and the next best is used.
- The models are judged on their forecasts after those are held at zero.
- The typical error comes from the same days that chose the winner, so it tends to be a little low: by 5% on the made-up shop.
- `Days` can be 0, and the other settings have to be at least 1. None can be over 2^56.
