# Notes

## Open questions
- **Should an item that rarely sells be forecast at zero?** If it sold nothing on the withheld days or in the season before them, repeating last season is perfect there. No model can do better, so by the spec the forecast is zero. Withholding more days makes this rarer.
- **What does a negative figure mean?** It's taken as a day with more returns than sales, and is used as it stands. Only the forecast is held at zero.
- **How little history is too little?** Fewer in-stock days than the withheld days and two full seasons.

## Rules that must always hold
1. I never get another model in place of "repeat last season" unless it did better on the withheld days, and not just by rounding.
2. A day when my item was out of stock never counts as a day when nobody wanted it. Whatever figure I pass for that day changes nothing.
3. No forecast or typical error is negative, infinite or NaN.
4. A row with too little history is flagged, and its forecast, error and model stay as I passed them. A row with enough good history gets a forecast.
5. The forecast, the error and the model's name in a row belong together, and come from that product's sales alone.
6. A call that's refused writes nothing.
7. One product's figures never cost me the other products' forecasts.

## Other rules
- If a day of the season was never in stock, `last_season` gives it the mean of the in-stock days, and the seasonal models give it the level.
- With a season of one day, the two seasonal models aren't tried.
- A trend carries on through a stock-out, and goes on fading. So an item that was declining when it ran out is forecast lower than it last sold, by at most 49 days of that decline.
- The forecast begins on the day after the matrix's last, even if the item is out of stock then. It's of demand, supposing that there's stock.
- A model whose predictions overflow is passed over for that row, with no flag, and the next best is used.
- Whether `intermittent` is tried depends on all the row's in-stock days, including the withheld ones.
- The models are judged on their forecasts after those are held at zero.
- The typical error comes from the same days that chose the winner, so it tends to be a little low.
- `Days` can be 0, and the other settings have to be at least 1. None can be over 2^56.
