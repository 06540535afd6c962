# Notes

## Open questions
- **Should an item that rarely sells be forecast at zero?** If it sold nothing on the withheld days or in the season before them, repeating last season is perfect there. No model can do better, so by the spec the forecast is zero, and so is the typical error. With 28 withheld days, that's about a third of the items that sell once a month. The alternative is to withhold more days for such items, or to exempt them from having to beat last season.
- **What does a negative figure mean?** It's taken as a day with more returns than sales, and is used as it stands. Only the forecast is held at zero. For items that sell 5 a day, a return of 300 in the last week takes a quarter of the forecasts to zero. The alternative is to count such a day as zero or as unknown.
- **How little history is too little?** Fewer in-stock days than the withheld days and two full seasons. Their age doesn't matter, so an item that was last in stock two years ago gets a forecast, with no flag. The alternative is to count only recent days.
- **Should `intermittent` be tried on every row?** Whether it's tried depends on all the row's in-stock days, including the withheld ones. So it isn't tried on an item that sold daily for 600 days and has been rare for 130, which gets another model. Trying it everywhere would let it win by chance on steady sellers.

## Rules that must always hold
1. I never get another model in place of "repeat last season" unless it did better on the withheld days, and not just by rounding.
2. A day when my item was out of stock never counts as a day when nobody wanted it. Whatever figure I pass for that day changes nothing.
3. No forecast or typical error is negative, infinite or NaN.
4. A row with too little history is flagged, and its forecast, error and model stay as I passed them. A row with enough good history gets a forecast.
5. The forecast, the error and the model's name in a row belong together, and come from that product's sales alone.
6. A call that's refused writes nothing.
7. One product's figures never cost me the other products' forecasts.
8. However long my item is out of stock, those days never move its level, up or down.

## Other rules
- If a day of the season was never in stock, `last_season` gives it the mean of the in-stock days, and the seasonal models give it the level.
- With a season of one day, the two seasonal models aren't tried.
- The forecast begins on the day after the matrix's last, even if the item is out of stock then. It's of demand, supposing that there's stock.
- A model whose predictions overflow is passed over for that row, with no flag, and the next best is used.
- The models are judged on their forecasts after those are held at zero.
- The typical error comes from the same days that chose the winner, so it tends to be a little low: by 5% on the made-up shop.
- `Days` can be 0, and the other settings have to be at least 1. None can be over 2^56.
