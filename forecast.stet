// Forecasts the sales of many products.
