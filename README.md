# Daily Market Price Fixing

An HTTP service that turns traders' sealed reports of produce sales into daily reference prices.
