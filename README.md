# bestpay

A Stet package that streams the best-paid jobs within a range of weekly hours.
