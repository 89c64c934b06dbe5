# Solar days

A TCP server that turns home solar readings into daily energy accounts.
