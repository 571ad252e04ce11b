# Miles on Every Tire

A fleet workshop's HTTP service, on Postgres. It works out each tire's mileage from where it was fitted and which trucks pulled its trailer at the time.
