# Fuel Bought Here, Burned There

An HTTP service on Postgres that traces a trucking fleet's fuel from the pump to the regions where
it was burned.
