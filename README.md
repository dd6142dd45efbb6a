# Bus Trips Owed

An HTTP service on Postgres that matches the trips that bus companies ran to the ones that a city
ordered, and works out what each company is paid.
