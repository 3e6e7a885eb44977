# freshness
A Stet package that estimates how often sources change, and divides a fixed budget of checks among them.
