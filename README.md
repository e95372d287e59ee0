# multisort
A Stet package for stable sorting by a chain of typed keys, each with its own direction and place
for missing values.
