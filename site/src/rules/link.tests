// People have these links, so both forms must always be read.
expect recipe_in("20.needle-1-0_star-4-75") == "needle-1-0_star-4-75"
expect recipe_in("needle-1-0_star-4-75") == "needle-1-0_star-4-75"

expect recipe_in("20.needle-1-0_star-4-7") is none
expect recipe_in("20.needle-1-0_star-4-751") is none
