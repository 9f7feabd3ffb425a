# novelty
A Stet package that finds action sequences in a black-box simulation, with no estimate of distance. It explores only the states that show a new feature, or a new combination of features.
