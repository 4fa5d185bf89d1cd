# volterra
A Stet package that solves Volterra integral equations and fractional-order equations, in which the
present depends on the whole past.
