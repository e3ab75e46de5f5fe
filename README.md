# flywheel

A quadrature encoder driver for a rowing machine's flywheel, as a Stet package.
