// Carries the barber's guards from one browser to another.
